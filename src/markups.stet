// Splits what markups add to a cost: the part that falls on the cost itself, and the part that
// falls on other markups.
import ./allocation { Landing }
import ./equation { Equation }
import ./fraction { Fraction }
import ./plan { Charge, Plan }
import ./solver

// Both are for one unit of cost.
pub data Markup { on_cost: Fraction, on_markups: Fraction }

// Returns an item for each pool, which is none if its cost is rejected.
pub fn split(plan: Plan, costs: [Landing?]) -> List<Markup?> {
  var system = List<Equation?>()
  for number, pool in plan.pools {
    charges = markups_on_cost(plan, pool.list_charges())
    system.push(if costs[number] is none { none } else { Equation.of(number, charges, :at_cost) })
  }

  var markups = List<Markup?>.filled(costs.size, none)
  for number, solved in solver.solve(system).landings {
    landing = costs[number] else continue
    on_cost = (solved else panic("an accepted cost reaches only accepted ones")).total()
    on_markups = landing.with_markups.total().checked_sub(Fraction.of(1).add(on_cost))
      else panic("what's billed covers the cost, and the markups on it")
    markups[number] = Markup { on_cost, on_markups }
  }

  markups
}

// Charges that pass the bare cost between pools as before, but pay each markup straight into one
// final account, where nothing can mark it up again. That account collects nothing else.
fn markups_on_cost(plan: Plan, charges: [Charge]) -> List<Charge> {
  charges.filter(charge => plan.is_pool(charge.to)) + charges.map(charge => Charge {
    ..charge,
    to: plan.pools.size,
    share: charge.share.mul(charge.markup),
  })
}
