// Decides which costs are accepted, and works out where one unit of each finally lands.
part proofs/allocation

import parallel
import ./elimination { Runaway }
import ./equation { Basis, Equation, Term, Values, charges_cover, mentions, passed_on, rate, worth }
import ./plan { Account, Charge, Plan, Pool, Region, Rule, go_to, shares_of }
import ./ratio { Ratio, ratio_of, sum_of }
import ./solver { all_covered, is_numbered, names_no_pool }

// Where one unit of a pool's own cost finally lands.
pub data Landing { at_cost: Equation, with_markups: Equation }

// `costs` has an item for each pool, which is none if its cost is rejected.
pub data Allocation { costs: List<Landing?>, runaways: List<Runaway> }

pub fn allocate(plan: Plan) -> Allocation {
  // Each pool has an item, and any figures in it are that pool's own.
  claim result.costs.size == plan.pools.size
  claim every pool, cost in result.costs {
    if cost is some(landing) {
      landing.at_cost.pool == pool and landing.with_markups.pool == pool
    }
  }

  // An accepted cost lands only at companies, and leaving markups aside, its shares add up to one.
  claim every cost in result.costs {
    if cost is some(landing) {
      names_no_pool(landing.at_cost, plan.pools.size)
        and names_no_pool(landing.with_markups, plan.pools.size)
        and landing.at_cost.adds_up()
    }
  }

  // The figures are the one and only solution of the accepted pools' simultaneous equations,
  // whatever is wrong with the other pools.
  claim every basis: Basis {
    every values: Values {
      solves(plan, result.costs, basis, values) == agrees_with(result.costs, basis, values)
    }
  }

  // The cost of a pool that leaks or charges double is never accepted.
  claim every pool, cost in result.costs { cost is none or is_balanced(plan.pools[pool]) }

  // Nor is a cost that can reach a rejected pool, so faults can't cancel out.
  claim charges_only_accepted(plan, result.costs)
  claim every route: List<Account> {
    if is_route(plan, route) and result.costs[route[0]] is not none {
      every pool in route {
        result.costs[pool] is not none and is_balanced(plan.pools[pool])
      }
    }
  }

  // No accepted cost is trapped, or inflated without end.
  claim every pool, cost in result.costs {
    every values: Values {
      if never_drains(plan, values) and values.at(pool) > 0 { cost is none }
    }
  }

  // In particular, pools that charge only each other are all rejected.
  claim every region: Region {
    if has_no_exit(plan, region) {
      every pool, cost in result.costs {
        if region.has(pool) { cost is none }
      }
    }
  }

  // A cost that can reach none of those faults is accepted, whatever is wrong elsewhere.
  claim every region: Region {
    every values: Values {
      if is_faultless(plan, region, values) {
        every pool, cost in result.costs {
          if region.has(pool) { cost is not none }
        }
      }
    }
  }

  balanced = balanced_equations(plan)
  marked_up = marked_up_equations(plan)
  (at_cost, with_markups) =
    parallel.both_complete(() => solver.solve(balanced), () => solver.solve(marked_up))

  var costs = List<Landing?>()
  for pool in 0..plan.pools.size {
    invariant costs.size == pool
    invariant are_paired(costs, at_cost.landings, with_markups.landings)
    invariant every done in 0..pool {
      if costs[done] is some(landing) { is_sound(landing, plan, done) }
    }

    if at_cost.landings[pool] is some(bare) and with_markups.landings[pool] is some(billed) {
      proof adds_up_to_one(bare, balanced, plan)
      proof drains(billed, marked_up, plan)
      costs.push(Landing { at_cost: bare, with_markups: billed })
    } else {
      costs.push(none)
    }
  }

  proof figures_solve(plan, costs, :at_cost, balanced, at_cost.landings)
  proof figures_solve(plan, costs, :with_markups, marked_up, with_markups.landings)
  proof faultless_regions_settle(plan, balanced, marked_up)
  proof traps_are_rejected(plan, costs)
  proof acceptance_follows_routes(plan, costs)
  Allocation { costs, runaways: with_markups.runaways }
}

// One or more pools, each of which charges the next.
pub spec fn is_route(plan: Plan, route: [Account]) -> Bool {
  route.size > 0
    and (every pool in route { pool < plan.pools.size })
    and every at in 1..route.size { go_to(plan.pools[route[at - 1]].charges(), route[at]) }
}

pub spec fn charges_only_accepted(plan: Plan, costs: [Landing?]) -> Bool {
  costs.size == plan.pools.size and every pool in 0..costs.size {
    every to in 0..costs.size {
      if costs[pool] is not none and go_to(plan.pools[pool].charges(), to) { costs[to] is not none }
    }
  }
}

// The pool's rules total exactly 100% as they're written, and each one's charges total its share.
// By Rule's claims, they do unless it's above 0% and has nobody to charge.
pub spec fn is_balanced(pool: Pool) -> Bool {
  total = sum_of(pool.rules.map(rule => rule.share))
  total.above == total.below and every rule in pool.rules { charges_its_share(rule) }
}

pub spec fn charges_its_share(rule: Rule) -> Bool {
  sum_of(shares_of(rule.charges)).equals(ratio_of(rule.share))
}

pub spec fn all_ones() -> Values { Values { listed: [], others: 1 } }

// Each accepted pool is worth exactly what its rules pass on. If one company is worth N and the
// others are worth 0, a pool's value is then N times that company's final share of it.
pub spec fn solves(plan: Plan, costs: [Landing?], basis: Basis, values: Values) -> Bool {
  costs.size == plan.pools.size and every pool in 0..costs.size {
    costs[pool] is none or charges_give(pool, plan.pools[pool].charges(), basis, values)
  }
}

// Each accepted pool is worth what its figures say. They name only companies, so whatever the
// companies are worth, in a small enough unit, there's just one such value for each.
pub spec fn agrees_with(costs: [Landing?], basis: Basis, values: Values) -> Bool {
  every cost in costs {
    if cost is some(landing) { landing.figures(basis).holds(values) }
  }
}

pub spec fn Landing.figures(self, basis: Basis) -> Equation {
  match basis {
    :at_cost => @at_cost
    :with_markups => @with_markups
  }
}

pub spec fn charges_give(pool: Int, charges: [Charge], basis: Basis, values: Values) -> Bool {
  total = passed_on(charges, basis, values)
  values.at(pool) * total.below == total.above
}

// Counting only the money that's still in pools, each weighted by its value, no round of charges
// makes it less. So money that starts in a pool whose value is above 0 is never all charged out.
pub spec fn never_drains(plan: Plan, values: Values) -> Bool {
  values.listed.size == plan.pools.size
    and values.others == 0
    and every pool in 0..plan.pools.size {
      charges_cover(pool, plan.pools[pool].charges(), :with_markups, values)
    }
}

// Each charge of the region's pools goes to one of those pools, or is for 0%.
pub spec fn has_no_exit(plan: Plan, region: Region) -> Bool {
  every number, pool in plan.pools {
    every charge in pool.charges() {
      if region.has(number) and charge.share.numerator.value() > 0 {
        charge.to < plan.pools.size and region.has(charge.to)
      }
    }
  }
}

// The region's pools charge only each other and companies, and each one is balanced. With
// its markups, each passes on less than its own weight, so every round of charges lowers the
// weighted money in the region. There are such weights just when its charges settle: take each
// pool's to be all that passes through pools for a unit that starts there, and a company's to be 0.
pub spec fn is_faultless(plan: Plan, region: Region, values: Values) -> Bool {
  values.are_weights() and every number, pool in plan.pools {
    if region.has(number) {
      (every to in 0..plan.pools.size {
        if go_to(pool.charges(), to) { region.has(to) }
      })
        and is_balanced(pool)
        and not charges_cover(number, pool.charges(), :with_markups, values)
    }
  }
}

// Leaves out each pool whose shares don't total exactly 100%, or that has a stranded rule. That
// makes no charges, so the pool's other rules could hide it by totalling 100% themselves.
fn balanced_equations(plan: Plan) -> List<Equation?> {
  claim result.size == plan.pools.size
  claim is_system_of(result, plan, :at_cost)
  claim every pool in 0..result.size { (result[pool] is not none) == is_balanced(plan.pools[pool]) }
  claim every pool in 0..result.size {
    result[pool] is none or shares_total_one(plan.pools[pool].charges())
  }

  var system = List<Equation?>()
  for number, pool in plan.pools {
    row = Equation.of(number, pool.list_charges(), :at_cost)
    proof balance_carries_over(row, plan, number)
    proof balance_is_as_written(pool)
    totals_one = row.total_parts().compare(row.whole) == 0
    system.push(
      if totals_one and not pool.rules.any(rule => rule.is_stranded()) { row } else { none }
    )
  }

  system
}

// Takes in every pool, so that a runaway circle is found even if it has other faults too.
fn marked_up_equations(plan: Plan) -> List<Equation?> {
  claim result.size == plan.pools.size
  claim is_system_of(result, plan, :with_markups)
  claim every pool in 0..result.size { result[pool] is not none }

  var system = List<Equation?>()
  for number, pool in plan.pools {
    system.push(Equation.of(number, pool.list_charges(), :with_markups))
  }

  system
}
