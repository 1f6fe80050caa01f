// The solver's claims are about a system of equations. These lemmas turn them into `allocate`'s
// claims about the rules, by choosing the values.
part of allocation

spec fn shares_total_one(charges: [Charge]) -> Bool {
  total = passed_on(charges, :at_cost, all_ones())
  total.above == total.below
}

// What `allocate` claims of one accepted cost.
spec fn is_sound(landing: Landing, plan: Plan, pool: Int) -> Bool {
  names_no_pool(landing.at_cost, plan.pools.size)
    and names_no_pool(landing.with_markups, plan.pools.size)
    and landing.at_cost.adds_up()
    and (0 <= pool < plan.pools.size and is_balanced(plan.pools[pool]))
    and shares_total_one(plan.pools[pool].charges())
    and (every values: Values {
      if never_drains(plan, values) { values.at(pool) <= 0 }
    })
}

// A cost is accepted if its pool is solved both ways.
spec fn are_paired(costs: [Landing?], bare: [Equation?], billed: [Equation?]) -> Bool {
  costs.size <= bare.size and costs.size <= billed.size and every pool in 0..costs.size {
    if costs[pool] is some(landing) {
      has_row(bare, pool, landing.at_cost) and has_row(billed, pool, landing.with_markups)
    } else {
      bare[pool] is none or billed[pool] is none
    }
  }
}

spec fn has_row(system: [Equation?], pool: Int, row: Equation) -> Bool {
  0 <= pool < system.size and system[pool] is some(found) and identical(found, row)
}

spec fn stands_for(row: Equation, plan: Plan, pool: Int, basis: Basis) -> Bool {
  row.pool == pool
    and pool < plan.pools.size
    and (every to: Account {
      mentions(row.terms, to) == go_to(plan.pools[pool].charges(), to)
    })
    and every values: Values {
      row.is_covered(values) == charges_cover(pool, plan.pools[pool].charges(), basis, values)
    }
}

spec fn is_system_of(system: [Equation?], plan: Plan, basis: Basis) -> Bool {
  every pool in 0..system.size {
    if system[pool] is some(row) { stands_for(row, plan, pool, basis) }
  }
}

spec fn follows(row: Equation, system: [Equation?]) -> Bool {
  every values: Values {
    if all_covered(system, values) { row.is_covered(values) }
  }
}

spec fn negated(values: Values) -> Values {
  claim every account: Int { result.at(account) == -values.at(account) }

  Values { listed: values.listed.map(value => -value), others: -values.others }
}

// To be worth exactly what it passes on, a pool has to be covered for the values and their
// negation.
proof fn covered_both_ways(row: Equation, values: Values) {
  claim row.holds(values) == (row.is_covered(values) and row.is_covered(negated(values)))
}

proof fn passed_on_negates(charges: [Charge], basis: Basis, values: Values) {
  claim passed_on(charges, basis, negated(values)).above == -passed_on(charges, basis, values).above
  claim passed_on(charges, basis, negated(values)).below == passed_on(charges, basis, values).below

  if charges.size > 0 {
    passed_on_negates(charges[..charges.size - 1], basis, values)
  }
}

proof fn equality_carries_over(row: Equation, plan: Plan, pool: Int, basis: Basis, values: Values) {
  require stands_for(row, plan, pool, basis)
  claim row.holds(values) == charges_give(pool, plan.pools[pool].charges(), basis, values)

  passed_on_negates(plan.pools[pool].charges(), basis, values)
}

proof fn balance_carries_over(row: Equation, plan: Plan, pool: Int) {
  require stands_for(row, plan, pool, :at_cost)
  claim row.adds_up() == shares_total_one(plan.pools[pool].charges())

  equality_carries_over(row, plan, pool, :at_cost, all_ones())
}

proof fn ones_sum_the_shares(charges: [Charge]) {
  claim passed_on(charges, :at_cost, all_ones()) == sum_of(shares_of(charges))

  if charges.size > 0 {
    before = charges[..charges.size - 1]
    ones_sum_the_shares(before)
  }
}

proof fn charges_total_their_rules(rules: [Rule]) {
  require every rule in rules { charges_its_share(rule) }
  claim sum_of(shares_of(rules.flat_map(rule => rule.charges)))
    .equals(sum_of(rules.map(rule => rule.share)))

  if rules.last() is some(last) {
    before = rules[..rules.size - 1]
    charges_total_their_rules(before)
    earlier = shares_of(before.flat_map(rule => rule.charges))
    prove identical(
      shares_of(rules.flat_map(rule => rule.charges)),
      earlier + shares_of(last.charges),
    )
    ratio.sums_join(earlier, shares_of(last.charges))
    ratio.equals_combine(
      sum_of(earlier),
      sum_of(before.map(rule => rule.share)),
      sum_of(shares_of(last.charges)),
      ratio_of(last.share),
    )
  }
}

// The code adds up a pool's charges, and `is_balanced` adds up its rules.
proof fn balance_is_as_written(pool: Pool) {
  claim is_balanced(pool)
    == (shares_total_one(pool.charges())
      and every rule in pool.rules { rule.charges.size > 0 or rule.share.numerator.value() == 0 })

  prove every rule in pool.rules {
    charges_its_share(rule) == (rule.charges.size > 0 or rule.share.numerator.value() == 0)
  }

  ones_sum_the_shares(pool.charges())
  if every rule in pool.rules { charges_its_share(rule) } { charges_total_their_rules(pool.rules) }
}

proof fn equality_follows(
  row: Equation,
  system: [Equation?],
  plan: Plan,
  basis: Basis,
  values: Values,
) {
  require is_system_of(system, plan, basis), follows(row, system)
  require every pool in 0..system.size {
    system[pool] is none or charges_give(pool, plan.pools[pool].charges(), basis, values)
  }

  claim row.holds(values)

  prove every pool in 0..system.size {
    if system[pool] is some(given) {
      given.is_covered(values) and given.is_covered(negated(values))
    }
  } by {
    if system[pool] is some(member) {
      equality_carries_over(member, plan, pool, basis, values)
      covered_both_ways(member, values)
    }
  }
}

spec fn accepted_pools(costs: [Landing?]) -> Region {
  claim every pool: Int {
    result.has(pool) == (0 <= pool < costs.size and costs[pool] is not none)
  }

  Region { listed: costs.map(cost => cost is not none), others: false }
}

proof fn figures_solve(
  plan: Plan,
  costs: [Landing?],
  basis: Basis,
  system: [Equation?],
  landings: [Equation?],
) {
  require system.size == plan.pools.size, is_system_of(system, plan, basis)
  require solver.are_final(landings),
    solver.skips_nothing(system, landings),
    solver.are_equivalent(system, landings)
  require charges_only_accepted(plan, costs)
  require every pool in 0..costs.size {
    if costs[pool] is some(landing) { has_row(landings, pool, landing.figures(basis)) }
  }

  claim every values: Values {
    solves(plan, costs, basis, values) == agrees_with(costs, basis, values)
  } by {
    accepted = accepted_pools(costs)
    prove solver.is_closed(system, accepted)
    prove every pool in 0..system.size {
      if system[pool] is some(row) {
        row.holds(values) == charges_give(pool, plan.pools[pool].charges(), basis, values)
      }
    } by {
      if system[pool] is some(given) { equality_carries_over(given, plan, pool, basis, values) }
    }

    prove solves(plan, costs, basis, values)
      == solver.hold_where_solved(system, landings, accepted, values)
  }
}

// If every account is worth 1, a pool is worth what it passes on just when its shares total one.
proof fn adds_up_to_one(row: Equation, system: [Equation?], plan: Plan) {
  require is_system_of(system, plan, :at_cost), follows(row, system)
  require every pool in 0..system.size {
    system[pool] is none or shares_total_one(plan.pools[pool].charges())
  }

  claim row.adds_up()

  equality_follows(row, system, plan, :at_cost, all_ones())
}

// A solved pool passes everything to companies, which are worth 0 here.
proof fn drains(row: Equation, system: [Equation?], plan: Plan) {
  require is_system_of(system, plan, :with_markups), follows(row, system)
  require names_no_pool(row, plan.pools.size)
  claim every values: Values {
    if never_drains(plan, values) { values.at(row.pool) <= 0 }
  } by {
    prove worth(row.terms, values) == 0
  }
}

proof fn acceptance_follows_routes(plan: Plan, costs: [Landing?]) {
  require charges_only_accepted(plan, costs)
  claim every route: List<Account> {
    if is_route(plan, route) and costs[route[0]] is not none {
      every at in 0..route.size { costs[route[at]] is not none }
    }
  }
}

spec fn is_at_most(low: Ratio, high: Ratio) -> Bool {
  low.above * high.below <= high.above * low.below
}

proof fn sums_compare(low: Ratio, high: Ratio, low_added: Ratio, high_added: Ratio) {
  require low.below > 0, high.below > 0, low_added.below > 0, high_added.below > 0
  require is_at_most(low, high), is_at_most(low_added, high_added)
  claim is_at_most(low.plus(low_added), high.plus(high_added))
}

// Markups never lower what's passed on, and nor does raising a recipient's value.
proof fn passed_on_grows(charges: [Charge], low: Values, high: Values) {
  require high.are_weights()
  require every charge in charges {
    charge.share.numerator.value() == 0 or low.at(charge.to) <= high.at(charge.to)
  }

  claim is_at_most(passed_on(charges, :at_cost, low), passed_on(charges, :with_markups, high))

  if charges.last() is some(last) {
    before = charges[..charges.size - 1]
    passed_on_grows(before, low, high)
    bare = rate(last, :at_cost)
    billed = rate(last, :with_markups)
    low_added = bare.times(Ratio.of(low.at(last.to)))
    high_added = billed.times(Ratio.of(high.at(last.to)))
    charge_grows(
      bare,
      last.markup.numerator.value(),
      last.markup.denominator.value(),
      low.at(last.to),
      high.at(last.to),
    )
    sums_compare(
      passed_on(before, :at_cost, low),
      passed_on(before, :with_markups, high),
      low_added,
      high_added,
    )
  }
}

proof fn charge_grows(share: Ratio, markup: Int, whole: Int, low: Int, high: Int) {
  require share.above >= 0,
    share.below > 0,
    markup >= 0,
    whole > 0,
    high >= 0,
    share.above == 0 or low <= high
  claim share.above * low * (share.below * whole)
    <= share.above * (whole + markup) * high * share.below
}

proof fn bound_carries_over(value: Int, low: Ratio, high: Ratio) {
  require low.below > 0, high.below > 0, is_at_most(low, high)
  claim if value * low.below <= low.above { value * high.below <= high.above }
}

proof fn markups_keep_cover(pool: Int, charges: [Charge], values: Values) {
  require values.are_weights()
  claim if charges_cover(pool, charges, :at_cost, values) {
    charges_cover(pool, charges, :with_markups, values)
  }

  passed_on_grows(charges, values, values)
  bound_carries_over(
    values.at(pool),
    passed_on(charges, :at_cost, values),
    passed_on(charges, :with_markups, values),
  )
}

proof fn faultless_regions_settle(plan: Plan, balanced: [Equation?], marked_up: [Equation?]) {
  require balanced.size == plan.pools.size, is_system_of(balanced, plan, :at_cost)
  require marked_up.size == plan.pools.size, is_system_of(marked_up, plan, :with_markups)
  require every pool in 0..plan.pools.size {
    marked_up[pool] is not none and (balanced[pool] is not none) == is_balanced(plan.pools[pool])
  }

  claim every region: Region {
    every values: Values {
      if is_faultless(plan, region, values) {
        solver.settles(balanced, region, values) and solver.settles(marked_up, region, values)
      }
    }
  } by {
    prove every pool in 0..plan.pools.size {
      if region.has(pool) {
        not charges_cover(pool, plan.pools[pool].charges(), :at_cost, values)
      }
    } by {
      markups_keep_cover(pool, plan.pools[pool].charges(), values)
    }
  }
}

proof fn passed_on_is_not_negative(charges: [Charge], values: Values) {
  require values.are_weights()
  claim passed_on(charges, :with_markups, values).above >= 0

  if charges.size > 0 {
    passed_on_is_not_negative(charges[..charges.size - 1], values)
  }
}

// Gives a weight of 1 to each accepted pool in the region, and 0 to every other account.
spec fn accepted_in(region: Region, costs: [Landing?]) -> Values {
  claim result.are_weights() and result.listed.size == costs.size and result.others == 0
  claim every pool in 0..costs.size {
    result.at(pool) == if region.has(pool) and costs[pool] is not none { 1 } else { 0 }
  }

  Values {
    listed: range_list(0, costs.size)
      .map(pool => if region.has(pool) and costs[pool] is not none { 1 } else { 0 }),
    others: 0,
  }
}

// If some pools with no exit were accepted, they'd pass all that they have to each other.
proof fn traps_are_rejected(plan: Plan, costs: [Landing?]) {
  require charges_only_accepted(plan, costs)
  require every pool in 0..costs.size {
    if costs[pool] is some(landing) { is_sound(landing, plan, pool) }
  }

  claim every region: Region {
    if has_no_exit(plan, region) {
      every pool in 0..costs.size {
        if region.has(pool) { costs[pool] is none }
      }
    }
  } by {
    weights = accepted_in(region, costs)
    prove every pool in 0..costs.size {
      charges_cover(pool, plan.pools[pool].charges(), :with_markups, weights)
    } by {
      charges = plan.pools[pool].charges()
      if weights.at(pool) == 0 {
        passed_on_is_not_negative(charges, weights)
      } else {
        passed_on_grows(charges, all_ones(), weights)
      }
    }
  }
}

// Shows that `is_faultless` can be met, by a pool that gets half of its charges back at 150%.
pub proof fn a_circle_can_be_faultless(plan: Plan, back: Rule, out: Rule) {
  require plan.pools.size == 1, plan.pools[0].rules == [back, out]
  require back.target is :to(0), out.target is :to(1)
  require every rule in [back, out] {
    every fraction in [rule.share, rule.markup] {
      fraction.numerator.value() == 1 and fraction.denominator.value() == 2
    }
  }

  claim is_faultless(
    plan,
    Region { listed: [true], others: false },
    Values { listed: [1], others: 0 },
  )
}
