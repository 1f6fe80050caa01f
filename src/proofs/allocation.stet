// The solver only promises that its answers are covered whenever its system is. These lemmas get
// each of `allocate`'s claims from that, by choosing the values.
part of allocation

// What `allocate` claims of one accepted cost.
spec fn is_sound(landing: Landing, plan: Plan, pool: Int) -> Bool {
  names_no_pool(landing.at_cost, plan.pools.size)
    and names_no_pool(landing.with_markups, plan.pools.size)
    and landing.at_cost.terms.sum(term => term.parts.value()) == landing.at_cost.whole.value()
    and (0 <= pool < plan.pools.size and shares_total_one(plan.pools[pool].rules))
    and (every values: Values {
      if never_drains(plan, values) { values.at(pool) <= 0 }
    })
}

// A cost is accepted if its pool is solved both ways.
spec fn are_paired(costs: [Landing?], bare: [Equation?], billed: [Equation?]) -> Bool {
  costs.size <= bare.size and costs.size <= billed.size and every pool in 0..costs.size {
    if costs[pool] is some(landing) {
      has_row(bare, pool, landing.at_cost) and has_row(billed, pool, landing.with_markups)
    } else {
      bare[pool] is none or billed[pool] is none
    }
  }
}

spec fn has_row(system: [Equation?], pool: Int, row: Equation) -> Bool {
  0 <= pool < system.size and system[pool] is some(found) and identical(found, row)
}

spec fn stands_for(row: Equation, plan: Plan, pool: Int, basis: Basis) -> Bool {
  row.pool == pool
    and pool < plan.pools.size
    and (every to: Account {
      mentions(row.terms, to) == charges(plan.pools[pool].rules, to)
    })
    and every values: Values {
      row.is_covered(values) == rules_cover(pool, plan.pools[pool].rules, basis, values)
    }
}

spec fn is_system_of(system: [Equation?], plan: Plan, basis: Basis) -> Bool {
  every pool in 0..system.size {
    if system[pool] is some(row) { stands_for(row, plan, pool, basis) }
  }
}

spec fn follows(row: Equation, system: [Equation?]) -> Bool {
  every values: Values {
    if all_covered(system, values) { row.is_covered(values) }
  }
}

spec fn negated(values: Values) -> Values {
  claim every account: Int { result.at(account) == -values.at(account) }

  Values { listed: values.listed.map(value => -value), others: -values.others }
}

// To be worth exactly what it passes on, a pool has to be covered for the values and their
// negation.
proof fn covered_both_ways(row: Equation, values: Values) {
  claim gives(row, row.pool, values) == (row.is_covered(values) and row.is_covered(negated(values)))
}

proof fn passed_on_negates(rules: [Rule], basis: Basis, values: Values) {
  claim passed_on(rules, basis, negated(values)).above == -passed_on(rules, basis, values).above
  claim passed_on(rules, basis, negated(values)).below == passed_on(rules, basis, values).below

  if rules.size > 0 { passed_on_negates(rules[..rules.size - 1], basis, values) }
}

proof fn equality_carries_over(row: Equation, plan: Plan, pool: Int, basis: Basis, values: Values) {
  require stands_for(row, plan, pool, basis)
  claim gives(row, pool, values) == rules_give(pool, plan.pools[pool].rules, basis, values)

  passed_on_negates(plan.pools[pool].rules, basis, values)
}

proof fn balance_carries_over(row: Equation, plan: Plan, pool: Int) {
  require stands_for(row, plan, pool, :at_cost)
  claim (row.terms.sum(term => term.parts.value()) == row.whole.value())
    == shares_total_one(plan.pools[pool].rules)

  equality_carries_over(row, plan, pool, :at_cost, all_ones())
}

proof fn equality_follows(
  row: Equation,
  system: [Equation?],
  plan: Plan,
  basis: Basis,
  values: Values,
) {
  require is_system_of(system, plan, basis), follows(row, system)
  require every pool in 0..system.size {
    system[pool] is none or rules_give(pool, plan.pools[pool].rules, basis, values)
  }

  claim gives(row, row.pool, values)

  prove every pool in 0..system.size {
    if system[pool] is some(given) {
      given.is_covered(values) and given.is_covered(negated(values))
    }
  } by {
    if system[pool] is some(member) {
      equality_carries_over(member, plan, pool, basis, values)
      covered_both_ways(member, values)
    }
  }
}

spec fn accepted_pools(costs: [Landing?]) -> Region {
  claim every pool: Int {
    result.has(pool) == (0 <= pool < costs.size and costs[pool] is not none)
  }

  Region { listed: costs.map(cost => cost is not none), others: false }
}

proof fn figures_solve(
  plan: Plan,
  costs: [Landing?],
  basis: Basis,
  system: [Equation?],
  landings: [Equation?],
) {
  require system.size == plan.pools.size, is_system_of(system, plan, basis)
  require solver.are_final(landings),
    solver.skips_nothing(system, landings),
    solver.are_equivalent(system, landings)
  require charges_only_accepted(plan, costs)
  require every pool in 0..costs.size {
    if costs[pool] is some(landing) { has_row(landings, pool, landing.figures(basis)) }
  }

  claim every values: Values {
    solves(plan, costs, basis, values) == agrees_with(costs, basis, values)
  } by {
    accepted = accepted_pools(costs)
    prove solver.is_closed(system, accepted)
    prove every pool in 0..system.size {
      if system[pool] is some(row) {
        row.holds(values) == rules_give(pool, plan.pools[pool].rules, basis, values)
      }
    } by {
      if system[pool] is some(given) { equality_carries_over(given, plan, pool, basis, values) }
    }

    prove solves(plan, costs, basis, values)
      == solver.hold_where_solved(system, landings, accepted, values)
    prove agrees_with(costs, basis, values)
      == solver.hold_where_solved(landings, landings, accepted, values)
  }
}

// If every account is worth 1, a pool is worth what it passes on just when its shares total one.
proof fn adds_up_to_one(row: Equation, system: [Equation?], plan: Plan) {
  require is_system_of(system, plan, :at_cost), follows(row, system)
  require every pool in 0..system.size {
    system[pool] is none or shares_total_one(plan.pools[pool].rules)
  }

  claim row.terms.sum(term => term.parts.value()) == row.whole.value()

  equality_follows(row, system, plan, :at_cost, all_ones())
}

// A solved pool passes everything to companies, which are worth 0 here.
proof fn drains(row: Equation, system: [Equation?], plan: Plan) {
  require is_system_of(system, plan, :with_markups), follows(row, system)
  require names_no_pool(row, plan.pools.size)
  claim every values: Values {
    if never_drains(plan, values) { values.at(row.pool) <= 0 }
  } by {
    prove worth(row.terms, values) == 0
  }
}

proof fn acceptance_follows_routes(plan: Plan, costs: [Landing?]) {
  require charges_only_accepted(plan, costs)
  claim every route: List<Account> {
    if is_route(plan, route) and costs[route[0]] is not none {
      every at in 0..route.size { costs[route[at]] is not none }
    }
  } by {
    prove every at in 0..route.size { costs[route[at]] is not none } by {
      acceptance_follows(plan, costs, route, at)
    }
  }
}

proof fn acceptance_follows(plan: Plan, costs: [Landing?], route: [Account], at: Int) {
  require charges_only_accepted(plan, costs), is_route(plan, route), 0 <= at < route.size
  claim if costs[route[0]] is not none { costs[route[at]] is not none }

  if at > 0 { acceptance_follows(plan, costs, route, at - 1) }
}
