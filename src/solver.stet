// Solves the pools' equations together, by exact Gaussian elimination, a circle at a time. Each
// circle comes after those that it charges, so their solutions are there to be put into its own.
//
// There are two ways to solve a circle, which give the same figures:
// - Most are broken by elimination.stet, and then solved from the last member back to the first.
// - A wide one, whose members charge each other and many other accounts, is solved by bundles.stet.
//
// A system has an item for each pool. It's none for a pool that's left out, and any pool that can
// reach such a one has no solution either.
part proofs/solver

import ./bundles
import ./circles { Circles, has_no_repeats, lists_each_once }
import ./elimination {
  Runaway, belong_to, break_circle, each_covered, each_holds, is_triangular, none_covered,
  none_mention, restates,
}
import ./equation { Equation, Values, mentions }
import ./plan { Account, Region }

// `landings` has each pool's equation in terms of companies alone. `runaways` has a pool from each
// circle that doesn't settle.
pub data Solution { landings: List<Equation?>, runaways: List<Runaway> }

pub fn solve(system: [Equation?]) -> Solution {
  proved require is_numbered(system)
  claim are_final(result.landings) and skips_nothing(system, result.landings)

  // The solutions follow from the system.
  claim every values: Values {
    if all_covered(system, values) { all_covered(result.landings, values) }
  }

  // They have just the same solutions as the system, in any part of it that stands by itself.
  claim are_equivalent(system, result.landings)

  // Any part of the system that settles is solved.
  claim every region: Region {
    every values: Values {
      if settles(system, region, values) {
        every pool in 0..system.size {
          if region.has(pool) { result.landings[pool] is not none }
        }
      }
    }
  }

  links = links_of(system)
  found = circles.find(links)
  proof links_follow_system(system, links, found)

  var landings = List<Equation?>.filled(system.size, none)
  var runaways = List<Runaway>()
  for number, members in found.members {
    invariant is_solved_before(number, system, landings, found)

    rows = rows_of(system, members) else continue
    spec earlier = landings
    solve_circle(edit landings, rows, found, number) catch runaway { runaways.push(runaway) }
    proof one_more_is_solved(number, system, earlier, landings, found, rows)
  }

  Solution { landings, runaways }
}

// Adds the solutions of circle `number`, unless it charges a pool that has none. If it doesn't
// settle, this fails with a Runaway, whatever it charges.
fn solve_circle(edit landings: List<Equation?>, rows: [Equation], found: Circles, number: Size) {
  proved require are_final(landings) and lists_each_once(found.members, found.numbers)
  proved require found.numbers.size == landings.size and number < found.members.size
  proved require belong_to(rows, found.members[number])
  claim solves_if_able(landings, old landings, rows, found.members[number])

  // Every member can reach all that the others charge, so they're solved together or not at all.
  members = found.members[number]
  are_exits_solved = are_ready(rows, landings, found, number)
  if bundles.is_wide(rows, members) {
    solved = bundles.solve(rows, members, landings.size)
    if are_exits_solved { resolve_exits(edit landings, solved, members) }
  } else {
    pivots = break_circle(rows, members)
    if are_exits_solved { substitute_back(edit landings, pivots, members) }
  }
}

// Whether each pool that these rows name has a solution, apart from those in circle `number`.
fn are_ready(rows: [Equation], landings: [Equation?], found: Circles, number: Size) -> Bool {
  proved require lists_each_once(found.members, found.numbers)
  proved require found.numbers.size == landings.size and number < found.members.size
  claim result == each_ready(rows, landings, found.members[number])

  rows.all(row => row.terms.all(term => {
    term.account >= landings.size
      or landings[term.account] is not none
      or found.numbers[term.account] == number
  }))
}

// For each pool, the pools that its equation names.
fn links_of(system: [Equation?]) -> List<List<Account>> {
  claim are_links_of(system, result)

  system.map(item => {
    row = item else return []
    row.terms.map(term => term.account).filter(account => account < system.size)
  })
}

// Returns none if one of the members is left out.
fn rows_of(system: [Equation?], members: [Account]) -> List<Equation>? {
  claim if result is some(rows) {
    are_rows_of(rows, system, members)
  } else {
    any pool in members { pool < system.size and system[pool] is none }
  }

  var rows = List<Equation>()
  for pool in members { rows.push(try system[pool]) }
  rows
}

// Solves a broken circle's members, from the last to the first.
fn substitute_back(edit landings: List<Equation?>, pivots: [Equation], members: [Account]) {
  proved require are_final(landings) and has_no_repeats(members)
  proved require belong_to(pivots, members) and is_triangular(pivots, members, members.size)
  proved require each_ready(pivots, landings, members)
  claim adds_solutions(landings, old landings, pivots, members)

  for at, pivot in reverse pivots {
    invariant every values: Values {
      if exits_hold(pivots, members, old landings, values) {
        hold_for(landings, members[at..], values) == each_holds(pivots[at..], values)
      }
    }

    invariant are_final(landings) and adds_only(landings, old landings, members[at..])
    invariant keeps_cover(landings, old landings, pivots)

    landings[pivot.pool] = resolved(pivot, landings)
  }
}

// Finishes rows that name no member of their circle, and so don't depend on each other.
fn resolve_exits(edit landings: List<Equation?>, solved: [Equation], members: [Account]) {
  proved require are_final(landings) and has_no_repeats(members) and belong_to(solved, members)
  proved require each_ready(solved, landings, [])
  proved require every pool in members { none_mention(solved, pool) }
  claim adds_solutions(landings, old landings, solved, members)

  for at, row in solved {
    invariant every values: Values {
      if exits_hold(solved, members, old landings, values) {
        hold_for(landings, members[..at], values) == each_holds(solved[..at], values)
      }
    }

    invariant are_final(landings) and adds_only(landings, old landings, members[..at])
    invariant keeps_cover(landings, old landings, solved)

    landings[row.pool] = resolved(row, landings)
  }
}

// Replaces each pool in `row` with its solution.
fn resolved(row: Equation, landings: [Equation?]) -> Equation {
  proved require are_final(landings) and is_ready(row, landings, [])
  claim result.pool == row.pool and names_no_pool(result, landings.size)
  claim every values: Values {
    if row.is_covered(values) and all_covered(landings, values) { result.is_covered(values) }
  }

  claim every values: Values {
    if exits_hold([row], [], landings, values) { result.holds(values) == row.holds(values) }
  }

  var landing = copy row

  // The terms are in order, so any pools come first.
  while landing.terms.size > 0 and landing.terms[0].account < landings.size {
    invariant landing.pool == row.pool
    invariant every values: Values {
      if exits_hold([row], [], landings, values) { landing.holds(values) == row.holds(values) }
    }

    invariant every to in 0..landings.size {
      if mentions(landing.terms, to) { mentions(row.terms, to) }
    }

    prove landings[landing.terms[0].account] is not none
    solved = landings[landing.terms[0].account] else panic("the row's pools are solved")
    landing = landing.substituted(0, solved)
  }

  landing
}

pub spec fn is_numbered(system: [Equation?]) -> Bool {
  every pool in 0..system.size {
    if system[pool] is some(row) { row.pool == pool }
  }
}

pub spec fn all_covered(system: [Equation?], values: Values) -> Bool {
  every pool in 0..system.size {
    if system[pool] is some(row) { row.is_covered(values) }
  }
}

pub spec fn names_no_pool(row: Equation, pool_count: Int) -> Bool {
  every term in row.terms { term.account >= pool_count }
}

// Each solution is in its pool's place, and in terms of companies alone.
pub spec fn are_final(landings: [Equation?]) -> Bool {
  every pool in 0..landings.size {
    if landings[pool] is some(row) { row.pool == pool and names_no_pool(row, landings.size) }
  }
}

// A pool has a solution only if it's in the system, and each pool that it charges has one too.
pub spec fn skips_nothing(system: [Equation?], landings: [Equation?]) -> Bool {
  landings.size == system.size and every pool in 0..system.size {
    landings[pool] is none or (system[pool] is some(row) and is_ready(row, landings, []))
  }
}

// Each pool that the row names has a solution, or is among `pending`.
pub spec fn is_ready(row: Equation, landings: [Equation?], pending: [Account]) -> Bool {
  every to in 0..landings.size {
    if mentions(row.terms, to) { landings[to] is not none or pending.has(to) }
  }
}

// No pool in the region charges one outside it.
pub spec fn is_closed(system: [Equation?], region: Region) -> Bool {
  every pool in 0..system.size {
    every to in 0..system.size {
      if region.has(pool) and system[pool] is some(row) and mentions(row.terms, to) {
        region.has(to)
      }
    }
  }
}

pub spec fn holds_at(system: [Equation?], pool: Int, values: Values) -> Bool {
  0 <= pool < system.size and system[pool] is some(row) and row.holds(values)
}

// The equations hold for each pool in the region that has a solution.
pub spec fn hold_where_solved(
  system: [Equation?],
  landings: [Equation?],
  region: Region,
  values: Values,
) -> Bool {
  every pool in 0..landings.size {
    if region.has(pool) and landings[pool] is not none { holds_at(system, pool, values) }
  }
}

pub spec fn are_equivalent(system: [Equation?], landings: [Equation?]) -> Bool {
  every region: Region {
    every values: Values {
      if is_closed(system, region) {
        hold_where_solved(system, landings, region, values)
          == hold_where_solved(landings, landings, region, values)
      }
    }
  }
}

// Every pool in the region is in the system, and passes on less than its own weight.
pub spec fn settles(system: [Equation?], region: Region, values: Values) -> Bool {
  is_closed(system, region) and values.are_weights() and every pool in 0..system.size {
    if region.has(pool) { system[pool] is some(row) and not row.is_covered(values) }
  }
}
