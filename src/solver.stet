// Solves the pools' equations together, by exact Gaussian elimination, a circle at a time.
//
// A system has an item for each pool. It's none for a pool that's left out, and any pool that can
// reach such a one has no solution either.
part proofs/solver

import ./circles { Circles, has_no_repeats, lists_each_once }
import ./equation { Bundles, Equation, Values, mentions }
import ./fraction { Fraction }
import ./plan { Account, Region }

// For each unit that enters `pool`, at least `returned` comes back to it, which is 1 or more.
pub data Runaway { pool: Account, returned: Fraction }

// `landings` has each pool's equation in terms of companies alone. `runaways` has a pool from each
// circle that doesn't settle.
pub data Solution { landings: List<Equation?>, runaways: List<Runaway> }

pub spec fn is_numbered(system: [Equation?]) -> Bool {
  every pool in 0..system.size {
    if system[pool] is some(row) { row.pool == pool }
  }
}

pub spec fn all_covered(system: [Equation?], values: Values) -> Bool {
  every pool in 0..system.size {
    if system[pool] is some(row) { row.is_covered(values) }
  }
}

pub spec fn names_no_pool(row: Equation, pool_count: Int) -> Bool {
  every term in row.terms { term.account >= pool_count }
}

// Each solution is in its pool's place, and in terms of companies alone.
pub spec fn are_final(landings: [Equation?]) -> Bool {
  every pool in 0..landings.size {
    if landings[pool] is some(row) { row.pool == pool and names_no_pool(row, landings.size) }
  }
}

// A pool has a solution only if it's in the system, and each pool that it charges has one too.
pub spec fn skips_nothing(system: [Equation?], landings: [Equation?]) -> Bool {
  landings.size == system.size and every pool in 0..system.size {
    landings[pool] is none or (system[pool] is some(row) and is_ready(row, landings, []))
  }
}

// Each pool that the row names has a solution, or is among `pending`.
pub spec fn is_ready(row: Equation, landings: [Equation?], pending: [Account]) -> Bool {
  every to in 0..landings.size {
    if mentions(row.terms, to) { landings[to] is not none or pending.has(to) }
  }
}

// No pool in the region charges one outside it.
pub spec fn is_closed(system: [Equation?], region: Region) -> Bool {
  every pool in 0..system.size {
    every to in 0..system.size {
      if region.has(pool) and system[pool] is some(row) and mentions(row.terms, to) {
        region.has(to)
      }
    }
  }
}

pub spec fn holds_at(system: [Equation?], pool: Int, values: Values) -> Bool {
  0 <= pool < system.size and system[pool] is some(row) and row.holds(values)
}

// The equations hold for each pool in the region that has a solution.
pub spec fn hold_where_solved(
  system: [Equation?],
  landings: [Equation?],
  region: Region,
  values: Values,
) -> Bool {
  every pool in 0..landings.size {
    if region.has(pool) and landings[pool] is not none { holds_at(system, pool, values) }
  }
}

pub spec fn are_equivalent(system: [Equation?], landings: [Equation?]) -> Bool {
  every region: Region {
    every values: Values {
      if is_closed(system, region) {
        hold_where_solved(system, landings, region, values)
          == hold_where_solved(landings, landings, region, values)
      }
    }
  }
}

// Every pool in the region is in the system, and passes on less than its own weight.
pub spec fn settles(system: [Equation?], region: Region, values: Values) -> Bool {
  is_closed(system, region) and values.are_weights() and every pool in 0..system.size {
    if region.has(pool) { system[pool] is some(row) and not row.is_covered(values) }
  }
}

pub fn solve(system: [Equation?]) -> Solution {
  proved require is_numbered(system)
  claim are_final(result.landings) and skips_nothing(system, result.landings)

  // The solutions follow from the system.
  claim every values: Values {
    if all_covered(system, values) { all_covered(result.landings, values) }
  }

  // They have just the same solutions as the system, in any part of it that stands by itself.
  claim are_equivalent(system, result.landings)

  // Any part of the system that settles is solved.
  claim every region: Region {
    every values: Values {
      if settles(system, region, values) {
        every pool in 0..system.size {
          if region.has(pool) { result.landings[pool] is not none }
        }
      }
    }
  }

  links = links_of(system)
  found = circles.find(links)
  prove every region: Region {
    if is_closed(system, region) { circles.is_closed(links, region) }
  }

  var landings = List<Equation?>.filled(system.size, none)
  var runaways = List<Runaway>()
  for number, members in found.members {
    invariant are_final(landings) and skips_nothing(system, landings)
    invariant are_equivalent(system, landings)
    invariant every region: Region {
      every values: Values {
        if settles(system, region, values) {
          every pool in 0..system.size {
            if region.has(pool) and found.numbers[pool] < number { landings[pool] is not none }
          }
        }
      }
    }

    invariant every pool in 0..system.size {
      found.numbers[pool] < number or landings[pool] is none
    }

    invariant every values: Values {
      if all_covered(system, values) { all_covered(landings, values) }
    }

    rows = rows_of(system, members) else continue
    prove every region: Region {
      every values: Values {
        if settles(system, region, values) {
          (every pool in members { not region.has(pool) })
            or (none_covered(rows, values)
              and every row in rows { is_ready(row, landings, members) })
        }
      }
    } by {
      if members.first_where(pool => region.has(pool)) is some(first) {
        prove every pool in members { region.has(pool) }
        prove none_covered(rows, values)
        prove every row in rows {
          every to in 0..system.size {
            if mentions(row.terms, to) { region.has(to) and found.numbers[to] <= number }
          }
        }
      }
    }

    pivots = pivots_of(rows, members, system.size) catch runaway {
      runaways.push(runaway)
      continue
    }

    // Every member can reach all that the others charge, so they're solved together or not at all.
    if not are_ready(rows, landings, found, number) { continue }
    spec earlier = landings
    substitute_back(edit landings, pivots, members)
    proof stays_equivalent(system, earlier, landings, members, rows, pivots)
  }

  Solution { landings, runaways }
}

// Whether each pool that these rows name has a solution, apart from those in circle `number`.
fn are_ready(rows: [Equation], landings: [Equation?], found: Circles, number: Size) -> Bool {
  proved require lists_each_once(found.members, found.numbers)
  proved require found.numbers.size == landings.size and number < found.members.size
  claim result == every row in rows { is_ready(row, landings, found.members[number]) }

  rows.all(row => row.terms.all(term => {
    term.account >= landings.size
      or landings[term.account] is not none
      or found.numbers[term.account] == number
  }))
}

// For each pool, the pools that its equation names.
fn links_of(system: [Equation?]) -> List<List<Account>> {
  claim result.size == system.size
  claim every pool in 0..system.size {
    every to in 0..system.size {
      result[pool].has(to) == (system[pool] is some(row) and mentions(row.terms, to))
    }
  }

  claim every targets in result {
    every to in targets { to < system.size }
  }

  system.map(item => {
    row = item else return []
    row.terms.map(term => term.account).filter(account => account < system.size)
  })
}

// Returns none if one of the members is left out.
fn rows_of(system: [Equation?], members: [Account]) -> List<Equation>? {
  claim if result is some(rows) {
    are_rows_of(rows, system, members)
  } else {
    any pool in members { pool < system.size and system[pool] is none }
  }

  var rows = List<Equation>()
  for pool in members { rows.push(try system[pool]) }
  rows
}

// Does what `break_circle` does, in bundles if that's quicker.
fn pivots_of(rows: [Equation], members: [Account], pool_count: Size) -> List<Equation> {
  proved require belong_to(rows, members) and every pool in members { pool < pool_count }
  claim if succeeds {
    belong_to(result, members) and is_triangular(result, members, members.size)
  }

  claim every account: Account {
    if succeeds and none_mention(rows, account) { none_mention(result, account) }
  }

  claim every values: Values {
    if succeeds and each_covered(rows, values) { each_covered(result, values) }
  }

  claim every values: Values {
    if succeeds { each_holds(result, values) == each_holds(rows, values) }
  }

  claim every values: Values {
    if values.are_weights() and none_covered(rows, values) { succeeds }
  }

  if not is_wide(rows, members) { return break_circle(rows, members) }

  bundles = Bundles { first: pool_count, exits: rows.map(row => row.exits(members)) }
  packed = List.filled_by(rows.size, at => bundles.packed(rows[at], at, members))
  proof packing_keeps_meaning(bundles, packed, rows)

  // The first pass takes the earlier members out of each row, and the second takes the later ones.
  spec unsolved = packed
  forward = break_circle(packed, members)
  proof order_is_ignored(forward)
  backward = break_circle(forward.reversed(), members.reversed())
  proof order_is_ignored(backward)
  solved = backward.reversed()
  proof both_passes_clear(unsolved, forward, backward, members, bundles)

  pivots = solved.map(row => bundles.unpacked(row))
  proof packing_keeps_meaning(bundles, solved, pivots)
  prove every account: Account {
    if members.has(account) or none_mention(rows, account) { none_mention(pivots, account) }
  } by {
    prove not bundles.has_exit_to(account)
  }

  pivots
}

// Bundles shorten the rows if those have more exits than the circle has members. But unpacking
// takes a step for each pair of members, which only pays if many pairs charge each other anyway.
fn is_wide(rows: [Equation], members: [Account]) -> Bool {
  inside = Set.of(members)
  links = rows.sum(row => row.terms.count(term => inside.has(term.account)))
  exits = rows.sum(row => row.terms.size) - links
  pairs = members.size * members.size
  exits > pairs and 4 * links >= pairs
}

// Rewrites a circle's equations so that each names only later members, and accounts outside it.
// With no negative rates, a circle settles exactly when each member in turn can be isolated.
fn break_circle(take rows: List<Equation>, members: [Account]) -> List<Equation> {
  proved require belong_to(rows, members)
  claim if succeeds {
    belong_to(result, members) and is_triangular(result, members, members.size)
  }

  claim if succeeds { adds_no_account(result, old rows) }

  claim every values: Values {
    if succeeds and each_covered(old rows, values) { each_covered(result, values) }
  }

  claim every values: Values {
    if succeeds { each_holds(result, values) == each_holds(old rows, values) }
  }

  claim every values: Values {
    if values.are_weights() and none_covered(old rows, values) {
      succeeds and none_covered(result, values)
    }
  }

  for at, pool in members {
    // The members before `at` have been eliminated.
    invariant belong_to(rows, members) and is_triangular(rows, members, at)
    invariant every values: Values {
      if none_covered(old rows, values) { none_covered(rows, values) }
    }

    invariant every values: Values { each_holds(rows, values) == each_holds(old rows, values) }

    pivot = (copy rows[at]).isolated() catch e { fail Runaway { pool, returned: e.returned } }
    eliminate(edit rows, at, pivot)
    rows[at] = pivot
  }

  rows
}

// Takes the pivot's pool out of the rows after `at`.
fn eliminate(edit rows: List<Equation>, at: Size, pivot: Equation) {
  claim rows.size == old rows.size
  claim every i in 0..rows.size {
    if i <= at {
      identical(rows[i], (old rows)[i])
    } else {
      replaces(rows[i], (old rows)[i], pivot)
    }
  }

  for later in at + 1..rows.size {
    if rows[later].position_of(pivot.pool) is some(position) {
      rows[later] = rows[later].substituted(position, pivot)
    }
  }
}

// Solves a broken circle's members, from the last to the first.
fn substitute_back(edit landings: List<Equation?>, pivots: [Equation], members: [Account]) {
  proved require are_final(landings) and has_no_repeats(members)
  proved require belong_to(pivots, members) and is_triangular(pivots, members, members.size)
  proved require every pivot in pivots { is_ready(pivot, landings, members) }
  claim are_final(landings) and adds_only(landings, old landings, members)
  claim every values: Values {
    if all_covered(old landings, values) and each_covered(pivots, values) {
      all_covered(landings, values)
    }
  }

  claim every values: Values {
    if exits_hold(pivots, members, old landings, values) {
      hold_for(landings, members, values) == each_holds(pivots, values)
    }
  }

  for at, pivot in reverse pivots {
    invariant every values: Values {
      if exits_hold(pivots, members, old landings, values) {
        hold_for(landings, members[at..], values) == each_holds(pivots[at..], values)
      }
    }

    invariant are_final(landings) and adds_only(landings, old landings, members[at..])
    invariant every values: Values {
      if all_covered(old landings, values) and each_covered(pivots, values) {
        all_covered(landings, values)
      }
    }

    landings[pivot.pool] = resolved(pivot, landings)
  }
}

// Replaces each pool in `row` with its solution.
fn resolved(row: Equation, landings: [Equation?]) -> Equation {
  proved require are_final(landings) and is_ready(row, landings, [])
  claim result.pool == row.pool and names_no_pool(result, landings.size)
  claim every values: Values {
    if row.is_covered(values) and all_covered(landings, values) { result.is_covered(values) }
  }

  claim every values: Values {
    if exits_hold([row], [], landings, values) { result.holds(values) == row.holds(values) }
  }

  var landing = copy row

  // The terms are in order, so any pools come first.
  while landing.terms.size > 0 and landing.terms[0].account < landings.size {
    invariant landing.pool == row.pool
    invariant every values: Values {
      if exits_hold([row], [], landings, values) { landing.holds(values) == row.holds(values) }
    }

    invariant every to in 0..landings.size {
      if mentions(landing.terms, to) { mentions(row.terms, to) }
    }

    prove landings[landing.terms[0].account] is not none
    solved = landings[landing.terms[0].account] else panic("the row's pools are solved")
    landing = landing.substituted(0, solved)
  }

  landing
}
