// Solves the pools' equations together, by exact Gaussian elimination, a circle at a time.
//
// A system has an item for each pool. It's none for a pool that's left out, and any pool that can
// reach such a one has no solution either.
import ./circles
import ./equation { Equation, Values }
import ./fraction { Fraction }
import ./plan { Account }

// For each unit that enters `pool`, at least `returned` comes back to it, which is 1 or more.
pub data Runaway { pool: Account, returned: Fraction }

// `landings` has each pool's equation in terms of companies alone. `runaways` has a pool from each
// circle that doesn't settle.
pub data Solution { landings: List<Equation?>, runaways: List<Runaway> }

pub spec fn is_numbered(system: [Equation?]) -> Bool {
  every pool in 0..system.size {
    if system[pool] is some(row) { row.pool == pool }
  }
}

pub spec fn all_covered(system: [Equation?], values: Values) -> Bool {
  every pool in 0..system.size {
    if system[pool] is some(row) { row.is_covered(values) }
  }
}

pub spec fn names_no_pool(row: Equation, pool_count: Int) -> Bool {
  every term in row.terms { term.account >= pool_count }
}

pub fn solve(system: [Equation?]) -> Solution {
  proved require is_numbered(system)
  claim result.landings.size == system.size and is_numbered(result.landings)
  claim every pool in 0..system.size {
    if result.landings[pool] is some(row) {
      system[pool] is not none and names_no_pool(row, system.size)
    }
  }

  // The solutions follow from the system.
  claim every values: Values {
    if all_covered(system, values) { all_covered(result.landings, values) }
  }

  var rows = copy system
  var landings = List<Equation?>.filled(system.size, none)
  var runaways = List<Runaway>()
  for members in circles.find(links_of(system)).members {
    invariant is_numbered(rows) and is_numbered(landings)
    invariant every pool in 0..system.size {
      if landings[pool] is some(row) {
        system[pool] is not none and names_no_pool(row, system.size)
      }
    }

    invariant every values: Values {
      if all_covered(system, values) { all_covered(rows, values) and all_covered(landings, values) }
    }

    break_circle(edit rows, members) catch runaway {
      runaways.push(runaway)
      continue
    }

    for pool in reverse members {
      invariant landings.size == system.size and is_numbered(landings)
      invariant every other in 0..system.size {
        if landings[other] is some(row) {
          system[other] is not none and names_no_pool(row, system.size)
        }
      }

      invariant every values: Values {
        if all_covered(system, values) { all_covered(landings, values) }
      }

      if system[pool] is not none and rows[pool] is some(row) {
        landings[pool] = resolved(row, landings)
      }
    }
  }

  Solution { landings, runaways }
}

// For each pool, the pools that its equation names.
fn links_of(system: [Equation?]) -> List<List<Account>> {
  system.map(item => {
    row = item else return []
    row.terms.map(term => term.account).filter(account => account < system.size)
  })
}

// Rewrites a group's equations so that each names only later members, and accounts outside it.
// With no negative rates, a circle settles exactly when each member in turn can be isolated.
fn break_circle(edit rows: List<Equation?>, members: [Account]) {
  proved require is_numbered(rows)
  claim rows.size == old rows.size and is_numbered(rows)
  claim every values: Values {
    if all_covered(old rows, values) { all_covered(rows, values) }
  }

  for at, pool in members {
    row = rows[pool] else continue
    pivot = row.isolated() catch e { fail Runaway { pool, returned: e.returned } }
    eliminate(edit rows, members[at + 1..], pivot)
    rows[pool] = pivot
  }
}

// Takes the pivot's pool out of these pools' equations.
fn eliminate(edit rows: List<Equation?>, pools: [Account], pivot: Equation) {
  proved require is_numbered(rows)
  claim rows.size == old rows.size and is_numbered(rows)
  claim every values: Values {
    if all_covered(old rows, values) and pivot.is_covered(values) { all_covered(rows, values) }
  }

  for pool in pools {
    if rows[pool] is some(row) and row.position_of(pivot.pool) is some(at) {
      rows[pool] = row.substituted(at, pivot)
    }
  }
}

// Replaces each pool in `row` with its solution. Returns none if one of them has none.
fn resolved(row: Equation, landings: [Equation?]) -> Equation? {
  proved require is_numbered(landings)
  claim if result is some(landing) {
    landing.pool == row.pool and names_no_pool(landing, landings.size)
  }

  claim every values: Values {
    if result is some(landing) and row.is_covered(values) and all_covered(landings, values) {
      landing.is_covered(values)
    }
  }

  var landing = copy row

  // The terms are in order, so any pools come first.
  while landing.terms.size > 0 and landing.terms[0].account < landings.size {
    landing = landing.substituted(0, try landings[landing.terms[0].account])
  }

  landing
}
