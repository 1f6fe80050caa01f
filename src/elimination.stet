// The forward pass of Gaussian elimination, on the equations of one circle. It's also what finds a
// circle that doesn't settle.
//
// `members` has the circle's pools in the order to eliminate them, and `rows` has their equations.
import ./equation { Equation, Values, mentions }
import ./fraction { Fraction }
import ./plan { Account }

// For each unit that enters `pool`, at least `returned` comes back to it, which is 1 or more.
pub data Runaway { pool: Account, returned: Fraction }

// Rewrites a circle's equations so that each names only later members, and accounts outside it.
// With no negative rates, a circle settles exactly when each member in turn can be isolated.
pub fn break_circle(take rows: List<Equation>, members: [Account]) -> List<Equation> {
  proved require belong_to(rows, members)
  claim if succeeds {
    belong_to(result, members) and is_triangular(result, members, members.size)
  }

  claim if succeeds {
    restates(result, old rows) and adds_no_account(result, old rows)
  }

  claim every values: Values {
    if values.are_weights() and none_covered(old rows, values) {
      succeeds and none_covered(result, values)
    }
  }

  for at, pool in members {
    // The members before `at` have been eliminated.
    invariant belong_to(rows, members) and is_triangular(rows, members, at)
    invariant every values: Values {
      if none_covered(old rows, values) { none_covered(rows, values) }
    }

    invariant every values: Values { each_holds(rows, values) == each_holds(old rows, values) }

    pivot = (copy rows[at]).isolated() catch e { fail Runaway { pool, returned: e.returned } }
    eliminate(edit rows, at, pivot)
    rows[at] = pivot
  }

  rows
}

// Takes the pivot's pool out of the rows after `at`.
fn eliminate(edit rows: List<Equation>, at: Size, pivot: Equation) {
  claim rows.size == old rows.size
  claim every i in 0..rows.size {
    if i <= at {
      identical(rows[i], (old rows)[i])
    } else {
      replaces(rows[i], (old rows)[i], pivot)
    }
  }

  for later in at + 1..rows.size {
    if rows[later].position_of(pivot.pool) is some(position) {
      rows[later] = rows[later].substituted(position, pivot)
    }
  }
}

pub spec fn belong_to(rows: [Equation], members: [Account]) -> Bool {
  rows.size == members.size and every at in 0..rows.size { rows[at].pool == members[at] }
}

pub spec fn each_covered(rows: [Equation], values: Values) -> Bool {
  every row in rows { row.is_covered(values) }
}

pub spec fn none_covered(rows: [Equation], values: Values) -> Bool {
  every row in rows { not row.is_covered(values) }
}

pub spec fn each_holds(rows: [Equation], values: Values) -> Bool {
  every row in rows { row.holds(values) }
}

pub spec fn none_mention(rows: [Equation], account: Int) -> Bool {
  every row in rows { not mentions(row.terms, account) }
}

// The first `count` members are gone from their own rows, and from all later ones.
pub spec fn is_triangular(rows: [Equation], members: [Account], count: Int) -> Bool {
  rows.size == members.size and every at in 0..rows.size {
    every earlier in 0..=at {
      if earlier < count { not mentions(rows[at].terms, members[earlier]) }
    }
  }
}

// Each row names only accounts that were in it already, or in a row before it.
pub spec fn adds_no_account(rows: [Equation], earlier: [Equation]) -> Bool {
  rows.size == earlier.size and every at in 0..rows.size {
    every account: Account {
      if mentions(rows[at].terms, account) {
        any from in 0..=at { mentions(earlier[from].terms, account) }
      }
    }
  }
}

// `new` says just what `rows` does, and names no other accounts.
pub spec fn restates(new: [Equation], rows: [Equation]) -> Bool {
  (every account: Account {
    if none_mention(rows, account) { none_mention(new, account) }
  })
    and (every values: Values {
      if each_covered(rows, values) { each_covered(new, values) }
    })
    and every values: Values { each_holds(new, values) == each_holds(rows, values) }
}

// `new` is what `row` becomes when the pivot's pool is taken out of it.
spec fn replaces(new: Equation, row: Equation, pivot: Equation) -> Bool {
  new.pool == row.pool
    and (every account: Account {
      if mentions(new.terms, account) {
        mentions(pivot.terms, account) or (mentions(row.terms, account) and account != pivot.pool)
      }
    })
    and (every values: Values {
      if row.is_covered(values) == pivot.is_covered(values) {
        new.is_covered(values) == row.is_covered(values)
      }
    })
    and (every values: Values {
      if pivot.holds(values) { new.holds(values) == row.holds(values) }
    })
}
