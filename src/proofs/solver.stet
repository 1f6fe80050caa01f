// What the solver's helpers claim of a circle's rows, and the lemma that joins those claims up.
part of solver

spec fn none_covered(rows: [Equation], values: Values) -> Bool {
  every row in rows { not row.is_covered(values) }
}

spec fn each_holds(rows: [Equation], values: Values) -> Bool {
  every row in rows { row.holds(values) }
}

spec fn hold_for(system: [Equation?], pools: [Account], values: Values) -> Bool {
  every pool in pools { holds_at(system, pool, values) }
}

// The solutions hold for the pools outside a circle that its rows name.
spec fn exits_hold(
  rows: [Equation],
  members: [Account],
  landings: [Equation?],
  values: Values,
) -> Bool {
  every to in 0..landings.size {
    members.has(to) or none_mention(rows, to) or holds_at(landings, to, values)
  }
}

spec fn belong_to(rows: [Equation], members: [Account]) -> Bool {
  rows.size == members.size and every at in 0..rows.size { rows[at].pool == members[at] }
}

spec fn each_covered(rows: [Equation], values: Values) -> Bool {
  every row in rows { row.is_covered(values) }
}

spec fn none_mention(rows: [Equation], account: Int) -> Bool {
  every row in rows { not mentions(row.terms, account) }
}

// The first `count` members are gone from their own rows, and from all later ones.
spec fn is_triangular(rows: [Equation], members: [Account], count: Int) -> Bool {
  rows.size == members.size and every at in 0..rows.size {
    every earlier in 0..=at {
      if earlier < count { not mentions(rows[at].terms, members[earlier]) }
    }
  }
}

// Each row names only accounts that were in it already, or in a row before it.
spec fn adds_no_account(rows: [Equation], earlier: [Equation]) -> Bool {
  rows.size == earlier.size and every at in 0..rows.size {
    every account: Account {
      if mentions(rows[at].terms, account) {
        any from in 0..=at { mentions(earlier[from].terms, account) }
      }
    }
  }
}

spec fn are_rows_of(rows: [Equation], system: [Equation?], members: [Account]) -> Bool {
  rows.size == members.size and every at in 0..members.size {
    members[at] < system.size and system[members[at]] is some(row) and identical(row, rows[at])
  }
}

// `new` is what `row` becomes when the pivot's pool is taken out of it.
spec fn replaces(new: Equation, row: Equation, pivot: Equation) -> Bool {
  new.pool == row.pool
    and (every account: Account {
      if mentions(new.terms, account) {
        mentions(pivot.terms, account) or (mentions(row.terms, account) and account != pivot.pool)
      }
    })
    and (every values: Values {
      if row.is_covered(values) == pivot.is_covered(values) {
        new.is_covered(values) == row.is_covered(values)
      }
    })
    and (every values: Values {
      if pivot.holds(values) { new.holds(values) == row.holds(values) }
    })
}

// `landings` has a solution for each of `pools`, and is otherwise as it was.
spec fn adds_only(landings: [Equation?], earlier: [Equation?], pools: [Account]) -> Bool {
  landings.size == earlier.size and every pool in 0..landings.size {
    if pools.has(pool) {
      landings[pool] is not none
    } else {
      identical(landings[pool], earlier[pool])
    }
  }
}

proof fn packing_keeps_meaning(bundles: Bundles, packed: [Equation], rows: [Equation]) {
  require packed.size == rows.size
  require every at in 0..rows.size { bundles.is_packing(packed[at], rows[at]) }
  claim every values: Values {
    each_covered(packed, bundles.valued(values)) == each_covered(rows, values)
      and none_covered(packed, bundles.valued(values)) == none_covered(rows, values)
      and each_holds(packed, bundles.valued(values)) == each_holds(rows, values)
  }
}

proof fn order_is_ignored(rows: [Equation]) {
  claim every values: Values {
    each_covered(rows.reversed(), values) == each_covered(rows, values)
      and none_covered(rows.reversed(), values) == none_covered(rows, values)
      and each_holds(rows.reversed(), values) == each_holds(rows, values)
  }
}

// After a pass in each direction, no row names a member.
proof fn both_passes_clear(
  packed: [Equation],
  forward: [Equation],
  backward: [Equation],
  members: [Account],
  bundles: Bundles,
) {
  require every row in packed {
    every term in row.terms { members.has(term.account) or bundles.has(term.account) }
  }

  require packed.size == members.size, adds_no_account(forward, packed)
  require is_triangular(forward, members, members.size),
    adds_no_account(backward, forward.reversed())
  require is_triangular(backward, members.reversed(), members.size)
  claim every row in backward {
    every term in row.terms { bundles.has(term.account) }
  }
}

proof fn stays_equivalent(
  system: [Equation?],
  earlier: [Equation?],
  landings: [Equation?],
  members: [Account],
  rows: [Equation],
  pivots: [Equation],
) {
  require earlier.size == system.size,
    are_equivalent(system, earlier),
    adds_only(landings, earlier, members)
  require are_rows_of(rows, system, members), every pool in members { earlier[pool] is none }
  require every row in rows { is_ready(row, earlier, members) }
  require every region: Region {
    if is_closed(system, region) {
      (every pool in members { region.has(pool) })
        or (every pool in members { not region.has(pool) })
    }
  }

  require every account: Account {
    if none_mention(rows, account) { none_mention(pivots, account) }
  }

  require every values: Values { each_holds(pivots, values) == each_holds(rows, values) }
  require every values: Values {
    if exits_hold(pivots, members, earlier, values) {
      hold_for(landings, members, values) == each_holds(pivots, values)
    }
  }

  claim are_equivalent(system, landings)

  prove every region: Region {
    every values: Values {
      if is_closed(system, region) {
        hold_where_solved(system, landings, region, values)
          == hold_where_solved(landings, landings, region, values)
      }
    }
  } by {
    if every pool in members { region.has(pool) } {
      prove if hold_where_solved(earlier, earlier, region, values) {
        exits_hold(pivots, members, earlier, values)
      }
    }
  }
}
