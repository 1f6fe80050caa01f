// Why packing a circle's rows, solving them and unpacking them gives the circle's own solution.
part of bundles

// The same values for the members, with each bundle worth what's in it.
spec fn Bundles.valued(self, values: Values) -> Values {
  claim every account in 0..@first { result.at(account) == values.at(account) }
  claim every at, terms in @exits { result.at(@first + at) == worth(terms, values) }
  claim if values.are_weights() { result.are_weights() }

  Values {
    listed: range_list(0, @first).map(account => values.at(account))
      + @exits.map(terms => worth(terms, values)),
    others: 0,
  }
}

// Whether `packed` says just what `row` does.
spec fn Bundles.is_packing(self, packed: Equation, row: Equation) -> Bool {
  packed.pool == row.pool and every values: Values {
    packed.is_covered(@valued(values)) == row.is_covered(values)
      and packed.holds(@valued(values)) == row.holds(values)
  }
}

spec fn Bundles.has(self, account: Int) -> Bool { @first <= account < @first + @exits.size }

spec fn Bundles.has_exit_to(self, account: Int) -> Bool {
  any terms in @exits { mentions(terms, account) }
}

proof fn packing_keeps_meaning(bundles: Bundles, packed: [Equation], rows: [Equation]) {
  require packed.size == rows.size
  require every at in 0..rows.size { bundles.is_packing(packed[at], rows[at]) }
  claim every values: Values {
    each_covered(packed, bundles.valued(values)) == each_covered(rows, values)
      and none_covered(packed, bundles.valued(values)) == none_covered(rows, values)
      and each_holds(packed, bundles.valued(values)) == each_holds(rows, values)
  }
}

proof fn order_is_ignored(rows: [Equation]) {
  claim every values: Values {
    each_covered(rows.reversed(), values) == each_covered(rows, values)
      and none_covered(rows.reversed(), values) == none_covered(rows, values)
      and each_holds(rows.reversed(), values) == each_holds(rows, values)
  }
}

// After a pass in each direction, no row names a member.
proof fn both_passes_clear(
  packed: [Equation],
  forward: [Equation],
  backward: [Equation],
  members: [Account],
  bundles: Bundles,
) {
  require every row in packed {
    every term in row.terms { members.has(term.account) or bundles.has(term.account) }
  }

  require packed.size == members.size, adds_no_account(forward, packed)
  require is_triangular(forward, members, members.size),
    adds_no_account(backward, forward.reversed())
  require is_triangular(backward, members.reversed(), members.size)
  claim every row in backward {
    every term in row.terms { bundles.has(term.account) }
  }
}
