// Lets a circle be solved without carrying all that it charges outside itself through each step.
//
// Each member's charges out of the circle are packed into one term, for a stand-in account that's
// called a bundle. Once no row names a member, the bundles are unpacked. That only multiplies long
// numbers by the rules' own short ones.
part of equation

// Account `first + at` stands for the terms in `exits[at]`. The members all come before `first`.
pub data Bundles { first: Account, exits: List<List<Term>> }

// The same values for the members, with each bundle worth what's in it.
pub spec fn Bundles.valued(self, values: Values) -> Values {
  claim every account in 0..@first { result.at(account) == values.at(account) }
  claim every at, terms in @exits { result.at(@first + at) == worth(terms, values) }
  claim if values.are_weights() { result.are_weights() }

  Values {
    listed: range_list(0, @first).map(account => values.at(account))
      + @exits.map(terms => worth(terms, values)),
    others: 0,
  }
}

// Whether `packed` says just what `row` does.
pub spec fn Bundles.is_packing(self, packed: Equation, row: Equation) -> Bool {
  packed.pool == row.pool and every values: Values {
    packed.is_covered(@valued(values)) == row.is_covered(values)
      and packed.holds(@valued(values)) == row.holds(values)
  }
}

pub spec fn Bundles.has(self, account: Int) -> Bool { @first <= account < @first + @exits.size }

pub spec fn Bundles.has_exit_to(self, account: Int) -> Bool {
  any terms in @exits { mentions(terms, account) }
}

// The terms for accounts outside the circle.
pub fn Equation.exits(self, members: [Account]) -> List<Term> {
  @terms.filter(term => not members.has(term.account))
}

pub fn Bundles.packed(self, row: Equation, at: Size, members: [Account]) -> Equation {
  proved require at < @exits.size and identical(@exits[at], row.exits(members))
  proved require row.pool < @first and every pool in members { pool < @first }
  claim @is_packing(result, row)
  claim every term in result.terms { members.has(term.account) or @has(term.account) }

  var terms = row.terms.filter(term => members.has(term.account))
  prove every values: Values {
    worth(terms, @valued(values)) + worth(@exits[at], values) == worth(row.terms, values)
  }

  terms.push(Term { account: @first + at, parts: Nat.from_u64(1) })
  Equation { pool: row.pool, whole: row.whole, terms }
}

pub fn Bundles.unpacked(self, packed: Equation) -> Equation {
  proved require packed.pool < @first and every term in packed.terms { @has(term.account) }
  claim @is_packing(packed, result)
  claim every account: Account {
    if mentions(result.terms, account) { @has_exit_to(account) }
  }

  var terms = List<Term>()
  for at, term in packed.terms {
    invariant every values: Values {
      worth(terms, values) == worth(packed.terms[..at], @valued(values))
    }

    terms = collected(terms + scaled(@exits[term.account - @first], term.parts))
  }

  in_lowest_terms(packed.pool, packed.whole, terms)
}
