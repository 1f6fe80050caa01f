// Solves a wide circle, which is one whose members charge each other and many accounts outside it,
// without carrying all of those exits through each step.
//
// Each member's exits are packed into one term, for a stand-in account that's called a bundle. Once
// no row names a member, the bundles are unpacked. That only multiplies long numbers by the rules'
// own short ones.
part proofs/bundles

import big { Nat }
import ./elimination {
  adds_no_account, belong_to, break_circle, each_covered, each_holds, is_triangular, none_covered,
  none_mention, restates,
}
import ./equation { Equation, Term, Values, collected, in_lowest_terms, mentions, scaled, worth }
import ./plan { Account }

// Account `first + at` stands for the terms in `exits[at]`. The members all come before `first`.
data Bundles { first: Account, exits: List<List<Term>> }

// Unpacking takes a step for each pair of members, even those with no link, so it only pays if many
// are linked. In circles of 64 and 128 pools that charged 200 companies, the two ways took about as
// long with one pair in 4 linked. With one in 16, bundles took over twice as long.
const max_pairs_per_link = 4

// Whether bundles are likely to be quicker. They give each row up to a term for each member, so
// they only shorten rows that have more exits than that.
pub fn is_wide(rows: [Equation], members: [Account]) -> Bool {
  inside = Set.of(members)
  links = rows.sum(row => row.terms.count(term => inside.has(term.account)))
  exits = rows.sum(row => row.terms.size) - links
  pairs = members.size * members.size
  exits > pairs and pairs <= max_pairs_per_link * links
}

// Returns each member's equation in terms of accounts outside the circle alone, or fails with a
// Runaway.
pub fn solve(rows: [Equation], members: [Account], pool_count: Size) -> List<Equation> {
  proved require belong_to(rows, members) and every pool in members { pool < pool_count }
  claim if succeeds { belong_to(result, members) and restates(result, rows) }
  claim every pool in members {
    if succeeds { none_mention(result, pool) }
  }

  claim every values: Values {
    if values.are_weights() and none_covered(rows, values) { succeeds }
  }

  bundles = Bundles { first: pool_count, exits: rows.map(row => exits_of(row, members)) }
  packed = List.filled_by(rows.size, at => bundles.packed(rows[at], at, members))
  proof packing_keeps_meaning(bundles, packed, rows)

  // The first pass takes the earlier members out of each row, and the second takes the later ones.
  spec unsolved = packed
  forward = break_circle(packed, members)
  proof order_is_ignored(forward)
  backward = break_circle(forward.reversed(), members.reversed())
  proof order_is_ignored(backward)
  solved = backward.reversed()
  proof both_passes_clear(unsolved, forward, backward, members, bundles)

  unpacked = solved.map(row => bundles.unpacked(row))
  proof packing_keeps_meaning(bundles, solved, unpacked)
  prove every account: Account {
    if members.has(account) or none_mention(rows, account) { none_mention(unpacked, account) }
  } by {
    prove not bundles.has_exit_to(account)
  }

  unpacked
}

// The terms for accounts outside the circle.
fn exits_of(row: Equation, members: [Account]) -> List<Term> {
  row.terms.filter(term => not members.has(term.account))
}

fn Bundles.packed(self, row: Equation, at: Size, members: [Account]) -> Equation {
  proved require at < @exits.size and identical(@exits[at], exits_of(row, members))
  proved require row.pool < @first and every pool in members { pool < @first }
  claim @is_packing(result, row)
  claim every term in result.terms { members.has(term.account) or @has(term.account) }

  var terms = row.terms.filter(term => members.has(term.account))
  prove every values: Values {
    worth(terms, @valued(values)) + worth(@exits[at], values) == worth(row.terms, values)
  }

  terms.push(Term { account: @first + at, parts: Nat.from_u64(1) })
  in_lowest_terms(row.pool, row.whole, terms)
}

fn Bundles.unpacked(self, packed: Equation) -> Equation {
  proved require packed.pool < @first and every term in packed.terms { @has(term.account) }
  claim @is_packing(packed, result)
  claim every account: Account {
    if mentions(result.terms, account) { @has_exit_to(account) }
  }

  var terms = List<Term>()
  for at, term in packed.terms {
    invariant every values: Values {
      worth(terms, values) == worth(packed.terms[..at], @valued(values))
    }

    terms = collected(terms + scaled(@exits[term.account - @first], term.parts))
  }

  in_lowest_terms(packed.pool, packed.whole, terms)
}
