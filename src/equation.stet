// One pool's equation, and the two steps that solve a system of them.
//
// An equation says where a unit that enters a pool goes. If it's split into 10 parts, 3 for HR and
// 7 for UK, then 10 IT = 3 HR + 7 UK. Everything is a whole number, so nothing is ever rounded.
//
// The claims here give each account an arbitrary value, and say that a pool is *covered* if what it
// passes on is worth at least its own value. Each step keeps a pool covered, for all values at
// once. It also keeps one uncovered, and neither adds a solution nor loses one. What a user relies
// on follows from those facts, by choosing the values (see allocation.stet).
import big { Nat }
import ./fraction { Fraction, divide_exactly }
import ./plan { Account, Charge, go_to }
import ./ratio { Ratio, ratio_of }

// Whether the rules' markups are left aside or added.
pub type Basis = at_cost | with_markups

pub data Term { account: Account, parts: Nat }

pub type Equation {
  pub readonly pool: Account,
  pub readonly whole: Nat,
  pub readonly terms: List<Term>,
}
  claim @whole.value() > 0
  // No account appears twice.
  claim is_in_order(@terms)

// At least as much comes back to a pool as entered it. `returned` is the amount for each unit.
pub data Unsettled { returned: Fraction }

// A value for each account. Those past the end of the list have the value `others`.
pub spec data Values { listed: List<Int>, others: Int }

pub spec fn Values.at(self, account: Int) -> Int { @listed.get(account) else @others }

pub spec fn Values.are_weights(self) -> Bool {
  @others >= 0 and every value in @listed { value >= 0 }
}

pub spec fn worth(terms: [Term], values: Values) -> Int {
  terms.sum(term => term.parts.value() * values.at(term.account))
}

pub spec fn Equation.is_covered(self, values: Values) -> Bool {
  @whole.value() * values.at(@pool) <= worth(@terms, values)
}

pub spec fn Equation.holds(self, values: Values) -> Bool {
  @whole.value() * values.at(@pool) == worth(@terms, values)
}

pub spec fn mentions(terms: [Term], account: Int) -> Bool {
  any term in terms { term.account == account }
}

pub spec fn is_in_order(terms: [Term]) -> Bool {
  every j in 0..terms.size {
    every i in 0..j { terms[i].account < terms[j].account }
  }
}

// What's charged for each unit in its pool: its share, or its share times (1 + its markup).
pub spec fn rate(charge: Charge, basis: Basis) -> Ratio {
  match basis {
    :at_cost => ratio_of(charge.share)
    :with_markups => ratio_of(charge.share).times(Ratio.of(1).plus(ratio_of(charge.markup)))
  }
}

// The sum, over the charges, of each one's rate times its recipient's value.
pub spec fn passed_on(charges: [Charge], basis: Basis, values: Values) -> Ratio {
  claim result.below > 0

  last = charges.last() else return Ratio.of(0)
  before = passed_on(charges[..charges.size - 1], basis, values)
  before.plus(rate(last, basis).times(Ratio.of(values.at(last.to))))
}

pub spec fn charges_cover(pool: Int, charges: [Charge], basis: Basis, values: Values) -> Bool {
  total = passed_on(charges, basis, values)
  values.at(pool) * total.below <= total.above
}

pub fn Equation.of(pool: Account, charges: [Charge], basis: Basis) -> Equation {
  claim result.pool == pool
  claim every account: Account { mentions(result.terms, account) == go_to(charges, account) }
  claim every values: Values {
    result.is_covered(values) == charges_cover(pool, charges, basis, values)
  }

  whole = common_denominator(charges, basis)
  var terms = List<Term>()
  for at, charge in charges {
    invariant every account: Account { mentions(terms, account) == go_to(charges[..at], account) }
    invariant every values: Values {
      worth(terms, values) * passed_on(charges[..at], basis, values).below
        == passed_on(charges[..at], basis, values).above * whole.value()
    }

    (above, below) = rate_of(charge, basis)
    parts = divide_exactly(whole, below).mul(above)

    prove every values: Values {
      (worth(terms, values) + parts.value() * values.at(charge.to))
          * passed_on(charges[..at + 1], basis, values).below
        == passed_on(charges[..at + 1], basis, values).above * whole.value()
    }

    prove (parts.value() > 0) == (above.value() > 0)

    // A charge of 0% carries nothing, so it mustn't tie its pool to its recipient.
    if not parts.is_zero() { terms.push(Term { account: charge.to, parts }) }
  }

  prove every values: Values {
    (whole.value() * values.at(pool) <= worth(terms, values))
      == charges_cover(pool, charges, basis, values)
  } by {
    equal_ratios_compare_alike(
      passed_on(charges, basis, values),
      worth(terms, values),
      whole.value(),
      values.at(pool),
    )
  }

  in_lowest_terms(pool, whole, collected(terms))
}

// Replaces the term at `at` with what that pool's own equation says.
pub fn Equation.substituted(self, at: Size, other: Equation) -> Equation {
  require at < @terms.size and @terms[at].account == other.pool
  claim result.pool == @pool
  claim every account: Account {
    mentions(result.terms, account)
      == (mentions(other.terms, account) or (mentions(@terms, account) and account != other.pool))
  }

  claim every values: Values {
    if @is_covered(values) == other.is_covered(values) {
      result.is_covered(values) == @is_covered(values)
    }
  }

  claim every values: Values {
    if other.holds(values) { result.holds(values) == @holds(values) }
  }

  var kept = copy @terms
  replaced = kept.remove(at)

  // A circle's solutions have much the same long whole. Cancelling it here is one division, where
  // multiplying by it would cost every term a long multiplication and two long divisions.
  times = Fraction(replaced.parts, other.whole)
  terms = scaled(kept, times.denominator) + scaled(other.terms, times.numerator)
  whole = @whole.mul(times.denominator)
  prove every values: Values {
    worth(terms, values) - whole.value() * values.at(@pool)
      == times.denominator.value() * @surplus(values)
        + times.numerator.value() * other.surplus(values)
  }

  // The new surplus is made of the two old ones, so it can only have a sign that they allow.
  prove every values: Values {
    combines(
      worth(terms, values) - whole.value() * values.at(@pool),
      @surplus(values),
      other.surplus(values),
    )
  } by {
    signs_combine(
      times.denominator.value(),
      @surplus(values),
      times.numerator.value(),
      other.surplus(values),
    )
  }

  in_lowest_terms(@pool, whole, collected(terms))
}

// Removes the pool's charge to itself. What comes back goes round again and again, and so in the
// end it's shared among the other terms in proportion. That's only true if it shrinks each time.
pub fn Equation.isolated(take self) -> Equation {
  claim if succeeds { result.pool == old @pool }
  claim every account: Account {
    if succeeds {
      mentions(result.terms, account) == (mentions(old @terms, account) and account != result.pool)
    }
  }

  claim every values: Values {
    if succeeds {
      result.is_covered(values) == (old self).is_covered(values)
        and result.holds(values) == (old self).holds(values)
    }
  }

  // It can only fail if the pool passes on at least its own weight, however the weights are chosen.
  claim every values: Values {
    if fails and values.are_weights() { (old self).is_covered(values) }
  }

  at = @position_of(@pool) else return self
  var terms = copy @terms
  returned = terms.remove(at).parts
  if returned.compare(@whole) >= 0 { fail Unsettled { returned: Fraction(returned, @whole) } }

  whole = @whole.checked_sub(returned) else panic("less came back than went out")
  Equation { pool: @pool, whole, terms }
}

pub fn Equation.position_of(self, account: Account) -> Size? {
  claim if result is some(at) { at < @terms.size and @terms[at].account == account }
  claim if result is none {
    every term in @terms { term.account != account }
  }

  at = @terms.partition_point(term => term.account < account)
  if at < @terms.size and @terms[at].account == account { at } else { none }
}

pub spec fn Equation.has_share(self, account: Int, share: Fraction) -> Bool {
  (mentions(@terms, account) or share.numerator.value() == 0) and every term in @terms {
    if term.account == account { share.is_ratio(term.parts.value(), @whole.value()) }
  }
}

pub spec fn Equation.has_total(self, total: Fraction) -> Bool {
  total.is_ratio(@terms.sum(term => term.parts.value()), @whole.value())
}

// The shares add up to exactly one.
pub spec fn Equation.adds_up(self) -> Bool {
  @terms.sum(term => term.parts.value()) == @whole.value()
}

// How much of each unit goes to this account.
pub fn Equation.share_of(self, account: Account) -> Fraction {
  claim @has_share(account, result)

  at = @position_of(account) else return Fraction.of(0)
  Fraction(@terms[at].parts, @whole)
}

// How much of each unit goes to all the accounts together.
pub fn Equation.total(self) -> Fraction {
  claim @has_total(result)

  Fraction(@total_parts(), @whole)
}

pub fn Equation.total_parts(self) -> Nat {
  claim result.value() == @terms.sum(term => term.parts.value())

  var parts = Nat.zero()
  for term in @terms { parts = parts.add(term.parts) }
  parts
}

// A numerator and a denominator.
fn rate_of(charge: Charge, basis: Basis) -> (Nat, Nat) {
  claim result.0.value() == rate(charge, basis).above
    and result.1.value() == rate(charge, basis).below

  match basis {
    :at_cost => (charge.share.numerator, charge.share.denominator)
    :with_markups => (
      charge.share.numerator.mul(charge.markup.denominator.add(charge.markup.numerator)),
      charge.share.denominator.mul(charge.markup.denominator),
    )
  }
}

fn common_denominator(charges: [Charge], basis: Basis) -> Nat {
  claim result.value() > 0

  var common = Nat.from_u64(1)
  for charge in charges {
    invariant common.value() > 0

    (_, below) = rate_of(charge, basis)
    common = common.mul(divide_exactly(below, below.gcd(common)))
  }

  common
}

pub fn scaled(terms: [Term], factor: Nat) -> List<Term> {
  claim result.size == terms.size
  claim every i in 0..terms.size { result[i].account == terms[i].account }
  claim every values: Values {
    worth(result, values) == factor.value() * worth(terms, values)
  }

  var products = List<Term>()
  for at, term in terms {
    invariant every values: Values {
      worth(products, values) == factor.value() * worth(terms[..at], values)
    }

    products.push(Term { account: term.account, parts: term.parts.mul(factor) })
  }

  products
}

// Sorts the terms, and adds together those for the same account.
pub fn collected(take terms: List<Term>) -> List<Term> {
  claim is_in_order(result)
  claim every account: Account { mentions(result, account) == mentions(old terms, account) }
  claim every values: Values { worth(result, values) == worth(old terms, values) }

  terms.sort_by(term => term.account)
  var sums = List<Term>()
  for at, term in terms {
    invariant is_in_order(sums)
    invariant every account: Account { mentions(sums, account) == mentions(terms[..at], account) }
    invariant every sum in sums { at > 0 and sum.account <= terms[at - 1].account }
    invariant every values: Values { worth(sums, values) == worth(terms[..at], values) }

    if sums.size > 0 and sums[sums.size - 1].account == term.account {
      sums[sums.size - 1].parts = sums[sums.size - 1].parts.add(term.parts)
    } else {
      sums.push(term)
    }
  }

  sums
}

// Without this, the numbers would double in length with each pool of a circle.
pub fn in_lowest_terms(pool: Account, whole: Nat, take terms: List<Term>) -> Equation {
  proved require whole.value() > 0 and is_in_order(terms)
  claim result.pool == pool
  claim every account: Account {
    mentions(result.terms, account) == mentions(old terms, account)
  }

  claim every values: Values {
    result.is_covered(values) == (whole.value() * values.at(pool) <= worth(old terms, values))
  }

  claim every values: Values {
    result.holds(values) == (whole.value() * values.at(pool) == worth(old terms, values))
  }

  one = Nat.from_u64(1)
  var common = copy whole

  // The pools' terms come first, and often share a long factor that the companies' don't.
  for term in reverse terms {
    common = term.parts.gcd(common)
    if common == one { return Equation { pool, whole, terms } }
  }

  Equation { pool, whole: divide_exactly(whole, common), terms: divided(terms, common) }
}

fn divided(terms: [Term], divisor: Nat) -> List<Term> {
  claim result.size == terms.size
  claim every i in 0..terms.size { result[i].account == terms[i].account }
  claim every values: Values {
    divisor.value() * worth(result, values) == worth(terms, values)
  }

  var quotients = List<Term>()
  for at, term in terms {
    invariant every values: Values {
      divisor.value() * worth(quotients, values) == worth(terms[..at], values)
    }

    quotients.push(Term { account: term.account, parts: divide_exactly(term.parts, divisor) })
  }

  quotients
}

proof fn equal_ratios_compare_alike(ratio: Ratio, parts: Int, whole: Int, value: Int) {
  require whole > 0, ratio.below > 0, parts * ratio.below == ratio.above * whole
  claim (whole * value <= parts) == (value * ratio.below <= ratio.above)
}

// How much more a pool passes on than it's worth, in parts.
spec fn Equation.surplus(self, values: Values) -> Int {
  worth(@terms, values) - @whole.value() * values.at(@pool)
}

// What a sum's sign can be, if it has some of `first` in it, and perhaps some of `second`.
spec fn combines(sum: Int, first: Int, second: Int) -> Bool {
  ((first < 0) != (second < 0) or (sum < 0) == (first < 0))
    and (second != 0 or (sum == 0) == (first == 0))
}

// Why a substitution keeps a pool covered, or uncovered: neither multiplier is negative.
proof fn signs_combine(first_times: Int, first: Int, second_times: Int, second: Int) {
  require first_times > 0, second_times >= 0
  claim combines(first_times * first + second_times * second, first, second)
}
