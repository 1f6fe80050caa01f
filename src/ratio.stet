// Arithmetic on fractions for claims, which shares no code with the arithmetic that they check.
import ./fraction { Fraction }

// A fraction that needn't be in its lowest terms.
pub spec data Ratio { above: Int, below: Int }

pub spec fn ratio_of(fraction: Fraction) -> Ratio {
  Ratio { above: fraction.numerator.value(), below: fraction.denominator.value() }
}

pub spec fn Ratio.of(whole: Int) -> Ratio { Ratio { above: whole, below: 1 } }

pub spec fn Ratio.equals(self, other: Ratio) -> Bool {
  @below > 0 and other.below > 0 and @above * other.below == other.above * @below
}

pub spec fn Ratio.plus(self, other: Ratio) -> Ratio {
  Ratio { above: @above * other.below + other.above * @below, below: @below * other.below }
}

pub spec fn Ratio.times(self, other: Ratio) -> Ratio {
  Ratio { above: @above * other.above, below: @below * other.below }
}

pub spec fn Ratio.over(self, other: Ratio) -> Ratio {
  Ratio { above: @above * other.below, below: @below * other.above }
}

pub spec fn sum_of(fractions: [Fraction]) -> Ratio {
  claim result.below > 0

  last = fractions.last() else return Ratio.of(0)
  sum_of(fractions[..fractions.size - 1]).plus(ratio_of(last))
}

pub proof fn equality_chains(a: Ratio, b: Ratio, c: Ratio) {
  require a.equals(b), b.equals(c)
  claim a.equals(c)
}

pub proof fn equals_combine(a: Ratio, same_a: Ratio, b: Ratio, same_b: Ratio) {
  require a.equals(same_a), b.equals(same_b)
  claim a.plus(b).equals(same_a.plus(same_b))
  claim a.times(b).equals(same_a.times(same_b))
  claim if b.above > 0 { a.over(b).equals(same_a.over(same_b)) }
}

// Multiplying each item by a factor multiplies their sum by it.
pub proof fn sum_scales(products: [Fraction], items: [Fraction], factor: Ratio) {
  require products.size == items.size, factor.below > 0
  require every at in 0..items.size {
    ratio_of(products[at]).equals(factor.times(ratio_of(items[at])))
  }

  claim sum_of(products).equals(factor.times(sum_of(items)))

  if items.size > 0 {
    last = items.size - 1
    sum_scales(products[..last], items[..last], factor)
    before = sum_of(items[..last])
    added = ratio_of(items[last])
    equals_combine(
      sum_of(products[..last]),
      factor.times(before),
      ratio_of(products[last]),
      factor.times(added),
    )
    equality_chains(
      sum_of(products),
      factor.times(before).plus(factor.times(added)),
      factor.times(before.plus(added)),
    )
  }
}

pub proof fn sums_join(first: [Fraction], second: [Fraction]) {
  claim sum_of(first + second) == sum_of(first).plus(sum_of(second))

  if second.size > 0 {
    before = second[..second.size - 1]
    sums_join(first, before)
    prove identical((first + second)[..first.size + second.size - 1], first + before)
  }
}
