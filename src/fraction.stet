// Exact fractions of any size. Shares and markups are never negative, so neither are these.
import big { Nat }

// Always in its lowest terms, so `==` compares values.
pub type Fraction { pub readonly numerator: Nat, pub readonly denominator: Nat }
  claim @denominator.value() > 0

pub spec fn Fraction.is_ratio(self, above: Int, below: Int) -> Bool {
  @numerator.value() * below == above * @denominator.value()
}

pub fn Fraction.new(numerator: Nat, denominator: Nat) -> Fraction {
  require not denominator.is_zero()
  claim result.is_ratio(numerator.value(), denominator.value())

  common = numerator.gcd(denominator)
  Fraction {
    numerator: divide_exactly(numerator, common),
    denominator: divide_exactly(denominator, common),
  }
}

pub fn Fraction.of(numerator: u64, denominator: u64 = 1) -> Fraction {
  require denominator > 0

  Fraction(Nat.from_u64(numerator), Nat.from_u64(denominator))
}

// The library's gcd isn't proved, so a division by one is tested for a remainder.
pub fn divide_exactly(number: Nat, divisor: Nat) -> Nat {
  claim divisor.value() > 0 and result.value() * divisor.value() == number.value()

  division = number.div_rem(divisor) else panic("a common divisor is never zero")
  if not division.remainder.is_zero() { panic("a common divisor leaves no remainder") }
  division.quotient
}

pub fn Fraction.is_zero(self) -> Bool { @numerator.is_zero() }

pub fn Fraction.add(self, other: Fraction) -> Fraction {
  Fraction(
    @numerator.mul(other.denominator).add(other.numerator.mul(@denominator)),
    @denominator.mul(other.denominator),
  )
}

// Returns none if `other` is larger.
pub fn Fraction.checked_sub(self, other: Fraction) -> Fraction? {
  difference = try @numerator.mul(other.denominator).checked_sub(other.numerator.mul(@denominator))
  Fraction(difference, @denominator.mul(other.denominator))
}

pub fn Fraction.mul(self, other: Fraction) -> Fraction {
  Fraction(@numerator.mul(other.numerator), @denominator.mul(other.denominator))
}

pub fn Fraction.div(self, other: Fraction) -> Fraction {
  require not other.is_zero()

  Fraction(@numerator.mul(other.denominator), @denominator.mul(other.numerator))
}

// Reads a percentage such as 12.5%, or a fraction such as 1/3. A bare number could mean either.
pub fn Fraction.parse(text: Str) -> Fraction? {
  if text.strip_suffix("%") is some(percent) {
    return Fraction.parse_decimal(percent, percent_shift)
  }

  (above, below) = text.cut('/')
  denominator = try parse_digits(try below)
  if denominator.is_zero() { return none }
  Fraction(try parse_digits(above), denominator)
}

// Reads digits, perhaps with a decimal point between them, and moves that `shift` places left.
pub fn Fraction.parse_decimal(text: Str, shift: Size = 0) -> Fraction? {
  (units, after_point) = text.cut('.')
  if units.is_empty() or after_point == "" { return none }
  decimals = after_point else ""
  Fraction(try parse_digits("{units}{decimals}"), power_of_ten(decimals.size + shift))
}

fn parse_digits(digits: Str) -> Nat? { Nat.parse_decimal(digits, max_digits: digits.size) }

fn power_of_ten(exponent: Size) -> Nat { Nat.from_u64(10).pow(exponent) }

// The exact value, as in 25/49 or 1.
pub fn Fraction.exact_text(self) -> Text {
  if @denominator == Nat.from_u64(1) { "{@numerator}" } else { "{@numerator}/{@denominator}" }
}

const percent_shift = 2
const percent_places = 4

// The nearest figure, with a half rounded up, or for a lower bound, the one below.
pub type Rounding = nearest | down

// A percentage with four decimal places, after a ~ if it had to be rounded.
pub fn Fraction.percent_text(self, rounding: Rounding = :nearest) -> Text {
  (digits, is_exact) = @rounded_digits(percent_shift, percent_places, rounding)
  if is_exact { "{digits}%" } else { "~{digits}%" }
}

// The exact value in a form that `parse` reads: a percentage if its decimals end, or else a
// fraction. Messages use this, since rounding could make a leaking pool's total look like 100%.
pub fn Fraction.rate_text(self) -> Text {
  if @decimal_text(percent_shift) is some(digits) { "{digits}%" } else { @exact_text() }
}

// The exact value with no needless zeros, as in 22.5 or 60, after moving the point `shift` places
// to the right. It's none if the decimals never end.
pub fn Fraction.decimal_text(self, shift: Size = 0) -> Text? {
  // If the decimals end at all, they end within as many places as the denominator has bits.
  (digits, is_exact) = @rounded_digits(shift, @denominator.bit_length(), :down)
  if is_exact { digits.without_trailing_zeros() } else { none }
}

// The digits with the point moved `shift` places to the right, and whether they're exact.
fn Fraction.rounded_digits(self, shift: Size, places: Size, rounding: Rounding) -> (Text, Bool) {
  (rounded, is_exact) = @rounded_times(power_of_ten(places + shift), rounding)
  digits = rounded.decimal().pad_start(places + 1, '0')
  point = digits.size - places
  ("{digits[..point]}.{digits[point..]}", is_exact)
}

// The fraction times `scale`, as a whole number, and whether that's exact.
fn Fraction.rounded_times(self, scale: Nat, rounding: Rounding) -> (Nat, Bool) {
  // The error is in units of 1 / denominator.
  spec error = result.0.value() * @denominator.value() - @numerator.value() * scale.value()
  claim result.1 == (error == 0)
  claim match rounding {
    :nearest => -@denominator.value() < 2 * error <= @denominator.value()
    :down => -@denominator.value() < error <= 0
  }

  division = @numerator.mul(scale).div_rem(@denominator) else panic("a denominator is never zero")
  rounds_up = rounding is :nearest and division.remainder.shl(1).compare(@denominator) >= 0
  rounded = if rounds_up { division.quotient.add(Nat.from_u64(1)) } else { division.quotient }
  (rounded, division.remainder.is_zero())
}
