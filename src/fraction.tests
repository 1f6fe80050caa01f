test "arithmetic is exact, and in lowest terms" {
  third = Fraction.of(1, 3)
  expect third.add(Fraction.of(1, 6)) == Fraction.of(1, 2)
  expect third.mul(Fraction.of(3)) == Fraction.of(1)
  expect third.div(Fraction.of(2, 9)) == Fraction.of(3, 2)
  expect third.checked_sub(third) == Fraction.of(0)
  expect third.checked_sub(Fraction.of(1, 2)) is none
  expect Fraction.of(50, 98).exact_text() == "25/49"
  expect Fraction.of(0, 7).exact_text() == "0"
}

test "percentages and fractions are read exactly" {
  expect Fraction.parse("12.5%") == Fraction.of(1, 8)
  expect Fraction.parse("33.33%") == Fraction.of(3333, 10_000)
  expect Fraction.parse("007%") == Fraction.of(7, 100)
  expect Fraction.parse("2/6") == Fraction.of(1, 3)
}

test "anything else is refused" {
  text = each("", "%", "20", "-5%", "+5%", "1,5%", ".5%", "5.%", "1.2.3%", "1/0", "1/", "1/3%")
  expect Fraction.parse(text) is none
}

test "a weight is digits, perhaps with a decimal point between them" {
  expect Fraction.parse_decimal("60") == Fraction.of(60)
  expect Fraction.parse_decimal("022.50") == Fraction.of(45, 2)
  expect Fraction.parse_decimal("0.0") == Fraction.of(0)
  text = each("", ".", "-1", "+1", "5%", "1/3", "1,200", "1_200", ".5", "5.", "1.2.3", "1e3", "٣")
  expect Fraction.parse_decimal(text) is none
}

test "a rounded percentage is marked" {
  expect Fraction.of(1, 8).percent_text() == "12.5000%"
  expect Fraction.of(0).percent_text() == "0.0000%"
  expect Fraction.of(2, 3).percent_text() == "~66.6667%"
  expect Fraction.of(1, 2_000_000).percent_text() == "~0.0001%"
  expect Fraction.of(999_999_999, 1_000_000_000).percent_text() == "~100.0000%"
}

test "a rate is never rounded" {
  expect Fraction.of(1).rate_text() == "100%"
  expect Fraction.of(0).rate_text() == "0%"
  expect Fraction.of(2, 3).rate_text() == "2/3"
  expect Fraction.of(999_999_999, 1_000_000_000).rate_text() == "99.9999999%"
}

test "a weight is shown exactly, with no needless zeros" {
  long = "100000000000000000000000.000000000000000000000001"
  (written, shown) =
    each(("012.50", "12.5"), ("1500.00", "1500"), ("00.050", "0.05"), (long[..], long[..]))
  expect Fraction.parse_decimal(written)?.decimal_text() == shown
  expect Fraction.of(1, 3).decimal_text() is none
}

test "a rate reads back as the same value" (numerator: u64, below: u32) {
  rate = Fraction.of(numerator, u64(below) + 1)
  expect Fraction.parse(rate.rate_text()) == rate
}

test "a percentage shows the nearest millionth, or the one below" (numerator: u32, below: u32) {
  denominator = Int(below) + 1
  scaled = Int(numerator) * 1_000_000
  (rounding, millionths) = each(
    (Rounding.nearest, (2 * scaled + denominator) / (2 * denominator)),
    (Rounding.down, scaled / denominator),
  )
  mark = if scaled % denominator == 0 { "" } else { "~" }
  expect Fraction.of(numerator, u64(denominator)).percent_text(rounding)
    == "{mark}{millionths / 10_000}.{(millionths % 10_000).zero_pad(4)}%"
}
