import ./parser

fn equation_in(rules: Str, pool: Account, basis: Basis) -> Equation {
  Equation.of(
    pool,
    parser.parse("pool A, B\ncompany X, Y\n{rules}").pools[pool].list_charges(),
    basis,
  )
}

fn Equation.written(self) -> Text {
  names = ["A", "B", "X", "Y"]
  "{@whole} {names[@pool]} = {@terms.map(term => "{term.parts} {names[term.account]}").join(" + ")}"
}

test "an equation has one term for each account that's charged something" {
  rules = """
    rule a: 25% of A to Y plus 10%
    rule b: 1/2 of A to B
    rule c: 25% of A to Y
    rule d: 0% of A to X plus 5%
    """
  expect equation_in(rules, 0, :at_cost).written() == "2 A = 1 B + 1 Y"
  marked_up = equation_in(rules, 0, :with_markups)
  expect marked_up.written() == "40 A = 20 B + 21 Y"
  expect marked_up.total() == Fraction.of(41, 40)
  expect marked_up.share_of(1) == Fraction.of(1, 2)
  expect marked_up.share_of(2) == Fraction.of(0)
}

test "substituting and isolating solve a circle of two" {
  rules = """
    rule a: 20% of A to B
    rule b: 80% of A to X
    rule c: 10% of B to A
    rule d: 90% of B to Y
    """
  round_trip = equation_in(rules, 0, :at_cost).substituted(0, equation_in(rules, 1, :at_cost))
  expect round_trip.written() == "50 A = 1 A + 40 X + 9 Y"
  expect round_trip.isolated().written() == "49 A = 40 X + 9 Y"
}

test "a pool that gets back exactly what it charged doesn't settle" {
  rules = "rule a: 80% of A to A plus 25%\nrule b: 20% of A to X"
  expect equation_in(rules, 0, :at_cost).isolated().written() == "1 A = 1 X"
  expect equation_in(rules, 0, :with_markups).isolated() fails Unsettled { .. }
}
