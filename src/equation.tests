import ./plan { Plan }
import ./samples { company_x, equation_of, plan_with }

fn Equation.written(self, plan: Plan) -> Text {
  parts = @terms.map(term => "{term.parts} {plan.name_of(term.account)}")
  "{@whole} {plan.name_of(@pool)} = {parts.join(" + ")}"
}

test "an equation has one term for each account that's charged something" {
  plan =
    plan_with(["25% of A to Y plus 10%", "1/2 of A to B", "25% of A to Y", "0% of A to X plus 5%"])
  expect equation_of(plan, 0, :at_cost).written(plan) == "2 A = 1 B + 1 Y"
  marked_up = equation_of(plan, 0, :with_markups)
  expect marked_up.written(plan) == "40 A = 20 B + 21 Y"
  expect marked_up.total() == Fraction.of(41, 40)
  expect marked_up.share_of(1) == Fraction.of(1, 2)
  expect marked_up.share_of(company_x) == Fraction.of(0)
}

test "substituting and isolating solve a circle of two" {
  plan = plan_with(["20% of A to B", "80% of A to X", "10% of B to A", "90% of B to Y"])
  round_trip = equation_of(plan, 0, :at_cost).substituted(0, equation_of(plan, 1, :at_cost))
  expect round_trip.written(plan) == "50 A = 1 A + 40 X + 9 Y"
  expect round_trip.isolated().written(plan) == "49 A = 40 X + 9 Y"
}

test "a pool that gets back exactly what it charged doesn't settle" {
  plan = plan_with(["80% of A to A plus 25%", "20% of A to X"])
  expect equation_of(plan, 0, :at_cost).isolated().written(plan) == "1 A = 1 X"
  expect equation_of(plan, 0, :with_markups).isolated() fails Unsettled { .. }
}
