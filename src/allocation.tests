import ./fraction { Fraction }
import ./model { Model, many_plans }
import ./parser
import ./samples { company_x, company_y, plan_with }

fn accepted(rules: [Str], keys: Str = "") -> List<Bool> {
  allocate(plan_with(rules, keys)).costs.map(cost => cost is not none)
}

test "markups raise what's billed, and leave the shares alone" {
  rules = ["20% of A to B plus 5%", "80% of A to X", "10% of B to A", "90% of B to Y plus 10%"]
  landing = allocate(plan_with(rules)).costs[0] else panic("A is accepted")
  expect landing.at_cost.share_of(company_x) == Fraction.of(40, 49)
  expect landing.at_cost.share_of(company_y) == Fraction.of(9, 49)
  expect landing.with_markups.share_of(company_x) == Fraction.of(800, 979)
  expect landing.with_markups.share_of(company_y) == Fraction.of(189, 890)
}

test "three thirds are everything, and three times 33.33% isn't" {
  expect accepted(["1/3 of A to B", "1/3 of A to X", "1/3 of A to Y"])[0]
  expect not accepted(["33.33% of A to B", "33.33% of A to X", "33.33% of A to Y"])[0]
}

test "a leak and a double charge don't cancel out" {
  rules = ["50% of A to B", "50% of A to C", "90% of B to X", "110% of C to X"]
  expect accepted(rules) == [false, false, false, true]
}

test "a markup doesn't make up for a leak" { expect not accepted(["80% of A to X plus 25%"])[0] }

test "a rule for 0% is no exit, and no way into trouble" {
  rules = ["100% of A to B", "100% of B to A", "0% of B to X", "0% of C to A", "100% of C to X"]
  expect accepted(rules) == [false, false, true, true]
}

test "a cost is rejected if any of it reaches a runaway circle" {
  rules = ["0.001% of A to B", "99.999% of A to X", "50% of B to B plus 100%", "50% of B to X"]
  expect accepted(rules) == [false, false, true, true]
}

test "a rule with nobody to charge rejects what reaches it, whatever the other rules total" {
  rules = ["20% of A by k", "{each(0, 80, 100)}% of A to X", "1% of B to A", "99% of B to X"]
  expect accepted(rules, "key k: A 1, X 0") == [false, false, true, true]
}

test "a rule for 0% needs nobody to charge" {
  expect accepted(["0% of A by k", "100% of A to X"], "key k: A 1")[0]
}

fn expect_to_match(group: Model) {
  for pool, cost in allocate(parser.parse(group.source())).costs {
    expect (cost is not none) == group.accepts(pool)
    landing = cost else continue
    for company in group.companies() {
      for (row, has_markups) in [(landing.at_cost, false), (landing.with_markups, true)] {
        (above, below) = group.final_share(pool, company, has_markups)
        expect row.share_of(company) == Fraction.of(u64(above), u64(below))
      }
    }
  }
}

test "verdicts and figures match the model's" (seed: u64) {
  expect_to_match(Model(seed, has_keys: each(false, true)))
}

test "they match on thousands of plans, in which both verdicts are common" {
  plans = many_plans()
  for group in plans { expect_to_match(group) }
  expect plans.size / 5 < plans.count(group => group.accepts(0)) < plans.size * 4 / 5
  expect plans.count(group => not group.keys.is_empty() and group.accepts(0)) > 300
}
