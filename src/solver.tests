import random
import ./fraction { Fraction }
import ./parser
import ./samples { company_x, company_y, equation_of, plan_with }

fn solution_of(rules: [Str], left_out: Account? = none) -> Solution {
  plan = plan_with(rules)
  solve(List<Equation?>.filled_by(plan.pools.size, pool => {
    if pool == left_out { none } else { equation_of(plan, pool, :with_markups) }
  }))
}

// What X and Y bear of each pool's cost.
fn Solution.written(self) -> List<Text> {
  @landings.map(landing => {
    row = landing else return "none"
    "{row.share_of(company_x).exact_text()} {row.share_of(company_y).exact_text()}"
  })
}

test "a circle is solved, and so is a pool that charges into it" {
  solution = solution_of([
    "20% of A to B", "80% of A to X", "10% of B to A", "90% of B to Y", "50% of C to A",
    "50% of C to B",
  ])
  expect solution.written() == ["40/49 9/49", "4/49 45/49", "22/49 27/49", "0 1"]
  expect solution.runaways == []
}

test "a pool that's left out stops only those that reach it" {
  solution = solution_of(["100% of A to X", "50% of B to A", "50% of B to C"], left_out: 2)
  expect solution.written() == ["1 0", "none", "none", "0 1"]
  expect solution.runaways == []
}

test "a circle that only just settles is solved" {
  solution = solution_of(["100% of A to B", "80% of B to A plus 24.9999%", "20% of B to X"])
  expect solution.written() == ["250000 0", "250000 0", "0 1", "0 1"]
}

test "a circle that returns all that it charges has no solution" {
  solution =
    solution_of(["100% of A to B", "80% of B to A plus 25%", "20% of B to X", "100% of C to A"])
  expect solution.written() == ["none", "none", "none", "0 1"]
  expect solution.runaways == [Runaway { pool: 1, returned: Fraction.of(1) }]
}

test "two loops that each settle alone can run away together" {
  solution = solution_of([
    "45% of A to B",
    "45% of A to C",
    "10% of A to X",
    "100% of B to A plus 20%",
    "100% of C to A plus 20%",
  ])
  expect solution.runaways == [Runaway { pool: 0, returned: Fraction.of(108, 100) }]
}

// The rows of pools that all charge by one key, with these markups. Beyond them, the key has a pool
// that's outside the circle, and 8 companies.
fn wide_circle(edit rng: random.Rng, markups: [Int]) -> List<Equation> {
  var text = ""
  for account in 0..markups.size + 9 {
    text.add("{if account <= markups.size { "pool" } else { "company" }} A{account}\n")
    text.add("key k: A{account} {1 + rng.below(1000)}\n")
  }

  for pool, markup in markups {
    text.add("rule {pool}-key: 90% of A{pool} by k plus {markup}%\n")
    text.add("rule {pool}-one: 10% of A{pool} to A{rng.below(markups.size + 9)}\n")
  }

  plan = parser.parse(text)
  List.filled_by(markups.size, pool => equation_of(plan, pool, :with_markups))
}

test "bundles change no figure, and no runaway" (seed: u64) {
  var rng = random.new(seed)
  members = List.filled_by(each(2..=6), pool => Account(pool))
  rows = wide_circle(edit rng, members.map(_ => [0, 5, 900][rng.below(3)]))
  expect bundles.is_wide(rows, members)

  plain = break_circle(rows, members) catch runaway {
    expect bundles.solve(rows, members, members.size + 1) fails Runaway(found) and found == runaway
    return
  }

  var landings = List<Equation?>.filled(members.size, none)
  substitute_back(edit landings, plain, members)
  for pool, row in bundles.solve(rows, members, members.size + 1) {
    for account in 0..members.size + 9 {
      expect landings[pool]?.share_of(account) == row.share_of(account)
    }
  }
}
