import random
import ./fraction { Fraction }
import ./parser

// A, B and C are accounts 0 to 2, and X and Y are 3 and 4. A pool with no rules is left out.
fn solution_of(rules: [Str]) -> Solution {
  var text = "pool A, B, C\ncompany X, Y\n"
  for number, rule in rules { text.add("rule {number}: {rule}\n") }
  var system = List<Equation?>()
  for number, pool in parser.parse(text).pools {
    system.push(
      if pool.rules.is_empty() {
        none
      } else {
        Equation.of(number, pool.list_charges(), :with_markups)
      }
    )
  }

  solve(system)
}

fn Solution.written(self) -> List<Text> {
  @landings.map(landing => {
    row = landing else return "none"
    "{row.share_of(3).exact_text()} {row.share_of(4).exact_text()}"
  })
}

test "a circle is solved, and so is a pool that charges into it" {
  solution = solution_of([
    "20% of A to B", "80% of A to X", "10% of B to A", "90% of B to Y", "50% of C to A",
    "50% of C to B",
  ])
  expect solution.written() == ["40/49 9/49", "4/49 45/49", "22/49 27/49"]
  expect solution.runaways == []
}

test "a pool that's left out stops only those that reach it" {
  solution = solution_of(["100% of A to X", "50% of B to A", "50% of B to C"])
  expect solution.written() == ["1 0", "none", "none"]
  expect solution.runaways == []
}

test "a circle that only just settles is solved" {
  solution = solution_of(["100% of A to B", "80% of B to A plus 24.9999%", "20% of B to X"])
  expect solution.written() == ["250000 0", "250000 0", "none"]
}

test "a circle that returns all that it charges has no solution" {
  solution =
    solution_of(["100% of A to B", "80% of B to A plus 25%", "20% of B to X", "100% of C to A"])
  expect solution.written() == ["none", "none", "none"]
  expect solution.runaways == [Runaway { pool: 1, returned: Fraction.of(1) }]
}

test "two loops that each settle alone can run away together" {
  solution = solution_of([
    "45% of A to B",
    "45% of A to C",
    "10% of A to X",
    "100% of B to A plus 20%",
    "100% of C to A plus 20%",
  ])
  expect solution.runaways == [Runaway { pool: 0, returned: Fraction.of(108, 100) }]
}

// The rows of pools that all charge by one key, with these markups. Beyond them, the key has a pool
// that's outside the circle, and 8 companies.
fn wide_circle(edit rng: random.Rng, markups: [Int]) -> List<Equation> {
  var text = ""
  for account in 0..markups.size + 9 {
    text.add("{if account <= markups.size { "pool" } else { "company" }} A{account}\n")
    text.add("key k: A{account} {1 + rng.below(1000)}\n")
  }

  for pool, markup in markups {
    text.add("rule {pool}-key: 90% of A{pool} by k plus {markup}%\n")
    text.add("rule {pool}-one: 10% of A{pool} to A{rng.below(markups.size + 9)}\n")
  }

  pools = parser.parse(text).pools
  List.filled_by(markups.size, pool => Equation.of(pool, pools[pool].list_charges(), :with_markups))
}

test "bundles change no figure, and no runaway" (seed: u64) {
  var rng = random.new(seed)
  members = List.filled_by(each(2..=6), pool => Account(pool))
  rows = wide_circle(edit rng, members.map(_ => [0, 5, 900][rng.below(3)]))
  expect bundles.is_wide(rows, members)

  plain = break_circle(rows, members) catch runaway {
    expect bundles.solve(rows, members, members.size + 1) fails Runaway(found) and found == runaway
    return
  }

  var landings = List<Equation?>.filled(members.size, none)
  substitute_back(edit landings, plain, members)
  for pool, row in bundles.solve(rows, members, members.size + 1) {
    for account in 0..members.size + 9 {
      expect landings[pool]?.share_of(account) == row.share_of(account)
    }
  }
}

test "a ring isn't put in bundles, however many companies it charges" {
  var text = "company {List.filled_by(50, at => "C{at}").join(", ")}\n"
  text.add("key k: {List.filled_by(50, at => "C{at} 1").join(", ")}\n")
  for at in 0..20 {
    text.add("pool P{at}\nrule a{at}: 50% of P{at} by k\n")
    text.add("rule b{at}: 50% of P{at} to P{(at + 1) % 20}\n")
  }

  pools = parser.parse(text).pools
  members = List.filled_by(20, pool => Account(pool))
  rows = members.map(pool => Equation.of(pool, pools[pool].list_charges(), :at_cost))
  expect not bundles.is_wide(rows, members)
}
