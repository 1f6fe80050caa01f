import ./allocation
import ./model { Model, many_plans }
import ./parser
import ./samples { plan_with }

fn problems_of(plan: Plan) -> List<Problem> { find(plan, allocation.allocate(plan).runaways) }

fn Circle.rule_names(self) -> Text { @rules.map(rule => rule.name).join(" ") }

fn Problem.written(self) -> Text {
  match @fault {
    :leak(total) => "leak {@pool} {total.exact_text()}"
    :double_charge(total) => "double {@pool} {total.exact_text()}"
    :nobody_to_charge(rule) => "nobody {rule.name}"
    :no_exit(circle) => "no exit {circle.rule_names()}"
    :runaway(circle, _) => "runaway {circle.rule_names()}"
  }
}

fn problems_in(rules: [Str], keys: Str = "") -> List<Text> {
  problems_of(plan_with(rules, keys)).map(problem => problem.written())
}

test "a leak and a double charge are each located" {
  expect problems_in(["100% of C to X", "1/3 of C to Y", "90% of B to C"])
    == ["double 2 4/3", "leak 1 9/10"]
}

test "a pool with no rules leaks everything, at the line that declares it" {
  expect problems_of(parser.parse("\npool A"))
    == [Problem { pool: 0, line: 2, fault: :leak(Fraction.of(0)) }]
}

test "a circle's members don't include the rules that lead in or out" {
  expect problems_in(["100% of C to A", "100% of B to A", "100% of A to B plus 5%", "0% of B to X"])
    == ["no exit r2 r3"]
  expect problems_in([
    "100% of C to A",
    "10% of B to X",
    "90% of B to A",
    "100% of A to B plus 12%",
  ]) == ["runaway r3 r4"]
}

test "a circle whose exit leads to a trap isn't itself at fault" {
  expect problems_in(["100% of A to B", "50% of B to A", "50% of B to C", "100% of C to C"])
    == ["no exit r4"]
}

test "one fault doesn't hide another" {
  expect problems_in(["90% of A to A plus 20%", "5% of A to B", "100% of B to B"])
    == ["leak 0 19/20", "runaway r1", "no exit r3"]
}

test "a pool's own problem is named before one that it reaches" {
  plan = plan_with(["90% of A to X", "90% of B to A", "100% of C to B"])
  expect causes(plan, problems_of(plan)) == [0, 1, 0, none]
}

test "a circle is the own problem of each of its members" {
  plan = plan_with(["90% of C to X", "100% of A to B plus 50%", "90% of B to A", "10% of B to C"])
  expect causes(plan, problems_of(plan)) == [1, 1, 0, none]
}

test "a rule with nobody to charge counts in the total, and comes after a wrong one" {
  expect problems_in(["20% of A by k", "80% of A to X"], "key k: A 1") == ["nobody r1"]
  expect problems_in(["20% of A by k", "100% of A to A", "1% of A by k"], "key k: A 1")
    == ["double 0 121/100", "nobody r1", "no exit r2", "nobody r3"]
}

test "those left out of a split are no exit from a circle, and no link in one" {
  keys = "key k: A 1, B 1, C 1, X 0, Y 1"
  rules = ["100% of A by k except C, Y", "100% of B by k except Y, C", "100% of C by k except Y"]
  expect problems_in(rules, keys) == ["no exit r1 r2"]
}

test "a rule that charges both inside and outside a circle is a member, once, and an exit" {
  rules = ["100% of A by k plus 100%", "100% of B to A", "100% of C to A"]
  expect problems_in(rules, "key k: B 1, C 1, X 2") == ["runaway r1 r2 r3"]
  expect problems_in(rules, "key k: B 1, C 1, X 2.01") == []
}

// Written as `Problem.written` writes them, in no particular order.
fn expected_problems(group: Model) -> List<Text> {
  var expected = List<Text>()
  for pool in 0..group.pool_count() {
    total = Fraction.of(u64(group.wholes[pool] + group.excess(pool)), u64(group.wholes[pool]))
    if group.excess(pool) < 0 { expected.push("leak {pool} {total.exact_text()}") }
    if group.excess(pool) > 0 { expected.push("double {pool} {total.exact_text()}") }

    for number in group.stranded(pool) { expected.push("nobody {number}") }

    members = group.circle_of(pool)
    names = group
      .rules_where(charge => members.has(charge.from) and members.has(charge.to))
      .map(number => "{number}")
    if names.is_empty() or members.min() != pool { continue }
    if group.reached_from(pool).size == members.size {
      expected.push("no exit {names.join(" ")}")
    } else if not group.settles(members) {
      expected.push("runaway {names.join(" ")}")
    }
  }

  expected
}

// The pools that a problem is reported for.
fn at_fault(group: Model, problem: Problem) -> List<Int> {
  if problem.fault is :leak(_) | :double_charge(_) | :nobody_to_charge(_) { return [problem.pool] }
  group.circle_of(problem.pool)
}

test "the problems are the model's, and a cost is blamed on its own, or else the first it reaches" {
  var kinds = Set<Text>()
  for group in many_plans() {
    plan = parser.parse(group.source())
    found = problems_of(plan)
    expect found.map(problem => problem.written()).sorted() == expected_problems(group).sorted()
    expect found.map(problem => problem.line).is_sorted()
    for problem in found { _ = kinds.add(problem.written()[..3]) }
    for pool, cause in causes(plan, found) {
      expect (cause is none) == group.accepts(pool)
      own = found.find_where(problem => at_fault(group, problem).has(pool))
      reached = found.find_where(problem => group.reached_from(pool).has(problem.pool))
      expect cause == (own else reached)
    }
  }

  expect kinds.size == 5
}
