import ./allocation
import ./model { Model, many_plans, written_rate }
import ./parser
import ./samples { plan_with }

fn report_on(plan: Plan) -> Text { text(plan, checker.check(plan), "file") }

fn text_between(whole: Str, opening: Str, closing: Str) -> Text {
  (whole.cut_text(opening).1 else panic("the opening is there")).cut_text(closing).0
}

fn runaway_reason(rules: [Str]) -> Text { text_between(report_on(plan_with(rules)), ", as ", "\n") }

test "what comes back round a circle is rounded down" {
  expect runaway_reason(["5/6 of A to A plus 100%", "1/6 of A to X"])
    == "at least ~166.6666% of what enters A comes back to it"
}

test "it's a part of what enters the pool, which may be less than the pool charges out" {
  expect runaway_reason(["150% of A to A", "50% of A to X"])
    == "at least 150.0000% of what enters A comes back to it"
}

test "at least as much comes back round a runaway circle as its message says" {
  var limited_count = 0
  for group in many_plans() {
    for line in report_on(parser.parse(group.source())).lines() {
      if not line.contains("error: runaway circle") { continue }
      name = text_between(line, "% of what enters ", " comes back")
      expect text_between(line, "never settle in ", ", as ").split_text(", ").has(name)

      percent = text_between(line, "at least ", " of what").trim_prefix("~")
      stated = Fraction.parse(percent) else panic("it's a percentage")
      expect stated.checked_sub(Fraction.of(1)) is not none

      pool = name.trim_prefix("P").to_int() else panic("it's a pool's name")
      (above, below) = group.returned_to(pool) else continue
      expect Fraction.of(u64(above), u64(below)).checked_sub(stated) is not none
      limited_count += 1
    }
  }

  expect limited_count > 500
}

// How the rules should be listed, going by what the model wrote on their lines.
fn listing(group: Model, rules: [Rule]) -> Text {
  rules.map(rule => "  line {rule.line}, {group.rule_text(rule.line - 1)}\n").join("")
}

fn expected_error(group: Model, plan: Plan, problem: Problem) -> Text {
  (whole, excess) = (group.wholes[problem.pool], group.excess(problem.pool))
  total = "{group.name_of(problem.pool)} charges out {written_rate(whole + excess, whole)}"
  gap = written_rate(excess.abs(), whole)
  own_rules = listing(group, plan.pools[problem.pool].rules)
  members = group.circle_of(problem.pool).sorted().map(pool => group.name_of(pool)).join(", ")
  match problem.fault {
    :leak(_) => "leak: {total} of its costs, so {gap} lands nowhere\n{own_rules}"
    :double_charge(_) => "double charge: {total} of its costs, which is {gap} too much\n{own_rules}"
    :nobody_to_charge(_) => {
      written = group.rules[problem.line - 1]
      :by_key(key, _) = written.target else panic("the rule is by key")
      "leak: K{key} leaves {group.name_of(written.from)} nobody to charge, so "
        + "{written_rate(written.parts, whole)} lands nowhere\n"
        + "  line {problem.line}, {group.rule_text(problem.line - 1)}\n"
    }
    :no_exit(circle) =>
      "circle with no exit: nothing that enters {members} is ever charged to a company\n"
        + listing(group, circle.rules)
    :runaway(circle, runaway) => "runaway circle: charges never settle in {members}, as at least "
      + "{runaway.returned.percent_text(:down)} of what enters {group.name_of(runaway.pool)}"
      + " comes back to it\n{listing(group, circle.rules)}"
  }
}

fn pool_at(group: Model, line: Int) -> Text { group.name_of(group.rules[line - 1].from) }

fn expected_warning(group: Model, warning: Warning) -> Text {
  match warning {
    :stacked_markups(above, beneath) =>
      "markup on markup: {pool_at(group, warning.line())} adds a markup in\n{listing(group, above)}"
        + "  to charges that were already marked up in\n{listing(group, beneath)}"
    :repeated_charge(recipients, rules) => {
      from = pool_at(group, warning.line())
      to = recipients.map(account => group.name_of(account)).join(", ")
      "possible double charge: {from} charges {to} more than once\n{listing(group, rules)}"
    }
    :unused_key(name, _) => "unused key: no rule charges by {name}\n"
  }
}

// What's found is compared with the model in problems.tests and warnings.tests.
test "every error and warning is printed, with all of its pools and rules" {
  for group in many_plans() {
    plan = parser.parse(group.source())
    var expected = ""
    for problem in problems.find(plan, allocation.allocate(plan).runaways) {
      expected.add("file:{problem.line}: error: {expected_error(group, plan, problem)}\n")
    }

    for warning in warnings.find(plan) {
      expected.add("file:{warning.line()}: warning: {expected_warning(group, warning)}\n")
    }

    expect findings(plan, checker.check(plan), "file") == expected
  }
}
