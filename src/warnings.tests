import ./model { Model, many_plans }
import ./parser
import ./samples { plan_with }

fn names_of(rules: [Rule]) -> Text { rules.map(rule => rule.name).join(" ") }

fn Warning.written(self) -> Text {
  match self {
    :stacked_markups(above, beneath) => "{names_of(above)} on {names_of(beneath)}"
    :repeated_charge(recipients, repeats) => "repeated {names_of(repeats)} to {recipients}"
    :unused_key(name, line) => "unused {name} at {line}"
  }
}

fn warnings_in(rules: [Str], keys: Str = "") -> List<Text> {
  find(plan_with(rules, keys)).map(warning => warning.written())
}

test "a markup is followed through pools that charge at cost" {
  expect warnings_in(["100% of A to B plus 5%", "100% of B to C", "100% of C to X plus 5%"])
    == ["r3 on r1"]
}

test "each layer of markups is named with the one just beneath it" {
  expect warnings_in(["100% of A to B plus 5%", "100% of B to C plus 5%", "100% of C to X plus 5%"])
    == ["r2 on r1", "r3 on r2"]
}

test "a markup in a circle lands on top of itself" {
  expect warnings_in(["100% of A to B plus 5%", "50% of B to A", "50% of B to X"]) == ["r1 on r1"]
}

test "markups on separate routes, or on nothing, aren't stacked" {
  expect warnings_in(["50% of A to B plus 5%", "50% of A to C", "100% of C to X plus 5%"]) == []
  expect warnings_in(["0% of A to B plus 5%", "100% of A to X", "100% of B to X plus 5%"]) == []
}

test "a rule by key is beneath a markup once, however many of its parts are" {
  rules = ["100% of A by k plus 5%", "100% of B to C", "100% of C by k except B plus 5%"]
  expect warnings_in(rules, "key k: B 1, C 1, X 1, Y 1") == ["r3 on r1"]
}

test "a markup with nobody to charge falls on nothing" {
  expect warnings_in(["100% of A to B plus 5%", "100% of B by k plus 5%"], "key k: B 1") == []
}

test "a recipient that's charged twice from one pool is pointed out" {
  expect warnings_in(["25% of A to X", "50% of A to Y", "25% of A to X", "0% of A to Y"])
    == ["repeated r1 r3 to [4]"]
}

test "blending keys is no double charge, unless a key or a plain rule is repeated with them" {
  keys = "key j: X 1, Y 1\nkey k: Y 1, X 2"
  expect warnings_in(["60% of A by j", "40% of A by k", "0% of A by k", "0% of A to X"], keys) == []
  expect warnings_in(["60% of A by j", "30% of A by k", "10% of A to Y"], keys)
    == ["repeated r1 r2 r3 to [5]"]
  expect warnings_in(["60% of A by j", "30% of A by k", "10% of A by j except Y"], keys)
    == ["repeated r1 r2 r3 to [4]"]
  expect warnings_in(["60% of A by j except X", "40% of A by j except Y"], keys)
    == ["unused k at 9"]
}

test "warnings on one line go by their first recipient, with a markup warning last" {
  rules = [
    "50% of A by k plus 5%",
    "10% of A to X",
    "40% of A by k except X, C",
    "0.1% of A to C",
    "100% of C to A",
  ]
  expect warnings_in(rules, "key k: Y 1, X 1, C 1, B 1")
    == ["repeated r1 r3 to [1, 5]", "repeated r1 r4 to [2]", "repeated r1 r2 to [4]", "r1 on r1"]
}

test "a rule is named exactly when its markup can fall on another" (seed: u64) {
  group = Model(seed, has_keys: each(false, true))
  marked_up = group.charges.filter(charge => charge.parts > 0 and charge.markup_percent > 0)
  var named = Set<Text>()
  for warning in find(parser.parse(group.source())) {
    :stacked_markups(above, beneath) = warning else continue
    for rule in above { expect named.add(rule.name) }
    for rule in beneath {
      expect marked_up.any(
        charge => charge.rule == rule.line - 1 and group.reached_from(charge.to).has(above[0].from)
      )
    }
  }

  for number, rule in group.rules {
    is_stacked = marked_up.any(charge => charge.rule == number)
      and marked_up.any(earlier => group.reached_from(earlier.to).has(rule.from))
    expect named.has("{number}") == is_stacked
  }
}

// Whether money in `start` can get to `pool` by rules that add no markup.
fn reaches_at_cost(group: Model, start: Int, pool: Int) -> Bool {
  Model {
    ..group,
    charges: group.charges.filter(charge => charge.markup_percent == 0),
  }.reached_from(start).has(pool)
}

fn rule_names(numbers: [Int]) -> Text { numbers.map(number => "{number}").join(" ") }

// Whether each of the rules is by a key that none of the others uses.
fn is_blend(group: Model, numbers: [Int]) -> Bool {
  numbers.all(number => {
    :by_key(key, _) = group.rules[number].target else return false
    numbers.count(other => group.rules[other].target is :by_key(used, _) and used == key) == 1
  })
}

// Written as `Warning.written` writes them, in the order that they're reported in.
fn expected_warnings(group: Model) -> List<Text> {
  accounts = List.filled_by(group.pool_count() + group.company_count, account => account)
  var expected = List<Text>()
  for number, rule in group.rules {
    pool = rule.from
    lists = accounts.map(to => group.rules_where(charge => charge.from == pool and charge.to == to))
    for to, repeats in lists {
      if repeats.size < 2 or repeats[0] != number or is_blend(group, repeats) { continue }
      recipients = accounts.filter(other => lists[other] == repeats)
      if recipients[0] == to {
        expected.push("repeated {rule_names(repeats)} to {recipients}")
      }
    }

    above = group.rules_where(charge => charge.markup_percent > 0 and charge.from == pool)
    if above.first() != number { continue }
    beneath = group.rules_where(
      charge => charge.markup_percent > 0 and reaches_at_cost(group, charge.to, pool)
    )
    if beneath.size > 0 {
      expected.push("{rule_names(above)} on {rule_names(beneath)}")
    }
  }

  // The model's keys come after all of its rules.
  for (name, line) in group.unused_keys() { expected.push("unused {name} at {line}") }

  expected
}

test "the warnings are the model's, in its order, with no rule left out of one" {
  for group in many_plans() {
    found = find(parser.parse(group.source())).map(warning => warning.written())
    expect found == expected_warnings(group)
  }
}

test "those plans often blend keys, leave one unused, or have recipients that share a warning" {
  var blends = 0, unused = 0, shared = 0
  for group in many_plans() {
    repeats = group.rules_where(charge => charge.from == 0 and charge.to == group.pool_count())
    if repeats.size > 1 and is_blend(group, repeats) { blends += 1 }
    if not group.unused_keys().is_empty() { unused += 1 }
    if expected_warnings(group).any(text => text.has(',')) { shared += 1 }
  }

  expect blends > 20 and unused > 200 and shared > 200
}
