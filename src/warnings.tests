import ./model { Model }
import ./parser
import ./samples { plan_with }

fn names_of(rules: [Rule]) -> Text { rules.map(rule => rule.name).join(" ") }

fn warnings_in(rules: [Str]) -> List<Text> {
  find(plan_with(rules)).map(warning => match warning {
    :stacked_markups(above, beneath) => "{names_of(above)} on {names_of(beneath)}"
    :repeated_charge(repeats) => "repeated {names_of(repeats)}"
  })
}

test "a markup is followed through pools that charge at cost" {
  expect warnings_in(["100% of A to B plus 5%", "100% of B to C", "100% of C to X plus 5%"])
    == ["r3 on r1"]
}

test "each layer of markups is named with the one just beneath it" {
  expect warnings_in(["100% of A to B plus 5%", "100% of B to C plus 5%", "100% of C to X plus 5%"])
    == ["r2 on r1", "r3 on r2"]
}

test "a markup in a circle lands on top of itself" {
  expect warnings_in(["100% of A to B plus 5%", "50% of B to A", "50% of B to X"]) == ["r1 on r1"]
}

test "markups on separate routes, or on nothing, aren't stacked" {
  expect warnings_in(["50% of A to B plus 5%", "50% of A to C", "100% of C to X plus 5%"]) == []
  expect warnings_in(["0% of A to B plus 5%", "100% of A to X", "100% of B to X plus 5%"]) == []
}

test "a recipient that's charged twice from one pool is pointed out" {
  expect warnings_in(["25% of A to X", "50% of A to Y", "25% of A to X", "0% of A to Y"])
    == ["repeated r1 r3"]
}

test "a rule is named exactly when its markup can fall on another" (seed: u64) {
  group = Model(seed)
  marked_up = group.charges.filter(charge => charge.weight > 0 and charge.markup_percent > 0)
  var named = Set<Text>()
  for warning in find(parser.parse(group.source())) {
    :stacked_markups(above, beneath) = warning else continue
    for rule in above { expect named.add(rule.name) }
    for rule in beneath {
      charge = group.charges[rule.line - 1]
      expect marked_up.has(charge) and group.reached_from(charge.to).has(above[0].from)
    }
  }

  for number, charge in group.charges {
    is_stacked = marked_up.has(charge)
      and marked_up.any(earlier => group.reached_from(earlier.to).has(charge.from))
    expect named.has("{number}") == is_stacked
  }
}
