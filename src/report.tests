import ./model { Model, many_plans }
import ./parser
import ./samples { plan_with }

fn text_between(text: Str, opening: Str, closing: Str) -> Text {
  (text.cut_text(opening).1 else panic("the opening is there")).cut_text(closing).0
}

fn runaway_reason(rules: [Str]) -> Text {
  text_between(check(plan_with(rules), "file").text(), ", as ", "\n")
}

test "what comes back round a circle is rounded down" {
  expect runaway_reason(["5/6 of A to A plus 100%", "1/6 of A to X"])
    == "at least ~166.6666% of what enters A comes back to it"
}

test "it's a part of what enters the pool, which may be less than the pool charges out" {
  expect runaway_reason(["150% of A to A", "50% of A to X"])
    == "at least 150.0000% of what enters A comes back to it"
}

test "at least as much comes back round a runaway circle as its message says" {
  var limited_count = 0
  for group in many_plans() {
    for line in check(parser.parse(group.source()), "file").text().lines() {
      if not line.contains("error: runaway circle") { continue }
      name = text_between(line, "% of what enters ", " comes back")
      expect text_between(line, "never settle in ", ", as ").split_text(", ").has(name)

      percent = text_between(line, "at least ", " of what").trim_prefix("~")
      stated = Fraction.parse(percent) else panic("it's a percentage")
      expect stated.checked_sub(Fraction.of(1)) is not none

      pool = name.trim_prefix("P").to_int() else panic("it's a pool's name")
      (above, below) = group.returned_to(pool) else continue
      expect Fraction.of(u64(above), u64(below)).checked_sub(stated) is not none
      limited_count += 1
    }
  }

  expect limited_count > 500
}
