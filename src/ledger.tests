import csv
import decimal
import ./model { many_plans }
import ./parser

fn exported(rules: Str) -> Text {
  plan = parser.parse(rules)
  export(plan, checker.check(plan).verdicts)
}

fn rules_naming(name: Str) -> Text {
  "pool IT\ncompany \"{name}\"\nrule a: 100% of IT to \"{name}\""
}

fn with_name(name: Str) -> Text { exported(rules_naming(name)) }

test "a name is as declared, with quotes only if it has a comma" {
  name = each("(total)", " UK ", "a;b", "O'Neil", `a\b`, "=1+1", "\u{feff}UK", "cost")
  expect with_name(name) == "cost,company,percent\nIT,{name},100.00\n"
  expect with_name("{name},") == "cost,company,percent\nIT,\"{name},\",100.00\n"
}

test "a name is refused, or else a CSV reader gets it back" (before: Text, after: Text) {
  name = "{before}{each("", ",", "\"", "\"\"", "\r", "\n")}{after}"
  plan = parser.parse(rules_naming(name)) catch _ { return }
  declared = name.cut('"').0
  expect plan.companies.size == 1 and plan.companies[0] == declared
  rows = csv.rows(with_name(name), ',')
  expect rows.size == 2 and rows[1] == ["IT", declared, "100.00"]
}

test "a quote ends a name, so none is ever exported in one" {
  expect with_name("a\"\n#") == "cost,company,percent\nIT,a,100.00\n"
}

test "the percents are the model's, whether the nearest would total 100.00, or less, or more" {
  var totals = List<Int>()
  for group in many_plans() {
    var expected = List<Int>()
    for pool in 0..group.pool_count() {
      if not group.accepts(pool) { continue }
      expected.append(group.exported_percents(pool).map(row => row.hundredths))
      totals.push(group.nearest_percents(pool).sum(row => row.hundredths))
    }

    rows = csv.rows(exported(group.source()), ',')
    expect rows[1..].map(row => decimal.read(row[2], 2) else panic("it's a number")) == expected
  }

  expect [9999, 10_000, 10_001].all(total => totals.count(other => other == total) > 20)
}
