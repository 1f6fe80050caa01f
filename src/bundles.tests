// solver.tests compares the figures that bundles give with those of the other way.
import ./parser
import ./samples { equation_of }

test "a ring isn't put in bundles, however many companies it charges" {
  var text = "company {List.filled_by(50, at => "C{at}").join(", ")}\n"
  text.add("key k: {List.filled_by(50, at => "C{at} 1").join(", ")}\n")
  for at in 0..20 {
    text.add("pool P{at}\nrule a{at}: 50% of P{at} by k\n")
    text.add("rule b{at}: 50% of P{at} to P{(at + 1) % 20}\n")
  }

  plan = parser.parse(text)
  members = List.filled_by(20, pool => Account(pool))
  rows = members.map(pool => equation_of(plan, pool, :at_cost))
  expect not is_wide(rows, members)
}
