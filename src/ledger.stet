// Writes the accepted costs' final shares as the CSV that the group's ledger imports.
import ./allocation { Landing }
import ./percents
import ./plan { Plan }

// `costs` has an item for each pool, which is none if its cost is rejected.
pub fn export(plan: Plan, costs: [Landing?]) -> Text {
  proved require every cost in costs {
    if cost is some(landing) { landing.at_cost.adds_up() }
  }

  var text = "cost,company,percent\n"
  for number, cost in costs {
    landing = cost else continue
    rounded = percents.in_hundredths(landing.at_cost)
    for at, term in landing.at_cost.terms {
      text.add(row(plan.pools[number].name, plan.name_of(term.account), rounded[at]))
    }
  }

  text
}

fn row(cost: Str, company: Str, hundredths: Int) -> Text {
  "{cell(cost)},{cell(company)},{hundredths / 100}.{(hundredths % 100).zero_pad(2)}\n"
}

// The parser lets no name have a quote or a line break in it, so there's nothing to escape.
fn cell(name: Str) -> Text {
  if name.has(',') { "\"{name}\"" } else { name }
}
