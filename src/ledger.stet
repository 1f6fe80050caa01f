// Writes the accepted costs' final shares as the CSV that the group's ledger imports.
import ./checker { Verdict, all_add_up }
import ./equation { Equation }
import ./percents
import ./plan { Plan }

// `verdicts` has an item for each pool.
pub fn export(plan: Plan, verdicts: [Verdict]) -> Text {
  proved require all_add_up(verdicts)

  // After the header come the accepted costs' rows, in order and without markups, and nothing else.
  claim result.bytes
    == "cost,company,percent\n".bytes
      + range_list(0, verdicts.size).flat_map(number => match verdicts[number] {
        :accepted(landing, _) => rows(plan, plan.pools[number].name, landing.at_cost).join("").bytes
        :rejected(_) => []
      })

  var text = "cost,company,percent\n"
  for number, verdict in verdicts {
    :accepted(landing, _) = verdict else continue
    text.add(rows(plan, plan.pools[number].name, landing.at_cost).join(""))
  }

  text
}

fn rows(plan: Plan, cost: Str, shares: Equation) -> List<Text> {
  proved require shares.adds_up()

  // Each company that bears a share has a row, with its own name and percent.
  claim result.size == shares.terms.size
  claim any percents.in_hundredths(given) returned rounded {
    identical(given, shares) and every at, term in shares.terms {
      result[at] == row(cost, plan.name_of(term.account), rounded[at])
    }
  }

  rounded = percents.in_hundredths(shares)
  List.filled_by(rounded.size, at => row(cost, plan.name_of(shares.terms[at].account), rounded[at]))
}

fn row(cost: Str, company: Str, hundredths: Size) -> Text {
  claim result
    == cell(cost).bytes + "," + cell(company) + "," + fixed_point_text(hundredths, 2) + "\n"

  "{cell(cost)},{cell(company)},{hundredths / 100}.{(hundredths % 100).zero_pad(2)}\n"
}

// The parser lets no name have a quote or a line break in it, so there's nothing to escape.
fn cell(name: Str) -> Text {
  if name.has(',') { "\"{name}\"" } else { name }
}
