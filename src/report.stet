// Words the outcome of a check: each cost, then what's wrong, and then the counts.
import parallel
import unicode
import ./allocation { Landing }
import ./checker { Outcome }
import ./fraction { Fraction }
import ./markups { Markup }
import ./plan { Account, Plan, Rule, Split, Target }
import ./problems { Fault, Problem }
import ./warnings { Warning }

// The whole report. `file` is what the messages call the file that the plan came from.
pub fn text(plan: Plan, outcome: Outcome, file: Str) -> Text {
  claim result
    == verdicts(plan, outcome).join("").bytes + findings(plan, outcome, file) + summary(outcome)

  "{verdicts(plan, outcome).join("")}{findings(plan, outcome, file)}{summary(outcome)}"
}

// A paragraph for each cost.
fn verdicts(plan: Plan, outcome: Outcome) -> List<Text> {
  // Each pool gets its own verdict, in order, and if that's "accepted", its own table.
  claim result.size == plan.pools.size
  claim every number, pool in plan.pools {
    match outcome.verdicts[number] {
      :accepted(landing, _) => result[number].starts_with(
        "{pool.name}: accepted\n".bytes + landing_table(plan, landing).bytes
      )
      :rejected(_) => result[number].starts_with("{pool.name}: rejected, ")
    }
  }

  parallel.filled_by(plan.pools.size, number => {
    pool = plan.pools[number]
    match outcome.verdicts[number] {
      :accepted(landing, markup) =>
        "{pool.name}: accepted\n{landing_table(plan, landing)}{markup_line(markup)}\n"
      :rejected(cause) => {
        error = outcome.errors[cause]
        "{pool.name}: rejected, because of the {title(error.fault)} at line {error.line}\n\n"
      }
    }
  })
}

// A paragraph for each error, and then for each warning.
pub fn findings(plan: Plan, outcome: Outcome, file: Str) -> Text {
  var found = ""
  for error in outcome.errors {
    found.add("{file}:{error.line}: error: {title(error.fault)}: {explain(plan, error)}\n")
  }

  for warning in outcome.warnings {
    found.add("{file}:{warning.line()}: warning: {warning_text(plan, warning)}\n")
  }

  found
}

// The report's last line.
pub fn summary(outcome: Outcome) -> Text {
  claim result.starts_with(
    decimal_with_commas(outcome.verdicts.count(verdict => verdict is :accepted(_, _)))
      + " of "
      + decimal_with_commas(outcome.verdicts.size)
      + " cost"
  )

  costs = outcome.verdicts.size.with_noun("cost", "costs")
  errors = outcome.errors.size.with_noun("error", "errors")
  warned = outcome.warnings.size.with_noun("warning", "warnings")
  "{outcome.accepted_count().with_commas()} of {costs} accepted, {errors}, {warned}\n"
}

// A line of an accepted cost's table, before it's rounded.
data Row { label: Text, share: Fraction, billed: Fraction }

fn landing_table(plan: Plan, landing: Landing) -> Text {
  claim any rows_of(given, figures) returned rows {
    identical(given, plan)
      and identical(figures, landing)
      and any unicode.format_table(cells, _) returned table {
        result == table
          and cells.size == rows.size + 1
          and every at, row in rows { cells[at + 1] == row.cells() }
      }
  }

  heading: List<Text> = ["  lands at", "share", "with markups", "exact share"]
  cells = [heading] + rows_of(plan, landing).map(row => row.cells())
  unicode.format_table(cells, [:left, :right, :right, :left])
}

fn rows_of(plan: Plan, landing: Landing) -> List<Row> {
  // Each company that bears a share has a row, with its own name and figures. The totals are last.
  claim result.size == landing.at_cost.terms.size + 1
  claim every at, term in landing.at_cost.terms {
    is_row_for(result[at], term.account, plan, landing)
  }

  claim result.last() is some(totals)
    and landing.at_cost.has_total(totals.share)
    and landing.with_markups.has_total(totals.billed)

  var rows = List<Row>()
  for term in landing.at_cost.terms {
    rows.push(Row {
      label: plan.name_of(term.account),
      share: landing.at_cost.share_of(term.account),
      billed: landing.with_markups.share_of(term.account),
    })
  }

  rows.push(Row {
    label: "(total)",
    share: landing.at_cost.total(),
    billed: landing.with_markups.total(),
  })

  rows
}

spec fn is_row_for(row: Row, account: Int, plan: Plan, landing: Landing) -> Bool {
  (account < plan.pools.size
      or plan.companies.get(account - plan.pools.size) is some(name) and row.label == name)
    and landing.at_cost.has_share(account, row.share)
    and landing.with_markups.has_share(account, row.billed)
}

fn Row.cells(self) -> List<Text> {
  ["  {@label}", @share.percent_text(), @billed.percent_text(), @share.exact_text()]
}

fn markup_line(markup: Markup) -> Text {
  if markup.on_markups.is_zero() { return "" }
  "  markups add {markup.on_cost.percent_text()} on the cost, and {markup.on_markups.percent_text()} on other markups\n"
}

// Shows how each rule by key is split, in the file's order.
pub fn splits(plan: Plan) -> Text {
  var shown = ""
  for rule in plan.pools.flat_map(pool => pool.rules).sorted_by(rule => rule.line) {
    :by_key(split) = rule.target else continue
    shown.add("{rule_text(plan, rule)}\n{split_table(plan, rule, split)}\n")
  }

  shown
}

fn split_table(plan: Plan, rule: Rule, split: Split) -> Text {
  if split.recipients.is_empty() { return "" }
  var cells: List<List<Text>> = [["  charged to", "weight", "share", "exact share"]]
  for at, charge in rule.charges {
    cells.push(split_cells(plan.name_of(charge.to), split.recipients[at].weight, charge.share))
  }

  cells.push(split_cells("(total)", split.total_weight(), rule.share))
  unicode.format_table(cells, [:left, :right, :right, :left])
}

fn split_cells(label: Str, weight: Fraction, share: Fraction) -> List<Text> {
  digits = weight.decimal_text() else panic("weights are written as decimals")
  ["  {label}", digits, share.percent_text(), share.exact_text()]
}

table title(fault: Fault) -> Str {
  :leak(_)             => "leak"
  :double_charge(_)    => "double charge"
  :nobody_to_charge(_) => "leak"
  :no_exit(_)          => "circle with no exit"
  :runaway(_, _)       => "runaway circle"
}

// A sentence, and then a line for each rule that's involved.
fn explain(plan: Plan, problem: Problem) -> Text {
  pool = plan.pools[problem.pool]
  whole = Fraction.of(1)
  match problem.fault {
    :leak(total) => {
      missing = whole.checked_sub(total) else panic("a leak is under 100%")
      "{pool.name} charges out {total.rate_text()} of its costs, so {missing.rate_text()} lands nowhere\n"
        + rule_list(plan, pool.rules)
    }
    :double_charge(total) => {
      excess = total.checked_sub(whole) else panic("a double charge is over 100%")
      "{pool.name} charges out {total.rate_text()} of its costs, which is {excess.rate_text()} too much\n"
        + rule_list(plan, pool.rules)
    }
    :nobody_to_charge(rule) => {
      :by_key(split) = rule.target else panic("only a key can leave nobody to charge")
      "{split.key} leaves {pool.name} nobody to charge, so {rule.share.rate_text()} lands nowhere\n"
        + rule_list(plan, [rule])
    }
    :no_exit(circle) =>
      "nothing that enters {names_of(plan, circle.pools)} is ever charged to a company\n"
        + rule_list(plan, circle.rules)
    :runaway(circle, runaway) => {
      returned = "at least {runaway.returned.percent_text(:down)} of what enters {plan.name_of(runaway.pool)}"
      "charges never settle in {names_of(plan, circle.pools)}, as {returned} comes back to it\n"
        + rule_list(plan, circle.rules)
    }
  }
}

fn warning_text(plan: Plan, warning: Warning) -> Text {
  match warning {
    :stacked_markups(above, beneath) =>
      "markup on markup: {plan.name_of(above[0].from)} adds a markup in\n{rule_list(plan, above)}"
        + "  to charges that were already marked up in\n{rule_list(plan, beneath)}"
    :repeated_charge(recipients, rules) => {
      pool = plan.name_of(rules[0].from)
      "possible double charge: {pool} charges {names_of(plan, recipients)} more than once\n"
        + rule_list(plan, rules)
    }
    :unused_key(name, _) => "unused key: no rule charges by {name}\n"
  }
}

fn names_of(plan: Plan, accounts: [Account]) -> Text {
  accounts.map(account => plan.name_of(account)).join(", ")
}

fn rule_list(plan: Plan, rules: [Rule]) -> Text {
  rules.map(rule => "  line {rule.line}, {rule_text(plan, rule)}\n").join("")
}

fn rule_text(plan: Plan, rule: Rule) -> Text {
  charge = "{rule.share.rate_text()} of {plan.name_of(rule.from)} {target_text(plan, rule.target)}"
  markup = if rule.markup.is_zero() { "" } else { " plus {rule.markup.rate_text()}" }
  "rule {rule.name}: {charge}{markup}"
}

fn target_text(plan: Plan, target: Target) -> Text {
  match target {
    :to(account) => "to {plan.name_of(account)}"
    :by_key(split) if split.excepted.is_empty() => "by {split.key}"
    :by_key(split) => "by {split.key} except {split.excepted.join(", ")}"
  }
}
