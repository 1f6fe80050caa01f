// Compares all that the command prints with what the model says that it should.
import decimal
import server/scenarios { CommandResult, run_command }
import ../fraction { Fraction }
import ../main { with_tool }
import ../model { Model, many_plans }
import ./runs { findings_in }

fn percent(ratio: (Int, Int)) -> Text {
  (above, below) = (i128(ratio.0) * 1_000_000, i128(ratio.1))
  millionths = Int((2 * above + below) / (2 * below))
  mark = if above % below == 0 { "" } else { "~" }
  "{mark}{millionths / 10_000}.{(millionths % 10_000).zero_pad(4)}%"
}

fn exact(ratio: (Int, Int)) -> Text {
  (above, below) = ratio
  common = above.gcd(below)
  if below == common { "{above / common}" } else { "{above / common}/{below / common}" }
}

// An accepted cost's paragraph, with single spaces between its words.
fn expected_table(group: Model, pool: Int) -> List<Text> {
  var lines: List<Text> = [
    "{group.name_of(pool)}: accepted",
    "lands at share with markups exact share",
  ]
  var total = (0, 1)
  for company in group.companies() {
    share = group.final_share(pool, company, false)
    billed = group.final_share(pool, company, true)
    total = (total.0 + billed.0, billed.1)
    if share.0 > 0 {
      lines.push("{group.name_of(company)} {percent(share)} {percent(billed)} {exact(share)}")
    }
  }

  lines.push("(total) 100.0000% {percent(total)} 1")
  lines
}

// What's billed beyond the cost and the markups on it. This is too long for the model's integers.
fn markup_on_markups(group: Model, pool: Int) -> Fraction {
  var billed = Fraction.of(0)
  for company in group.companies() {
    (above, below) = group.final_share(pool, company, true)
    billed = billed.add(Fraction.of(u64(above), u64(below)))
  }

  (above, below) = group.markup_on_cost(pool)
  billed.checked_sub(Fraction.of(u64(below + above), u64(below))) else panic("more is billed")
}

// What --splits shows, with single spaces between its words.
fn expected_splits(group: Model) -> List<Text> {
  var lines = List<Text>()
  for number, rule in group.rules {
    :by_key(key, _) = rule.target else continue
    lines.push(group.rule_text(number))
    var rows = model.recipients(group.keys, rule)
      .map(member => (group.name_of(member.account), member.weight))
    total = rows.sum(row => row.1)
    if total > 0 {
      lines.push("charged to weight share exact share")
      rows.push(("(total)", total))
    }

    for (label, weight) in rows {
      digits = group.keys[key].weight_text(weight).without_trailing_zeros()
      share = (rule.parts * weight, group.wholes[rule.from] * total)
      lines.push("{label} {digits} {percent(share)} {exact(share)}")
    }

    lines.push("")
  }

  lines
}

fn expected_export(group: Model) -> Text {
  var text = "cost,company,percent\n"
  for pool in 0..group.pool_count() {
    if not group.accepts(pool) { continue }
    for row in group.exported_percents(pool) {
      digits = decimal.text(row.hundredths, 2)
      text.add("{group.name_of(pool)},{group.name_of(row.company)},{digits}\n")
    }
  }

  text
}

fn expect_command_to_match(group: Model) {
  ran = run_command("-", input: group.source())
  shown = run_command("--splits -", input: group.source())
  working = shown.stdout.strip_suffix(ran.stdout) else panic("the usual report comes last")
  expect working.lines().map(line => line.words().list().join(" ")) == expected_splits(group)
  expect shown.exit_code == ran.exit_code and shown.stderr == ""

  expect run_command("--csv -", input: group.source()) == CommandResult {
    exit_code: ran.exit_code,
    stdout: expected_export(group),
    stderr: findings_in(ran.stdout, "-"),
  }

  paragraphs = ran.stdout.split_text("\n\n")
  var accepted = 0
  for pool in 0..group.pool_count() {
    if not group.accepts(pool) {
      expect paragraphs[pool].starts_with("{group.name_of(pool)}: rejected, because of the ")
      continue
    }

    accepted += 1
    var lines = paragraphs[pool].lines().map(line => line.words().list().join(" "))
    if group.passes_two_markups(pool) {
      on_cost = percent(group.markup_on_cost(pool))
      on_markups = markup_on_markups(group, pool).percent_text()
      expect lines.pop() == "markups add {on_cost} on the cost, and {on_markups} on other markups"
    }

    expect lines == expected_table(group, pool)
  }

  expect paragraphs.filter(text => text.contains("unused key")).join("\n")
    == group.unused_keys()
      .map(((name, line)) => "-:{line}: warning: unused key: no rule charges by {name}")
      .join("\n")

  errors = ran.stdout.count(": error: ").with_noun("error")
  warnings = ran.stdout.count(": warning: ").with_noun("warning")
  expect paragraphs.last()
    == "{accepted} of {group.pool_count().with_noun("cost")} accepted, {errors}, {warnings}\n"
  expect ran.exit_code == if accepted == group.pool_count() { 0 } else { 1 }
  expect ran.stderr == ""
}

test "the printed figures, the counts and the exit code are the model's" (seed: u64)
    with scenarios {
  with_tool(() => expect_command_to_match(Model(seed, has_keys: each(false, true))))
}

test "they are for plans of every size, with every cost accepted, some or none" with scenarios {
  plans = many_plans().chunks(10).map(chunk => chunk[0])
  with_tool(() => for group in plans { expect_command_to_match(group) })
  expect plans.any(
    group => group.pool_count() == 6 and [0, 1, 2, 3, 4, 5].all(pool => group.accepts(pool))
  )
}
