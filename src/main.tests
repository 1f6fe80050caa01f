// These tests run the real main on a simulated machine.
import decimal
import server/scenarios { CommandResult, run_command, start_command, write_file }
import ./fraction { Fraction }
import ./model { Model, many_plans }

const group_rules: Str = embed "../examples/group.rules"
const group_report: Str = embed "../examples/group.out"
const keys_rules: Str = embed "../examples/keys.rules"
const keys_report: Str = embed "../examples/keys.out"
const faults_rules: Str = embed "../examples/faults.rules"
const faults_report: Str = embed "../examples/faults.out"

fn with_tool(scene: fn()) {
  files = [("group.rules", group_rules), ("faults.rules", faults_rules)]
  scenarios.run(main, autostart: false, files: files.map(x => (x.0, x.1.bytes)), scene)
}

test "sound rules exit with 0" with scenarios {
  with_tool(() => {
    expect run_command("group.rules") == CommandResult { stdout: group_report }
    expect run_command("-", input: group_rules)
      == CommandResult { stdout: group_report.replace("group.rules", "-") }
  })
}

test "the example with keys is shown with its working" with scenarios {
  with_tool(() => {
    expect run_command("--splits -", input: keys_rules) == CommandResult { stdout: keys_report }
  })
}

test "a rejected cost exits with 1, and the sound ones are still shown" with scenarios {
  with_tool(() => {
    expect run_command("faults.rules") == CommandResult { exit_code: 1, stdout: faults_report }
  })
}

test "input that can't be read exits with 2, and gives no verdict" with scenarios {
  with_tool(() => {
    expect run_command("x")
      == CommandResult { exit_code: 2, stderr: "recharge: \"x\": no such file or folder\n" }
    write_file("latin", concat(["pool Z", [u8(0xfc)], "rich"]))
    expect run_command("latin")
      == CommandResult { exit_code: 2, stderr: "latin: error: the file isn't UTF-8 text\n" }
    expect run_command("-", input: "pool IT\nrule a: 100% of IT to UK")
      == CommandResult { exit_code: 2, stderr: "-:2: error: no pool or company is named \"UK\"\n" }
    expect run_command("").exit_code == 2
  })
}

test "a reader that goes away ends the tool with 141" with scenarios {
  with_tool(() => {
    process = start_command("group.rules")
    process.close_output()
    expect process.wait_for_exit(1m) == 141
  })
}

// Changes one byte of a valid file, or cuts it short there.
test "a damaged file is refused or gets a verdict" (position: u16, new_byte: u8?) {
  var input = copy each(faults_rules, keys_rules).bytes
  index = Int(position) % input.size
  if new_byte is some(byte) { input[index] = byte } else { input.truncate(index) }
  plan = parser.parse(input.utf8_lossy()) catch e {
    expect not e.all.is_empty()
    return
  }

  outcome = report.check(plan, "file")
  expect outcome.is_accepted == not outcome.text().contains(": error: ")
  expect report.splits(plan).is_empty()
    == plan.pools.all(pool => pool.rules.all(rule => rule.target is :to(_)))
}

// Each of the names of a key, a pool or a company is misspelt in turn, wherever it's written.
test "no slip in a name goes without a mistake or a message at its line" (seed: u64) {
  lines = Model(seed, has_keys: true).source().lines()
  for index, line in lines {
    for at, letter in line.bytes {
      if letter is not 'K' | 'P' | 'C' { continue }
      var slipped = lines.map(text => "{text}")
      slipped[index] = "{line[..at]}x{line[at..]}"
      plan = parser.parse(slipped.join("\n")) catch _ { continue }

      // Only a declaration that nothing refers to can be renamed, and that changes no figure.
      if line.starts_with("pool ") or line.starts_with("company ") { continue }
      expect report.check(plan, "file").findings.contains("file:{index + 1}: warning: unused key")
    }
  }
}

fn percent(ratio: (Int, Int)) -> Text {
  (above, below) = (i128(ratio.0) * 1_000_000, i128(ratio.1))
  millionths = Int((2 * above + below) / (2 * below))
  mark = if above % below == 0 { "" } else { "~" }
  "{mark}{millionths / 10_000}.{(millionths % 10_000).zero_pad(4)}%"
}

fn exact(ratio: (Int, Int)) -> Text {
  (above, below) = ratio
  common = above.gcd(below)
  if below == common { "{above / common}" } else { "{above / common}/{below / common}" }
}

// An accepted cost's paragraph, with single spaces between its words.
fn expected_table(group: Model, pool: Int) -> List<Text> {
  var lines: List<Text> = [
    "{group.name_of(pool)}: accepted",
    "lands at share with markups exact share",
  ]
  var total = (0, 1)
  for company in group.companies() {
    share = group.final_share(pool, company, false)
    billed = group.final_share(pool, company, true)
    total = (total.0 + billed.0, billed.1)
    if share.0 > 0 {
      lines.push("{group.name_of(company)} {percent(share)} {percent(billed)} {exact(share)}")
    }
  }

  lines.push("(total) 100.0000% {percent(total)} 1")
  lines
}

// What's billed beyond the cost and the markups on it. This is too long for the model's integers.
fn markup_on_markups(group: Model, pool: Int) -> Fraction {
  var billed = Fraction.of(0)
  for company in group.companies() {
    (above, below) = group.final_share(pool, company, true)
    billed = billed.add(Fraction.of(u64(above), u64(below)))
  }

  (above, below) = group.markup_on_cost(pool)
  billed.checked_sub(Fraction.of(u64(below + above), u64(below))) else panic("more is billed")
}

// What --splits shows, with single spaces between its words.
fn expected_splits(group: Model) -> List<Text> {
  var lines = List<Text>()
  for number, rule in group.rules {
    :by_key(key, _) = rule.target else continue
    lines.push(group.rule_text(number))
    var rows = model.recipients(group.keys, rule).map(((to, units)) => (group.name_of(to), units))
    total = rows.sum(row => row.1)
    if total > 0 {
      lines.push("charged to weight share exact share")
      rows.push(("(total)", total))
    }

    for (label, units) in rows {
      weight = group.keys[key].weight_text(units).without_trailing_zeros()
      share = (rule.weight * units, group.wholes[rule.from] * total)
      lines.push("{label} {weight} {percent(share)} {exact(share)}")
    }

    lines.push("")
  }

  lines
}

fn expected_export(group: Model) -> Text {
  var text = "cost,company,percent\n"
  for pool in 0..group.pool_count() {
    if not group.accepts(pool) { continue }
    for row in group.exported_percents(pool) {
      digits = decimal.text(row.hundredths, 2)
      text.add("{group.name_of(pool)},{group.name_of(row.company)},{digits}\n")
    }
  }

  text
}

fn expect_command_to_match(group: Model) {
  ran = run_command("-", input: group.source())
  shown = run_command("--splits -", input: group.source())
  working = shown.stdout.strip_suffix(ran.stdout) else panic("the usual report comes last")
  expect working.lines().map(line => line.words().list().join(" ")) == expected_splits(group)
  expect shown.exit_code == ran.exit_code and shown.stderr == ""

  expect run_command("--csv -", input: group.source()) == CommandResult {
    exit_code: ran.exit_code,
    stdout: expected_export(group),
    stderr: findings_in(ran.stdout, "-"),
  }

  paragraphs = ran.stdout.split_text("\n\n")
  var accepted = 0
  for pool in 0..group.pool_count() {
    if not group.accepts(pool) {
      expect paragraphs[pool].starts_with("{group.name_of(pool)}: rejected, because of the ")
      continue
    }

    accepted += 1
    var lines = paragraphs[pool].lines().map(line => line.words().list().join(" "))
    if group.passes_two_markups(pool) {
      on_cost = percent(group.markup_on_cost(pool))
      on_markups = markup_on_markups(group, pool).percent_text()
      expect lines.pop() == "markups add {on_cost} on the cost, and {on_markups} on other markups"
    }

    expect lines == expected_table(group, pool)
  }

  expect paragraphs.filter(text => text.contains("unused key")).join("\n")
    == group.unused_keys()
      .map(((name, line)) => "-:{line}: warning: unused key: no rule charges by {name}")
      .join("\n")

  errors = ran.stdout.count(": error: ").with_noun("error")
  warnings = ran.stdout.count(": warning: ").with_noun("warning")
  expect paragraphs.last()
    == "{accepted} of {group.pool_count().with_noun("cost")} accepted, {errors}, {warnings}\n"
  expect ran.exit_code == if accepted == group.pool_count() { 0 } else { 1 }
  expect ran.stderr == ""
}

test "the printed figures, the counts and the exit code are the model's" (seed: u64)
    with scenarios {
  with_tool(() => expect_command_to_match(Model(seed, has_keys: each(false, true))))
}

test "they are for plans of every size, with every cost accepted, some or none" with scenarios {
  plans = many_plans().chunks(10).map(chunk => chunk[0])
  with_tool(() => for group in plans { expect_command_to_match(group) })
  expect plans.any(
    group => group.pool_count() == 6 and [0, 1, 2, 3, 4, 5].all(pool => group.accepts(pool))
  )
}

fn expect_run(arguments: Str, rules: Str, expected: CommandResult) {
  with_tool(() => {
    write_file("group.rules", rules)
    expect run_command(arguments) == expected
  })
}

test "pools that are shared by one key charge each other" with scenarios {
  rules = """
    company "UK Sales", France
    pool IT, HR
    key headcount: "UK Sales" 60, France 30
    key headcount: IT 10, HR 10
    rule it: 100% of IT by headcount plus 5%
    rule hr: 100% of HR by headcount
    """
  printed = """
    IT: accepted
      lands at      share  with markups  exact share
      UK Sales  ~66.6667%     ~70.0354%  2/3
      France    ~33.3333%     ~35.0177%  1/3
      (total)   100.0000%    ~105.0531%  1
      markups add ~5.0505% on the cost, and ~0.0026% on other markups

    HR: accepted
      lands at      share  with markups  exact share
      UK Sales  ~66.6667%     ~67.0035%  2/3
      France    ~33.3333%     ~33.5018%  1/3
      (total)   100.0000%    ~100.5053%  1
      markups add ~0.5051% on the cost, and ~0.0003% on other markups

    group.rules:5: warning: markup on markup: IT adds a markup in
      line 5, rule it: 100% of IT by headcount plus 5%
      to charges that were already marked up in
      line 5, rule it: 100% of IT by headcount plus 5%

    2 of 2 costs accepted, 0 errors, 1 warning

    """
  expect_run("group.rules", rules, CommandResult { stdout: printed })
}

test "circles by key are rejected, with each rule shown once" with scenarios {
  rules = """
    company UK
    pool Treasury, Tax, Research, Patents
    key loans: Treasury 5, Tax 2, UK 0
    key licences: Research 19, Patents 19, UK 1
    rule treasury: 100% of Treasury by loans
    rule tax: 100% of Tax by loans
    rule research: 100% of Research by licences plus 8%
    rule patents: 100% of Patents by licences plus 8%
    """
  printed = """
    Treasury: rejected, because of the circle with no exit at line 5

    Tax: rejected, because of the circle with no exit at line 5

    Research: rejected, because of the runaway circle at line 7

    Patents: rejected, because of the runaway circle at line 7

    group.rules:5: error: circle with no exit: nothing that enters Treasury, Tax is ever charged to a company
      line 5, rule treasury: 100% of Treasury by loans
      line 6, rule tax: 100% of Tax by loans

    group.rules:7: error: runaway circle: charges never settle in Research, Patents, as at least 105.2676% of what enters Patents comes back to it
      line 7, rule research: 100% of Research by licences plus 8%
      line 8, rule patents: 100% of Patents by licences plus 8%

    group.rules:7: warning: markup on markup: Research adds a markup in
      line 7, rule research: 100% of Research by licences plus 8%
      to charges that were already marked up in
      line 8, rule patents: 100% of Patents by licences plus 8%

    group.rules:8: warning: markup on markup: Patents adds a markup in
      line 8, rule patents: 100% of Patents by licences plus 8%
      to charges that were already marked up in
      line 7, rule research: 100% of Research by licences plus 8%

    0 of 4 costs accepted, 2 errors, 2 warnings

    """
  expect_run("group.rules", rules, CommandResult { exit_code: 1, stdout: printed })
}

test "a mistake in a key or its use exits with 2, giving the line and the name" with scenarios {
  (lines, message) = each(
    (
      "key headcount: UK 60, France 30\nkey headcount: France 5\nrule it: 100% of IT by headcount",
      "4: error: \"France\" is already in the key \"headcount\", on line 3",
    ),
    (
      "key turnover: UK 1,200, France 800\nrule it: 100% of IT by turnover",
      "3: error: either the weight of \"UK\" has a comma in it, or \"200\" has no weight",
    ),
    (
      "key headcount: UK 60, France 30\nrule it: 100% of IT by headcount except Spain",
      "4: error: \"Spain\" isn't in the key \"headcount\", so it can't be excepted",
    ),
  )
  refusal = CommandResult { exit_code: 2, stderr: "group.rules:{message}\n" }
  expect_run("group.rules", "company UK, France, Spain\npool IT\n{lines}\n", refusal)
}

test "recipients that are charged twice by the same rules share a warning" with scenarios {
  rules = """
    company UK, France, Spain
    pool Legal, Tax
    key turnover: Spain 1, France 1, UK 1
    rule legal-fr: 10% of Legal to France
    rule legal: 90% of Legal by turnover
    rule tax: 100% of Tax by turnover
    rule tax-old: 25% of Tax by turnover except France
    """
  printed = """
    Legal: accepted
      lands at      share  with markups  exact share
      UK         30.0000%      30.0000%  3/10
      France     40.0000%      40.0000%  2/5
      Spain      30.0000%      30.0000%  3/10
      (total)   100.0000%     100.0000%  1

    Tax: rejected, because of the double charge at line 6

    group.rules:6: error: double charge: Tax charges out 125% of its costs, which is 25% too much
      line 6, rule tax: 100% of Tax by turnover
      line 7, rule tax-old: 25% of Tax by turnover except France

    group.rules:4: warning: possible double charge: Legal charges France more than once
      line 4, rule legal-fr: 10% of Legal to France
      line 5, rule legal: 90% of Legal by turnover

    group.rules:6: warning: possible double charge: Tax charges UK, Spain more than once
      line 6, rule tax: 100% of Tax by turnover
      line 7, rule tax-old: 25% of Tax by turnover except France

    1 of 2 costs accepted, 1 error, 2 warnings

    """
  expect_run("group.rules", rules, CommandResult { exit_code: 1, stdout: printed })
}

test "--splits shows each rule by key before the report" with scenarios {
  rules = """
    company UK, France, Spain, Dormant
    pool Marketing, Rent
    rule mk-sales: 60% of Marketing by turnover except Spain plus 5%
    rule mk-staff: 40% of Marketing by headcount plus 5%
    rule rent: 100% of Rent to UK
    key turnover: France 1500000, UK 3000000, Spain 900000, Dormant 0
    key headcount: UK 12.50, Marketing 4, France 7.5, Spain 10
    """
  printed = """
    rule mk-sales: 60% of Marketing by turnover except Spain plus 5%
      charged to   weight     share  exact share
      France      1500000  20.0000%  1/5
      UK          3000000  40.0000%  2/5
      (total)     4500000  60.0000%  3/5

    rule mk-staff: 40% of Marketing by headcount plus 5%
      charged to  weight      share  exact share
      UK            12.5  ~16.6667%  1/6
      France         7.5   10.0000%  1/10
      Spain           10  ~13.3333%  2/15
      (total)         30   40.0000%  2/5

    Marketing: accepted
      lands at      share  with markups  exact share
      UK        ~56.6667%      59.5000%  17/30
      France     30.0000%      31.5000%  3/10
      Spain     ~13.3333%      14.0000%  2/15
      (total)   100.0000%     105.0000%  1

    Rent: accepted
      lands at      share  with markups  exact share
      UK        100.0000%     100.0000%  1
      (total)   100.0000%     100.0000%  1

    2 of 2 costs accepted, 0 errors, 0 warnings

    """
  expect_run("--splits group.rules", rules, CommandResult { stdout: printed })
}

test "a rule with nobody to charge has no table, and is a leak" with scenarios {
  rules = """
    company UK, France
    pool Rent, Fleet, Office, Audit
    key cars: Fleet 3, UK 0, France 2
    rule fleet-uk: 100% of Fleet to UK
    rule fleet: 20% of Fleet by cars except France
    rule rent: 100% of Rent by cars except France
    rule office: 100% of Office by cars except Fleet, France
    rule audit: 100% of Audit by cars except Fleet
    """
  printed = """
    rule fleet: 20% of Fleet by cars except France

    rule rent: 100% of Rent by cars except France
      charged to  weight      share  exact share
      Fleet            3  100.0000%  1
      (total)          3  100.0000%  1

    rule office: 100% of Office by cars except Fleet, France

    rule audit: 100% of Audit by cars except Fleet
      charged to  weight      share  exact share
      France           2  100.0000%  1
      (total)          2  100.0000%  1

    Rent: rejected, because of the double charge at line 4

    Fleet: rejected, because of the double charge at line 4

    Office: rejected, because of the leak at line 7

    Audit: accepted
      lands at      share  with markups  exact share
      France    100.0000%     100.0000%  1
      (total)   100.0000%     100.0000%  1

    group.rules:4: error: double charge: Fleet charges out 120% of its costs, which is 20% too much
      line 4, rule fleet-uk: 100% of Fleet to UK
      line 5, rule fleet: 20% of Fleet by cars except France

    group.rules:5: error: leak: cars leaves Fleet nobody to charge, so 20% lands nowhere
      line 5, rule fleet: 20% of Fleet by cars except France

    group.rules:7: error: leak: cars leaves Office nobody to charge, so 100% lands nowhere
      line 7, rule office: 100% of Office by cars except Fleet, France

    1 of 4 costs accepted, 3 errors, 0 warnings

    """
  expect_run("--splits group.rules", rules, CommandResult { exit_code: 1, stdout: printed })
}

// The export has these rows, and the rest is the report's own, from its first error or warning on.
fn expect_export(rules: Str, exit_code: u8, rows: [Str], message: Str) {
  with_tool(() => {
    write_file("group.rules", rules)
    usual = run_command("group.rules")
    stderr = findings_in(usual.stdout, "group.rules")
    stdout = "cost,company,percent\n" + rows.map(row => "{row}\n").join("")
    expect run_command("--csv group.rules") == CommandResult { exit_code, stdout, stderr }
    expect usual.exit_code == exit_code and stderr.contains(message)
  })
}

// A report's errors, its warnings and its last line.
fn findings_in(printed: Str, file: Str) -> Text {
  paragraphs = printed.split_text("\n\n")
  first = paragraphs.find_where(text => text.starts_with("{file}:")) else paragraphs.size - 1
  paragraphs[first..].join("\n\n")
}

test "--csv exports the shares without markups, and warns on standard error" with scenarios {
  rows = ["IT,UK Sales,81.63", "IT,France,18.37", "HR,UK Sales,8.16", "HR,France,91.84"]
  expect_export(group_rules, 0, rows, "markup on markup")
}

test "the rows are in the report's order, and only for companies in its tables" with scenarios {
  rules = """
    company Holdco, France, Spain, Italy
    pool Legal, Rent
    key turnover: Spain 1, France 2, Italy 0
    rule rent: 100% of Rent to Spain
    rule legal-sh: 7.5% of Legal to Holdco
    rule legal: 92.5% of Legal by turnover plus 8%
    """
  rows = ["Legal,Holdco,7.50", "Legal,France,61.67", "Legal,Spain,30.83", "Rent,Spain,100.00"]
  expect_export(rules, 0, rows, "2 of 2 costs accepted, 0 errors, 0 warnings\n")
}

test "only names with a comma are exported in quotes" with scenarios {
  rules = """
    company "Acme, Inc.", "Shop #2", Zürich
    pool "Rent, rates"
    rule a: 1/4 of "Rent, rates" to Zürich
    rule b: 1/8 of "Rent, rates" to "Shop #2"
    rule c: 5/8 of "Rent, rates" to "Acme, Inc."
    """
  rows = [
    `"Rent, rates","Acme, Inc.",62.50`,
    `"Rent, rates",Shop #2,12.50`,
    `"Rent, rates",Zürich,25.00`,
  ]
  expect_export(rules, 0, rows, "accepted")
}

test "an exported half rounds up, and a tiny share keeps its row" with scenarios {
  rules = """
    company UK, France, Spain, Malta
    pool IT
    rule uk: 10.005% of IT to UK
    rule fr: 44.9925% of IT to France
    rule es: 45.0015% of IT to Spain
    rule mt: 0.001% of IT to Malta
    """
  rows = ["IT,UK,10.01", "IT,France,44.99", "IT,Spain,45.00", "IT,Malta,0.00"]
  expect_export(rules, 0, rows, "accepted")
}

test "three thirds are exported as 100.00 in all" with scenarios {
  rules =
    "company UK, France, Spain\npool IT\nkey k: Spain 1, France 1, UK 1\nrule it: 100% of IT by k"
  expect_export(rules, 0, ["IT,UK,33.34", "IT,France,33.33", "IT,Spain,33.33"], "accepted")
}

test "a rejected cost has no rows" with scenarios {
  rules = """
    company UK, France
    pool IT, HR, Legal
    rule it-hr: 50% of IT to HR
    rule it-uk: 50% of IT to UK
    rule hr-fr: 90% of HR to France
    rule legal-uk: 1/3 of Legal to UK
    rule legal-fr: 2/3 of Legal to France
    """
  expect_export(rules, 1, ["Legal,UK,33.33", "Legal,France,66.67"], "leak")
}

test "the header is printed even if no row follows" with scenarios {
  rules = "company UK\npool IT, HR\nrule it-hr: 100% of IT to HR\nrule hr-it: 100% of HR to IT\n"
  expect_export(rules, 1, [], "circle with no exit")
}

test "nothing is exported from a file that can't be read" with scenarios {
  (file, stderr) = each(
    ("group.rules", "group.rules:3: error: no pool or company is named \"Narnia\"\n"),
    ("x", "recharge: \"x\": no such file or folder\n"),
  )
  rules = "company UK\npool IT\nrule it: 100% of IT to Narnia\n"
  expect_run("--csv {file}", rules, CommandResult { exit_code: 2, stderr })
}

test "--csv is refused together with --splits" with scenarios {
  arguments = each("--csv --splits group.rules", "--splits group.rules --csv", "--csv --splits x")
  stderr = "recharge: --csv and --splits can't be used together (see --help)\n"
  rules = "company UK\npool IT\nrule it: 100% of IT to UK\n"
  expect_run(arguments, rules, CommandResult { exit_code: 2, stderr })
}

test "a slip in a key's name is pointed out, and the figures stay" with scenarios {
  rules = """
    company UK, FR, DE
    pool IT
    key headcount: UK 60, FR 30
    key Headcount: DE 10
    rule it: 100% of IT by headcount
    """
  printed = """
    IT: accepted
      lands at      share  with markups  exact share
      UK        ~66.6667%     ~66.6667%  2/3
      FR        ~33.3333%     ~33.3333%  1/3
      (total)   100.0000%     100.0000%  1

    group.rules:4: warning: unused key: no rule charges by Headcount

    1 of 1 cost accepted, 0 errors, 1 warning

    """
  expect_run("group.rules", rules, CommandResult { stdout: printed })
  expect_export(rules, 0, ["IT,UK,66.67", "IT,FR,33.33"], "no rule charges by Headcount")
}

test "each unused key is warned of at its first line, among the other warnings" with scenarios {
  rules = """
    company UK, FR
    pool IT, HR
    rule it-hr: 100% of IT to HR plus 5%
    rule hr-uk: 50% of HR to UK plus 5%
    key "floor area": UK 900
    key turnover: UK 3, FR 1
    key "floor area": FR 300
    rule hr-fr: 25% of HR to FR
    rule hr-more: 25% of HR to FR
    rule hr-none: 0% of HR by turnover
    key IT: UK 1
    """
  printed = """
    IT: accepted
      lands at      share  with markups  exact share
      UK         50.0000%      55.1250%  1/2
      FR         50.0000%      52.5000%  1/2
      (total)   100.0000%     107.6250%  1
      markups add 7.5000% on the cost, and 0.1250% on other markups

    HR: accepted
      lands at      share  with markups  exact share
      UK         50.0000%      52.5000%  1/2
      FR         50.0000%      50.0000%  1/2
      (total)   100.0000%     102.5000%  1

    group.rules:4: warning: markup on markup: HR adds a markup in
      line 4, rule hr-uk: 50% of HR to UK plus 5%
      to charges that were already marked up in
      line 3, rule it-hr: 100% of IT to HR plus 5%

    group.rules:5: warning: unused key: no rule charges by floor area

    group.rules:8: warning: possible double charge: HR charges FR more than once
      line 8, rule hr-fr: 25% of HR to FR
      line 9, rule hr-more: 25% of HR to FR

    group.rules:11: warning: unused key: no rule charges by IT

    2 of 2 costs accepted, 0 errors, 4 warnings

    """
  expect_run("group.rules", rules, CommandResult { stdout: printed })
}

test "a rule with nobody to charge uses its key, and a rule's own name uses none" with scenarios {
  rules = """
    company UK
    pool IT, HR
    key spare: UK 1
    key staff: IT 4
    rule spare: 100% of IT by staff
    rule hr: 100% of HR to UK
    """
  printed = """
    IT: rejected, because of the leak at line 5

    HR: accepted
      lands at      share  with markups  exact share
      UK        100.0000%     100.0000%  1
      (total)   100.0000%     100.0000%  1

    group.rules:5: error: leak: staff leaves IT nobody to charge, so 100% lands nowhere
      line 5, rule spare: 100% of IT by staff

    group.rules:3: warning: unused key: no rule charges by spare

    1 of 2 costs accepted, 1 error, 1 warning

    """
  expect_run("group.rules", rules, CommandResult { exit_code: 1, stdout: printed })
}

test "a file that can't be read gets no warning of an unused key" with scenarios {
  rules = "company UK\npool IT\nkey spare: UK 1, DE 2\nrule it: 100% of IT to UK\n"
  stderr = "group.rules:3: error: no pool or company is named \"DE\"\n"
  expect_run("group.rules", rules, CommandResult { exit_code: 2, stderr })
}

test "a point in a weight is always a decimal point, as --splits shows" with scenarios {
  rules = "company UK, FR\npool IT\nkey k: UK 1.200, FR 800\nrule it: 100% of IT by k\n"
  printed = """
    rule it: 100% of IT by k
      charged to  weight      share  exact share
      UK             1.2   ~0.1498%  3/2003
      FR             800  ~99.8502%  2000/2003
      (total)      801.2  100.0000%  1

    IT: accepted
      lands at      share  with markups  exact share
      UK         ~0.1498%      ~0.1498%  3/2003
      FR        ~99.8502%     ~99.8502%  2000/2003
      (total)   100.0000%     100.0000%  1

    1 of 1 cost accepted, 0 errors, 0 warnings

    """
  expect_run("--splits group.rules", rules, CommandResult { stdout: printed })
}

test "pools that blend three keys of real weights are exported" with scenarios {
  rules = """
    pool A1
    key turnover: A1 8019003.47
    key assets: A1 6015587
    key headcount: A1 42.1
    rule t1: 40% of A1 by turnover plus 5%
    rule a1: 30% of A1 by assets plus 5%
    rule h1: 30% of A1 by headcount plus 5%
    pool A2
    key turnover: A2 31776012.84
    key assets: A2 23762348
    key headcount: A2 153.2
    rule t2: 40% of A2 by turnover plus 5%
    rule a2: 30% of A2 by assets plus 5%
    rule h2: 30% of A2 by headcount plus 5%
    company A3
    key turnover: A3 71371027.31
    key assets: A3 53340283
    key headcount: A3 338.3
    company A4
    key turnover: A4 126804048.68
    key assets: A4 94749392
    key headcount: A4 597.4
    """
  rows = ["A1,A3,36.06", "A1,A4,63.94", "A2,A3,36.06", "A2,A4,63.94"]
  expect_export(rules, 0, rows, "2 of 2 costs accepted")
}
