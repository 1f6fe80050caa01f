// These tests run the real main on a simulated machine.
import server/scenarios { CommandResult, run_command, start_command, write_file }
import ./fraction { Fraction }
import ./model { Model, many_plans }

const group_rules: Str = embed "../examples/group.rules"
const group_report: Str = embed "../examples/group.out"
const faults_rules: Str = embed "../examples/faults.rules"
const faults_report: Str = embed "../examples/faults.out"

fn with_tool(scene: fn()) {
  files = [("group.rules", group_rules), ("faults.rules", faults_rules)]
  scenarios.run(main, autostart: false, files: files.map(x => (x.0, x.1.bytes)), scene)
}

test "sound rules exit with 0" with scenarios {
  with_tool(() => {
    expect run_command("group.rules") == CommandResult { stdout: group_report }
    expect run_command("-", input: group_rules)
      == CommandResult { stdout: group_report.replace("group.rules", "-") }
  })
}

test "a rejected cost exits with 1, and the sound ones are still shown" with scenarios {
  with_tool(() => {
    expect run_command("faults.rules") == CommandResult { exit_code: 1, stdout: faults_report }
  })
}

test "input that can't be read exits with 2, and gives no verdict" with scenarios {
  with_tool(() => {
    expect run_command("x")
      == CommandResult { exit_code: 2, stderr: "recharge: \"x\": no such file or folder\n" }
    write_file("latin", concat(["pool Z", [u8(0xfc)], "rich"]))
    expect run_command("latin")
      == CommandResult { exit_code: 2, stderr: "latin: error: the file isn't UTF-8 text\n" }
    expect run_command("-", input: "pool IT\nrule a: 100% of IT to UK")
      == CommandResult { exit_code: 2, stderr: "-:2: error: no pool or company is named \"UK\"\n" }
    expect run_command("").exit_code == 2
  })
}

test "a reader that goes away ends the tool with 141" with scenarios {
  with_tool(() => {
    process = start_command("group.rules")
    process.close_output()
    expect process.wait_for_exit(1m) == 141
  })
}

// Changes one byte of a valid file, or cuts it short there.
test "a damaged file is refused or gets a verdict" (position: u16, new_byte: u8?) {
  var input = copy faults_rules.bytes
  index = Int(position) % input.size
  if new_byte is some(byte) { input[index] = byte } else { input.truncate(index) }
  plan = parser.parse(input.utf8_lossy()) catch e {
    expect not e.all.is_empty()
    return
  }

  outcome = report.check(plan, "file")
  expect outcome.is_accepted == not outcome.text().contains(": error: ")
}

fn percent(ratio: (Int, Int)) -> Text {
  (above, below) = (i128(ratio.0) * 1_000_000, i128(ratio.1))
  millionths = Int((2 * above + below) / (2 * below))
  mark = if above % below == 0 { "" } else { "~" }
  "{mark}{millionths / 10_000}.{(millionths % 10_000).zero_pad(4)}%"
}

fn exact(ratio: (Int, Int)) -> Text {
  (above, below) = ratio
  common = above.gcd(below)
  if below == common { "{above / common}" } else { "{above / common}/{below / common}" }
}

// An accepted cost's paragraph, with single spaces between its words.
fn expected_table(group: Model, pool: Int) -> List<Text> {
  var lines: List<Text> = [
    "{group.name_of(pool)}: accepted",
    "lands at share with markups exact share",
  ]
  var total = (0, 1)
  for company in group.companies() {
    share = group.final_share(pool, company, false)
    billed = group.final_share(pool, company, true)
    total = (total.0 + billed.0, billed.1)
    if share.0 > 0 {
      lines.push("{group.name_of(company)} {percent(share)} {percent(billed)} {exact(share)}")
    }
  }

  lines.push("(total) 100.0000% {percent(total)} 1")
  lines
}

// What's billed beyond the cost and the markups on it. This is too long for the model's integers.
fn markup_on_markups(group: Model, pool: Int) -> Fraction {
  var billed = Fraction.of(0)
  for company in group.companies() {
    (above, below) = group.final_share(pool, company, true)
    billed = billed.add(Fraction.of(u64(above), u64(below)))
  }

  (above, below) = group.markup_on_cost(pool)
  billed.checked_sub(Fraction.of(u64(below + above), u64(below))) else panic("more is billed")
}

fn expect_command_to_match(group: Model) {
  ran = run_command("-", input: group.source())
  paragraphs = ran.stdout.split_text("\n\n")
  var accepted = 0
  for pool in 0..group.pool_count() {
    if not group.accepts(pool) {
      expect paragraphs[pool].starts_with("{group.name_of(pool)}: rejected, because of the ")
      continue
    }

    accepted += 1
    var lines = paragraphs[pool].lines().map(line => line.words().list().join(" "))
    if group.passes_two_markups(pool) {
      on_cost = percent(group.markup_on_cost(pool))
      on_markups = markup_on_markups(group, pool).percent_text()
      expect lines.pop() == "markups add {on_cost} on the cost, and {on_markups} on other markups"
    }

    expect lines == expected_table(group, pool)
  }

  errors = ran.stdout.count(": error: ").with_noun("error")
  warnings = ran.stdout.count(": warning: ").with_noun("warning")
  expect paragraphs.last()
    == "{accepted} of {group.pool_count().with_noun("cost")} accepted, {errors}, {warnings}\n"
  expect ran.exit_code == if accepted == group.pool_count() { 0 } else { 1 }
  expect ran.stderr == ""
}

test "the printed figures, the counts and the exit code are the model's" (seed: u64)
    with scenarios {
  with_tool(() => expect_command_to_match(Model(seed)))
}

test "they are for plans of every size, with every cost accepted, some or none" with scenarios {
  plans = many_plans().chunks(10).map(chunk => chunk[0])
  with_tool(() => for group in plans { expect_command_to_match(group) })
  expect plans.any(
    group => group.pool_count() == 6 and [0, 1, 2, 3, 4, 5].all(pool => group.accepts(pool))
  )
}
