// Runs the real main on a simulated machine. The cases here are about its input and exit codes, and
// the other end-to-end cases are in command/, by subject.
import server/scenarios { CommandResult, run_command, start_command, write_file }
import ./samples { faults_rules, group_rules, keys_rules }

const group_report: Str = embed "../examples/group.out"
const keys_report: Str = embed "../examples/keys.out"
const faults_report: Str = embed "../examples/faults.out"
const readme: Str = embed "../README.md"

pub fn with_tool(scene: fn()) {
  files = [("group.rules", group_rules), ("faults.rules", faults_rules)]
  scenarios.run(main, autostart: false, files: files.map(x => (x.0, x.1.bytes)), scene)
}

test "sound rules exit with 0" with scenarios {
  with_tool(() => {
    expect run_command("group.rules") == CommandResult { stdout: group_report }
    expect run_command("-", input: group_rules)
      == CommandResult { stdout: group_report.replace("group.rules", "-") }
  })
}

test "the example with keys is shown with its working" with scenarios {
  with_tool(() => {
    expect run_command("--splits -", input: keys_rules) == CommandResult { stdout: keys_report }
  })
}

test "README.md's examples run as they're shown" with scenarios {
  expect readme.contains(group_rules) and readme.contains(keys_rules)
  expect readme.contains(group_report.replace("group.rules", "examples/group.rules"))
  expect readme.contains(keys_report.cut_text("\n\n").0)
  with_tool(() => {
    exported = run_command("--csv group.rules")
    expect exported.exit_code == 0 and readme.contains("```\n{exported.stdout}```")
  })
}

test "a rejected cost exits with 1, and the sound ones are still shown" with scenarios {
  with_tool(() => {
    expect run_command("faults.rules") == CommandResult { exit_code: 1, stdout: faults_report }
  })
}

test "a file that was saved on Windows is read from standard input" with scenarios {
  lines = [
    "\u{feff}# Saved on Windows",
    "rule it-hr: 1/4 of IT to HR",
    "rule it-uk: 75% of IT to UK  # most of it",
    "rule hr-it: 1/5 of HR to IT",
    "rule hr-fr: 80% of HR to France plus 5%",
    "",
    "pool IT, HR",
    "company UK, France",
  ]
  printed = """
    IT: accepted
      lands at      share  with markups  exact share
      UK        ~78.9474%     ~78.9474%  15/19
      France    ~21.0526%     ~22.1053%  4/19
      (total)   100.0000%    ~101.0526%  1

    HR: accepted
      lands at      share  with markups  exact share
      UK        ~15.7895%     ~15.7895%  3/19
      France    ~84.2105%     ~88.4211%  16/19
      (total)   100.0000%    ~104.2105%  1

    2 of 2 costs accepted, 0 errors, 0 warnings

    """
  with_tool(() => {
    expect run_command("-", input: lines.join("\r\n")) == CommandResult { stdout: printed }
  })
}

test "input that can't be read exits with 2, and gives no verdict" with scenarios {
  with_tool(() => {
    expect run_command("x")
      == CommandResult { exit_code: 2, stderr: "recharge: \"x\": no such file or folder\n" }
    write_file("latin", concat(["pool Z", [u8(0xfc)], "rich"]))
    expect run_command("latin")
      == CommandResult { exit_code: 2, stderr: "latin: error: the file isn't UTF-8 text\n" }
    expect run_command("-", input: "pool IT\nrule a: 100% of IT to UK")
      == CommandResult { exit_code: 2, stderr: "-:2: error: no pool or company is named \"UK\"\n" }
    expect run_command("").exit_code == 2
  })
}

test "a name that a # could cut short, or a file with no pools, exits with 2" with scenarios {
  (rules, message) = each(
    (
      "company Shop, \"Shop #2\"\npool IT\nrule it: 100% of IT to Shop #2 plus 5%\n",
      "3: error: put quotes around a name that has a # in it, or a space on each side of a comment's #",
    ),
    ("# Rules to follow\ncompany UK\n", "1: error: there are no pools to check"),
  )
  with_tool(() => {
    write_file("group.rules", rules)
    expect run_command("group.rules")
      == CommandResult { exit_code: 2, stderr: "group.rules:{message}\n" }
  })
}

test "a reader that goes away ends the tool with 141" with scenarios {
  with_tool(() => {
    process = start_command("group.rules")
    process.close_output()
    expect process.wait_for_exit(1m) == 141
  })
}
