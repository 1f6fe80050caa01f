// What the end-to-end cases expect of a run.
import server/scenarios { CommandResult, run_command, write_file }
import ../main { with_tool }

// Saves the rules as group.rules, and runs the command once.
pub fn expect_run(arguments: Str, rules: Str, expected: CommandResult) {
  with_tool(() => {
    write_file("group.rules", rules)
    expect run_command(arguments) == expected
  })
}

// The export has these rows, and the rest is the report's own, from its first error or warning on.
pub fn expect_export(rules: Str, exit_code: u8, rows: [Str], message: Str) {
  with_tool(() => {
    write_file("group.rules", rules)
    usual = run_command("group.rules")
    stderr = findings_in(usual.stdout, "group.rules")
    stdout = "cost,company,percent\n" + rows.map(row => "{row}\n").join("")
    expect run_command("--csv group.rules") == CommandResult { exit_code, stdout, stderr }
    expect usual.exit_code == exit_code and stderr.contains(message)
  })
}

// A report's errors, its warnings and its last line.
pub fn findings_in(printed: Str, file: Str) -> Text {
  paragraphs = printed.split_text("\n\n")
  first = paragraphs.find_where(text => text.starts_with("{file}:")) else paragraphs.size - 1
  paragraphs[first..].join("\n\n")
}
