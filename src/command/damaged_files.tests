// Files with one slip in them, which is made in each place in turn.
import ../checker
import ../model { Model }
import ../parser
import ../report
import ../samples { faults_rules, keys_rules }

// Changes one byte of a valid file, or cuts it short there.
test "a damaged file is refused or gets a verdict" (position: u16, new_byte: u8?) {
  var input = copy each(faults_rules, keys_rules).bytes
  index = Int(position) % input.size
  if new_byte is some(byte) { input[index] = byte } else { input.truncate(index) }
  plan = parser.parse(input.utf8_lossy()) catch e {
    expect not e.all.is_empty()
    return
  }

  outcome = checker.check(plan)
  expect outcome.accepts_all() == not report.text(plan, outcome, "file").contains(": error: ")
  expect report.splits(plan).is_empty()
    == plan.pools.all(pool => pool.rules.all(rule => rule.target is :to(_)))
}

// Each of the names of a key, a pool or a company is misspelt in turn, wherever it's written.
test "no slip in a name goes without a mistake or a message at its line" (seed: u64) {
  lines = Model(seed, has_keys: true).source().lines()
  for index, line in lines {
    for at, letter in line.bytes {
      if letter is not 'K' | 'P' | 'C' { continue }
      var slipped = lines.map(text => "{text}")
      slipped[index] = "{line[..at]}x{line[at..]}"
      plan = parser.parse(slipped.join("\n")) catch _ { continue }

      // Only a declaration that nothing refers to can be renamed, and that changes no figure.
      if line.starts_with("pool ") or line.starts_with("company ") { continue }
      findings = report.findings(plan, checker.check(plan), "file")
      expect findings.contains("file:{index + 1}: warning: unused key")
    }
  }
}
