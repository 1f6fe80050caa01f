// Makes a plan of a file's statements, which may come in any order. syntax.stet reads each one, and
// this gathers the names that they declare, and then looks up those that they use.
import ./fraction { Fraction }
import ./plan { Account, Member, Plan, Pool, Rule, Split, Target }
import ./syntax { BadLine, Statement, WrittenRule }

pub data Mistake { line: Int, message: Text }

// Every line that's wrong, in order.
pub data Mistakes { all: List<Mistake> }

// A key's members by name, in the file's order.
type WrittenKey = Map<Text, WrittenMember>
data WrittenMember { line: Int, weight: Fraction }

// A file's statements, before the names in its keys and rules have been looked up.
data Draft {
  pools: List<Pool> = [],
  companies: List<Text> = [],
  keys: Map<Text, WrittenKey> = Map(),
  rules: List<(Int, WrittenRule)> = [],
  account_lines: Map<Text, Int> = Map(),
  key_lines: Map<Text, Int> = Map(),
  rule_lines: Map<Text, Int> = Map(),
}

// `weighted` has the members whose weight is above 0, so that the others cost a rule no time.
data AllocationKey { names: Set<Text>, weighted: List<(Text, Member)> }

pub fn parse(text: Str) -> Plan {
  var draft = Draft {}, mistakes = List<Mistake>()
  for index, content in text.trim_prefix("\u{feff}").lines() {
    line = index + 1
    draft.add(line, syntax.read(content)) catch e {
      mistakes.push(Mistake { line, message: e.message })
    }
  }

  // A bad declaration would make each rule that uses its names look wrong too, so stop here.
  if not mistakes.is_empty() { fail Mistakes { all: mistakes } }
  draft.resolve()
}

fn Draft.add(edit self, line: Int, statement: Statement) {
  match statement {
    :blank => {}
    :companies(names) => for name in names {
      declare(edit @account_lines, name, line)
      @companies.push(name)
    }
    :pools(names) => for name in names {
      declare(edit @account_lines, name, line)
      @pools.push(Pool { name, line })
    }
    :key(name, members) => {
      if not @key_lines.has(name) { @key_lines[name] = line }
      edit key = @keys.get_or_insert(name, Map())
      for (member, weight) in members {
        if key.get(member) is some(first) {
          fail BadLine {
            message: "\"{member}\" is already in the key \"{name}\", on line {first.line}",
          }
        }

        key[member] = WrittenMember { line, weight }
      }
    }
    :rule(rule) => {
      declare(edit @rule_lines, rule.name, line)
      @rules.push((line, rule))
    }
  }
}

fn declare(edit lines: Map<Text, Int>, name: Str, line: Int) {
  if lines.get(name) is some(first) {
    fail BadLine { message: "the name \"{name}\" is already used on line {first}" }
  }

  lines[name] = line
}

fn Draft.resolve(self) -> Plan {
  proved require every pool in @pools { pool.rules.is_empty() }

  // No rule is dropped or repeated when the names are looked up.
  claim if succeeds { rule_count(result) == @rules.size }

  var accounts = Map<Text, Account>()
  for number, name in @pools.map(pool => pool.name) + @companies { accounts[name] = number }

  var member_mistakes = List<Mistake>()
  keys = resolve_keys(accounts, @keys, edit member_mistakes)

  var resolved = Plan { pools: @pools, companies: @companies, key_lines: @key_lines }
  var mistakes = List<Mistake>()
  for at, (line, written) in @rules {
    invariant rule_count(resolved) + mistakes.size == at

    add_rule(edit resolved, accounts, keys, line, written) catch e {
      mistakes.push(Mistake { line, message: e.message })
    }
  }

  mistakes.append(member_mistakes)

  // Otherwise the wrong file, or one that was saved empty, would pass the check.
  if @pools.is_empty() and @rules.is_empty() {
    mistakes.push(Mistake { line: 1, message: "there are no pools to check" })
  }

  if not mistakes.is_empty() {
    fail Mistakes { all: mistakes.sorted_by(mistake => mistake.line) }
  }

  resolved
}

// Adds a mistake for each member that isn't declared.
fn resolve_keys(
  accounts: Map<Text, Account>,
  keys: Map<Text, WrittenKey>,
  edit mistakes: List<Mistake>,
) -> Map<Text, AllocationKey> {
  var resolved = Map<Text, AllocationKey>()
  for key, members in keys {
    var weighted = List<(Text, Member)>()
    for name, member in members {
      account = look_up(accounts, name) catch e {
        mistakes.push(Mistake { line: member.line, message: e.message })
        continue
      }

      if not member.weight.is_zero() {
        weighted.push((name, Member { account, weight: member.weight }))
      }
    }

    resolved[key] = AllocationKey { names: Set.of(members.keys()), weighted }
  }

  resolved
}

spec fn rule_count(plan: Plan) -> Int { plan.pools.sum(pool => pool.rules.size) }

fn add_rule(
  edit resolved: Plan,
  accounts: Map<Text, Account>,
  keys: Map<Text, AllocationKey>,
  line: Int,
  rule: WrittenRule,
) {
  claim rule_count(resolved) == rule_count(old resolved) + if succeeds { 1 } else { 0 }

  from = look_up(accounts, rule.from)
  if not resolved.is_pool(from) {
    fail BadLine { message: "\"{rule.from}\" is a company, and only a pool can charge costs out" }
  }

  target: Target = match rule.target {
    :to(name) => :to(look_up(accounts, name))
    :by_key(name, excepted) => :by_key(Frozen.of(split_by(keys, name, from, excepted)))
  }

  resolved.pools[from].rules.push(Rule(rule.name, line, from, target, rule.share, rule.markup))
}

fn split_by(keys: Map<Text, AllocationKey>, name: Str, from: Account, excepted: [Text]) -> Split {
  key = keys.get(name) else fail BadLine { message: "no key is named \"{name}\"" }
  if excepted.first_where(member => not key.names.has(member)) is some(stranger) {
    fail BadLine { message: "\"{stranger}\" isn't in the key \"{name}\", so it can't be excepted" }
  }

  left_out = Set.of(excepted)
  var recipients = List<Member>()
  for (member_name, member) in key.weighted {
    if member.account != from and not left_out.has(member_name) { recipients.push(member) }
  }

  Split { key: name, excepted, recipients }
}

fn look_up(accounts: Map<Text, Account>, name: Str) -> Account {
  accounts.get(name) else fail BadLine { message: "no pool or company is named \"{name}\"" }
}
