// Makes a plan of a file's statements, which may come in any order. syntax.stet reads each one, and
// this gathers the names that they declare, and then looks up those that they use.
import ./plan { Account, Member, Plan, Pool, Rule, Split, Target }
import ./syntax { BadLine, Statement, WrittenMember, WrittenRule }

pub data Mistake { line: Int, message: Text }

// Every line that's wrong, in order.
pub data Mistakes { all: List<Mistake> }

// A key, gathered from all of its lines, of which `line` is the first. `weighted` is filled in when
// names are looked up. It leaves out the members of weight 0, so that they cost a rule no time.
data Key { line: Int, members: Map<Text, WrittenMember> = Map(), weighted: List<Member> = [] }

// A file's statements, before the names in its keys and rules have been looked up.
data Draft {
  pools: List<Pool> = [],
  companies: List<Text> = [],
  keys: Map<Text, Key> = Map(),
  rules: List<WrittenRule> = [],
  account_lines: Map<Text, Int> = Map(),
  rule_lines: Map<Text, Int> = Map(),
}

pub fn parse(text: Str) -> Plan {
  var draft = Draft {}, mistakes = List<Mistake>()
  for index, content in text.trim_prefix("\u{feff}").lines() {
    line = index + 1
    draft.add(line, syntax.read(line, content)) catch e {
      mistakes.push(Mistake { line, message: e.message })
    }
  }

  // A bad declaration would make each rule that uses its names look wrong too, so stop here.
  if not mistakes.is_empty() { fail Mistakes { all: mistakes } }
  draft.resolve()
}

fn Draft.add(edit self, line: Int, statement: Statement) {
  match statement {
    :blank => {}
    :companies(names) => for name in names {
      declare(edit @account_lines, name, line)
      @companies.push(name)
    }
    :pools(names) => for name in names {
      declare(edit @account_lines, name, line)
      @pools.push(Pool { name, line })
    }
    :key(name, members) => @keys.get_or_insert(name, Key { line }).add(name, members)
    :rule(rule) => {
      declare(edit @rule_lines, rule.name, line)
      @rules.push(rule)
    }
  }
}

fn Key.add(edit self, name: Str, members: [WrittenMember]) {
  for member in members {
    if @members.get(member.name) is some(first) {
      fail BadLine {
        message: "\"{member.name}\" is already in the key \"{name}\", on line {first.line}",
      }
    }

    @members[member.name] = member
  }
}

fn declare(edit lines: Map<Text, Int>, name: Str, line: Int) {
  if lines.get(name) is some(first) {
    fail BadLine { message: "the name \"{name}\" is already used on line {first}" }
  }

  lines[name] = line
}

fn Draft.resolve(take self) -> Plan {
  proved require every pool in @pools { pool.rules.is_empty() }

  // No rule is dropped or repeated when the names are looked up.
  claim if succeeds { rule_count(result) == old @rules.size }

  var accounts = Map<Text, Account>(), mistakes = List<Mistake>()
  for number, name in @pools.map(pool => pool.name) + @companies { accounts[name] = number }
  for _, edit key in @keys { key.look_up_members(accounts, edit mistakes) }

  var key_lines = Map<Text, Int>()
  for name, key in @keys { key_lines[name] = key.line }

  var resolved = Plan { pools: @pools, companies: @companies, key_lines }
  for at, rule in @rules {
    invariant if mistakes.is_empty() { rule_count(resolved) == at }

    add_rule(edit resolved, accounts, @keys, rule) catch e {
      mistakes.push(Mistake { line: rule.line, message: e.message })
    }
  }

  // Otherwise the wrong file, or one that was saved empty, would pass the check.
  if resolved.pools.is_empty() and @rules.is_empty() {
    mistakes.push(Mistake { line: 1, message: "there are no pools to check" })
  }

  if not mistakes.is_empty() {
    fail Mistakes { all: mistakes.sorted_by(mistake => mistake.line) }
  }

  resolved
}

// Adds a mistake for each member that isn't declared.
fn Key.look_up_members(edit self, accounts: Map<Text, Account>, edit mistakes: List<Mistake>) {
  for name, member in @members {
    account = look_up(accounts, name) catch e {
      mistakes.push(Mistake { line: member.line, message: e.message })
      continue
    }

    if not member.weight.is_zero() { @weighted.push(Member { account, weight: member.weight }) }
  }
}

spec fn rule_count(plan: Plan) -> Int { plan.pools.sum(pool => pool.rules.size) }

fn add_rule(
  edit resolved: Plan,
  accounts: Map<Text, Account>,
  keys: Map<Text, Key>,
  rule: WrittenRule,
) {
  claim rule_count(resolved) == rule_count(old resolved) + if succeeds { 1 } else { 0 }

  from = look_up(accounts, rule.from)
  if not resolved.is_pool(from) {
    fail BadLine { message: "\"{rule.from}\" is a company, and only a pool can charge costs out" }
  }

  target: Target = match rule.target {
    :to(name) => :to(look_up(accounts, name))
    :by_key(name, excepted) => {
      key = keys.get(name) else fail BadLine { message: "no key is named \"{name}\"" }
      :by_key(Frozen.of(key.split(name, from, excepted, accounts)))
    }
  }

  resolved.pools[from].rules.push(Rule(rule.name, rule.line, from, target, rule.share, rule.markup))
}

fn Key.split(
  self,
  name: Str,
  from: Account,
  excepted: [Text],
  accounts: Map<Text, Account>,
) -> Split {
  if excepted.first_where(member => not @members.has(member)) is some(stranger) {
    fail BadLine { message: "\"{stranger}\" isn't in the key \"{name}\", so it can't be excepted" }
  }

  // A member that isn't declared has been reported at the key's own line.
  left_out = Set.of(excepted.filter_map(member => accounts.get(member)))
  recipients =
    @weighted.filter(member => member.account != from and not left_out.has(member.account))
  Split { key: name, excepted, recipients }
}

fn look_up(accounts: Map<Text, Account>, name: Str) -> Account {
  accounts.get(name) else fail BadLine { message: "no pool or company is named \"{name}\"" }
}
