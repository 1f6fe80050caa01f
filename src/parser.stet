// Reads a file of rules, which has one statement on each line, in any order:
//
//     company "UK Sales", France
//     pool IT, HR
//     key headcount: "UK Sales" 60, France 22.5, HR 10
//     rule it-hr: 20% of IT to HR plus 5%
//     rule it: 80% of IT by headcount except France, HR plus 5%
import scan
import unicode
import ./fraction { Fraction }
import ./plan { Account, Member, Plan, Pool, Rule, Split, Target }

pub data Mistake { line: Int, message: Text }

// Every line that's wrong, in order.
pub data Mistakes { all: List<Mistake> }

type BadLine { message: Text }
type Token = word(Text) | quoted(Text) | colon | comma

type Statement =
  | blank
  | companies(List<Text>)
  | pools(List<Text>)
  | key(name: Text, members: List<(Text, Fraction)>)
  | rule(WrittenRule)

data WrittenRule {
  name: Text,
  from: Text,
  target: WrittenTarget,
  share: Fraction,
  markup: Fraction,
}

type WrittenTarget = to(Text) | by_key(key: Text, excepted: List<Text>)

// A key's members by name, in the file's order.
type WrittenKey = Map<Text, WrittenMember>
data WrittenMember { line: Int, weight: Fraction }

// A file's statements, before the names in its keys and rules have been looked up.
data Draft {
  pools: List<Pool> = [],
  companies: List<Text> = [],
  keys: Map<Text, WrittenKey> = Map(),
  rules: List<(Int, WrittenRule)> = [],
  account_lines: Map<Text, Int> = Map(),
  key_lines: Map<Text, Int> = Map(),
  rule_lines: Map<Text, Int> = Map(),
}

// `weighted` has the members whose weight is above 0, so that the others cost a rule no time.
data AllocationKey { names: Set<Text>, weighted: List<(Text, Member)> }

pub fn parse(text: Str) -> Plan {
  var draft = Draft {}, mistakes = List<Mistake>()
  for index, content in text.trim_prefix("\u{feff}").lines() {
    line = index + 1
    draft.add(line, parse_statement(tokenize(content))) catch e {
      mistakes.push(Mistake { line, message: e.message })
    }
  }

  // A bad declaration would make each rule that uses its names look wrong too, so stop here.
  if not mistakes.is_empty() { fail Mistakes { all: mistakes } }
  draft.resolve()
}

fn Draft.add(edit self, line: Int, statement: Statement) {
  match statement {
    :blank => {}
    :companies(names) => for name in names {
      declare(edit @account_lines, name, line)
      @companies.push(name)
    }
    :pools(names) => for name in names {
      declare(edit @account_lines, name, line)
      @pools.push(Pool { name, line })
    }
    :key(name, members) => {
      if not @key_lines.has(name) { @key_lines[name] = line }
      edit key = @keys.get_or_insert(name, Map())
      for (member, weight) in members {
        if key.get(member) is some(first) {
          fail BadLine {
            message: "\"{member}\" is already in the key \"{name}\", on line {first.line}",
          }
        }

        key[member] = WrittenMember { line, weight }
      }
    }
    :rule(rule) => {
      declare(edit @rule_lines, rule.name, line)
      @rules.push((line, rule))
    }
  }
}

fn declare(edit lines: Map<Text, Int>, name: Str, line: Int) {
  if lines.get(name) is some(first) {
    fail BadLine { message: "the name \"{name}\" is already used on line {first}" }
  }

  lines[name] = line
}

fn Draft.resolve(self) -> Plan {
  proved require every pool in @pools { pool.rules.is_empty() }

  // No rule is dropped or repeated when the names are looked up.
  claim if succeeds { rule_count(result) == @rules.size }

  var accounts = Map<Text, Account>()
  for number, name in @pools.map(pool => pool.name) + @companies { accounts[name] = number }

  var member_mistakes = List<Mistake>()
  keys = resolve_keys(accounts, @keys, edit member_mistakes)

  var resolved = Plan { pools: @pools, companies: @companies, key_lines: @key_lines }
  var mistakes = List<Mistake>()
  for at, (line, written) in @rules {
    invariant rule_count(resolved) + mistakes.size == at

    add_rule(edit resolved, accounts, keys, line, written) catch e {
      mistakes.push(Mistake { line, message: e.message })
    }
  }

  mistakes.append(member_mistakes)

  // Otherwise the wrong file, or one that was saved empty, would pass the check.
  if @pools.is_empty() and @rules.is_empty() {
    mistakes.push(Mistake { line: 1, message: "there are no pools to check" })
  }

  if not mistakes.is_empty() {
    fail Mistakes { all: mistakes.sorted_by(mistake => mistake.line) }
  }

  resolved
}

// Adds a mistake for each member that isn't declared.
fn resolve_keys(
  accounts: Map<Text, Account>,
  keys: Map<Text, WrittenKey>,
  edit mistakes: List<Mistake>,
) -> Map<Text, AllocationKey> {
  var resolved = Map<Text, AllocationKey>()
  for key, members in keys {
    var weighted = List<(Text, Member)>()
    for name, member in members {
      account = look_up(accounts, name) catch e {
        mistakes.push(Mistake { line: member.line, message: e.message })
        continue
      }

      if not member.weight.is_zero() {
        weighted.push((name, Member { account, weight: member.weight }))
      }
    }

    resolved[key] = AllocationKey { names: Set.of(members.keys()), weighted }
  }

  resolved
}

spec fn rule_count(plan: Plan) -> Int { plan.pools.sum(pool => pool.rules.size) }

fn add_rule(
  edit resolved: Plan,
  accounts: Map<Text, Account>,
  keys: Map<Text, AllocationKey>,
  line: Int,
  rule: WrittenRule,
) {
  claim rule_count(resolved) == rule_count(old resolved) + if succeeds { 1 } else { 0 }

  from = look_up(accounts, rule.from)
  if not resolved.is_pool(from) {
    fail BadLine { message: "\"{rule.from}\" is a company, and only a pool can charge costs out" }
  }

  target: Target = match rule.target {
    :to(name) => :to(look_up(accounts, name))
    :by_key(name, excepted) => :by_key(Frozen.of(split_by(keys, name, from, excepted)))
  }

  resolved.pools[from].rules.push(Rule(rule.name, line, from, target, rule.share, rule.markup))
}

fn split_by(keys: Map<Text, AllocationKey>, name: Str, from: Account, excepted: [Text]) -> Split {
  key = keys.get(name) else fail BadLine { message: "no key is named \"{name}\"" }
  if excepted.first_where(member => not key.names.has(member)) is some(stranger) {
    fail BadLine { message: "\"{stranger}\" isn't in the key \"{name}\", so it can't be excepted" }
  }

  left_out = Set.of(excepted)
  var recipients = List<Member>()
  for (member_name, member) in key.weighted {
    if member.account != from and not left_out.has(member_name) { recipients.push(member) }
  }

  Split { key: name, excepted, recipients }
}

fn look_up(accounts: Map<Text, Account>, name: Str) -> Account {
  accounts.get(name) else fail BadLine { message: "no pool or company is named \"{name}\"" }
}

fn tokenize(line: Str) -> List<Token> {
  // Editors disagree on whether such a line is one or two, so a comment could hide a rule.
  if unicode.trim(line).char_list().first_where(may_break_line) is some(c) {
    fail BadLine {
      message: "this line has U+{Int(c).hex(4).upper_ascii()} in it, which some editors show as a line break",
    }
  }

  var scanner = scan.new(line), tokens = List<Token>()
  loop {
    gap = scanner.eat_chars_while(c => c.is_space())
    if scanner.is_at_end() { return tokens }
    if scanner.eat("#") {
      // After other text, a # that touches a word may be part of a name, as in Shop#2 or Shop #2.
      stands_alone = not gap.is_empty() and (scanner.peek() else ' ').is_space()
      if tokens.is_empty() or stands_alone { return tokens }
      fail BadLine {
        message: "put quotes around a name that has a # in it, or a space on each side of a comment's #",
      }
    }

    tokens.push(next_token(edit scanner))
  }
}

// Unicode's line breaks, apart from LF.
fn may_break_line(c: Char) -> Bool {
  c is '\r' | '\u{b}' | '\u{c}' | '\u{85}' | '\u{2028}' | '\u{2029}'
}

fn next_token(edit scanner: scan.Scanner) -> Token {
  if scanner.eat(":") { return :colon }
  if scanner.eat(",") { return :comma }
  if not scanner.eat("\"") {
    return :word(printable(scanner.eat_chars_while(c => not ends_word(c))))
  }

  name = scanner.eat_until('"')
  if not scanner.eat("\"") { fail BadLine { message: "a quote isn't closed" } }
  :quoted(printable(name))
}

fn ends_word(c: Char) -> Bool { c.is_space() or c is ':' | ',' | '#' | '"' }

// Names go into the report, where a control character could hide or forge a line.
fn printable(text: Str) -> Text {
  if text.char_list().any(c => c.is_unsafe_to_print()) {
    fail BadLine { message: "this line has a control character in it" }
  }

  text
}

fn parse_statement(tokens: [Token]) -> Statement {
  match tokens {
    [] => :blank
    [:word("company"), ..] => :companies(parse_names(tokens[1..]))
    [:word("pool"), ..] => :pools(parse_names(tokens[1..]))
    [:word("key"), ..] => parse_key(tokens[1..])
    [:word("rule"), ..] => :rule(parse_rule(tokens[1..]))
    else => fail BadLine { message: "expected a line to begin with company, pool, key or rule" }
  }
}

fn parse_names(tokens: [Token]) -> List<Text> {
  tokens.split_where(token => token is :comma).map(between => {
    [name] = between else fail BadLine {
      message: "expected names with commas between them, and quotes around any that has a space",
    }

    parse_name(name)
  })
}

fn parse_key(tokens: [Token]) -> Statement {
  [named, :colon, ..] = tokens else fail BadLine {
    message: "expected a key such as: key headcount: \"UK Sales\" 60, France 22.5",
  }

  name = parse_name(named)
  if tokens.size == 2 {
    fail BadLine { message: "this line gives the key \"{name}\" no members" }
  }

  var members = List<(Text, Fraction)>()
  for between in tokens[2..].split_where(token => token is :comma) {
    // The comma in a weight such as 1,200 makes the rest of it look like the next member.
    if between is [:word(rest)]
        and Fraction.parse_decimal(rest) is not none
        and members.last() is some((before, _)) {
      fail BadLine {
        message: "either the weight of \"{before}\" has a comma in it, or \"{rest}\" has no weight",
      }
    }

    members.push(parse_member(between))
  }

  :key(name, members)
}

fn parse_member(tokens: [Token]) -> (Text, Fraction) {
  [named, ..] = tokens else fail BadLine { message: "a name is missing" }
  name = parse_name(named)
  [_, :word(written)] = tokens else fail BadLine {
    message: "expected just a weight after \"{name}\", with commas between members, and quotes around any name that has a space",
  }

  weight = Fraction.parse_decimal(written) else fail BadLine {
    message: "expected a weight such as 60 or 22.5 for \"{name}\", but found \"{written}\"",
  }

  (name, weight)
}

fn parse_rule(tokens: [Token]) -> WrittenRule {
  [name, :colon, :word(share), :word("of"), from, :word("to") | :word("by"), target, ..] = tokens
    else fail BadLine {
      message: "expected a rule such as: rule it-uk: 40% of IT to \"UK Sales\" plus 5%, or: rule it: 60% of IT by headcount",
    }

  is_by_key = tokens[5] is :word("by")
  (excepted, rest) = if is_by_key { parse_except(tokens[7..]) } else { (List<Text>(), tokens[7..]) }
  markup = match rest {
    [] => Fraction.of(0)
    [:word("plus"), :word(rate)] => parse_rate(rate)
    _ if is_by_key => fail BadLine {
      message: "expected the rule to end after its key, or with some of this, in this order: except France, \"UK Sales\" plus 5%",
    }
    else => fail BadLine {
      message: "expected the rule to end after its recipient, or with a markup such as: plus 5%",
    }
  }

  WrittenRule {
    name: parse_name(name),
    from: parse_name(from),
    target: if is_by_key { :by_key(parse_name(target), excepted) } else { :to(parse_name(target)) },
    share: parse_rate(share),
    markup,
  }
}

// Returns the names after `except`, if it comes first, and the tokens that follow them. Only the
// commas say where the names end, since one of them may be `plus`.
fn parse_except(tokens: [Token]) -> (List<Text>, [Token]) {
  var names = Set<Text>(), rest = tokens
  while rest.first() == if names.is_empty() { Token.word("except") } else { Token.comma } {
    name = parse_name(rest.get(1) else fail BadLine { message: "a name is missing" })
    if not names.add(name) { fail BadLine { message: "\"{name}\" is excepted twice" } }
    rest = rest[2..]
  }

  (names.keys(), rest)
}

fn parse_name(token: Token) -> Text {
  name = match token {
    :word(text) | :quoted(text) => text
    :colon | :comma => fail BadLine { message: "a name is missing" }
  }

  if name.is_blank() { fail BadLine { message: "a name can't be blank" } }
  name
}

fn parse_rate(text: Str) -> Fraction {
  Fraction.parse(text) else fail BadLine {
    message: "expected a percentage such as 12.5% or a fraction such as 1/3, but found \"{text}\"",
  }
}
