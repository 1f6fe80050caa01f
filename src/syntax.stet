// Reads one line of a file of rules, without looking up its names. It's blank, or one of these:
//
//     company "UK Sales", France
//     pool IT, HR
//     key headcount: "UK Sales" 60, France 22.5, HR 10
//     rule it-hr: 20% of IT to HR plus 5%
//     rule it: 80% of IT by headcount except France, HR plus 5%
import scan
import unicode
import ./fraction { Fraction }

pub data BadLine { message: Text }

pub type Statement =
  | blank
  | companies(List<Text>)
  | pools(List<Text>)
  | key(name: Text, members: List<WrittenMember>)
  | rule(WrittenRule)

pub data WrittenMember { name: Text, line: Int, weight: Fraction }

pub data WrittenRule {
  name: Text,
  line: Int,
  from: Text,
  target: WrittenTarget,
  share: Fraction,
  markup: Fraction,
}

pub type WrittenTarget = to(Text) | by_key(key: Text, excepted: List<Text>)

type Token = word(Text) | quoted(Text) | colon | comma

pub fn read(line: Int, content: Str) -> Statement {
  tokens = tokenize(content)
  match tokens {
    [] => :blank
    [:word("company"), ..] => :companies(parse_names(tokens[1..]))
    [:word("pool"), ..] => :pools(parse_names(tokens[1..]))
    [:word("key"), ..] => parse_key(line, tokens[1..])
    [:word("rule"), ..] => :rule(parse_rule(line, tokens[1..]))
    else => fail BadLine { message: "expected a line to begin with company, pool, key or rule" }
  }
}

fn tokenize(line: Str) -> List<Token> {
  // Editors disagree on whether such a line is one or two, so a comment could hide a rule.
  if unicode.trim(line).char_list().first_where(may_break_line) is some(c) {
    fail BadLine {
      message: "this line has U+{Int(c).hex(4).upper_ascii()} in it, which some editors show as a line break",
    }
  }

  var scanner = scan.new(line), tokens = List<Token>()
  loop {
    gap = scanner.eat_chars_while(c => c.is_space())
    if scanner.is_at_end() { return tokens }
    if scanner.eat("#") {
      // After other text, a # that touches a word may be part of a name, as in Shop#2 or Shop #2.
      stands_alone = not gap.is_empty() and (scanner.peek() else ' ').is_space()
      if tokens.is_empty() or stands_alone { return tokens }
      fail BadLine {
        message: "put quotes around a name that has a # in it, or a space on each side of a comment's #",
      }
    }

    tokens.push(next_token(edit scanner))
  }
}

// Unicode's line breaks, apart from LF.
fn may_break_line(c: Char) -> Bool {
  c is '\r' | '\u{b}' | '\u{c}' | '\u{85}' | '\u{2028}' | '\u{2029}'
}

fn next_token(edit scanner: scan.Scanner) -> Token {
  if scanner.eat(":") { return :colon }
  if scanner.eat(",") { return :comma }
  if not scanner.eat("\"") {
    return :word(printable(scanner.eat_chars_while(c => not ends_word(c))))
  }

  name = scanner.eat_until('"')
  if not scanner.eat("\"") { fail BadLine { message: "a quote isn't closed" } }
  :quoted(printable(name))
}

fn ends_word(c: Char) -> Bool { c.is_space() or c is ':' | ',' | '#' | '"' }

// Names go into the report, where a control character could hide or forge a line.
fn printable(text: Str) -> Text {
  if text.char_list().any(c => c.is_unsafe_to_print()) {
    fail BadLine { message: "this line has a control character in it" }
  }

  text
}

fn parse_names(tokens: [Token]) -> List<Text> {
  tokens.split_where(token => token is :comma).map(between => {
    [name] = between else fail BadLine {
      message: "expected names with commas between them, and quotes around any that has a space",
    }

    parse_name(name)
  })
}

fn parse_key(line: Int, tokens: [Token]) -> Statement {
  [named, :colon, ..] = tokens else fail BadLine {
    message: "expected a key such as: key headcount: \"UK Sales\" 60, France 22.5",
  }

  name = parse_name(named)
  if tokens.size == 2 {
    fail BadLine { message: "this line gives the key \"{name}\" no members" }
  }

  var members = List<WrittenMember>()
  for between in tokens[2..].split_where(token => token is :comma) {
    // The comma in a weight such as 1,200 makes the rest of it look like the next member.
    if between is [:word(rest)]
        and Fraction.parse_decimal(rest) is not none
        and members.last() is some(before) {
      fail BadLine {
        message: "either the weight of \"{before.name}\" has a comma in it, or \"{rest}\" has no weight",
      }
    }

    members.push(parse_member(line, between))
  }

  :key(name, members)
}

fn parse_member(line: Int, tokens: [Token]) -> WrittenMember {
  [named, ..] = tokens else fail BadLine { message: "a name is missing" }
  name = parse_name(named)
  [_, :word(written)] = tokens else fail BadLine {
    message: "expected just a weight after \"{name}\", with commas between members, and quotes around any name that has a space",
  }

  weight = Fraction.parse_decimal(written) else fail BadLine {
    message: "expected a weight such as 60 or 22.5 for \"{name}\", but found \"{written}\"",
  }

  WrittenMember { name, line, weight }
}

// NAME: SHARE of POOL to RECIPIENT [plus MARKUP]
// NAME: SHARE of POOL by KEY [except NAME, ...] [plus MARKUP]
fn parse_rule(line: Int, tokens: [Token]) -> WrittenRule {
  var reader = RuleReader { rest: tokens }
  name = reader.next()
  :colon = reader.next() else fail not_a_rule()
  :word(share) = reader.next() else fail not_a_rule()
  :word("of") = reader.next() else fail not_a_rule()
  from = reader.next()

  match reader.next() {
    :word("to") => {
      recipient = reader.next()
      markup = reader.markup() else fail BadLine {
        message: "expected the rule to end after its recipient, or with a markup such as: plus 5%",
      }

      WrittenRule {
        name: parse_name(name),
        line,
        from: parse_name(from),
        target: :to(parse_name(recipient)),
        share: parse_rate(share),
        markup,
      }
    }
    :word("by") => {
      key = reader.next()
      excepted = reader.excepted()
      markup = reader.markup() else fail BadLine {
        message: "expected the rule to end after its key, or with some of this, in this order: except France, \"UK Sales\" plus 5%",
      }

      WrittenRule {
        name: parse_name(name),
        line,
        from: parse_name(from),
        target: :by_key(parse_name(key), excepted),
        share: parse_rate(share),
        markup,
      }
    }
    else => fail not_a_rule()
  }
}

fn not_a_rule() -> BadLine {
  BadLine {
    message: "expected a rule such as: rule it-uk: 40% of IT to \"UK Sales\" plus 5%, or: rule it: 60% of IT by headcount",
  }
}

// The tokens of a rule that are still to be read.
data RuleReader { rest: [Token] }

// A token that the rule can't do without.
fn RuleReader.next(edit self) -> read Token {
  token = @rest.first() else fail not_a_rule()
  @rest = @rest[1..]
  token
}

// The names after `except`, if that comes next. Only the commas say where they end, since one of
// them may be `plus`.
fn RuleReader.excepted(edit self) -> List<Text> {
  var names = Set<Text>()
  while @rest.first() == if names.is_empty() { Token.word("except") } else { Token.comma } {
    name = parse_name(@rest.get(1) else fail BadLine { message: "a name is missing" })
    if not names.add(name) { fail BadLine { message: "\"{name}\" is excepted twice" } }
    @rest = @rest[2..]
  }

  names.keys()
}

// The markup that ends the rule, which is 0 if nothing is left. It's none if anything else is.
fn RuleReader.markup(self) -> Fraction? {
  match @rest {
    [] => Fraction.of(0)
    [:word("plus"), :word(rate)] => parse_rate(rate)
    else => none
  }
}

fn parse_name(token: Token) -> Text {
  name = match token {
    :word(text) | :quoted(text) => text
    :colon | :comma => fail BadLine { message: "a name is missing" }
  }

  if name.is_blank() { fail BadLine { message: "a name can't be blank" } }
  name
}

fn parse_rate(text: Str) -> Fraction {
  Fraction.parse(text) else fail BadLine {
    message: "expected a percentage such as 12.5% or a fraction such as 1/3, but found \"{text}\"",
  }
}
