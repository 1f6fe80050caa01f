import random
import unicode
import ./fraction { Fraction }
import ./model { Model }

fn mistakes_in(text: Str) -> List<Text> {
  _ = parse(text) catch e {
    return e.all.map(mistake => "{mistake.line}: {mistake.message}")
  }

  []
}

test "a rule is read with its pool, recipient, share and markup" {
  read = parse("""
    # Rules may come before the names that they use.
    rule it-uk: 2/3 of IT to "UK #1, Ltd" plus 7.5%  # a comment

    company France, "UK #1, Ltd"
    pool HR, IT
    rule "back office":12.5% of IT to HR
    """)
  expect read.companies == ["France", "UK #1, Ltd"]
  expect read.pools[0] == Pool { name: "HR", line: 5 }
  expect read.pools[1].rules == [
    Rule(
      "it-uk",
      line: 2,
      from: 1,
      target: :to(3),
      share: Fraction.of(2, 3),
      markup: Fraction.of(3, 40),
    ),
    Rule(
      "back office",
      line: 6,
      from: 1,
      target: :to(0),
      share: Fraction.of(1, 8),
      markup: Fraction.of(0),
    ),
  ]
}

test "a byte-order mark, CR LF and spaces from a word processor are accepted" {
  expect parse("\u{feff}pool\u{a0}Zürich\r\ncompany\tUK\r\n") == parse("pool Zürich\ncompany UK")
}

const line_breaks: List<(Text, Text)> = [
  ("\r", "000D"),
  ("\u{b}", "000B"),
  ("\u{c}", "000C"),
  ("\u{85}", "0085"),
  ("\u{2028}", "2028"),
  ("\u{2029}", "2029"),
]

test "a line that an editor may show as two is refused" {
  (mark, code) = each(line_breaks)
  line = each(
    "rule a: 100% of A to B # x{mark}rule b: 50% of A to B",
    "# x{mark}rule b: 50% of A to B",
    "rule a: 100% of A to B{mark}plus 5%",
  )
  expect mistakes_in("pool A\ncompany B\n{line}\n")
    == ["3: this line has U+{code} in it, which some editors show as a line break"]
}

test "a stray break at either end of a line hides nothing, and is accepted" {
  (mark, _) = each(line_breaks)
  expect parse("{mark}pool A # x{mark}\r\n{mark}\ncompany B{mark}") == parse("pool A\n\ncompany B")
}

test "a name with a # in it isn't cut short there" {
  line = each(
    "rule a: 100% of IT to Shop#2 plus 5%",
    "rule a: 100% of IT to Shop #2 plus 5%",
    "rule a: 100% of IT to Shop# plus 5%",
    "pool Team#2, HR",
  )
  expect mistakes_in("pool IT\ncompany Shop\n{line}\n")
    == ["3: put quotes around a name that has a # in it, or a space on each side of a comment's #"]
}

test "a comment's # has to stand by itself, unless it begins the line" {
  rule = "pool IT\ncompany UK\nrule a: 100% of IT to UK plus 5%"
  expect parse(rule + each(" #", "\t#\tx", " # #2", "\n#x", "\n  ####")) == parse(rule)
  expect mistakes_in(rule + each("#", "# x", " #x")).map(text => text[..2]) == ["3:"]
}

// Every way to join up to five of these characters, with no space at either end.
fn names_from(characters: [Str]) -> List<Text> {
  var names: List<Text> = [""]
  for _ in 0..5 {
    names = names.flat_map(name => characters.map(last => "{name}{last}")) + [""]
  }

  names.filter(name => not name.is_empty() and unicode.trim(name) == name)
}

// Reads a file that has `name` in place of each ?, or returns none if that's refused.
fn read_with(template: Str, name: Str) -> Plan? {
  parse(template.replace("?", name)) catch _ { return none }
}

test "forgetting a name's quotes never changes what a file means" {
  template = each(
    "company ?\npool IT\nrule a: 100% of IT to ? plus 5%",
    "company UK\npool ?, HR\nrule a: 100% of HR to ?",
    "company UK\npool IT\nrule ?: 100% of IT to UK",
  )
  for name in names_from(["A", "1", "-", "#", " ", "\u{a0}", "\u{200b}"]) {
    words = unicode.words(name)

    // A # that stands by itself begins a comment.
    if words.has("#") { continue }
    bare = read_with(template, name)
    needs_quotes = words.size > 1 or name.has('#')
    quoted = read_with(template, "\"{name}\"")
    expect (quoted is none) == name.is_blank()
    expect bare == quoted or (needs_quotes and bare is none)
  }
}

test "a name that's only a zero-width space is blank, with or without quotes" {
  name = each("\"\u{200b}\"", "\u{200b}")
  expect mistakes_in("pool IT\ncompany UK, {name}") == ["2: a name can't be blank"]
}

test "a keyword can be a name" {
  expect mistakes_in("pool of\ncompany plus\nrule rule: 100% of of to plus plus 1%") == []
}

test "each malformed line is reported" {
  line = each(
    "polo A",
    "pool",
    "pool A B",
    "pool A,",
    "pool :",
    "pool \"A",
    "pool \" \"",
    "pool A\u{1b}[2J",
    "rule r 5% of IT to UK",
    "rule r: 5 of IT to UK",
    "rule r: 5,5% of IT to UK",
    "rule r: 5% of IT to UK Sales",
    "rule r: 5% of IT to UK plus",
    "rule r: 5% of IT to UK plus -1%",
    "rule r: 5% of IT to UK plus 1% plus 2%",
  )
  expect mistakes_in("pool IT\n{line}\ncompany UK\n?").map(text => text[..2]) == ["2:", "4:"]
}

test "of several mistakes in a rule, its ending is reported first, then its names, then its share" {
  (line, message) = each(
    (`rule " ": 5 of : by : except A, A plus`, `"A" is excepted twice`),
    (`rule " ": 5 of : by : except A plus`, "expected the rule to end after its key"),
    (`rule " ": 5 of : to : except A`, "expected the rule to end after its recipient"),
    (`rule " ": 5 of : to : plus x`, `but found "x"`),
    (`rule " ": 5 of : to :`, "a name can't be blank"),
    (`rule r: 5 of " " by :`, "a name can't be blank"),
    (`rule r: 5 of IT by :`, "a name is missing"),
    (`rule r: 5 of IT to UK`, `but found "5"`),
    (`rule " ": 5 of : to`, "expected a rule such as"),
  )
  expect mistakes_in(line) is [mistake] and mistake.contains(message)
}

test "a name means one thing" {
  expect mistakes_in("pool A\ncompany A\nrule r: 1% of A to A\nrule r: 2% of A to A") == [
    "2: the name \"A\" is already used on line 1",
    "4: the name \"r\" is already used on line 3",
  ]
}

test "a rule goes from a declared pool to a declared account" {
  expect mistakes_in("pool IT\ncompany UK\nrule a: 1% of IT to uk\nrule b: 1% of UK to IT") == [
    "3: no pool or company is named \"uk\"",
    "4: \"UK\" is a company, and only a pool can charge costs out",
  ]
}

fn key_mistakes(lines: Str) -> List<Text> { mistakes_in("pool IT\ncompany UK, France\n{lines}") }

test "a key may go unused, take several lines, and share its name" {
  name = each("headcount", "IT", "UK", "r", "key", "\"floor area\"")
  rule = "rule r: 100% of IT to UK\n"
  key_lines = Map<Text, Int>.of_pairs([(name.replace("\"", ""), 4), ("x", 6)])
  expect parse(
    "pool IT\ncompany UK\n{rule}key {name}: UK 1.5\nkey {name}:IT 0  # none\nkey x: UK 1"
  ) == Plan { ..parse("pool IT\ncompany UK\n{rule}"), key_lines }
}

test "a malformed weight is reported with its member" {
  weight = each("-1", "5%", "1/3", ".5", "5.", "many")
  expect key_mistakes("key k: France 1, UK {weight}")
    == ["3: expected a weight such as 60 or 22.5 for \"UK\", but found \"{weight}\""]
}

test "a weight isn't cut short at a comma" {
  expect key_mistakes("key k: UK 1,200" + each("", ", France 800", ",000"))
    == ["3: either the weight of \"UK\" has a comma in it, or \"200\" has no weight"]
}

test "a member is a name and one weight" {
  members =
    each("UK", "UK, France 1", "IT 1, UK", "UK Sales 60", "UK 1 France 2", "UK 1 200", "UK \"1\"")
  expect key_mistakes("key k: {members}") == [
    "3: expected just a weight after \"UK\", with commas between members, and quotes around any name that has a space",
  ]
}

test "each line of a key has a name and members" {
  expect key_mistakes("key k: UK 1\nkey k:") == ["4: this line gives the key \"k\" no members"]
  line = each(
    "key",
    "key k",
    "key k UK 1",
    "key : UK 1",
    "key k: UK 1,",
    "key k: , UK 1",
    "key \" \": UK 1",
  )
  expect key_mistakes(line).map(text => text[..2]) == ["3:"]
}

test "a member that's repeated is reported at the repeat" {
  expect key_mistakes("key k: UK 0, IT 1, UK 0\nkey j: UK 1\nkey k: France 1\nkey k: France 5") == [
    "3: \"UK\" is already in the key \"k\", on line 3",
    "6: \"France\" is already in the key \"k\", on line 5",
  ]
}

test "each undeclared member is reported at its own line, in order with the rules" {
  expect key_mistakes("key k: a 0, UK 1, b 1\nrule r: 1% of IT to c\nkey j: d 1\nkey k: e 1")
    == [(3, "a"), (3, "b"), (4, "c"), (5, "d"), (6, "e")].map(
      ((line, name)) => "{line}: no pool or company is named \"{name}\""
    )
}

test "a rule by key is split among the members that aren't left out, in the key's order" {
  read = parse("""
    key headcount: Spain 4, "UK Sales" 60, France 22.5, Dormant 0.0
    rule it: 80% of IT by headcount except Tax, France plus 5%
    key headcount: IT 8, Tax 1, HR 0.5
    pool IT, HR, Tax
    company "UK Sales", France, Spain, Dormant
    """)
  rule = read.pools[0].rules[0]
  :by_key(split) = rule.target else panic("the rule is by key")
  expect split.key == "headcount" and split.excepted == ["Tax", "France"]
  expect rule.charges.map(charge => "{read.name_of(charge.to)} {charge.share.exact_text()}")
    == ["Spain 32/645", "UK Sales 32/43", "HR 4/645"]
  expect rule.charges.all(charge => charge.markup == Fraction.of(1, 20))
}

test "the words of a rule by key can be names too" {
  names =
    "pool by\ncompany plus, except, key\nkey except: plus 1, except 1, key 1\nkey plus: key 1\n"
  (target, charged, markup) = each(
    ("to except", "except", "0%"),
    ("by plus plus 5%", "key", "5%"),
    ("by except", "plus except key", "0%"),
    ("by except except plus", "except key", "0%"),
    ("by except except plus plus 5%", "except key", "5%"),
    ("by except except except, plus plus 5%", "key", "5%"),
  )
  read = parse("{names}rule key: 100% of by {target}")
  rule = read.pools[0].rules[0]
  expect rule.charged().map(to => read.name_of(to)).join(" ") == charged
  expect rule.markup.rate_text() == markup
}

test "a malformed rule by key is reported" {
  target = each(
    "by",
    "by k except",
    "by k except UK,",
    "by k except , UK",
    "by k except UK France",
    "by k except plus 5%",
    "by k except UK except France",
    "by k plus 5% except UK",
    "by k, UK",
    "by k \"except\" UK",
    "by k to UK",
    "to UK except France",
  )
  expect key_mistakes("key k: UK 1, France 1\nrule r: 1% of IT {target}").map(text => text[..2])
    == ["4:"]
}

test "a rule names a declared key, and excepts only its members, once each" {
  (target, message) = each(
    ("UK", "no key is named \"UK\""),
    ("k except UK, France", "\"France\" isn't in the key \"k\", so it can't be excepted"),
    ("k except IT", "\"IT\" isn't in the key \"k\", so it can't be excepted"),
    ("k except Spain", "\"Spain\" isn't in the key \"k\", so it can't be excepted"),
    ("k except UK, \"UK\"", "\"UK\" is excepted twice"),
  )
  expect key_mistakes("key k: UK 0\nrule r: 0% of IT by {target}") == ["4: {message}"]
}

test "an undeclared member isn't blamed on the rules that use its key" {
  expect key_mistakes("key k: Spain 1\nrule r: 1% of IT by k except Spain")
    == ["3: no pool or company is named \"Spain\""]
}

test "a file with nothing to check doesn't pass" {
  expect mistakes_in(each("", "# nothing", "company UK")) == ["1: there are no pools to check"]
}

test "every rule is read as written, in any order and layout" (seed: u64) {
  group = Model(seed, has_keys: each(false, true))
  var rng = random.new(seed), lines = group.source().lines()
  rng.shuffle(edit lines)

  var text = ""
  for line in lines {
    text.add(line.replace(" ", [" ", "\t", "  ", "\u{a0}"][rng.below(4)]))
    text.add(["", " ", " #", " # rule x: 1% of P0 to P0", " # \"", " # \\"][rng.below(6)])
    text.add(["\n", "\r\n", "\n\n", "\n# pool P0\n"][rng.below(4)])
  }

  read = parse(text)
  expect read.pools.size == group.pool_count() and read.companies.size == group.company_count
  expect read.pools.sum(pool => pool.rules.size) == group.rules.size
  for number, written in group.rules {
    pool = read.pools.first_where(pool => pool.name == group.name_of(written.from))
      else panic("the pool is read")
    rule = pool.rules.first_where(rule => rule.name == "{number}") else panic("the rule is read")
    whole = u64(group.wholes[written.from])
    expect read.name_of(rule.from) == pool.name
    expect rule.share == Fraction.of(u64(written.parts), whole)
    expect rule.markup == Fraction.of(u64(written.markup_percent), 100)
    expect text.lines()[rule.line - 1].replace("\u{a0}", " ").words().get(1) == "{number}:"

    charges = group.charges.filter(charge => charge.rule == number)
    expect rule.charges.size == charges.size
    for charge in charges {
      found = rule.charges.first_where(found => read.name_of(found.to) == group.name_of(charge.to))
        else panic("the recipient is charged")
      expect found.share == Fraction.of(u64(charge.parts), whole) and found.markup == rule.markup
    }
  }
}
