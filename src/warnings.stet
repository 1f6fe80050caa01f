// Locates what deserves an adviser's second look, but doesn't get a cost rejected.
import ./plan { Account, Plan, Rule }

pub type Warning =
  // The markups that a pool adds, and those that are already in what it receives.
  | stacked_markups(above: List<Rule>, beneath: List<Rule>)
  // Rules that charge one pool to the same recipients, which are in the order of their accounts.
  | repeated_charge(recipients: List<Account>, rules: List<Rule>)
  // A key that no rule charges by, which may be a slip in another key's name.
  | unused_key(name: Text, line: Int)

// The line that the warning is reported at.
pub fn Warning.line(self) -> Int {
  match self {
    :stacked_markups(rules, _) | :repeated_charge(_, rules) => rules[0].line
    :unused_key(_, line) => line
  }
}

// Returns every warning, in the order of their lines. On one line, a markup warning comes last.
pub fn find(plan: Plan) -> List<Warning> {
  // Each key that no rule uses is pointed out once, at its first line, and no other key is.
  claim points_out_unused_keys(result, plan)

  incoming = rules_by_recipient(plan)
  var found = unused_keys(plan)
  for number, pool in plan.pools {
    invariant points_out_unused_keys(found, plan)

    found.append(repeated_charges(pool.rules))
    above = pool.rules.filter(rule => rule.carries_cost() and not rule.markup.is_zero())
    if above.is_empty() { continue }
    beneath = markups_reaching(number, incoming)
    if not beneath.is_empty() { found.push(:stacked_markups(above, beneath)) }
  }

  found.sorted_by(warning => warning.line())
}

spec fn points_out_unused_keys(found: [Warning], plan: Plan) -> Bool {
  every name: Text {
    every line: Int {
      times_named(found, name, line)
        == if plan.key_lines.get(name) == line and not is_used(plan, name) { 1 } else { 0 }
    }
  }
}

spec fn times_named(found: [Warning], name: Text, line: Int) -> Int {
  found.count(warning => warning is :unused_key(key, at) and key == name and at == line)
}

// Any rule counts, even one for 0%, or one with nobody to charge.
spec fn is_used(plan: Plan, key: Text) -> Bool {
  any pool in plan.pools {
    any rule in pool.rules { rule.target is :by_key(split) and split.key == key }
  }
}

fn unused_keys(plan: Plan) -> List<Warning> {
  claim points_out_unused_keys(result, plan)

  var used = Set<Text>()
  for pool in plan.pools {
    for rule in pool.rules {
      if rule.target is :by_key(split) { used.add(split.key) }
    }
  }

  prove every name: Text { used.has(name) == is_used(plan, name) }

  var found = List<Warning>()
  for name, line in plan.key_lines {
    invariant every key: Text {
      every at: Int {
        times_named(found, key, at)
          == if plan.key_lines.get(key) == at and not used.has(key) and not _rest.has(key) {
            1
          } else {
            0
          }
      }
    }

    if not used.has(name) { found.push(:unused_key(name, line)) }
  }

  found
}

// Recipients with the same list of rules share a warning. The warnings go by their first
// recipients.
fn repeated_charges(rules: [Rule]) -> List<Warning> {
  claim every warning in result { warning is :repeated_charge(_, _) }

  if rules.size < 2 { return [] }
  var positions = Map<Account, List<Int>>()
  for at, rule in rules {
    for to in rule.charged() { positions.get_or_insert(to, []).push(at) }
  }

  repeated = positions.keys().filter(to => positions[to].size > 1).sorted()
  var found = List<Warning>()
  for shared, recipients in repeated.group_by(to => positions[to]) {
    repeats = shared.map(at => rules[at])
    if not are_by_different_keys(repeats) { found.push(:repeated_charge(recipients, repeats)) }
  }

  found
}

// Blending keys is normal, as in 60% by turnover and 40% by headcount.
fn are_by_different_keys(rules: [Rule]) -> Bool {
  var keys = Set<Text>()
  for rule in rules {
    :by_key(split) = rule.target else return false
    if not keys.add(split.key) { return false }
  }

  true
}

// For each pool, the rules that charge something to it.
fn rules_by_recipient(plan: Plan) -> List<List<Rule>> {
  var incoming = List.filled(plan.pools.size, List<Rule>())
  for pool in plan.pools {
    for rule in pool.rules {
      for to in rule.charged() {
        if plan.is_pool(to) { incoming[to].push(rule) }
      }
    }
  }

  incoming
}

// The last markup on each route into the pool. Any before that one is in its own pool's warning.
fn markups_reaching(pool: Account, incoming: [List<Rule>]) -> List<Rule> {
  var markups = List<Rule>(), seen = Set.of([pool]), waiting: List<Account> = [pool]
  while waiting.pop() is some(recipient) {
    for rule in incoming[recipient] {
      if not rule.markup.is_zero() {
        markups.push(rule)
      } else if seen.add(rule.from) {
        waiting.push(rule.from)
      }
    }
  }

  // A rule by key may be on several routes.
  markups.sort_by(rule => rule.line)
  markups.dedup_by(rule => rule.line)
  markups
}
