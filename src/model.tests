// A slow model of the spec, which shares no code with the program. It finds paths by brute force,
// and solves the equations by determinants.
import random

// Any more, and a determinant could overflow.
const max_pools = 6
const max_pools_with_keys = 4
const max_companies = 4

// Every markup is a multiple of this many percent. Counting in such steps, and not in percent,
// keeps the determinants small enough for an Int. A charge at cost is 20 steps, and one plus 25%
// is 25.
const markup_step = 5
const steps_at_cost = 100 / markup_step

// A rule's or a charge's share is `parts` out of its pool's whole.
pub data ModelRule { from: Int, target: ModelTarget, parts: Int, markup_percent: Int }
pub type ModelTarget = to(Int) | by_key(key: Int, excepted: List<Int>)
pub data Charge { rule: Int, from: Int, to: Int, parts: Int, markup_percent: Int }

// Weights are small whole numbers. So that the file has decimals too, a key's are all written times
// `scale_percent` / 100, which changes no share.
pub data ModelMember { account: Int, weight: Int }
pub data ModelKey { members: List<ModelMember>, scale_percent: Int }

// `lost` is what rounding to the nearest took off the share, in one unit for all of a cost's rows.
pub data ModelPercent { company: Int, hundredths: Int, lost: Int }

// `charges` has the rules written out one by one.
pub data Model {
  rules: List<ModelRule>,
  keys: List<ModelKey>,
  charges: List<Charge>,
  wholes: List<Int>,
  company_count: Int,
}

// The pools are accounts from 0, and the companies follow them.
pub fn Model.pool_count(self) -> Int { @wholes.size }

pub fn Model.companies(self) -> List<Int> {
  List.filled_by(@company_count, number => @pool_count() + number)
}

// A plan of any size, from one pool and no companies up.
pub fn Model.new(seed: u64, has_keys: Bool) -> Model {
  var rng = random.new(seed)
  pool_count = 1 + rng.below(if has_keys { max_pools_with_keys } else { max_pools })
  Model.of_size(seed +% 1, pool_count, rng.below(max_companies + 1), has_keys)
}

// 2,000 plans of a size at which every kind of fault is common, 100 of each size, and 1,500 with
// keys.
pub fn many_plans() -> List<Model> {
  var plans = List.filled_by(2000, seed => Model.of_size(u64(seed), 5, 2, false))
  for pool_count in 1..=max_pools {
    for company_count in 0..=max_companies {
      for _ in 0..100 {
        plans.push(Model.of_size(u64(plans.size), pool_count, company_count, false))
      }
    }
  }

  plans + List.filled_by(1500, seed => Model(u64(seed), true))
}

// Most pools balance. The markups are large and round, so that some circles return exactly 100%.
fn Model.of_size(seed: u64, pool_count: Int, company_count: Int, has_keys: Bool) -> Model {
  var rng = random.new(seed), rules = List<ModelRule>(), wholes = List<Int>()
  keys =
    List.filled_by(if has_keys { 2 } else { 0 }, _ => any_key(edit rng, pool_count + company_count))
  for from in 0..pool_count {
    var total = 0
    for _ in 0..=rng.below(4) {
      parts = [0, 1, 1, 1, 1, 2, 3, 4][rng.below(8)]
      markup_percent = [0, 0, 0, 0, 5, 25, 100, 200][rng.below(8)]
      var rule = ModelRule {
        from,
        target: :to(rng.below(pool_count + company_count)),
        parts,
        markup_percent,
      }

      if has_keys and rng.below(4) > 0 {
        key = rng.below(keys.size)
        var excepted = keys[key].members.map(member => member.account)
        rng.shuffle(edit excepted)
        excepted.truncate([0, 0, 1, 2][rng.below(4)])
        rule.target = :by_key(key, excepted)

        // A multiple of the recipients' total weight gives each charge a whole number of parts.
        total_weight = recipients(keys, rule).sum(member => member.weight)
        rule.parts = min(parts, 2) * max(total_weight, 1)

        // Sometimes the other rules total 100% without one that has nobody to charge.
        if total_weight == 0 and rng.below(3) == 0 { total -= rule.parts }
      }

      total += rule.parts
      rules.push(rule)
    }

    skew = match rng.below(25) {
      0 => 1
      1 => -1
      else => 0
    }

    wholes.push(max(total + skew, 1))
  }

  Model { rules, keys, charges: written_out(keys, rules), wholes, company_count }
}

fn any_key(edit rng: random.Rng, account_count: Int) -> ModelKey {
  var accounts = List.filled_by(account_count, account => account)
  rng.shuffle(edit accounts)
  accounts.truncate(2 + rng.below(4))
  ModelKey {
    members: accounts.map(account => ModelMember {
      account,
      weight: [0, 1, 1, 1, 2, 3][rng.below(6)],
    }),
    scale_percent: [100, 25, 7, 150_050][rng.below(4)],
  }
}

pub fn recipients(keys: [ModelKey], rule: ModelRule) -> List<ModelMember> {
  match rule.target {
    :to(account) => [ModelMember { account, weight: 1 }]
    :by_key(key, excepted) => keys[key].members.filter(member => {
      member.account != rule.from and not excepted.has(member.account) and member.weight != 0
    })
  }
}

fn written_out(keys: [ModelKey], rules: [ModelRule]) -> List<Charge> {
  var charges = List<Charge>()
  for number, rule in rules {
    members = recipients(keys, rule)
    total_weight = members.sum(member => member.weight)
    for member in members {
      charges.push(Charge {
        rule: number,
        from: rule.from,
        to: member.account,
        parts: rule.parts * member.weight / total_weight,
        markup_percent: rule.markup_percent,
      })
    }
  }

  charges
}

// The rules that make any such charge above 0%, in order, and once each.
pub fn Model.rules_where(self, is_wanted: fn(Charge) -> Bool) -> List<Int> {
  Set.of(
    @charges.filter(charge => charge.parts > 0 and is_wanted(charge)).map(charge => charge.rule)
  ).keys()
}

// The pool's rules above 0% that have nobody to charge.
pub fn Model.stranded(self, pool: Int) -> List<Int> {
  List.filled_by(@rules.size, number => number).filter(number => {
    rule = @rules[number]
    rule.from == pool and rule.parts > 0 and recipients(@keys, rule).is_empty()
  })
}

pub fn ModelKey.weight_text(self, weight: Int) -> Text {
  "{weight * @scale_percent / 100}.{(weight * @scale_percent % 100).zero_pad(2)}"
}

fn Model.target_text(self, rule: ModelRule) -> Text {
  match rule.target {
    :to(account) => "to {@name_of(account)}"
    :by_key(key, []) => "by K{key}"
    :by_key(key, excepted) =>
      "by K{key} except {excepted.map(account => @name_of(account)).join(", ")}"
  }
}

pub fn Model.name_of(self, account: Int) -> Text {
  if account < @pool_count() { "P{account}" } else { "C{account - @pool_count()}" }
}

// Each rule is named after its position, and is on the next line after that.
pub fn Model.source(self) -> Text {
  var text = ""
  for number, rule in @rules {
    text.add("rule {number}: {rule.parts}/{@wholes[rule.from]} of {@name_of(rule.from)}")
    text.add(" {@target_text(rule)} plus {rule.markup_percent}%\n")
  }

  for number, key in @keys {
    members =
      key.members.map(member => "{@name_of(member.account)} {key.weight_text(member.weight)}")
    for line in members.chunks(3) { text.add("key K{number}: {line.join(", ")}\n") }
  }

  for pool in 0..@pool_count() { text.add("pool {@name_of(pool)}\n") }
  for company in @companies() { text.add("company {@name_of(company)}\n") }
  text
}

// The name of each key that no rule has after `by`, and its first line in the source.
pub fn Model.unused_keys(self) -> List<(Text, Int)> {
  lines = @source().lines()
  List.filled_by(@keys.size, number => "K{number}").filter_map(name => {
    if lines.any(line => line.contains(" by {name} ")) { return none }
    (name, 1 + try lines.find_where(line => line.starts_with("key {name}:")))
  })
}

// A percentage if its decimals end, which the model's do within four places, or else a fraction.
pub fn written_rate(above: Int, below: Int) -> Text {
  common = above.gcd(below)
  if above * 1_000_000 % below != 0 { return "{above / common}/{below / common}" }
  millionths = above * 1_000_000 / below
  digits = "{millionths / 10_000}.{(millionths % 10_000).zero_pad(4)}"
  "{digits.without_trailing_zeros()}%"
}

// How a message shows the rule.
pub fn Model.rule_text(self, number: Int) -> Text {
  rule = @rules[number]
  share = written_rate(rule.parts, @wholes[rule.from])
  markup = if rule.markup_percent == 0 { "" } else { " plus {rule.markup_percent}%" }
  "rule {number}: {share} of {@name_of(rule.from)} {@target_text(rule)}{markup}"
}

// The accounts that money in `start` can get to, including that one.
pub fn Model.reached_from(self, start: Int) -> List<Int> {
  var reached: List<Int> = [start]
  for _ in 0..@pool_count() {
    for charge in @charges {
      if charge.parts > 0 and reached.has(charge.from) { _ = reached.push_unique(charge.to) }
    }
  }

  reached
}

pub fn Model.pools_reached_from(self, start: Int) -> List<Int> {
  @reached_from(start).filter(account => account < @pool_count())
}

// The pools that this one can reach and be reached from, including itself.
pub fn Model.circle_of(self, pool: Int) -> List<Int> {
  @pools_reached_from(pool).filter(other => @reached_from(other).has(pool))
}

// Below 0 for a leak, and above it for a double charge.
pub fn Model.excess(self, pool: Int) -> Int {
  @rules.filter(rule => rule.from == pool).sum(rule => rule.parts) - @wholes[pool]
}

pub fn Model.accepts(self, pool: Int) -> Bool {
  pools = @pools_reached_from(pool)
  pools.all(other => @excess(other) == 0 and @reached_from(other).any(to => to >= @pool_count()))
    and pools.all(other => @stranded(other).is_empty())
    and @settles(pools)
}

// Repeated charges Q die away exactly when every principal minor of I - Q is positive.
pub fn Model.settles(self, pools: [Int]) -> Bool {
  for subset in 1..(1 << pools.size) {
    var chosen = List<Int>()
    for at, pool in pools {
      if (subset >> at) % 2 == 1 { chosen.push(pool) }
    }

    if determinant(@matrix(chosen, true)) <= 0 { return false }
  }

  true
}

// What `company` bears of a unit in `pool`, as a numerator and a denominator, by Cramer's rule.
pub fn Model.final_share(self, pool: Int, company: Int, has_markups: Bool) -> (Int, Int) {
  pools = @pools_reached_from(pool)
  matrix = @matrix(pools, has_markups)
  var replaced = copy matrix
  for at, from in pools { replaced[at][0] = @charged(from, company, has_markups) }
  (determinant(replaced), determinant(matrix))
}

// Each company that bears some of an accepted cost, and its nearest hundredth of a percent.
pub fn Model.nearest_percents(self, pool: Int) -> List<ModelPercent> {
  @companies().filter_map(company => {
    (above, below) = @final_share(pool, company, false)
    if above == 0 { return none }
    hundredths = (20_000 * i128(above) + below) / (2 * i128(below))
    lost = 10_000 * i128(above) - hundredths * below
    ModelPercent { company, hundredths: Int(hundredths), lost: Int(lost) }
  })
}

// The nearest figures, with one at a time rounded the other way until they total 100.00.
pub fn Model.exported_percents(self, pool: Int) -> List<ModelPercent> {
  var rows = @nearest_percents(pool), unmoved = List.filled_by(rows.size, at => at)
  loop {
    step = (10_000 - rows.sum(row => row.hundredths)).sign()
    if step == 0 { return rows }
    unmoved.sort_by(at => (step * rows[at].lost, -step * at))
    rows[unmoved.pop() else panic("some row can move")].hundredths += step
  }
}

// The markups that a unit in `pool` would bear if each were on the bare cost, in the same form.
pub fn Model.markup_on_cost(self, pool: Int) -> (Int, Int) {
  pools = @pools_reached_from(pool)
  matrix = @matrix(pools, false)
  var replaced = copy matrix
  for at, from in pools {
    replaced[at][0] = @charges
      .filter(charge => charge.from == from)
      .sum(charge => charge.parts * charge.markup_steps())
  }

  (determinant(replaced), determinant(matrix))
}

// How much of a unit that enters `pool` comes back to it, by every route, in the same form.
// It's none if there's no limit to that, because the rest of the circle runs away by itself.
pub fn Model.returned_to(self, pool: Int) -> (Int, Int)? {
  others = @circle_of(pool).filter(other => other != pool)
  if not @settles(others) { return none }
  below = steps_at_cost * @wholes[pool] * determinant(@matrix(others, true))
  (below - determinant(@matrix(@circle_of(pool), true)), below)
}

pub fn Model.passes_two_markups(self, pool: Int) -> Bool {
  marked_up = @charges.filter(charge => charge.parts > 0 and charge.markup_percent > 0)
  marked_up.any(
    first => @reached_from(pool).has(first.from)
      and marked_up.any(second => @reached_from(first.to).has(second.from))
  )
}

// I - Q in whole numbers: each row is multiplied by its pool's whole, and by `steps_at_cost`.
fn Model.matrix(self, pools: [Int], has_markups: Bool) -> List<List<Int>> {
  pools.map(from => pools.map(to => {
    (if from == to { steps_at_cost * @wholes[from] } else { 0 }) - @charged(from, to, has_markups)
  }))
}

fn Charge.markup_steps(self) -> Int { @markup_percent / markup_step }

// An entry of Q, multiplied in the same way.
fn Model.charged(self, from: Int, to: Int, has_markups: Bool) -> Int {
  @charges
    .filter(charge => charge.from == from and charge.to == to)
    .sum(
      charge => charge.parts * (steps_at_cost + if has_markups { charge.markup_steps() } else { 0 })
    )
}

fn determinant(matrix: [List<Int>]) -> Int {
  if matrix.is_empty() { return 1 }
  var total = 0
  for column, entry in matrix[0] {
    minor = determinant(matrix[1..].map(row => row[..column] + row[column + 1..]))
    total += (if column % 2 == 0 { entry * minor } else { -entry * minor })
  }

  total
}
