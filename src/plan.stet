// A group's charging rules, with every name looked up.
import ./fraction { Fraction }

// A pool or a company. The pools are numbered first, in order, and then the companies.
pub type Account = Size

// Charges a share of everything in a pool to an account, and adds a markup, which may be zero.
pub data Rule {
  name: Text,
  line: Int,
  from: Account,
  to: Account,
  share: Fraction,
  markup: Fraction,
}

// A rule for 0% is allowed, but it isn't part of a circle, or a way out of one.
pub fn Rule.carries_cost(self) -> Bool { not @share.is_zero() }

// A pool has costs of its own and receives charges. Its rules have to charge all of that out.
pub data Pool { name: Text, line: Int, rules: List<Rule> = [] }

// What's charged to a company stays there.
pub data Plan { pools: List<Pool>, companies: List<Text> }

pub fn Plan.is_pool(self, account: Account) -> Bool { account < @pools.size }

pub fn Plan.name_of(self, account: Account) -> Str {
  if @is_pool(account) { @pools[account].name } else { @companies[account - @pools.size] }
}

// A set of accounts, for claims. Those past the end of the list are in it if `others` is true.
pub spec data Region { listed: List<Bool>, others: Bool }

pub spec fn Region.has(self, account: Int) -> Bool { @listed.get(account) else @others }

pub spec fn Region.complement(self) -> Region {
  claim every account: Int { result.has(account) != @has(account) }

  Region { listed: @listed.map(flag => not flag), others: not @others }
}

// Whether any of these rules charges more than 0% to the account.
pub spec fn charges(rules: [Rule], account: Int) -> Bool {
  any rule in rules { rule.to == account and rule.share.numerator.value() > 0 }
}
