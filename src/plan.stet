// A group's charging rules, with every name looked up.
import ./fraction { Fraction }

// A pool or a company. The pools are numbered first, in order, and then the companies.
pub type Account = Size

// A share of everything in a pool that goes to one account, with a markup, which may be zero.
pub data Charge { to: Account, share: Fraction, markup: Fraction }

// A rule as it was written, which messages show, and the charges that it comes to.
pub type Rule {
  pub readonly name: Text,
  pub readonly line: Int,
  pub readonly from: Account,
  pub readonly to: Account,
  pub readonly share: Fraction,
  pub readonly markup: Fraction,
  pub readonly charges: List<Charge>,
}

pub fn Rule.new(
  name: Str,
  line: Int,
  from: Account,
  to: Account,
  share: Fraction,
  markup: Fraction,
) -> Rule {
  Rule { name, line, from, to, share, markup, charges: [Charge { to, share, markup }] }
}

// A rule for 0% is allowed, but it isn't part of a circle, or a way out of one.
pub fn Rule.carries_cost(self) -> Bool { not @share.is_zero() }

// The accounts that the rule charges something to.
pub fn Rule.charged(self) -> List<Account> {
  if @carries_cost() { @charges.map(charge => charge.to) } else { [] }
}

// A pool has costs of its own and receives charges. Its rules have to charge all of that out.
pub data Pool { name: Text, line: Int, rules: List<Rule> = [] }

pub spec fn Pool.charges(self) -> [Charge] { @rules.flat_map(rule => rule.charges) }

pub fn Pool.list_charges(self) -> List<Charge> {
  claim identical(result, @charges())

  @rules.flat_map(rule => rule.charges)
}

// What's charged to a company stays there.
pub data Plan { pools: List<Pool>, companies: List<Text> }

pub fn Plan.is_pool(self, account: Account) -> Bool { account < @pools.size }

pub fn Plan.name_of(self, account: Account) -> Str {
  if @is_pool(account) { @pools[account].name } else { @companies[account - @pools.size] }
}

// A set of accounts, for claims. Those past the end of the list are in it if `others` is true.
pub spec data Region { listed: List<Bool>, others: Bool }

pub spec fn Region.has(self, account: Int) -> Bool { @listed.get(account) else @others }

pub spec fn Region.complement(self) -> Region {
  claim every account: Int { result.has(account) != @has(account) }

  Region { listed: @listed.map(flag => not flag), others: not @others }
}

// Whether any of these charges is of more than 0%, and goes to the account.
pub spec fn go_to(charges: [Charge], account: Int) -> Bool {
  any charge in charges { charge.to == account and charge.share.numerator.value() > 0 }
}
