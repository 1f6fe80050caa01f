// A group's charging rules, with every name looked up.
import ./fraction { Fraction }
import ./ratio { ratio_of, sum_of }

// A pool or a company. The pools are numbered first, in order, and then the companies.
pub type Account = Size

// A share of everything in a pool that goes to one account, with a markup, which may be zero.
pub data Charge { to: Account, share: Fraction, markup: Fraction }

// A pool or a company in an allocation key.
pub data Member { account: Account, weight: Fraction }

// `recipients` has the key's members in order, but for the rule's own pool, those that are
// excepted, and those of weight 0.
pub data Split { key: Text, excepted: List<Text>, recipients: List<Member> }

pub spec fn weights_of(members: [Member]) -> [Fraction] { members.map(member => member.weight) }

pub spec fn shares_of(charges: [Charge]) -> [Fraction] { charges.map(charge => charge.share) }

pub fn Split.total_weight(self) -> Fraction {
  spec weights = weights_of(@recipients)
  claim ratio_of(result).equals(sum_of(weights))

  var total = Fraction.of(0)
  for at, member in @recipients {
    // The steps below carry this over to the next weight, though `add` reduces the total.
    invariant ratio_of(total).equals(sum_of(weights[..at]))

    spec (before, added) = (ratio_of(total), ratio_of(member.weight))
    total = total.add(member.weight)
    proof ratio.equals_combine(before, sum_of(weights[..at]), added, added)
    proof ratio.equality_chains(ratio_of(total), before.plus(added), sum_of(weights[..at + 1]))
  }

  total
}

// Divides a share among the recipients, in proportion to their weights.
fn Split.charges(self, share: Fraction, markup: Fraction) -> List<Charge> {
  claim is_split_of(result, @recipients, share, markup)
  claim result.size == 0 or sum_of(shares_of(result)).equals(ratio_of(share))

  if @recipients.is_empty() { return [] }
  total = @total_weight()
  per_unit = share.div(total)
  spec exact = ratio_of(share).over(sum_of(weights_of(@recipients)))
  proof ratio.equals_combine(
    ratio_of(share),
    ratio_of(share),
    ratio_of(total),
    sum_of(weights_of(@recipients)),
  )
  proof ratio.equality_chains(ratio_of(per_unit), ratio_of(share).over(ratio_of(total)), exact)

  var charges = List<Charge>()
  for member in @recipients {
    portion = per_unit.mul(member.weight)
    spec weight = ratio_of(member.weight)
    proof ratio.equals_combine(ratio_of(per_unit), exact, weight, weight)
    proof ratio.equality_chains(
      ratio_of(portion),
      ratio_of(per_unit).times(weight),
      exact.times(weight),
    )
    charges.push(Charge { to: member.account, share: portion, markup })
  }

  proof ratio.sum_scales(shares_of(charges), weights_of(@recipients), exact)
  proof ratio.equality_chains(
    sum_of(shares_of(charges)),
    exact.times(sum_of(weights_of(@recipients))),
    ratio_of(share),
  )
  charges
}

pub type Target = to(Account) | by_key(Frozen<Split>)

// A rule as it was written, which messages show, and the charges that it comes to. Warnings copy
// a rule many times, so what grows with its key is shared.
pub type Rule {
  pub readonly name: Text,
  pub readonly line: Int,
  pub readonly from: Account,
  pub readonly target: Target,
  pub readonly share: Fraction,
  pub readonly markup: Fraction,
  pub readonly charges: Frozen<List<Charge>>,
}
  claim match @target {
    :to(account) => @charges.size == 1
      and @charges[0] == Charge { to: account, share: @share, markup: @markup }
    :by_key(split) => is_split_of(@charges, split.recipients, @share, @markup)
  }
  // If there's anybody to charge, nothing is lost or gained, however the weights divide.
  claim @charges.size == 0 or sum_of(shares_of(@charges)).equals(ratio_of(@share))

// Each recipient has one charge, with the markup, of the share times its weight over their total.
pub spec fn is_split_of(
  charges: [Charge],
  recipients: [Member],
  share: Fraction,
  markup: Fraction,
) -> Bool {
  per_unit = ratio_of(share).over(sum_of(weights_of(recipients)))
  charges.size == recipients.size and every at, member in recipients {
    charges[at].to == member.account
      and charges[at].markup == markup
      and ratio_of(charges[at].share).equals(per_unit.times(ratio_of(member.weight)))
  }
}

pub fn Rule.new(
  name: Str,
  line: Int,
  from: Account,
  take target: Target,
  share: Fraction,
  markup: Fraction,
) -> Rule {
  charges: List<Charge> = match target {
    :to(account) => [Charge { to: account, share, markup }]
    :by_key(split) => split.charges(share, markup)
  }

  Rule { name, line, from, target, share, markup, charges: Frozen.of(charges) }
}

// A rule that carries nothing isn't part of a circle, or a way out of one.
pub fn Rule.carries_cost(self) -> Bool { not @share.is_zero() and not @charges.is_empty() }

// Whether the rule takes a share of its pool, and has nobody to charge it to.
pub fn Rule.is_stranded(self) -> Bool { not @share.is_zero() and @charges.is_empty() }

// The accounts that the rule charges something to.
pub fn Rule.charged(self) -> List<Account> {
  if @carries_cost() { @charges.map(charge => charge.to) } else { [] }
}

// A pool has costs of its own and receives charges. Its rules have to charge all of that out.
pub data Pool { name: Text, line: Int, rules: List<Rule> = [] }

pub spec fn Pool.charges(self) -> [Charge] { @rules.flat_map(rule => rule.charges) }

pub fn Pool.list_charges(self) -> List<Charge> {
  claim identical(result, @charges())

  @rules.flat_map(rule => rule.charges)
}

// What's charged to a company stays there. `key_lines` has each key's name and first line.
pub data Plan { pools: List<Pool>, companies: List<Text>, key_lines: Map<Text, Int> }

pub fn Plan.is_pool(self, account: Account) -> Bool { account < @pools.size }

pub fn Plan.name_of(self, account: Account) -> Str {
  if @is_pool(account) { @pools[account].name } else { @companies[account - @pools.size] }
}

// A set of accounts, for claims. Those past the end of the list are in it if `others` is true.
pub spec data Region { listed: List<Bool>, others: Bool }

pub spec fn Region.has(self, account: Int) -> Bool { @listed.get(account) else @others }

pub spec fn Region.complement(self) -> Region {
  claim every account: Int { result.has(account) != @has(account) }

  Region { listed: @listed.map(flag => not flag), others: not @others }
}

// Whether any of these charges is of more than 0%, and goes to the account.
pub spec fn go_to(charges: [Charge], account: Int) -> Bool {
  any charge in charges { charge.to == account and charge.share.numerator.value() > 0 }
}
