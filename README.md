# recharge

recharge checks the rules by which a group's companies charge shared costs to one another. It's for
the transfer pricing advisers who write those rules, and it needs no year's amounts. It shows where
one unit of each cost finally lands, and finds leaks, double charges, markups on markups, and circles
of charges that trap or inflate money. It solves the circles as simultaneous equations, in exact
fractions.

## Checking a group's rules

These are the rules in examples/group.rules:

```
# IT and HR serve each other, so their charges go round in a circle.
company "UK Sales", France
pool IT, HR

rule it-hr: 20% of IT to HR plus 5%
rule it-uk: 80% of IT to "UK Sales" plus 5%

rule hr-it: 10% of HR to IT
rule hr-fr: 90% of HR to France
```

Build the program, which makes tmp/main, and give it that file:

```
stet build
tmp/main examples/group.rules
```

It prints this report:

```
IT: accepted
  lands at      share  with markups  exact share
  UK Sales  ~81.6327%     ~85.8018%  40/49
  France    ~18.3673%     ~19.3054%  9/49
  (total)   100.0000%    ~105.1073%  1
  markups add ~5.1020% on the cost, and ~0.0052% on other markups

HR: accepted
  lands at      share  with markups  exact share
  UK Sales   ~8.1633%      ~8.5802%  4/49
  France    ~91.8367%     ~91.9305%  45/49
  (total)   100.0000%    ~100.5107%  1
  markups add ~0.5102% on the cost, and ~0.0005% on other markups

examples/group.rules:5: warning: markup on markup: IT adds a markup in
  line 5, rule it-hr: 20% of IT to HR plus 5%
  line 6, rule it-uk: 80% of IT to UK Sales plus 5%
  to charges that were already marked up in
  line 5, rule it-hr: 20% of IT to HR plus 5%

2 of 2 costs accepted, 0 errors, 1 warning
```

It exits with 0 if every cost is accepted, 1 if any is rejected, 2 if the rules can't be read, and 3
if the report can't be written. If a pipe closes early, as with `| head`, it exits with 141. Give `-`
as the file to read standard input.

## Reading the report

An accepted cost's table shows the share of it that each company finally bears, without markups and
with them. A `~` marks a figure that was rounded for display. Errors and warnings follow the costs,
each with its rules and their lines. A cost is rejected if any part of it can reach an error. A
warning rejects nothing, and doesn't change the exit code. To see one of each error, run
`tmp/main examples/faults.rules`.

| Error | Meaning |
|-|-|
| leak | A pool's shares total less than 100%, by however little. Or a rule by key above 0% has nobody to charge. |
| double charge | They total more than 100%. |
| circle with no exit | Some pools charge only each other. |
| runaway circle | As much comes back round a circle as went in, or more, so its charges never settle. |

| Warning | Meaning |
|-|-|
| markup on markup | A pool marks up charges that already include a markup. |
| possible double charge | Two or more rules charge one pool to the same recipient, and they aren't all by different keys. |
| unused key | No rule charges by a key, so its name may be misspelt. |

## Writing rules

Each line declares some companies or pools, or gives one rule, as in the example above.

- A **company** bears what it's charged.
- A **pool** is a service company or a cost centre. Its rules have to charge out all of its own
  costs and all that it receives. If it keeps some, charge that part to a company that stands for it.
  To split a cost such as rent among several pools, make it a pool too.
- A **rule** has a name, a share, and perhaps a markup. Write either as `12.5%` or `1/3`.

Lines may come in any order. Put quotes around a name that has a space, a comma, a colon or a `#` in
it. Any other `#` begins a comment, and needs a space on each side if it follows other text, so that
`Shop #2` isn't read as `Shop`.

## Charging by a key

These are the rules in examples/keys.rules:

```
# IT is shared by headcount, and HR by a blend of headcount and turnover.
company "UK Sales", France, Spain
pool IT, HR

key headcount: "UK Sales" 60, France 22.5, Spain 7.5
key headcount: HR 10, IT 8
key turnover: "UK Sales" 3000000, France 1000000, Spain 0

rule it: 80% of IT by headcount except France, HR plus 5%
rule it-fr: 20% of IT to France plus 5%

rule hr-staff: 60% of HR by headcount
rule hr-sales: 40% of HR by turnover
```

A **key** lists pools and companies, each with a weight such as `60` or `22.5`, with no commas in it.
Several lines for one key add members.

**A point is always a decimal point,** so don't put one between thousands. `key k: UK 1.200, FR 800`
gives UK a weight of 1.2, and so charges it 0.15% and not 60%, with no warning. `--splits` shows each
weight as it was read.

A rule may say `by KEY` in place of `to NAME`, and then `except` and `plus` if it needs them, in that
order. Its share is split exactly among the key's members, in proportion to their weights, and its
markup applies to each part. It leaves out its own pool, the members after `except`, and those of
weight 0. A pool can blend keys, as in 60% by turnover and 40% by headcount.

**Check any warning of an unused key,** since it may be a slip: `key Headcount: DE 10` starts a second
key, and adds nobody to `headcount`. A slip that spells another key in use isn't caught.

`--splits` shows how each rule by key is split, before the usual report. The shares are of the pool,
before any markup. `tmp/main --splits examples/keys.rules` begins with this:

```
rule it: 80% of IT by headcount except France, HR plus 5%
  charged to  weight      share  exact share
  UK Sales        60  ~71.1111%  32/45
  Spain          7.5   ~8.8889%  4/45
  (total)       67.5   80.0000%  4/5
```

## Exporting for the ledger

`tmp/main --csv examples/group.rules > shares.csv` saves this, in place of the report:

```
cost,company,percent
IT,UK Sales,81.63
IT,France,18.37
HR,UK Sales,8.16
HR,France,91.84
```

Each accepted cost has a row for each company in its table, in the report's order. A rejected cost
has none, so check the exit code, which is the report's. The errors, the warnings and the report's
last line go to standard error. A name is in quotes only if it has a comma. `--csv` can't be used
with `--splits`.

The percent is the company's final share, leaving markups aside, rounded to two decimal places, with a
half rounded up. **Each cost's percents total exactly 100.00,** so that the ledger spreads all of it,
and no more. Where the nearest figures wouldn't, as few as possible are rounded the other way,
beginning with those nearest to halfway. Among equals the earlier row gets more, so three thirds are
33.34, 33.33 and 33.33. No percent is as much as 0.01 from the exact one.

## What's proved

The proofs begin once the file has been read, and they cover the runs that finish. `stet prove`
checks them.

These are proved of the verdicts and figures (see `allocate` in src/allocation.stet, and `Rule` in
src/plan.stet):

- An accepted cost lands only at companies, each listed once. Leaving markups aside, its shares add
  up to exactly one.
- Its shares are exactly what the rules give, with markups and without, whatever is wrong with other
  pools. They're the only solution of the accepted pools' simultaneous equations.
- A rule by key is split among its recipients in proportion to their weights, with its markup on
  each part. If it has any recipients, the parts add up to exactly its share.
- A cost is rejected if it can reach a leak or a double charge, even if the two cancel out. That
  includes a rule by key above 0% with nobody to charge.
- A cost is rejected if it can reach a circle with no exit, or one whose charges never settle.
- A cost is accepted if each pool that it can reach has no leak or double charge, and those pools'
  charges settle.

"Settle" has a standard meaning here. Charges settle if each pool can be given a positive score, so
that every round of charges, with its markups, lowers the money in the pools times their scores. They
never settle if there are scores for which no round lowers it.

These are proved of the report (see src/checker.stet, src/report.stet, and `check_file` in
src/main.stet):

- It gives each cost the verdict above, and its count of accepted costs is right.
- An accepted cost's table has a row for each company that bears a share, and then the totals. Each
  row is made from the right name and exact figures.
- A check exits with 0 only if every cost is accepted, and with 1 only if one isn't. Either way, it
  has printed the whole report, or with `--csv`, the whole export.
- The whole file is read. If no mistake is found in it, the check exits with 0 or 1, unless the
  output can't be written.

These are proved of the export (see src/ledger.stet and src/percents.stet):

- After the header, it has a row for each company that bears a share of each accepted cost, in the
  report's order, and nothing else.
- Each cost's percents total exactly 100.00. Each has two decimal places, and is less than 0.01 from
  the exact share, leaving markups aside.
- They're the nearest figures, with a half rounded up, whenever those total 100.00.

Three smaller steps are proved too:

- Looking up names doesn't change the number of rules.
- The division behind the report's percentages rounds correctly.
- Of the keys that were read, the warnings that are found name each one that no rule uses once, and
  no other.

## What's checked on every run

It isn't proved that every run finishes. These are checked on every run, with `--csv` or without, and
would stop it:

- Reducing a fraction leaves no remainder.
- The graph library's circles really are circles, and come after those that they charge.
- The rejected costs are exactly those that can reach a reported error.
- What's billed for a cost covers that cost and the markups on it.

## What's only tested

All the rest is only tested, by `stet test --scripts`:

- **Reading the file** is only tested: its names, its numbers, and who each rule by key charges.
- **The errors and warnings** are only tested, apart from finding the unused keys. That covers which
  are found, which rules they name, their order, their wording and their printing. It also covers
  which error each rejected cost is blamed on, and that at least as much comes back round a runaway
  circle as its message says.
- **The report's layout** is only tested: the tables' digits and columns, and that only the companies
  listed are billed anything. So are the "markups add" line, and all that `--splits` shows.
- **In the export,** which figures move when the nearest don't total 100.00 is only tested. So are how
  the names are written, and what goes to standard error.
- **The meaning of "settle"** above is only tested against what happens when charges go round and
  round.
- **Speed** is only tested. Tiers of many shapes are checked for how much work they take, and scripts
  run large groups against limits on time. slow/blend.sh has the largest, and is run by hand.

Most of that is compared with a separate model, in src/model.tests, and so are the verdicts and
figures. The model uses determinants, on thousands of generated plans of up to six pools and four
companies, or four pools if they have keys. Generated files are also read in shuffled orders and
different layouts.

Short names are tried with and without their quotes, to check that forgetting them never changes what
a file means, unless the name has a comma, or a `#` that stands by itself. Examples check other
malformed files, and the wording of the report.

## Size

There are no limits, but exact fractions grow long in large circles. These times are from a machine
with four cores. On one core, the blended groups take about twice as long.

| Group | Seconds |
|-|-|
| 1,000 pools that charge 200 companies and a circle of 20 | 1.5 |
| 100 pools that all charge each other and 100 companies | 1.5 |
| 140 of each | 6 |
| 592 pools in tiers, whose cost centres charge back to 8 service pools, in any order of lines | 0.2 |
| 1,120 pools in tiers, with 10 service pools | 0.5 |
| 60 pools that charge each other and 300 companies by a blend of three keys, with markups | 3.5 |
| The same with 1,000 companies | 7.5 |
| The same with 100 pools and 100 companies | 20 |

What's still slow is a large circle in which every pool charges every other by long weights, such as
8019003.47. Its time grows with about the fourth power of the number of pools, and each key in a blend
makes the fractions longer. With 60 pools and three keys they have about 1,700 digits, so the report
for 1,000 companies is 225 MB, and needs 800 MB of memory.

A rule by key takes about as long as its parts would if they were written out one by one. A key of
100,000 companies takes under a second. `--csv` takes about as long as the report, or up to
about 40% less for the blended groups.

Even with short fractions, time grows with the square of a circle's size, and of the number of pools
that one pool charges. A ring of 50,000 takes about 10 seconds, and one pool that charges 16,000 takes
about 9. The warnings can grow that way too: if 1,000 pools each add a markup to a hub that charges
them all, the report is 50 MB.
