# Notes

## Open questions
None.

## Rules that must always hold
1. Leaving markups aside, the final shares of every accepted cost add up to exactly one. In the
   export, they add up to exactly 100.00.
2. Each figure is what the rules give, exactly, however often a cost goes round a circle.
3. A cost that can reach a leak or a double charge is never accepted, even if the two cancel out.
   A rule by key above 0% with nobody to charge is a leak, whatever its pool's other rules total.
4. A cost that can reach a circle with no exit, or one whose markups keep its charges from
   settling, is never accepted, and the circle's rules are named.
5. A cost that can reach none of those is always accepted, whatever is wrong elsewhere.
6. Every markup that's applied on top of a markup is pointed out. So is every key that no rule uses,
   once, and no other key is.
7. A rule by key charges out exactly its share, however the weights divide, or else no cost that can
   reach it is accepted.
8. Where every rule has a recipient, verdicts and figures are those of the same rules written out one
   by one in exact fractions, and come about as quickly.
9. Keys don't change the report of a file that has none. No word is reserved, so `key`, `by` and
   `except` can be names.
10. The export has rows for just the costs that the report accepts, and the exit code is the report's.
11. No exported percent is as much as 0.01 away from the company's exact percentage.

## Other rules
- Every pool is taken to have costs of its own, so every pool is traced, even one that's only meant
  to pass charges on.
- A markup is a percentage of all that its rule charges, including what other pools charged to its
  pool, with their markups.
- A markup on a markup is a warning, and the cost is still accepted.
- Two rules from one pool to the same recipient are a warning, and no error while the pool's shares
  total 100%. There's no warning if all of the rules that charge that recipient are by different keys.
- A comment may end any line, so `to Shop # 2 plus 5%` reads as `to Shop` and a comment.
- Names that look alike are different names, such as `UK` and `"UK "`, or two encodings of `Zürich`.
  Charging both gives no warning. A company can be named `(total)`.
- The report puts no quotes around names, even one that has a comma.
- A warning is never cut short, however long its list of rules.
- A rule for 0% is allowed and carries nothing: it's no exit from a circle, and no member of one.
- A negative share or markup is refused, and so is a bare number such as `20`, or a decimal comma.
- Names are compared exactly, including case. A pool and a company can't share one, nor can two rules.
- A name that isn't declared, or a rule that charges out of a company, is a mistake in the file, and
  gives no verdict. So is a file with no pools, or a name that's blank or has a control character.
- A line ends with LF or CR LF. Any other line break (a lone CR, VT, FF, U+0085, U+2028 or U+2029)
  with text on both sides is a mistake, even in a comment, since editors disagree on what it shows.
- Malformed lines are all reported together. Undeclared names are reported once there are none.
- A pool with no rules leaks 100%. A pool may charge itself, which is a circle of one.
- A circle is all the pools that can reach each other, and its members are all the rules between
  them, even if a smaller loop inside it is what runs away.
- A circle with no exit isn't also called a runaway. One that runs away because of a double charge
  is reported as both.
- A rejected cost names one error: the first that's reported for its own pool or for the circle that
  it's in, or else the first in the file that it reaches.
- A warning of a markup on a markup names the last markup on each route into the pool.
- Warnings don't change the exit code.
- Percentages in the tables have four decimal places, and a half rounds up. A pool's total in an
  error is never rounded.
- A runaway circle's "at least N%" is a part of what enters the pool that it names, and is rounded
  down. More may come back by routes that it leaves out. Which pool it names can depend on the order
  in which the pools are declared.

### Keys
- A weight is digits, perhaps with a decimal point between them. `-1`, `5%`, `1/3` and `1,200` are
  mistakes, and so is a missing weight, or a key line with no members.
- Several lines for one key add members, in file order. A key may share its name with anything else.
  Its members have to be declared even if it's unused, and each one that isn't is reported.
- An unused key is warned of at its first line, unless the file can't be read. Any rule that names it
  after `by` uses it, even one for 0%, one with nobody to charge, or one whose cost is rejected.
- A name that's repeated in one key or one `except` is a mistake at the repeat, and is reported with
  the malformed lines. An undeclared key, or an excepted name that isn't in the key, is reported with
  the undeclared names.
- A rule's recipients are its key's members, but for its own pool, those after `except` and those of
  weight 0. Those left out are no exit from a circle, and no link in one.
- A rule with nobody to charge still counts in its pool's total. It's no exit from a circle, and its
  markup falls on nothing, so it's in no warning. At 0% it's no error.
- On one line, a wrong total is reported first, then a rule with nobody to charge, then a circle.
- Errors and warnings show a rule by key once in each list, with its whole share and its `except`
  names in written order. It's a circle's rule if it charges a member, and it's beneath a markup if
  any of its parts is.
- Recipients that are charged more than once by the same list of rules share one warning: pools
  first and then companies, as declared. Warnings on one line go by their first recipient in that
  order, with a markup warning last.
- `--splits` shows each rule by key in file order, even one for 0%, or one whose cost is rejected.
  Rows are in the key's order, and a rule with no recipients has no table. The exit code is unaffected.
- A comma in a key always ends a member, so `UK 1,200 5` gives UK 1, and gives 5 to an account that's
  named `200`. If there's no such account, or no weight after it, that's a mistake.

### The export
- A cost's percents are rounded to the nearest 0.01, with a half rounded up, if they then total
  100.00. Otherwise as few as possible are rounded the other way: those that were nearest to halfway.
  Among equals, the earlier row gets the higher figure. No message says that this was done.
- A company in a cost's table has a row even if its percent is `0.00`, or its name is `(total)`.
- Names are exported as declared, even one that begins with `=`, since the ledger matches them exactly.
- The errors, warnings and last line are printed after the rows. The lines that say which error
  rejected a cost, and what its markups add, aren't printed at all.
- If the rows can't be written, that's all that's reported, and the exit code is 3. If standard error
  can't be written, the exit code is unaffected.
- `--csv` with `--splits` is refused before the file is read.
