# Notes

## Open questions
None.

## Rules that must always hold
1. Leaving markups aside, the final shares of every accepted cost add up to exactly one.
2. Each figure is what the rules give, exactly, however often a cost goes round a circle.
3. A rule by key that has recipients charges out exactly its share, however the weights divide. The
   verdicts and figures are those of its parts written out one by one, and come about as quickly.
4. A cost that can reach a leak or a double charge is never accepted, even if the two cancel out.
   A rule by key above 0% with nobody to charge is a leak, whatever its pool's other rules total.
5. A cost that can reach a circle with no exit, or one whose markups keep its charges from
   settling, is never accepted, and the circle's rules are named.
6. A cost that can reach none of those is always accepted, whatever is wrong elsewhere.
7. Every markup that's applied on top of a markup is pointed out. So is every key that no rule uses,
   once, and no other key is.
8. The export has rows for just the costs that the report accepts, and its exit code is the report's.
   Each cost's percents add up to exactly 100.00, and none is as much as 0.01 from the exact one.
9. No word is reserved, so `key`, `by` and `except` can be names.

## Other rules
These are the ones that neither SPEC.md nor README.md gives.

### Names
- Names are compared exactly, so `UK`, `uk` and `"UK "` are three names, and two encodings of
  `Zürich` are two. Charging names that look alike gives no warning.
- A pool and a company can't share a name, nor can two rules. A key may share its name with anything.
- A name can't be blank, or have a control character. A company can be named `(total)`.
- The report puts no quotes around a name, even one that has a comma. The export gives each as it was
  declared, even one that begins with `=`, since the ledger matches them exactly.

### Mistakes in the file
- A file with a mistake gets no verdict and no warning.
- Malformed lines are all reported together. They include a name that's repeated in one key or one
  `except`, which is reported at the repeat, and a key line with no members.
- Once no line is malformed, these are reported together: a pool, a company or a key that isn't
  declared, an excepted name that isn't in the key, and a rule that charges out of a company. Each
  undeclared member of a key is reported, even if the key is unused.
- A file with no pools is a mistake.
- A negative share or markup is refused, and so is a bare number such as `20`, or a decimal comma.
- A weight is digits, perhaps with a decimal point between them, and can't be left out. So `-1`, `5%`
  and `1/3` are mistakes.
- A comma in a key always ends a member, so `UK 1,200 5` gives UK 1, and gives 5 to an account that's
  named `200`. If there's no such account, or no weight after it, that's a mistake.
- A line ends with LF or CR LF, and the file may begin with a byte-order mark. Any other line break
  (a lone CR, VT, FF, U+0085, U+2028 or U+2029) with text on both sides is a mistake, even in a
  comment, since editors disagree on what it shows.

### Pools, charges and circles
- Every pool is taken to have costs of its own, so every pool is traced, even one that's only meant
  to pass charges on. A pool with no rules leaks 100%.
- A markup is a percentage of all that its rule charges, including what other pools charged to its
  pool, with their markups.
- A rule for 0% is allowed, even if it has nobody to charge. Above 0%, a rule with nobody to charge
  still counts in its pool's total.
- Nothing is carried by a rule for 0%, by a rule with nobody to charge, or to a member that a rule by
  key leaves out. So none of those is a link in a circle, an exit from one, or part of a warning.
- A circle is all the pools that can reach each other, even if a smaller loop inside it is what runs
  away. Its rules are all those that charge from one member to another. A pool may charge itself,
  which is a circle of one.

### Errors and warnings
- A circle with no exit isn't also called a runaway. One that runs away because of a double charge
  is reported as both.
- A rejected cost names one error: the first that's reported for its own pool or for the circle that
  it's in, or else the first in the file that it reaches.
- On one line, a wrong total is reported first, then a rule with nobody to charge, then a circle.
- A pool's total in an error is never rounded.
- A runaway circle's "at least N%" is a part of what enters the pool that it names, and is rounded
  down. More may come back by routes that it leaves out. Which pool it names can depend on the order
  in which the pools are declared.
- A warning of a markup on a markup names the last markup on each route into the pool. A rule by key
  is beneath a markup if any of its parts is.
- Recipients that are charged more than once by the same list of rules share one warning: pools
  first and then companies, as declared. Warnings on one line go by their first recipient in that
  order, with a markup warning last.
- An unused key is warned of at its first line. Any rule that names a key after `by` uses it, even
  one for 0%, one with nobody to charge, or one whose cost is rejected.
- A list of rules is never cut short. It shows a rule by key once, with its whole share and its
  `except` names in written order.

### Tables and the export
- Percentages in the tables have four decimal places, and a half rounds up.
- `--splits` shows each rule by key in file order, even one for 0%, or one whose cost is rejected.
  Its rows are in the order of the key's lines, and a rule with no recipients has no table. The exit
  code is unaffected.
- A company in a cost's table is exported even if its percent is `0.00`, or its name is `(total)`.
- No message says that an exported percent was rounded the other way.
- With `--csv`, the errors, warnings and last line are printed after the rows. The lines that say
  which error rejected a cost, and what its markups add, aren't printed at all.
- If the rows can't be written, that's all that's reported, and the exit code is 3. If standard error
  can't be written, the exit code is unaffected.
- `--csv` with `--splits` is refused before the file is read.
