# Notes

## Open questions
- **Should a markup on a markup be rejected?** The spec asks for them to be located, and rejects only
  a circle whose charges don't settle. Any markup inside a circle lands on top of itself, so here it's
  a warning, and the cost is still accepted.
- **Are two rules from one pool to the same recipient a double charge?** They may be two services
  with different markups. Here it's a warning while the pool's shares still total 100%.
- **What is a markup a percentage of?** Here it's of all that the rule charges, including what
  other pools charged to its pool, with their markups.
- **What is "each cost"?** Here every pool is taken to have costs of its own, so every pool is
  traced, even one that's only meant to pass charges on.
- **Is a comment at the end of a rule worth its risk?** Here `Shop#2` and `Shop #2` are refused without
  quotes, but `to Shop # 2 plus 5%` still reads as `to Shop` and a comment. Allowing comments only on
  lines of their own would close that.
- **Should names that look alike be refused?** Here `UK` and `"UK "` can both be declared, and so can
  two encodings of `Zürich`. They get rows that look the same, and charging both gives no warning of a
  double charge. A company can also be named `(total)`.
- **Should the report put quotes around names?** Here it doesn't, so in a circle's list of members,
  the pool `"Services, UK"` looks like two. The rules beneath that list give their lines.
- **Should a long warning be cut short?** Here each pool's warning lists the last markup on every route
  into it, so many pools around one hub repeat the same long list.

## Rules that must always hold
1. Leaving markups aside, the final shares of every accepted cost add up to exactly one.
2. Each figure is what the rules give, exactly, however often a cost goes round a circle.
3. A cost that can reach a leak or a double charge is never accepted, even if the two cancel out.
4. A cost that can reach a circle with no exit, or one whose markups keep its charges from
   settling, is never accepted, and the circle's rules are named.
5. A cost that can reach none of those is always accepted, whatever is wrong elsewhere.
6. Every markup that's applied on top of a markup is pointed out.

## Other rules
- A rule for 0% is allowed and carries nothing: it's no exit from a circle, and no member of one.
- A negative share or markup is refused, and so is a bare number such as `20`, or a decimal comma.
- Names are compared exactly, including case. A pool and a company can't share one, nor can two rules.
- A name that isn't declared, or a rule that charges out of a company, is a mistake in the file, and
  gives no verdict. So is a file with no pools, or a name that's blank or has a control character.
- A line ends with LF or CR LF. Any other line break (a lone CR, VT, FF, U+0085, U+2028 or U+2029)
  with text on both sides is a mistake, even in a comment, since editors disagree on what it shows.
- Malformed lines are all reported together. Undeclared names are reported once there are none.
- A pool with no rules leaks 100%. A pool may charge itself, which is a circle of one.
- A circle is all the pools that can reach each other, and its members are all the rules between
  them, even if a smaller loop inside it is what runs away.
- A circle with no exit isn't also called a runaway. One that runs away because of a double charge
  is reported as both.
- A rejected cost names one error: the first that's reported for its own pool or for the circle that
  it's in, or else the first in the file that it reaches.
- A warning of a markup on a markup names the last markup on each route into the pool.
- Warnings don't change the exit code.
- Percentages in the tables have four decimal places, and a half rounds up. A pool's total in an
  error is never rounded.
- A runaway circle's "at least N%" is a part of what enters the pool that it names, and is rounded
  down. More may come back by routes that it leaves out.
