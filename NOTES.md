# Notes

## Open questions
- **Should a markup on a markup be rejected?** The spec asks for them to be located, and rejects only
  a circle whose charges don't settle. Any markup inside a circle lands on top of itself, so here it's
  a warning, and the cost is still accepted.
- **Are two rules from one pool to the same recipient a double charge?** They may be two services
  with different markups. Here it's a warning while the pool's shares still total 100%.
- **What is a markup a percentage of?** Here it's of all that the rule charges, including what
  other pools charged to its pool, with their markups.
- **What is "each cost"?** Here every pool is taken to have costs of its own, so every pool is
  traced, even one that's only meant to pass charges on.

## Rules that must always hold
1. Leaving markups aside, the final shares of every accepted cost add up to exactly one.
2. Each figure is what the rules give, exactly, however often a cost goes round a circle.
3. A cost that can reach a leak or a double charge is never accepted, even if the two cancel out.
4. A cost that can reach a circle with no exit, or one whose markups keep its charges from
   settling, is never accepted, and the circle's rules are named.
5. A cost that can reach none of those is always accepted, whatever is wrong elsewhere.
6. Every markup that's applied on top of a markup is pointed out.
