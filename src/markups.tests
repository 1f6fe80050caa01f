import ./model { Model }
import ./parser
import ./samples { plan_with }

fn markups_of(plan: Plan) -> List<Markup?> { split(plan, allocation.allocate(plan).costs) }

test "10% on top of 10% is 20% on the cost, and 1% on the markup" {
  markups =
    markups_of(plan_with(["100% of A to B plus 10%", "100% of B to X plus 10%", "1% of C to X"]))
  expect markups == [
    Markup { on_cost: Fraction.of(20, 100), on_markups: Fraction.of(1, 100) },
    Markup { on_cost: Fraction.of(10, 100), on_markups: Fraction.of(0) },
    none,
    Markup { on_cost: Fraction.of(0), on_markups: Fraction.of(0) },
  ]
}

test "the markup on cost matches the model's" (seed: u64) {
  group = Model(seed, has_keys: each(false, true))
  for pool, markup in markups_of(parser.parse(group.source())) {
    expect (markup is not none) == group.accepts(pool)
    found = markup else continue
    (above, below) = group.markup_on_cost(pool)
    expect found.on_cost == Fraction.of(u64(above), u64(below))
    expect found.on_markups.is_zero() == not group.passes_two_markups(pool)
  }
}
