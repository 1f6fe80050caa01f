// Decides all that there is to say of a plan: each cost's verdict, the errors and the warnings.
// report.stet and ledger.stet put that into words, and decide nothing.
import ./allocation { Landing }
import ./markups { Markup }
import ./plan { Plan }
import ./problems { Problem }
import ./warnings { Warning }

// `cause` is the position, in the outcome's errors, of the one that the cost is blamed on.
pub type Verdict = accepted(Landing, Markup) | rejected(cause: Int)

// `verdicts` has an item for each pool.
pub data Outcome { verdicts: List<Verdict>, errors: List<Problem>, warnings: List<Warning> }

pub fn Outcome.accepted_count(self) -> Int {
  @verdicts.count(verdict => verdict is :accepted(_, _))
}

pub fn Outcome.accepts_all(self) -> Bool {
  claim result == every verdict in @verdicts { verdict is :accepted(_, _) }

  @accepted_count() == @verdicts.size
}

pub fn check(plan: Plan) -> Outcome {
  spec costs = allocation.allocate(plan).costs

  // Each pool gets the verdict and the figures that `allocate` gives it.
  claim result.verdicts.size == plan.pools.size
  claim every number, verdict in result.verdicts { is_verdict_on(verdict, costs[number]) }
  claim all_add_up(result.verdicts)

  allocated = allocation.allocate(plan)
  added = markups.split(plan, allocated.costs)
  errors = problems.find(plan, allocated.runaways)
  causes = problems.causes(plan, errors)

  var verdicts = List<Verdict>()
  for number, cost in take allocated.costs {
    verdicts.push(verdict_on(cost, added[number], causes[number]))
  }

  Outcome { verdicts, errors, warnings: warnings.find(plan) }
}

// The solver and the search for problems reach their verdicts separately, and have to agree.
fn verdict_on(take cost: Landing?, markup: Markup?, cause: Int?) -> Verdict {
  claim is_verdict_on(result, old cost)

  match take (cost, cause) {
    (some(landing), none) =>
      :accepted(landing, markup else panic("an accepted cost has its markups"))
    (none, some(at)) => :rejected(at)
    else => panic("a cost is rejected exactly when it can reach a problem")
  }
}

pub spec fn is_verdict_on(verdict: Verdict, cost: Landing?) -> Bool {
  match verdict {
    :accepted(landing, _) => cost is some(allocated) and identical(landing, allocated)
    :rejected(_) => cost is none
  }
}

// Leaving markups aside, each accepted cost's shares add up to exactly one.
pub spec fn all_add_up(verdicts: [Verdict]) -> Bool {
  every verdict in verdicts {
    if verdict is :accepted(landing, _) { landing.at_cost.adds_up() }
  }
}
