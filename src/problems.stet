// Locates what gets a cost rejected: leaks, double charges, and circles that trap or inflate money.
import graph
import ./elimination { Runaway }
import ./fraction { Fraction }
import ./plan { Account, Plan, Rule }

// Pools that can all reach each other, and the rules that charge between them, in the file's order.
pub data Circle { pools: List<Account>, rules: List<Rule> }

pub type Fault =
  | leak(total: Fraction)
  | double_charge(total: Fraction)
  | nobody_to_charge(Rule)
  | no_exit(Circle)
  | runaway(Circle, Runaway)

// For a circle, `pool` is its first member.
pub data Problem { pool: Account, line: Int, fault: Fault }

// Returns every problem, in the order of their lines. On one line, a wrong total comes first.
pub fn find(plan: Plan, runaways: [Runaway]) -> List<Problem> {
  var problems = List<Problem>()
  for number, pool in plan.pools {
    if imbalance(pool.rules) is some(fault) {
      line = pool.rules.first()?.line else pool.line
      problems.push(Problem { pool: number, line, fault })
    }

    for rule in pool.rules {
      if rule.is_stranded() {
        problems.push(Problem { pool: number, line: rule.line, fault: :nobody_to_charge(rule) })
      }
    }
  }

  runaway_at = Map.of(runaways, runaway => (runaway.pool, runaway))
  for circle in circles(plan) {
    if circle_fault(plan, circle, runaway_at) is some(fault) {
      problems.push(Problem { pool: circle.pools[0], line: circle.rules[0].line, fault })
    }
  }

  problems.sorted_by(problem => problem.line)
}

// For each pool, the position of a problem that its cost can reach: its own, or else the first.
pub fn causes(plan: Plan, problems: [Problem]) -> List<Int?> {
  // allow(slow-guard): it's one pass over the problems in each run, as the loop below is.
  var reached = charges_between_pools(plan).first_goal(problems.map(problem => problem.pool))
  for at, problem in reverse problems {
    match problem.fault {
      :leak(_) | :double_charge(_) | :nobody_to_charge(_) => reached[problem.pool] = at
      :no_exit(circle) | :runaway(circle, _) => for pool in circle.pools { reached[pool] = at }
    }
  }

  reached
}

fn imbalance(rules: [Rule]) -> Fault? {
  var total = Fraction.of(0)
  for rule in rules { total = total.add(rule.share) }
  excess = total.checked_sub(Fraction.of(1)) else return :leak(total)
  if excess.is_zero() { none } else { :double_charge(total) }
}

// A circle with no exit doesn't settle either, but its markups aren't what's wrong with it.
fn circle_fault(plan: Plan, circle: Circle, runaway_at: Map<Account, Runaway>) -> Fault? {
  members = Set.of(circle.pools)
  is_closed = circle.pools.all(
    pool => plan.pools[pool].rules.all(rule => rule.charged().all(to => members.has(to)))
  )
  if is_closed { return :no_exit(circle) }
  pool = try circle.pools.first_where(pool => runaway_at.has(pool))
  :runaway(circle, runaway_at[pool])
}

// Returns every circle, sound or not, in the order of their first rules.
fn circles(plan: Plan) -> List<Circle> {
  components = charges_between_pools(plan).strongly_connected_components()
  var found = List<Circle>()
  for label, members in components.to_lists() {
    rules = members.flat_map(pool => plan.pools[pool].rules.filter(rule => {
      rule.charged().any(to => plan.is_pool(to) and components.labels[to] == label)
    }))

    if rules.is_empty() { continue }
    found.push(Circle {
      pools: members.sorted().map(pool => Account(pool)),
      rules: rules.sorted_by(rule => rule.line),
    })
  }

  found.sorted_by(circle => circle.rules[0].line)
}

fn charges_between_pools(plan: Plan) -> graph.Graph {
  graph.Graph.of(
    plan.pools,
    (edges, pool) => for rule in pool.rules {
      for to in rule.charged() {
        if plan.is_pool(to) { edges.add(to) }
      }
    },
  )
}
