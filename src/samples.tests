// Rules and plans that several files of tests use.
import ./equation { Basis, Equation }
import ./parser
import ./plan { Account, Plan }

pub const group_rules: Str = embed "../examples/group.rules"
pub const keys_rules: Str = embed "../examples/keys.rules"
pub const faults_rules: Str = embed "../examples/faults.rules"

// The companies of `plan_with`.
pub const company_x: Account = 4
pub const company_y: Account = 5

// A plan with the pools A, B, C and D, which are accounts 0 to 3, and the companies X and Y. The
// rules are named r1, r2 and so on, after their lines. A pool that's given no rules charges
// everything to Y.
pub fn plan_with(rules: [Str], keys: Str = "") -> Plan {
  var text = ""
  for index, rule in rules { text.add("rule r{index + 1}: {rule}\n") }
  for pool in ["A", "B", "C", "D"] {
    if not text.contains(" of {pool} ") { text.add("rule rest-{pool}: 100% of {pool} to Y\n") }
  }

  parser.parse("{text}pool A, B, C, D\ncompany X, Y\n{keys}")
}

pub fn equation_of(plan: Plan, pool: Account, basis: Basis) -> Equation {
  Equation.of(pool, plan.pools[pool].list_charges(), basis)
}
