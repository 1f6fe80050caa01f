// What --csv prints.
import server/scenarios { CommandResult }
import ../samples { group_rules }
import ./runs { expect_export, expect_run }

test "--csv exports the shares without markups, and warns on standard error" with scenarios {
  rows = ["IT,UK Sales,81.63", "IT,France,18.37", "HR,UK Sales,8.16", "HR,France,91.84"]
  expect_export(group_rules, 0, rows, "markup on markup")
}

test "the rows are in the report's order, and only for companies in its tables" with scenarios {
  rules = """
    company Holdco, France, Spain, Italy
    pool Legal, Rent
    key turnover: Spain 1, France 2, Italy 0
    rule rent: 100% of Rent to Spain
    rule legal-sh: 7.5% of Legal to Holdco
    rule legal: 92.5% of Legal by turnover plus 8%
    """
  rows = ["Legal,Holdco,7.50", "Legal,France,61.67", "Legal,Spain,30.83", "Rent,Spain,100.00"]
  expect_export(rules, 0, rows, "2 of 2 costs accepted, 0 errors, 0 warnings\n")
}

test "only names with a comma are exported in quotes" with scenarios {
  rules = """
    company "Acme, Inc.", "Shop #2", Zürich
    pool "Rent, rates"
    rule a: 1/4 of "Rent, rates" to Zürich
    rule b: 1/8 of "Rent, rates" to "Shop #2"
    rule c: 5/8 of "Rent, rates" to "Acme, Inc."
    """
  rows = [
    `"Rent, rates","Acme, Inc.",62.50`,
    `"Rent, rates",Shop #2,12.50`,
    `"Rent, rates",Zürich,25.00`,
  ]
  expect_export(rules, 0, rows, "accepted")
}

test "an exported half rounds up, and a tiny share keeps its row" with scenarios {
  rules = """
    company UK, France, Spain, Malta
    pool IT
    rule uk: 10.005% of IT to UK
    rule fr: 44.9925% of IT to France
    rule es: 45.0015% of IT to Spain
    rule mt: 0.001% of IT to Malta
    """
  rows = ["IT,UK,10.01", "IT,France,44.99", "IT,Spain,45.00", "IT,Malta,0.00"]
  expect_export(rules, 0, rows, "accepted")
}

test "three thirds are exported as 100.00 in all" with scenarios {
  rules =
    "company UK, France, Spain\npool IT\nkey k: Spain 1, France 1, UK 1\nrule it: 100% of IT by k"
  expect_export(rules, 0, ["IT,UK,33.34", "IT,France,33.33", "IT,Spain,33.33"], "accepted")
}

test "among equal shares, the companies declared first get more" with scenarios {
  rules = """
    company A, B, C, D, E, F
    pool IT, HR
    key three: C 1, B 1, A 1
    key six: A 1, B 1, C 1, D 1, E 1, F 1
    rule it: 100% of IT by three
    rule hr: 100% of HR by six
    """
  rows = [
    "IT,A,33.34", "IT,B,33.33", "IT,C,33.33", "HR,A,16.67", "HR,B,16.67", "HR,C,16.67",
    "HR,D,16.67", "HR,E,16.66", "HR,F,16.66",
  ]
  expect_export(rules, 0, rows, "2 of 2 costs accepted")
}

test "a rejected cost has no rows" with scenarios {
  rules = """
    company UK, France
    pool IT, HR, Legal
    rule it-hr: 50% of IT to HR
    rule it-uk: 50% of IT to UK
    rule hr-fr: 90% of HR to France
    rule legal-uk: 1/3 of Legal to UK
    rule legal-fr: 2/3 of Legal to France
    """
  expect_export(rules, 1, ["Legal,UK,33.33", "Legal,France,66.67"], "leak")
}

test "the header is printed even if no row follows" with scenarios {
  rules = "company UK\npool IT, HR\nrule it-hr: 100% of IT to HR\nrule hr-it: 100% of HR to IT\n"
  expect_export(rules, 1, [], "circle with no exit")
}

test "nothing is exported from a file that can't be read" with scenarios {
  (file, stderr) = each(
    ("group.rules", "group.rules:3: error: no pool or company is named \"Narnia\"\n"),
    ("x", "recharge: \"x\": no such file or folder\n"),
  )
  rules = "company UK\npool IT\nrule it: 100% of IT to Narnia\n"
  expect_run("--csv {file}", rules, CommandResult { exit_code: 2, stderr })
}

test "--csv is refused together with --splits" with scenarios {
  arguments = each("--csv --splits group.rules", "--splits group.rules --csv", "--csv --splits x")
  stderr = "recharge: --csv and --splits can't be used together (see --help)\n"
  rules = "company UK\npool IT\nrule it: 100% of IT to UK\n"
  expect_run(arguments, rules, CommandResult { exit_code: 2, stderr })
}

test "pools that blend three keys of real weights are exported" with scenarios {
  rules = """
    pool A1
    key turnover: A1 8019003.47
    key assets: A1 6015587
    key headcount: A1 42.1
    rule t1: 40% of A1 by turnover plus 5%
    rule a1: 30% of A1 by assets plus 5%
    rule h1: 30% of A1 by headcount plus 5%
    pool A2
    key turnover: A2 31776012.84
    key assets: A2 23762348
    key headcount: A2 153.2
    rule t2: 40% of A2 by turnover plus 5%
    rule a2: 30% of A2 by assets plus 5%
    rule h2: 30% of A2 by headcount plus 5%
    company A3
    key turnover: A3 71371027.31
    key assets: A3 53340283
    key headcount: A3 338.3
    company A4
    key turnover: A4 126804048.68
    key assets: A4 94749392
    key headcount: A4 597.4
    """
  rows = ["A1,A3,36.06", "A1,A4,63.94", "A2,A3,36.06", "A2,A4,63.94"]
  expect_export(rules, 0, rows, "2 of 2 costs accepted")
}
