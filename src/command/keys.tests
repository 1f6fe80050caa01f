// Rules by key, in the report and in --splits.
import server/scenarios { CommandResult }
import ./runs { expect_run }

test "pools that are shared by one key charge each other" with scenarios {
  rules = """
    company "UK Sales", France
    pool IT, HR
    key headcount: "UK Sales" 60, France 30
    key headcount: IT 10, HR 10
    rule it: 100% of IT by headcount plus 5%
    rule hr: 100% of HR by headcount
    """
  printed = """
    IT: accepted
      lands at      share  with markups  exact share
      UK Sales  ~66.6667%     ~70.0354%  2/3
      France    ~33.3333%     ~35.0177%  1/3
      (total)   100.0000%    ~105.0531%  1
      markups add ~5.0505% on the cost, and ~0.0026% on other markups

    HR: accepted
      lands at      share  with markups  exact share
      UK Sales  ~66.6667%     ~67.0035%  2/3
      France    ~33.3333%     ~33.5018%  1/3
      (total)   100.0000%    ~100.5053%  1
      markups add ~0.5051% on the cost, and ~0.0003% on other markups

    group.rules:5: warning: markup on markup: IT adds a markup in
      line 5, rule it: 100% of IT by headcount plus 5%
      to charges that were already marked up in
      line 5, rule it: 100% of IT by headcount plus 5%

    2 of 2 costs accepted, 0 errors, 1 warning

    """
  expect_run("group.rules", rules, CommandResult { stdout: printed })
}

test "a circle by key charges a pool outside it, which adds a markup" with scenarios {
  rules = """
    company UK, France, Spain
    pool IT, HR, Legal
    key staff: IT 2, HR 2, Legal 1, UK 4, France 2, Spain 1
    rule it: 100% of IT by staff
    rule hr: 100% of HR by staff
    rule legal-uk: 50% of Legal to UK plus 10%
    rule legal-es: 50% of Legal to Spain
    """
  printed = """
    IT: accepted
      lands at      share  with markups  exact share
      UK         56.2500%      56.8750%  9/16
      France     25.0000%      25.0000%  1/4
      Spain      18.7500%      18.7500%  3/16
      (total)   100.0000%     100.6250%  1

    HR: accepted
      lands at      share  with markups  exact share
      UK         56.2500%      56.8750%  9/16
      France     25.0000%      25.0000%  1/4
      Spain      18.7500%      18.7500%  3/16
      (total)   100.0000%     100.6250%  1

    Legal: accepted
      lands at      share  with markups  exact share
      UK         50.0000%      55.0000%  1/2
      Spain      50.0000%      50.0000%  1/2
      (total)   100.0000%     105.0000%  1

    3 of 3 costs accepted, 0 errors, 0 warnings

    """
  expect_run("group.rules", rules, CommandResult { stdout: printed })
}

test "circles by key are rejected, with each rule shown once" with scenarios {
  rules = """
    company UK
    pool Treasury, Tax, Research, Patents
    key loans: Treasury 5, Tax 2, UK 0
    key licences: Research 19, Patents 19, UK 1
    rule treasury: 100% of Treasury by loans
    rule tax: 100% of Tax by loans
    rule research: 100% of Research by licences plus 8%
    rule patents: 100% of Patents by licences plus 8%
    """
  printed = """
    Treasury: rejected, because of the circle with no exit at line 5

    Tax: rejected, because of the circle with no exit at line 5

    Research: rejected, because of the runaway circle at line 7

    Patents: rejected, because of the runaway circle at line 7

    group.rules:5: error: circle with no exit: nothing that enters Treasury, Tax is ever charged to a company
      line 5, rule treasury: 100% of Treasury by loans
      line 6, rule tax: 100% of Tax by loans

    group.rules:7: error: runaway circle: charges never settle in Research, Patents, as at least 105.2676% of what enters Patents comes back to it
      line 7, rule research: 100% of Research by licences plus 8%
      line 8, rule patents: 100% of Patents by licences plus 8%

    group.rules:7: warning: markup on markup: Research adds a markup in
      line 7, rule research: 100% of Research by licences plus 8%
      to charges that were already marked up in
      line 8, rule patents: 100% of Patents by licences plus 8%

    group.rules:8: warning: markup on markup: Patents adds a markup in
      line 8, rule patents: 100% of Patents by licences plus 8%
      to charges that were already marked up in
      line 7, rule research: 100% of Research by licences plus 8%

    0 of 4 costs accepted, 2 errors, 2 warnings

    """
  expect_run("group.rules", rules, CommandResult { exit_code: 1, stdout: printed })
}

test "a mistake in a key or its use exits with 2, giving the line and the name" with scenarios {
  (lines, message) = each(
    (
      "key headcount: UK 60, France 30\nkey headcount: France 5\nrule it: 100% of IT by headcount",
      "4: error: \"France\" is already in the key \"headcount\", on line 3",
    ),
    (
      "key turnover: UK 1,200, France 800\nrule it: 100% of IT by turnover",
      "3: error: either the weight of \"UK\" has a comma in it, or \"200\" has no weight",
    ),
    (
      "key headcount: UK 60, France 30\nrule it: 100% of IT by headcount except Spain",
      "4: error: \"Spain\" isn't in the key \"headcount\", so it can't be excepted",
    ),
  )
  refusal = CommandResult { exit_code: 2, stderr: "group.rules:{message}\n" }
  expect_run("group.rules", "company UK, France, Spain\npool IT\n{lines}\n", refusal)
}

test "recipients that are charged twice by the same rules share a warning" with scenarios {
  rules = """
    company UK, France, Spain
    pool Legal, Tax
    key turnover: Spain 1, France 1, UK 1
    rule legal-fr: 10% of Legal to France
    rule legal: 90% of Legal by turnover
    rule tax: 100% of Tax by turnover
    rule tax-old: 25% of Tax by turnover except France
    """
  printed = """
    Legal: accepted
      lands at      share  with markups  exact share
      UK         30.0000%      30.0000%  3/10
      France     40.0000%      40.0000%  2/5
      Spain      30.0000%      30.0000%  3/10
      (total)   100.0000%     100.0000%  1

    Tax: rejected, because of the double charge at line 6

    group.rules:6: error: double charge: Tax charges out 125% of its costs, which is 25% too much
      line 6, rule tax: 100% of Tax by turnover
      line 7, rule tax-old: 25% of Tax by turnover except France

    group.rules:4: warning: possible double charge: Legal charges France more than once
      line 4, rule legal-fr: 10% of Legal to France
      line 5, rule legal: 90% of Legal by turnover

    group.rules:6: warning: possible double charge: Tax charges UK, Spain more than once
      line 6, rule tax: 100% of Tax by turnover
      line 7, rule tax-old: 25% of Tax by turnover except France

    1 of 2 costs accepted, 1 error, 2 warnings

    """
  expect_run("group.rules", rules, CommandResult { exit_code: 1, stdout: printed })
}

test "--splits shows each rule by key before the report" with scenarios {
  rules = """
    company UK, France, Spain, Dormant
    pool Marketing, Rent
    rule mk-sales: 60% of Marketing by turnover except Spain plus 5%
    rule mk-staff: 40% of Marketing by headcount plus 5%
    rule rent: 100% of Rent to UK
    key turnover: France 1500000, UK 3000000, Spain 900000, Dormant 0
    key headcount: UK 12.50, Marketing 4, France 7.5, Spain 10
    """
  printed = """
    rule mk-sales: 60% of Marketing by turnover except Spain plus 5%
      charged to   weight     share  exact share
      France      1500000  20.0000%  1/5
      UK          3000000  40.0000%  2/5
      (total)     4500000  60.0000%  3/5

    rule mk-staff: 40% of Marketing by headcount plus 5%
      charged to  weight      share  exact share
      UK            12.5  ~16.6667%  1/6
      France         7.5   10.0000%  1/10
      Spain           10  ~13.3333%  2/15
      (total)         30   40.0000%  2/5

    Marketing: accepted
      lands at      share  with markups  exact share
      UK        ~56.6667%      59.5000%  17/30
      France     30.0000%      31.5000%  3/10
      Spain     ~13.3333%      14.0000%  2/15
      (total)   100.0000%     105.0000%  1

    Rent: accepted
      lands at      share  with markups  exact share
      UK        100.0000%     100.0000%  1
      (total)   100.0000%     100.0000%  1

    2 of 2 costs accepted, 0 errors, 0 warnings

    """
  expect_run("--splits group.rules", rules, CommandResult { stdout: printed })
}

test "a rule with nobody to charge has no table, and is a leak" with scenarios {
  rules = """
    company UK, France
    pool Rent, Fleet, Office, Audit
    key cars: Fleet 3, UK 0, France 2
    rule fleet-uk: 100% of Fleet to UK
    rule fleet: 20% of Fleet by cars except France
    rule rent: 100% of Rent by cars except France
    rule office: 100% of Office by cars except Fleet, France
    rule audit: 100% of Audit by cars except Fleet
    """
  printed = """
    rule fleet: 20% of Fleet by cars except France

    rule rent: 100% of Rent by cars except France
      charged to  weight      share  exact share
      Fleet            3  100.0000%  1
      (total)          3  100.0000%  1

    rule office: 100% of Office by cars except Fleet, France

    rule audit: 100% of Audit by cars except Fleet
      charged to  weight      share  exact share
      France           2  100.0000%  1
      (total)          2  100.0000%  1

    Rent: rejected, because of the double charge at line 4

    Fleet: rejected, because of the double charge at line 4

    Office: rejected, because of the leak at line 7

    Audit: accepted
      lands at      share  with markups  exact share
      France    100.0000%     100.0000%  1
      (total)   100.0000%     100.0000%  1

    group.rules:4: error: double charge: Fleet charges out 120% of its costs, which is 20% too much
      line 4, rule fleet-uk: 100% of Fleet to UK
      line 5, rule fleet: 20% of Fleet by cars except France

    group.rules:5: error: leak: cars leaves Fleet nobody to charge, so 20% lands nowhere
      line 5, rule fleet: 20% of Fleet by cars except France

    group.rules:7: error: leak: cars leaves Office nobody to charge, so 100% lands nowhere
      line 7, rule office: 100% of Office by cars except Fleet, France

    1 of 4 costs accepted, 3 errors, 0 warnings

    """
  expect_run("--splits group.rules", rules, CommandResult { exit_code: 1, stdout: printed })
}

test "a point in a weight is always a decimal point, as --splits shows" with scenarios {
  rules = "company UK, FR\npool IT\nkey k: UK 1.200, FR 800\nrule it: 100% of IT by k\n"
  printed = """
    rule it: 100% of IT by k
      charged to  weight      share  exact share
      UK             1.2   ~0.1498%  3/2003
      FR             800  ~99.8502%  2000/2003
      (total)      801.2  100.0000%  1

    IT: accepted
      lands at      share  with markups  exact share
      UK         ~0.1498%      ~0.1498%  3/2003
      FR        ~99.8502%     ~99.8502%  2000/2003
      (total)   100.0000%     100.0000%  1

    1 of 1 cost accepted, 0 errors, 0 warnings

    """
  expect_run("--splits group.rules", rules, CommandResult { stdout: printed })
}
