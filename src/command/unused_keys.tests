// The warning of a key that no rule charges by.
import server/scenarios { CommandResult }
import ./runs { expect_export, expect_run }

test "a slip in a key's name is pointed out, and the figures stay" with scenarios {
  rules = """
    company UK, FR, DE
    pool IT
    key headcount: UK 60, FR 30
    key Headcount: DE 10
    rule it: 100% of IT by headcount
    """
  printed = """
    IT: accepted
      lands at      share  with markups  exact share
      UK        ~66.6667%     ~66.6667%  2/3
      FR        ~33.3333%     ~33.3333%  1/3
      (total)   100.0000%     100.0000%  1

    group.rules:4: warning: unused key: no rule charges by Headcount

    1 of 1 cost accepted, 0 errors, 1 warning

    """
  expect_run("group.rules", rules, CommandResult { stdout: printed })
  expect_export(rules, 0, ["IT,UK,66.67", "IT,FR,33.33"], "no rule charges by Headcount")
}

test "each unused key is warned of at its first line, among the other warnings" with scenarios {
  rules = """
    company UK, FR
    pool IT, HR
    rule it-hr: 100% of IT to HR plus 5%
    rule hr-uk: 50% of HR to UK plus 5%
    key "floor area": UK 900
    key turnover: UK 3, FR 1
    key "floor area": FR 300
    rule hr-fr: 25% of HR to FR
    rule hr-more: 25% of HR to FR
    rule hr-none: 0% of HR by turnover
    key IT: UK 1
    """
  printed = """
    IT: accepted
      lands at      share  with markups  exact share
      UK         50.0000%      55.1250%  1/2
      FR         50.0000%      52.5000%  1/2
      (total)   100.0000%     107.6250%  1
      markups add 7.5000% on the cost, and 0.1250% on other markups

    HR: accepted
      lands at      share  with markups  exact share
      UK         50.0000%      52.5000%  1/2
      FR         50.0000%      50.0000%  1/2
      (total)   100.0000%     102.5000%  1

    group.rules:4: warning: markup on markup: HR adds a markup in
      line 4, rule hr-uk: 50% of HR to UK plus 5%
      to charges that were already marked up in
      line 3, rule it-hr: 100% of IT to HR plus 5%

    group.rules:5: warning: unused key: no rule charges by floor area

    group.rules:8: warning: possible double charge: HR charges FR more than once
      line 8, rule hr-fr: 25% of HR to FR
      line 9, rule hr-more: 25% of HR to FR

    group.rules:11: warning: unused key: no rule charges by IT

    2 of 2 costs accepted, 0 errors, 4 warnings

    """
  expect_run("group.rules", rules, CommandResult { stdout: printed })
}

test "a rule with nobody to charge uses its key, and a rule's own name uses none" with scenarios {
  rules = """
    company UK
    pool IT, HR
    key spare: UK 1
    key staff: IT 4
    rule spare: 100% of IT by staff
    rule hr: 100% of HR to UK
    """
  printed = """
    IT: rejected, because of the leak at line 5

    HR: accepted
      lands at      share  with markups  exact share
      UK        100.0000%     100.0000%  1
      (total)   100.0000%     100.0000%  1

    group.rules:5: error: leak: staff leaves IT nobody to charge, so 100% lands nowhere
      line 5, rule spare: 100% of IT by staff

    group.rules:3: warning: unused key: no rule charges by spare

    1 of 2 costs accepted, 1 error, 1 warning

    """
  expect_run("group.rules", rules, CommandResult { exit_code: 1, stdout: printed })
}

test "a file that can't be read gets no warning of an unused key" with scenarios {
  rules = "company UK\npool IT\nkey spare: UK 1, DE 2\nrule it: 100% of IT to UK\n"
  stderr = "group.rules:3: error: no pool or company is named \"DE\"\n"
  expect_run("group.rules", rules, CommandResult { exit_code: 2, stderr })
}
