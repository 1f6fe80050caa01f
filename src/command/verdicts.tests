// Which costs the report accepts, and the errors that it gives for the others.
import server/scenarios { CommandResult }
import ./runs { expect_run }

test "each leak and double charge is reported, even where two would cancel out" with scenarios {
  rules = """
    company UK
    pool Rent, IT, HR, Tax, Legal
    rule rent-it: 50% of Rent to IT
    rule rent-hr: 50% of Rent to HR
    rule it: 90% of IT to UK
    rule hr: 110% of HR to UK
    rule legal: 100% of Legal to UK
    """
  printed = """
    Rent: rejected, because of the leak at line 5

    IT: rejected, because of the leak at line 5

    HR: rejected, because of the double charge at line 6

    Tax: rejected, because of the leak at line 2

    Legal: accepted
      lands at      share  with markups  exact share
      UK        100.0000%     100.0000%  1
      (total)   100.0000%     100.0000%  1

    group.rules:2: error: leak: Tax charges out 0% of its costs, so 100% lands nowhere

    group.rules:5: error: leak: IT charges out 90% of its costs, so 10% lands nowhere
      line 5, rule it: 90% of IT to UK

    group.rules:6: error: double charge: HR charges out 110% of its costs, which is 10% too much
      line 6, rule hr: 110% of HR to UK

    1 of 5 costs accepted, 3 errors, 0 warnings

    """
  expect_run("group.rules", rules, CommandResult { exit_code: 1, stdout: printed })
}

test "a pool that charges itself runs away at 100%, and settles just below it" with scenarios {
  rules = """
    company UK
    pool IT, HR
    rule it-it: 80% of IT to IT plus 25%
    rule it-uk: 20% of IT to UK
    rule hr-hr: 80% of HR to HR plus 24%
    rule hr-uk: 20% of HR to UK
    """
  printed = """
    IT: rejected, because of the runaway circle at line 3

    HR: accepted
      lands at      share  with markups  exact share
      UK        100.0000%    2500.0000%  1
      (total)   100.0000%    2500.0000%  1
      markups add 96.0000% on the cost, and 2304.0000% on other markups

    group.rules:3: error: runaway circle: charges never settle in IT, as at least 100.0000% of what enters IT comes back to it
      line 3, rule it-it: 80% of IT to IT plus 25%

    group.rules:3: warning: markup on markup: IT adds a markup in
      line 3, rule it-it: 80% of IT to IT plus 25%
      to charges that were already marked up in
      line 3, rule it-it: 80% of IT to IT plus 25%

    group.rules:5: warning: markup on markup: HR adds a markup in
      line 5, rule hr-hr: 80% of HR to HR plus 24%
      to charges that were already marked up in
      line 5, rule hr-hr: 80% of HR to HR plus 24%

    1 of 2 costs accepted, 1 error, 2 warnings

    """
  expect_run("group.rules", rules, CommandResult { exit_code: 1, stdout: printed })
}

test "a rule for 0% is no exit from a circle, and no way into one" with scenarios {
  rules = """
    company UK
    pool IT, HR, Legal
    rule it-hr: 100% of IT to HR
    rule hr-it: 100% of HR to IT
    rule hr-uk: 0% of HR to UK
    rule legal-it: 0% of Legal to IT
    rule legal-uk: 100% of Legal to UK
    """
  printed = """
    IT: rejected, because of the circle with no exit at line 3

    HR: rejected, because of the circle with no exit at line 3

    Legal: accepted
      lands at      share  with markups  exact share
      UK        100.0000%     100.0000%  1
      (total)   100.0000%     100.0000%  1

    group.rules:3: error: circle with no exit: nothing that enters IT, HR is ever charged to a company
      line 3, rule it-hr: 100% of IT to HR
      line 4, rule hr-it: 100% of HR to IT

    1 of 3 costs accepted, 1 error, 0 warnings

    """
  expect_run("group.rules", rules, CommandResult { exit_code: 1, stdout: printed })
}
