Rent: accepted
  lands at      share  with markups  exact share
  UK        ~66.6667%     ~66.6667%  2/3
  France    ~33.3333%     ~33.3333%  1/3
  (total)   100.0000%     100.0000%  1

Payroll: rejected, because of the leak at line 9

Legal: rejected, because of the double charge at line 13

Brand: rejected, because of the circle with no exit at line 18

Treasury: rejected, because of the circle with no exit at line 18

Tax: rejected, because of the circle with no exit at line 18

Research: rejected, because of the runaway circle at line 24

Patents: rejected, because of the runaway circle at line 24

faults.rules:9: error: leak: Payroll charges out 99.99% of its costs, so 0.01% lands nowhere
  line 9, rule payroll-uk: 66.66% of Payroll to UK
  line 10, rule payroll-fr: 33.33% of Payroll to France

faults.rules:13: error: double charge: Legal charges out 125% of its costs, which is 25% too much
  line 13, rule legal-uk: 60% of Legal to UK
  line 14, rule legal-fr: 40% of Legal to France
  line 15, rule legal-fr-old: 25% of Legal to France

faults.rules:18: error: circle with no exit: nothing that enters Treasury, Tax is ever charged to a company
  line 18, rule treasury-tax: 100% of Treasury to Tax
  line 19, rule tax-treasury: 100% of Tax to Treasury

faults.rules:24: error: runaway circle: charges never settle in Research, Patents, as at least 110.8080% of what enters Patents comes back to it
  line 24, rule research-patents: 100% of Research to Patents plus 8%
  line 25, rule patents-research: 95% of Patents to Research plus 8%

faults.rules:14: warning: possible double charge: Legal charges France more than once
  line 14, rule legal-fr: 40% of Legal to France
  line 15, rule legal-fr-old: 25% of Legal to France

faults.rules:24: warning: markup on markup: Research adds a markup in
  line 24, rule research-patents: 100% of Research to Patents plus 8%
  to charges that were already marked up in
  line 25, rule patents-research: 95% of Patents to Research plus 8%

faults.rules:25: warning: markup on markup: Patents adds a markup in
  line 25, rule patents-research: 95% of Patents to Research plus 8%
  to charges that were already marked up in
  line 24, rule research-patents: 100% of Research to Patents plus 8%

1 of 8 costs accepted, 4 errors, 3 warnings
