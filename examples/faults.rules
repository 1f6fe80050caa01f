# One of each fault. Only Rent is sound.
company UK, France
pool Rent, Payroll, Legal, Brand, Treasury, Tax, Research, Patents

rule rent-uk: 2/3 of Rent to UK
rule rent-fr: 1/3 of Rent to France

# A leak, from rounding thirds.
rule payroll-uk: 66.66% of Payroll to UK
rule payroll-fr: 33.33% of Payroll to France

# A double charge, from a rule that was never withdrawn.
rule legal-uk: 60% of Legal to UK
rule legal-fr: 40% of Legal to France
rule legal-fr-old: 25% of Legal to France

# A circle with no exit, and a sound pool that charges into it.
rule treasury-tax: 100% of Treasury to Tax
rule tax-treasury: 100% of Tax to Treasury
rule brand-tax: 10% of Brand to Tax
rule brand-uk: 90% of Brand to UK

# A circle whose markups add more than its exit takes away.
rule research-patents: 100% of Research to Patents plus 8%
rule patents-research: 95% of Patents to Research plus 8%
rule patents-uk: 5% of Patents to UK
