# IT is shared by headcount, and HR by a blend of headcount and turnover.
company "UK Sales", France, Spain
pool IT, HR

key headcount: "UK Sales" 60, France 22.5, Spain 7.5
key headcount: HR 10, IT 8
key turnover: "UK Sales" 3000000, France 1000000, Spain 0

rule it: 80% of IT by headcount except France, HR plus 5%
rule it-fr: 20% of IT to France plus 5%

rule hr-staff: 60% of HR by headcount
rule hr-sales: 40% of HR by turnover
