# IT and HR serve each other, so their charges go round in a circle.
company "UK Sales", France
pool IT, HR

rule it-hr: 20% of IT to HR plus 5%
rule it-uk: 80% of IT to "UK Sales" plus 5%

rule hr-it: 10% of HR to IT
rule hr-fr: 90% of HR to France
