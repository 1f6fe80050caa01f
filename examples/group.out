IT: accepted
  lands at      share  with markups  exact share
  UK Sales  ~81.6327%     ~85.8018%  40/49
  France    ~18.3673%     ~19.3054%  9/49
  (total)   100.0000%    ~105.1073%  1
  markups add ~5.1020% on the cost, and ~0.0052% on other markups

HR: accepted
  lands at      share  with markups  exact share
  UK Sales   ~8.1633%      ~8.5802%  4/49
  France    ~91.8367%     ~91.9305%  45/49
  (total)   100.0000%    ~100.5107%  1
  markups add ~0.5102% on the cost, and ~0.0005% on other markups

group.rules:5: warning: markup on markup: IT adds a markup in
  line 5, rule it-hr: 20% of IT to HR plus 5%
  line 6, rule it-uk: 80% of IT to UK Sales plus 5%
  to charges that were already marked up in
  line 5, rule it-hr: 20% of IT to HR plus 5%

2 of 2 costs accepted, 0 errors, 1 warning
