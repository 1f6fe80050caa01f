IT: accepted
  lands at      share  with markups  exact share
  UK Sales  ~81.6327%     ~85.8018%  40/49
  France    ~18.3673%     ~19.3054%  9/49
  (total)   100.0000%    ~105.1073%  1

HR: accepted
  lands at      share  with markups  exact share
  UK Sales   ~8.1633%      ~8.5802%  4/49
  France    ~91.8367%     ~91.9305%  45/49
  (total)   100.0000%    ~100.5107%  1

2 of 2 costs accepted, 0 errors
