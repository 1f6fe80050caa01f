rule it: 80% of IT by headcount except France, HR plus 5%
  charged to  weight      share  exact share
  UK Sales        60  ~71.1111%  32/45
  Spain          7.5   ~8.8889%  4/45
  (total)       67.5   80.0000%  4/5

rule hr-staff: 60% of HR by headcount
  charged to  weight      share  exact share
  UK Sales        60  ~36.7347%  18/49
  France        22.5  ~13.7755%  27/196
  Spain          7.5   ~4.5918%  9/196
  IT               8   ~4.8980%  12/245
  (total)         98   60.0000%  3/5

rule hr-sales: 40% of HR by turnover
  charged to   weight     share  exact share
  UK Sales    3000000  30.0000%  3/10
  France      1000000  10.0000%  1/10
  (total)     4000000  40.0000%  2/5

IT: accepted
  lands at      share  with markups  exact share
  UK Sales  ~71.1111%     ~74.6667%  32/45
  France     20.0000%      21.0000%  1/5
  Spain      ~8.8889%      ~9.3333%  4/45
  (total)   100.0000%     105.0000%  1

HR: accepted
  lands at      share  with markups  exact share
  UK Sales  ~70.2177%     ~70.3918%  5161/7350
  France    ~24.7551%     ~24.8041%  1213/4900
  Spain      ~5.0272%      ~5.0490%  739/14700
  (total)   100.0000%    ~100.2449%  1

2 of 2 costs accepted, 0 errors, 0 warnings
