Bought 22.400 kg for 190.40

Product              kg  Price/kg  Sales value    Cost  Cost/kg
rack              1.900     38.00        72.20   34.55    18.18
loin chops        2.600     27.50        71.50   34.21    13.16
leg               7.300     16.00       116.80   55.89     7.66
rolled shoulder   4.700     19.00        89.30   42.73     9.09
ground lamb       3.200     14.00        44.80   21.44     6.70
bone              1.650      2.00         3.30    1.58     0.96
Total            21.350                 397.90  190.40

Weight              kg   Yield
Products        21.350   95.3%
Waste: gristle   0.350    1.6%
Drip             0.400    1.8%
Unexplained      0.300    1.3%
Total           22.400  100.0%

Line  Source  Pieces   Drip  Unexplained  Step
   7  22.400  22.000  0.250        0.150  cut carcass
  13   7.600   7.550  0.050        0.000  cut shoulder
  19   7.100   6.950  0.000        0.150  cut middle
  26   3.300   3.200  0.100        0.000  grind trim + fat

Prices not used: shoulder
