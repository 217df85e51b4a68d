Bought 42.500 kg for 178.50
Added 3.000 kg for 28.78

Product       kg  Price/kg  Sales value  Shared    Own    Cost  Cost/kg
bacon      4.600     16.00        73.60   28.00  12.23   40.23     8.75
chops      7.400     12.50        92.50   42.19   0.00   42.19     5.70
leg       10.200      9.50        96.90   44.20   0.00   44.20     4.33
shoulder   6.300      8.00        50.40   22.99   0.00   22.99     3.65
sausages   9.700     11.00       106.70   41.12  16.55   57.67     5.95
Total     38.200                 420.10  178.50  28.78  207.28

Weight           kg   Yield
Products     38.200   84.0%
Waste: bone   5.200   11.4%
Waste: rind   0.500    1.1%
Drip          1.300    2.9%
Unexplained   0.300    0.7%
Total        45.500  100.0%

Line  Source  Added  Pieces   Drip  Unexplained  Step
   6  42.500  0.000  41.900  0.400        0.200  cut carcass
  14   6.000  0.200   5.500  0.700        0.000  cut belly
  21   7.200  2.800   9.700  0.200        0.100  grind trim

Line     kg   Cost  Addition
  15  0.200   1.29  cure
  16  0.000  12.00  smoking
  22  1.100   2.59  rusk
  23  1.300   0.00  water
  24  0.250   3.10  seasoning
  25  0.150   9.80  casings
