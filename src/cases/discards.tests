// Sheets that add cost to a piece marked discard, and then use some of it.
import server/scenarios
import ../helpers { purchase }
import ../main { expect_report }

test "using a little of a discarded piece doesn't charge other meat for its cure" with scenarios {
  input = purchase(weight: "100", cost: "400.00") + """
    cut carcass:
      steak = 80
      shoulder = 20
    cut shoulder:
      + cure = 0 for 50
      ham = 10
      bone = 10
    cut 0.5 of bone:
      marrow = 0.5
    prices:
      steak = 10
      ham = 12
      marrow = 5
      bone = discard
    """
  expect_report(input, """
    Bought 100.000 kg for 400.00
    Added 0.000 kg for 50.00

    Product      kg  Price/kg  Sales value  Shared    Own    Cost  Cost/kg
    steak    80.000     10.00       800.00  366.76   0.00  366.76     4.58
    ham      10.000     12.00       120.00   33.18  47.62   80.80     8.08
    marrow    0.500      5.00         2.50    0.06   2.38    2.44     4.88
    Total    90.500                 922.50  400.00  50.00  450.00

    Weight            kg   Yield
    Products      90.500   90.5%
    Waste: bone    9.500    9.5%
    Drip           0.000    0.0%
    Unexplained    0.000    0.0%
    Total        100.000  100.0%

    Line   Source  Added   Pieces   Drip  Unexplained  Step
       5  100.000  0.000  100.000  0.000        0.000  cut carcass
       8   20.000  0.000   20.000  0.000        0.000  cut shoulder
      12    0.500  0.000    0.500  0.000        0.000  cut 0.500 of bone

    Line     kg   Cost  Addition
       9  0.000  50.00  cure

    """)
}

test "parts of a discarded piece share its added cost out of the weight that is used"
    with scenarios {
  input = purchase(weight: "40", cost: "160.00") + """
    cut carcass:
      chops = 12
      belly = 9
      leg = 11
      trim = 8
    cut belly:
      + cure = 0 for 18.00
      bacon = 6
      fat = 3
    cut leg:
      + brine = 0 for 10.00
      ham = 7
      fat = 4
    grind 5 of trim + 1.5 of fat:
      sausages = 6.5
    grind trim + 2.5 of fat:
      pate = 5.5
    prices:
      chops = 12.50
      bacon = 16.00
      ham = 14.00
      sausages = 11.00
      pate = 13.00
      fat = discard
    """
  expect_report(input, """
    Bought 40.000 kg for 160.00
    Added 0.000 kg for 28.00

    Product       kg  Price/kg  Sales value  Shared    Own    Cost  Cost/kg
    chops     12.000     12.50       150.00   52.29   0.00   52.29     4.36
    bacon      6.000     16.00        96.00   29.28  12.00   41.28     6.88
    ham        7.000     14.00        98.00   31.11   8.75   39.86     5.69
    sausages   6.500     11.00        71.50   23.98   2.72   26.70     4.11
    pate       5.500     13.00        71.50   23.34   4.53   27.87     5.07
    Total     37.000                 487.00  160.00  28.00  188.00

    Weight           kg   Yield
    Products     37.000   92.5%
    Waste: fat    3.000    7.5%
    Drip          0.000    0.0%
    Unexplained   0.000    0.0%
    Total        40.000  100.0%

    Line  Source  Added  Pieces   Drip  Unexplained  Step
       5  40.000  0.000  40.000  0.000        0.000  cut carcass
      10   9.000  0.000   9.000  0.000        0.000  cut belly
      14  11.000  0.000  11.000  0.000        0.000  cut leg
      18   6.500  0.000   6.500  0.000        0.000  grind 5.000 of trim + 1.500 of fat
      20   5.500  0.000   5.500  0.000        0.000  grind trim + 2.500 of fat

    Line     kg   Cost  Addition
      11  0.000  18.00  cure
      15  0.000  10.00  brine

    """)
}

test "the earliest weight of a discarded piece is used first" with scenarios {
  input = purchase(weight: "30", cost: "120.00") + """
    cut carcass:
      chops = 10
      belly = 8
      hock = 4
      bone = 8
    cut belly:
      + cure = 0 for 9.00
      bacon = 6
      bone = 2
    cut hock:
      + brine = 0 for 3.00
      bone = 4
    cut 5 of bone:
      dog bones = 5
    cut 2 of bacon:
      lardons = 2
    prices:
      chops = 12.00
      bacon = 16.00
      lardons = 18.00
      dog bones = 2.00
      bone = discard
    """
  expect_report(input, """
    Bought 30.000 kg for 120.00
    Added 0.000 kg for 12.00

    Product        kg  Price/kg  Sales value  Shared   Own    Cost  Cost/kg
    chops      10.000     12.00       120.00   66.79  0.00   66.79     6.68
    bacon       4.000     16.00        64.00   32.28  6.00   38.28     9.57
    lardons     2.000     18.00        36.00   18.37  3.00   21.37    10.69
    dog bones   5.000      2.00        10.00    5.56  0.00    5.56     1.11
    Total      21.000                 230.00  123.00  9.00  132.00

    Weight           kg   Yield
    Products     21.000   70.0%
    Waste: bone   9.000   30.0%
    Drip          0.000    0.0%
    Unexplained   0.000    0.0%
    Total        30.000  100.0%

    Line  Source  Added  Pieces   Drip  Unexplained  Step
       5  30.000  0.000  30.000  0.000        0.000  cut carcass
      10   8.000  0.000   8.000  0.000        0.000  cut belly
      14   4.000  0.000   4.000  0.000        0.000  cut hock
      17   5.000  0.000   5.000  0.000        0.000  cut 5.000 of bone
      19   2.000  0.000   2.000  0.000        0.000  cut 2.000 of bacon

    Line     kg  Cost  Addition
      11  0.000  9.00  cure
      15  0.000  3.00  brine

    Added cost shared by all: 3.00

    """)
}
