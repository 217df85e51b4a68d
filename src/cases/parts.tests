// Sheets that take part of a piece, and what becomes of the rest.
import server/scenarios
import ../helpers { purchase }
import ../main { expect_mistake, expect_report }

test "ground beef takes some of the fat, and the rest is discarded" with scenarios {
  input = purchase(weight: "100", unit: "lb", cost: "400.00") + """
    cut carcass:
      steaks = 30
      trim = 40
      fat = 20
      bone = 10
    grind trim + 8 of fat:
      ground beef = 47.5
      drip = 0.2
    prices:
      steaks = 15.00
      ground beef = 6.00
      fat = discard
      bone = discard
    """
  expect_report(input, """
    Bought 100.000 lb for 400.00

    Product          lb  Price/lb  Sales value    Cost  Cost/lb
    steaks       30.000     15.00       450.00  244.90     8.16
    ground beef  47.500      6.00       285.00  155.10     3.27
    Total        77.500                 735.00  400.00

    Weight            lb   Yield
    Products      77.500   77.5%
    Waste: fat    12.000   12.0%
    Waste: bone   10.000   10.0%
    Drip           0.200    0.2%
    Unexplained    0.300    0.3%
    Total        100.000  100.0%

    Line   Source   Pieces   Drip  Unexplained  Step
       5  100.000  100.000  0.000        0.000  cut carcass
      10   48.000   47.500  0.200        0.300  grind trim + 8.000 of fat

    """)
}

test "a rest is used later, or pools with more from the same step" with scenarios {
  input = purchase(weight: "30", unit: "lb", cost: "150.00") + """
    cut carcass:
      Eye of Round = 6
      109 rib = 20
      trim = 4
    cut 2.5  OF  eye of round:
      minute steaks = 2.2
      trim = 0.3
    cut 3.5 of eye of round+109 rib:
      roasts = 22
      trim = 1.5
    grind 5 of trim:
      ground beef = 4.6
      trim = 0.3
    prices:
      roasts = 12.00
      minute steaks = 10.00
      ground beef = 6.00
      trim = 3.00
    """
  expect_report(input, """
    Bought 30.000 lb for 150.00

    Product            lb  Price/lb  Sales value    Cost  Cost/lb
    roasts         22.000     12.00       264.00  124.96     5.68
    minute steaks   2.200     10.00        22.00   10.41     4.73
    ground beef     4.600      6.00        27.60   13.07     2.84
    trim            1.100      3.00         3.30    1.56     1.42
    Total          29.900                 316.90  150.00

    Weight           lb   Yield
    Products     29.900   99.7%
    Drip          0.000    0.0%
    Unexplained   0.100    0.3%
    Total        30.000  100.0%

    Line  Source  Pieces   Drip  Unexplained  Step
       5  30.000  30.000  0.000        0.000  cut carcass
       9   2.500   2.500  0.000        0.000  cut 2.500 of Eye of Round
      12  23.500  23.500  0.000        0.000  cut 3.500 of Eye of Round + 109 rib
      15   5.000   4.900  0.000        0.100  grind 5.000 of trim

    """)
}

test "meat is held back from a batch of sausages" with scenarios {
  input = purchase(weight: "20", cost: "90.00") + """
    cut carcass:
      chops = 12.8
      trim = 7.2
    grind 5.2 of trim:
      + rusk = 0.8 at 2.35
      sausages = 6
    prices:
      chops = 12.00
      sausages = 11.00
      trim = 8.00
    """
  expect_report(input, """
    Bought 20.000 kg for 90.00
    Added 0.800 kg for 1.88

    Product       kg  Price/kg  Sales value  Shared   Own   Cost  Cost/kg
    chops     12.800     12.00       153.60   59.15  0.00  59.15     4.62
    sausages   6.000     11.00        66.00   24.69  1.88  26.57     4.43
    trim       2.000      8.00        16.00    6.16  0.00   6.16     3.08
    Total     20.800                 235.60   90.00  1.88  91.88

    Weight           kg   Yield
    Products     20.800  100.0%
    Drip          0.000    0.0%
    Unexplained   0.000    0.0%
    Total        20.800  100.0%

    Line  Source  Added  Pieces   Drip  Unexplained  Step
       5  20.000  0.000  20.000  0.000        0.000  cut carcass
       8   5.200  0.800   6.000  0.000        0.000  grind 5.200 of trim

    Line     kg  Cost  Addition
       9  0.800  1.88  rusk

    """)
}

test "a part takes its share of added cost, rounded half up" with scenarios {
  input = purchase() + """
    cut carcass:
      + cure = 0.2 for 4.02
      green bacon = 8
      drip = 2.2
    cut 2 of green bacon:
      + smoking = 0 for 3.00
      smoked bacon = 1.8
      drip = 0.2
    prices:
      green bacon = 14.00
      smoked bacon = 18.00
    """
  expect_report(input, """
    Bought 10.000 kg for 50.00
    Added 0.200 kg for 7.02

    Product          kg  Price/kg  Sales value  Shared   Own   Cost  Cost/kg
    green bacon   6.000     14.00        84.00   37.02  3.01  40.03     6.67
    smoked bacon  1.800     18.00        32.40   12.98  4.01  16.99     9.44
    Total         7.800                 116.40   50.00  7.02  57.02

    Weight           kg   Yield
    Products      7.800   76.5%
    Drip          2.400   23.5%
    Unexplained   0.000    0.0%
    Total        10.200  100.0%

    Line  Source  Added  Pieces   Drip  Unexplained  Step
       5  10.000  0.200   8.000  2.200        0.000  cut carcass
       9   2.000  0.000   1.800  0.200        0.000  cut 2.000 of green bacon

    Line     kg  Cost  Addition
       6  0.200  4.02  cure
      10  0.000  3.00  smoking

    """)
}

test "a part can't be more than is on hand" with scenarios {
  input = purchase() + """
    cut carcass:
      trim = 10
    grind 6 of trim:
      mince = 6
    grind 4.001 of trim:
      burgers = 3
    prices:
      mince = 9.00
      burgers = 11.00
      trim = 5.00
    """
  expect_mistake(input, `line 9: the step takes 4.001 kg of "trim", but there is only 4.000 kg`)
}

test "pieces can't outweigh their part" with scenarios {
  input = purchase() + """
    cut carcass:
      trim = 10
    grind 6 of trim:
      mince = 6.001
    prices:
      mince = 9.00
      trim = 5.00
    """
  expect_mistake(input, "line 7: the pieces weigh 6.001 kg, but their source is only 6.000 kg")
}

test "a step can't take two parts of one piece" with scenarios {
  input = purchase() + """
    cut carcass:
      trim = 10
    grind 2 of trim + 3 of trim:
      mince = 5
    prices:
      mince = 9.00
      trim = 5.00
    """
  expect_mistake(input, `line 7: "trim" is named twice as a source`)
}

test "a part can't be 0" with scenarios {
  input = purchase() + """
    cut carcass:
      trim = 8
      fat = 2
    grind trim + 0 of fat:
      mince = 8
    prices:
      mince = 9.00
      fat = 1.00
    """
  expect_mistake(input, `line 8: expected a weight above 0, but found "0"`)
}

test "a part with its unit is refused, with help" with scenarios {
  input = purchase(weight: "100", cost: "400.00") + """
    cut carcass:
      leg = 60
      fat = 40
    grind 8 kg OF fat:
      dripping = 8
    prices:
      leg = 12
      fat = 1
      dripping = 4
    """
  expect_mistake(
    input,
    `line 8: there is no piece called "8 kg OF fat" above this line; write a part as in "8 of fat", with no unit`,
  )
}
