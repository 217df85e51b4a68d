// Sheets with additions: what they weigh, and who pays for them.
import server/scenarios
import ../helpers { purchase }
import ../main { expect_mistake, expect_report }

test "added cost is pooled, and a tie goes to the first piece in the step" with scenarios {
  input = purchase(weight: "30", unit: "lb", cost: "90.00") + """
    cut carcass:
      steak = 10
      fat = 5
      Trim = 5
      roast = 5
      trim = 0
      bone = 4
      + Labour = 0 FOR 10.02
    grind trim + fat:
      patties = 4
      mince = 6
      patties = 2
      fat = 0.5
      +FAT = 2.5 At 1.03
    prices:
      mince = 6.00
      patties = 7.00
      roast = 9.00
      steak = 20.00
      fat = discard
      bone = discard
    """
  expect_report(input, """
    Bought 30.000 lb for 90.00
    Added 2.500 lb for 12.60

    Product      lb  Price/lb  Sales value  Shared    Own    Cost  Cost/lb
    mince     6.000      6.00        36.00    9.48   3.29   12.77     2.13
    patties   6.000      7.00        42.00   11.22   3.30   14.52     2.42
    roast     5.000      9.00        45.00   12.47   2.00   14.47     2.89
    steak    10.000     20.00       200.00   56.83   4.01   60.84     6.08
    Total    27.000                 323.00   90.00  12.60  102.60

    Weight           lb   Yield
    Products     27.000   83.1%
    Waste: fat    0.500    1.5%
    Waste: bone   4.000   12.3%
    Drip          0.000    0.0%
    Unexplained   1.000    3.1%
    Total        32.500  100.0%

    Line  Source  Added  Pieces   Drip  Unexplained  Step
       5  30.000  0.000  29.000  0.000        1.000  cut carcass
      13  10.000  2.500  12.500  0.000        0.000  grind Trim + fat

    Line     lb   Cost  Addition
      12  0.000  10.02  Labour
      18  2.500   2.58  FAT

    """)
}

test "the added cost of a spoiled batch is shared by all" with scenarios {
  input = purchase(weight: "10", cost: "60.00") + """
    cut carcass:
      leg = 4
      chops = 2
      trim = 4
    grind trim:
      + spice = 0.1 for 2.00
      mix = 4.1
    cut mix:
      + casings = 0.1 for 3.00
      spoiled = 4.2
      sausages = 0
    prices:
      leg = 10.00
      chops = 20.00
      sausages = 9.00
      mix = 7.00
      spoiled = discard
    """
  expect_report(input, """
    Bought 10.000 kg for 60.00
    Added 0.200 kg for 5.00

    Product      kg  Price/kg  Sales value  Shared   Own   Cost  Cost/kg
    leg       4.000     10.00        40.00   32.50  0.00  32.50     8.13
    chops     2.000     20.00        40.00   32.50  0.00  32.50    16.25
    sausages  0.000      9.00         0.00    0.00  0.00   0.00        -
    Total     6.000                  80.00   65.00  0.00  65.00

    Weight              kg   Yield
    Products         6.000   58.8%
    Waste: spoiled   4.200   41.2%
    Drip             0.000    0.0%
    Unexplained      0.000    0.0%
    Total           10.200  100.0%

    Line  Source  Added  Pieces   Drip  Unexplained  Step
       5  10.000  0.000  10.000  0.000        0.000  cut carcass
       9   4.000  0.100   4.100  0.000        0.000  grind trim
      12   4.100  0.100   4.200  0.000        0.000  cut mix

    Line     kg  Cost  Addition
      10  0.100  2.00  spice
      13  0.100  3.00  casings

    Added cost shared by all: 5.00

    Prices not used: mix

    """)
}

test "a product keeps its own cost, even above its sales value" with scenarios {
  input = purchase() + """
    cut carcass:
      leg = 6
      offal = 4
    grind offal:
      + jars = 0 for 40.00
      pate = 3
      samples = 1
    prices:
      leg = 12.00
      pate = 9.00
      samples = 0
    """
  expect_report(input, """
    Bought 10.000 kg for 50.00
    Added 0.000 kg for 40.00

    Product      kg  Price/kg  Sales value  Shared    Own   Cost  Cost/kg
    leg       6.000     12.00        72.00   50.00   0.00  50.00     8.33
    pate      3.000      9.00        27.00    0.00  30.00  30.00    10.00
    samples   1.000      0.00         0.00    0.00  10.00  10.00    10.00
    Total    10.000                  99.00   50.00  40.00  90.00

    Weight           kg   Yield
    Products     10.000  100.0%
    Drip          0.000    0.0%
    Unexplained   0.000    0.0%
    Total        10.000  100.0%

    Line  Source  Added  Pieces   Drip  Unexplained  Step
       5  10.000  0.000  10.000  0.000        0.000  cut carcass
       8   4.000  0.000   4.000  0.000        0.000  grind offal

    Line     kg   Cost  Addition
       9  0.000  40.00  jars

    """)
}

test "plain sales value is used if own cost outweighs every product's" with scenarios {
  input = purchase(weight: "4", cost: "10.00") + """
    grind carcass:
      + jars = 0 for 100.00
      pate = 3
      rillettes = 1
    prices:
      pate = 10.00
      rillettes = 20.00
    """
  expect_report(input, """
    Bought 4.000 kg for 10.00
    Added 0.000 kg for 100.00

    Product       kg  Price/kg  Sales value  Shared     Own    Cost  Cost/kg
    pate       3.000     10.00        30.00    6.00   75.00   81.00    27.00
    rillettes  1.000     20.00        20.00    4.00   25.00   29.00    29.00
    Total      4.000                  50.00   10.00  100.00  110.00

    Weight          kg   Yield
    Products     4.000  100.0%
    Drip         0.000    0.0%
    Unexplained  0.000    0.0%
    Total        4.000  100.0%

    Line  Source  Added  Pieces   Drip  Unexplained  Step
       5   4.000  0.000   4.000  0.000        0.000  grind carcass

    Line     kg    Cost  Addition
       6  0.000  100.00  jars

    """)
}

test "pieces and drip can't outweigh their source and additions" with scenarios {
  input = purchase() + """
    grind carcass:
      + rusk = 1 for 2.00
      sausages = 10.901
      drip = 0.1
    prices:
      sausages = 10.00
    """
  expect_mistake(
    input,
    "line 5: the drip is 0.100 kg, but the pieces leave only 0.099 kg of their source and additions",
  )
}

test "an addition can't be a source" with scenarios {
  input = purchase() + """
    cut carcass:
      + rusk = 1 for 2.00
      trim = 11
    grind trim + rusk:
      sausages = 11
    prices:
      sausages = 10.00
    """
  expect_mistake(input, `line 8: there is no piece called "rusk" above this line`)
}

test "an addition needs a cost" with scenarios {
  input = purchase() + """
    grind carcass:
      + water = 1
      sausages = 11
    prices:
      sausages = 10.00
    """
  expect_mistake(input, `line 6: expected "WEIGHT for COST" or "WEIGHT at PRICE", but found "1"`)
}

test "an addition of nothing still gets its lines and columns" with scenarios {
  input = purchase() + """
    cut carcass:
      + water = 0 for 0
      leg = 6
      loin = 4
    prices:
      leg = 10.00
      loin = 10.00
    """
  expect_report(input, """
    Bought 10.000 kg for 50.00
    Added 0.000 kg for 0.00

    Product      kg  Price/kg  Sales value  Shared   Own   Cost  Cost/kg
    leg       6.000     10.00        60.00   30.00  0.00  30.00     5.00
    loin      4.000     10.00        40.00   20.00  0.00  20.00     5.00
    Total    10.000                 100.00   50.00  0.00  50.00

    Weight           kg   Yield
    Products     10.000  100.0%
    Drip          0.000    0.0%
    Unexplained   0.000    0.0%
    Total        10.000  100.0%

    Line  Source  Added  Pieces   Drip  Unexplained  Step
       5  10.000  0.000  10.000  0.000        0.000  cut carcass

    Line     kg  Cost  Addition
       6  0.000  0.00  water

    """)
}

test "own cost doesn't make up for having nothing to sell" with scenarios {
  input = purchase() + """
    cut carcass:
      + jars = 0 for 5.00
      samples = 6
      bone = 4
    prices:
      samples = 0
      bone = discard
    """
  expect_mistake(input, "nothing has any sales value, so nothing can carry the cost")
}
