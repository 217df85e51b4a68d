// Sheets that show where weight goes, and that none of it is used twice.
import server/scenarios
import ../helpers { purchase }
import ../main { expect_mistake, expect_report }

test "drip lines add up, and a step with no pieces loses its source as unexplained" with scenarios {
  input = purchase(weight: "3", cost: "10.00") + """
    cut carcass:
      drip = 0.25
      kidney = 0.5
      liver = 0.5
      lights = 1
      drip = 0.75
    cut lights:
    prices:
      kidney = 9.01
      liver = 15.01
    """
  expect_report(input, """
    Bought 3.000 kg for 10.00

    Product     kg  Price/kg  Sales value   Cost  Cost/kg
    kidney   0.500      9.01         4.51   3.75     7.50
    liver    0.500     15.01         7.51   6.25    12.50
    Total    1.000                  12.02  10.00

    Weight          kg   Yield
    Products     1.000   33.3%
    Drip         1.000   33.3%
    Unexplained  1.000   33.3%
    Total        3.000  100.0%

    Line  Source  Pieces   Drip  Unexplained  Step
       5   3.000   2.000  1.000        0.000  cut carcass
      11   1.000   0.000  0.000        1.000  cut lights

    """)
}

test "trim can't be ground twice, in any capitals" with scenarios {
  input = purchase() + """
    cut carcass:
      leg = 6
      trim = 4
    grind trim:
      mince = 4
    grind Trim:
      burgers = 4
    prices:
      leg = 12.00
      mince = 8.00
      burgers = 9.00
    """
  expect_mistake(input, `line 10: "trim" was already used up on line 8`)
}
