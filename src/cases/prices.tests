// Sheets that show what needs a price, and how the price list orders the products.
import server/scenarios
import ../helpers { purchase }
import ../main { expect_mistake, expect_report }

test "price lists may come anywhere, and their order settles a tie" with scenarios {
  input = """
    prices:
      shank = 6.00
      leg = 11.00
    cut carcass:
      leg = 7
      neck = 3
    cut leg:
      steaks = 2
      shank = 4
      bone = 1
    prices:
      bone = discard
      neck = 8.00
      steaks = 12.00
    purchase:
      unit = kg
      weight = 10
      cost = 50.00
    """
  expect_report(input, """
    Bought 10.000 kg for 50.00

    Product     kg  Price/kg  Sales value   Cost  Cost/kg
    shank    4.000      6.00        24.00  16.67     4.17
    neck     3.000      8.00        24.00  16.67     5.56
    steaks   2.000     12.00        24.00  16.66     8.33
    Total    9.000                  72.00  50.00

    Weight           kg   Yield
    Products      9.000   90.0%
    Waste: bone   1.000   10.0%
    Drip          0.000    0.0%
    Unexplained   0.000    0.0%
    Total        10.000  100.0%

    Line  Source  Pieces   Drip  Unexplained  Step
       4  10.000  10.000  0.000        0.000  cut carcass
       7   7.000   7.000  0.000        0.000  cut leg

    Prices not used: leg

    """)
}

test "trim that is cut after the grinding needs a price" with scenarios {
  input = purchase() + """
    cut carcass:
      leg = 9
      trim = 1
    grind trim:
      mince = 1
    cut leg:
      steaks = 8
      trim = 1
    prices:
      steaks = 14.00
      mince = 8.00
    """
  expect_mistake(
    input,
    `line 10: "trim" is left after cutting, so it needs a price or "discard" under "prices:"`,
  )
}
