// Slips in typing that could pass for a valid line, and valid lines that look like them.
import server/scenarios
import ../helpers { purchase }
import ../main { expect_mistake, expect_report }

test "a step on one line isn't taken for a price" with scenarios {
  input = purchase(weight: "100", cost: "400.00") + """
    cut carcass:
      leg = 60
      trim = 40
    prices:
      leg = 12
      trim = 4
      mince = 8
    grind 8 of trim: mince = 8
    """
  expect_mistake(input, `line 12: a heading needs a line of its own, so start a new line after ":"`)
}

test "a step on one line isn't taken for a piece" with scenarios {
  input = purchase(weight: "100", cost: "400.00") + """
    cut carcass:
      leg = 60
      loin = 40
    Cut loin: chops = 38
    prices:
      leg = 12
      chops = 14
    """
  expect_mistake(input, `line 8: a heading needs a line of its own, so start a new line after ":"`)
}

test "a # doesn't cut a price short" with scenarios {
  input = purchase(weight: "100", cost: "400.00") + """
    cut carcass:
      leg = 60
      loin = 40
    prices:
      leg = 2#50
      loin = 10
    """
  expect_mistake(input, `line 9: "#" starts a comment, so it can't go between two digits`)
}

test "any other # starts a comment, and a name may have a colon or begin with cut" with scenarios {
  input = purchase(weight: "20", unit: "lb", cost: "90.00") + """
    cut carcass:
      leg = 6#
      cut ham = 6 #8
      #109 rib = 4
      trim = 4  # was 4#2
    grind trim:
      mince 80:20 = 4
    prices:
      leg = 10
      cut ham = 15
      mince 80:20 = 7.50
    """
  expect_report(input, """
    Bought 20.000 lb for 90.00

    Product          lb  Price/lb  Sales value   Cost  Cost/lb
    leg           6.000     10.00        60.00  30.00     5.00
    cut ham       6.000     15.00        90.00  45.00     7.50
    mince 80:20   4.000      7.50        30.00  15.00     3.75
    Total        16.000                 180.00  90.00

    Weight           lb   Yield
    Products     16.000   80.0%
    Drip          0.000    0.0%
    Unexplained   4.000   20.0%
    Total        20.000  100.0%

    Line  Source  Pieces   Drip  Unexplained  Step
       5  20.000  16.000  0.000        4.000  cut carcass
      10   4.000   4.000  0.000        0.000  grind trim

    """)
}
