// These tests run the real main on a simulated machine.
import server/scenarios { CommandResult, run_command, start_command, write_file }
import ./helpers { Ending, purchase }

const lamb_sheet: Str = embed "../examples/lamb.txt"
const lamb_report: Str = embed "../test/lamb.out"
const pig_sheet: Str = embed "../examples/pig.txt"
const pig_report: Str = embed "../test/pig.out"
const not_utf8 = "this line isn't UTF-8 text; save the file as UTF-8"

fn with_tool(scene: fn()) {
  scenarios.run(main, autostart: false, files: [("lamb.txt", lamb_sheet)], scene)
}

fn refusal(exit_code: u8, message: Str) -> CommandResult {
  CommandResult { exit_code, stderr: "carcass-cost: {message}\n" }
}

// Gives the tool this sheet on standard input, and expects it to print just this report.
fn expect_report(input: [u8], stdout: Str) {
  with_tool(() => { expect run_command("-", input) == CommandResult { stdout } })
}

// Gives the tool this sheet on standard input, and expects just this message and an exit code of 1.
fn expect_mistake(input: [u8], message: Str) {
  with_tool(() => { expect run_command("-", input) == refusal(1, message) })
}

test "the example is costed from a file or from standard input" with scenarios {
  with_tool(() => {
    expect run_command("lamb.txt") == CommandResult { stdout: lamb_report }
    expect run_command("-", input: lamb_sheet) == CommandResult { stdout: lamb_report }
  })
}

test "a mistake in the sheet gets a message and no report" with scenarios {
  with_tool(() => {
    expect run_command("-", input: lamb_sheet.replace("rack = 1.9", "rack = 19"))
      == refusal(1, "line 19: the pieces weigh 24.050 kg, but their source is only 7.100 kg")
    expect run_command("-", input: "{lamb_sheet}cut shoulder:\nneck = 1\n")
      == refusal(1, `line 39: "shoulder" was already used up on line 13`)
    expect run_command("-", input: "") == refusal(1, `there is no "purchase:" section`)

    write_file("latin1.txt", [0xc9, 'p'])
    expect run_command("latin1.txt") == refusal(1, "line 1: {not_utf8}")
  })
}

test "a comment that ends with a CR doesn't swallow the next line" with scenarios {
  with_tool(() => {
    mixed = lamb_sheet.replace("rack = 1.9\n", "rack = 1.9 # frenched\r")
    expect run_command("-", input: mixed) == CommandResult { stdout: lamb_report }
    expect run_command("-", input: mixed.replace("chops = 2.6", "chops = 26"))
      == refusal(1, "line 19: the pieces weigh 30.350 kg, but their source is only 7.100 kg")
    expect run_command("-", input: lamb_sheet.replace("\n", "\r"))
      == CommandResult { stdout: lamb_report }
  })
}

test "a sheet can be joined to a price list that starts with a byte order mark" with scenarios {
  with_tool(() => {
    expect run_command("-", input: lamb_sheet.replace("prices:", "\u{feff}prices:"))
      == CommandResult { stdout: lamb_report }
  })
}

test "a name pasted with a zero-width space is the same name" with scenarios {
  with_tool(() => {
    expect run_command("-", input: "{lamb_sheet}rack\u{200b} = 42.00\n")
      == refusal(1, `line 39: "rack" is already listed on line 31`)
    expect run_command("-", input: lamb_sheet.replace("rack = 38", "rack\u{200b} = 38"))
      == CommandResult { stdout: lamb_report }
  })
}

test "a name in a message can't send control characters to the terminal" with scenarios {
  with_tool(() => {
    expect run_command("-", input: "{lamb_sheet}cut \u{1b}[2J\u{202e}:\n")
      == refusal(1, `line 39: there is no piece called "\x1b[2J\xe2\x80\xae" above this line`)
  })
}

test "a long message is printed whole" with scenarios {
  with_tool(() => {
    name = "{"boned and rolled ".repeat(20)}neck"
    expect run_command("-", input: "{lamb_sheet}cut {name}:\n")
      == refusal(1, "line 39: there is no piece called \"{name}\" above this line")
  })
}

test "the command line" with scenarios {
  with_tool(() => {
    expect run_command("x") == refusal(2, `"x": no such file or folder`)
    expect run_command("").exit_code == 2
    expect run_command("--help").stdout.contains("usage")
  })
}

test "a reader that goes away ends the tool with 141" with scenarios {
  with_tool(() => {
    process = start_command("lamb.txt")
    process.close_output()
    expect process.wait_for_exit(1m) == 141
  })
}

// The marks are a byte order mark, a zero-width space, a word joiner and the three direction marks.
test "an invisible mark changes nothing, wherever it is" {
  mark = each("\u{feff}", "\u{200b}", "\u{2060}", "\u{200e}", "\u{200f}", "\u{61c}")
  for at in 0..=lamb_sheet.size {
    expect cost_carcass("{lamb_sheet[..at]}{mark}{lamb_sheet[at..]}") == lamb_report
  }
}

// Changes one byte of an example, or cuts it off there.
test "a damaged sheet is costed or refused, and never crashes" (position: u16, new_byte: u8?) {
  var input = copy each(lamb_sheet, pig_sheet).bytes
  index = Int(position) % input.size
  if new_byte is some(byte) { input[index] = byte } else { input.truncate(index) }
  output = cost_carcass(input) catch problem {
    expect not problem.message.is_empty()
    return
  }

  expect output.starts_with("Bought ")
}

test "half a pig is made into bacon and sausages" with scenarios {
  with_tool(() => {
    write_file("pig.txt", pig_sheet)
    expect run_command("pig.txt") == CommandResult { stdout: pig_report }
  })
}

test "added cost is pooled, and a tie goes to the first piece in the step" with scenarios {
  input = purchase(weight: "30", unit: "lb", cost: "90.00") + """
    cut carcass:
      steak = 10
      fat = 5
      Trim = 5
      roast = 5
      trim = 0
      bone = 4
      + Labour = 0 FOR 10.02
    grind trim + fat:
      patties = 4
      mince = 6
      patties = 2
      fat = 0.5
      +FAT = 2.5 At 1.03
    prices:
      mince = 6.00
      patties = 7.00
      roast = 9.00
      steak = 20.00
      fat = discard
      bone = discard
    """
  expect_report(input, """
    Bought 30.000 lb for 90.00
    Added 2.500 lb for 12.60

    Product      lb  Price/lb  Sales value  Shared    Own    Cost  Cost/lb
    mince     6.000      6.00        36.00    9.48   3.29   12.77     2.13
    patties   6.000      7.00        42.00   11.22   3.30   14.52     2.42
    roast     5.000      9.00        45.00   12.47   2.00   14.47     2.89
    steak    10.000     20.00       200.00   56.83   4.01   60.84     6.08
    Total    27.000                 323.00   90.00  12.60  102.60

    Weight           lb   Yield
    Products     27.000   83.1%
    Waste: fat    0.500    1.5%
    Waste: bone   4.000   12.3%
    Drip          0.000    0.0%
    Unexplained   1.000    3.1%
    Total        32.500  100.0%

    Line  Source  Added  Pieces   Drip  Unexplained  Step
       5  30.000  0.000  29.000  0.000        1.000  cut carcass
      13  10.000  2.500  12.500  0.000        0.000  grind Trim + fat

    Line     lb   Cost  Addition
      12  0.000  10.02  Labour
      18  2.500   2.58  FAT

    """)
}

test "the added cost of a spoiled batch is shared by all" with scenarios {
  input = purchase(weight: "10", cost: "60.00") + """
    cut carcass:
      leg = 4
      chops = 2
      trim = 4
    grind trim:
      + spice = 0.1 for 2.00
      mix = 4.1
    cut mix:
      + casings = 0.1 for 3.00
      spoiled = 4.2
      sausages = 0
    prices:
      leg = 10.00
      chops = 20.00
      sausages = 9.00
      mix = 7.00
      spoiled = discard
    """
  expect_report(input, """
    Bought 10.000 kg for 60.00
    Added 0.200 kg for 5.00

    Product      kg  Price/kg  Sales value  Shared   Own   Cost  Cost/kg
    leg       4.000     10.00        40.00   32.50  0.00  32.50     8.13
    chops     2.000     20.00        40.00   32.50  0.00  32.50    16.25
    sausages  0.000      9.00         0.00    0.00  0.00   0.00        -
    Total     6.000                  80.00   65.00  0.00  65.00

    Weight              kg   Yield
    Products         6.000   58.8%
    Waste: spoiled   4.200   41.2%
    Drip             0.000    0.0%
    Unexplained      0.000    0.0%
    Total           10.200  100.0%

    Line  Source  Added  Pieces   Drip  Unexplained  Step
       5  10.000  0.000  10.000  0.000        0.000  cut carcass
       9   4.000  0.100   4.100  0.000        0.000  grind trim
      12   4.100  0.100   4.200  0.000        0.000  cut mix

    Line     kg  Cost  Addition
      10  0.100  2.00  spice
      13  0.100  3.00  casings

    Added cost shared by all: 5.00

    Prices not used: mix

    """)
}

test "a product keeps its own cost, even above its sales value" with scenarios {
  input = purchase() + """
    cut carcass:
      leg = 6
      offal = 4
    grind offal:
      + jars = 0 for 40.00
      pate = 3
      samples = 1
    prices:
      leg = 12.00
      pate = 9.00
      samples = 0
    """
  expect_report(input, """
    Bought 10.000 kg for 50.00
    Added 0.000 kg for 40.00

    Product      kg  Price/kg  Sales value  Shared    Own   Cost  Cost/kg
    leg       6.000     12.00        72.00   50.00   0.00  50.00     8.33
    pate      3.000      9.00        27.00    0.00  30.00  30.00    10.00
    samples   1.000      0.00         0.00    0.00  10.00  10.00    10.00
    Total    10.000                  99.00   50.00  40.00  90.00

    Weight           kg   Yield
    Products     10.000  100.0%
    Drip          0.000    0.0%
    Unexplained   0.000    0.0%
    Total        10.000  100.0%

    Line  Source  Added  Pieces   Drip  Unexplained  Step
       5  10.000  0.000  10.000  0.000        0.000  cut carcass
       8   4.000  0.000   4.000  0.000        0.000  grind offal

    Line     kg   Cost  Addition
       9  0.000  40.00  jars

    """)
}

test "plain sales value is used if own cost outweighs every product's" with scenarios {
  input = purchase(weight: "4", cost: "10.00") + """
    grind carcass:
      + jars = 0 for 100.00
      pate = 3
      rillettes = 1
    prices:
      pate = 10.00
      rillettes = 20.00
    """
  expect_report(input, """
    Bought 4.000 kg for 10.00
    Added 0.000 kg for 100.00

    Product       kg  Price/kg  Sales value  Shared     Own    Cost  Cost/kg
    pate       3.000     10.00        30.00    6.00   75.00   81.00    27.00
    rillettes  1.000     20.00        20.00    4.00   25.00   29.00    29.00
    Total      4.000                  50.00   10.00  100.00  110.00

    Weight          kg   Yield
    Products     4.000  100.0%
    Drip         0.000    0.0%
    Unexplained  0.000    0.0%
    Total        4.000  100.0%

    Line  Source  Added  Pieces   Drip  Unexplained  Step
       5   4.000  0.000   4.000  0.000        0.000  grind carcass

    Line     kg    Cost  Addition
       6  0.000  100.00  jars

    """)
}

test "pieces and drip can't outweigh their source and additions" with scenarios {
  input = purchase() + """
    grind carcass:
      + rusk = 1 for 2.00
      sausages = 10.901
      drip = 0.1
    prices:
      sausages = 10.00
    """
  expect_mistake(
    input,
    "line 5: the drip is 0.100 kg, but the pieces leave only 0.099 kg of their source and additions",
  )
}

test "an addition can't be a source" with scenarios {
  input = purchase() + """
    cut carcass:
      + rusk = 1 for 2.00
      trim = 11
    grind trim + rusk:
      sausages = 11
    prices:
      sausages = 10.00
    """
  expect_mistake(input, `line 8: there is no piece called "rusk" above this line`)
}

test "an addition needs a cost" with scenarios {
  input = purchase() + """
    grind carcass:
      + water = 1
      sausages = 11
    prices:
      sausages = 10.00
    """
  expect_mistake(input, `line 6: expected "WEIGHT for COST" or "WEIGHT at PRICE", but found "1"`)
}

test "ground beef takes some of the fat, and the rest is discarded" with scenarios {
  input = purchase(weight: "100", unit: "lb", cost: "400.00") + """
    cut carcass:
      steaks = 30
      trim = 40
      fat = 20
      bone = 10
    grind trim + 8 of fat:
      ground beef = 47.5
      drip = 0.2
    prices:
      steaks = 15.00
      ground beef = 6.00
      fat = discard
      bone = discard
    """
  expect_report(input, """
    Bought 100.000 lb for 400.00

    Product          lb  Price/lb  Sales value    Cost  Cost/lb
    steaks       30.000     15.00       450.00  244.90     8.16
    ground beef  47.500      6.00       285.00  155.10     3.27
    Total        77.500                 735.00  400.00

    Weight            lb   Yield
    Products      77.500   77.5%
    Waste: fat    12.000   12.0%
    Waste: bone   10.000   10.0%
    Drip           0.200    0.2%
    Unexplained    0.300    0.3%
    Total        100.000  100.0%

    Line   Source   Pieces   Drip  Unexplained  Step
       5  100.000  100.000  0.000        0.000  cut carcass
      10   48.000   47.500  0.200        0.300  grind trim + 8.000 of fat

    """)
}

test "meat is held back from a batch of sausages" with scenarios {
  input = purchase(weight: "20", cost: "90.00") + """
    cut carcass:
      chops = 12.8
      trim = 7.2
    grind 5.2 of trim:
      + rusk = 0.8 at 2.35
      sausages = 6
    prices:
      chops = 12.00
      sausages = 11.00
      trim = 8.00
    """
  expect_report(input, """
    Bought 20.000 kg for 90.00
    Added 0.800 kg for 1.88

    Product       kg  Price/kg  Sales value  Shared   Own   Cost  Cost/kg
    chops     12.800     12.00       153.60   59.15  0.00  59.15     4.62
    sausages   6.000     11.00        66.00   24.69  1.88  26.57     4.43
    trim       2.000      8.00        16.00    6.16  0.00   6.16     3.08
    Total     20.800                 235.60   90.00  1.88  91.88

    Weight           kg   Yield
    Products     20.800  100.0%
    Drip          0.000    0.0%
    Unexplained   0.000    0.0%
    Total        20.800  100.0%

    Line  Source  Added  Pieces   Drip  Unexplained  Step
       5  20.000  0.000  20.000  0.000        0.000  cut carcass
       8   5.200  0.800   6.000  0.000        0.000  grind 5.200 of trim

    Line     kg  Cost  Addition
       9  0.800  1.88  rusk

    """)
}

test "a part takes its share of added cost, rounded half up" with scenarios {
  input = purchase() + """
    cut carcass:
      + cure = 0.2 for 4.02
      green bacon = 8
      drip = 2.2
    cut 2 of green bacon:
      + smoking = 0 for 3.00
      smoked bacon = 1.8
      drip = 0.2
    prices:
      green bacon = 14.00
      smoked bacon = 18.00
    """
  expect_report(input, """
    Bought 10.000 kg for 50.00
    Added 0.200 kg for 7.02

    Product          kg  Price/kg  Sales value  Shared   Own   Cost  Cost/kg
    green bacon   6.000     14.00        84.00   37.02  3.01  40.03     6.67
    smoked bacon  1.800     18.00        32.40   12.98  4.01  16.99     9.44
    Total         7.800                 116.40   50.00  7.02  57.02

    Weight           kg   Yield
    Products      7.800   76.5%
    Drip          2.400   23.5%
    Unexplained   0.000    0.0%
    Total        10.200  100.0%

    Line  Source  Added  Pieces   Drip  Unexplained  Step
       5  10.000  0.200   8.000  2.200        0.000  cut carcass
       9   2.000  0.000   1.800  0.200        0.000  cut 2.000 of green bacon

    Line     kg  Cost  Addition
       6  0.200  4.02  cure
      10  0.000  3.00  smoking

    """)
}

test "a rest is used later, or pools with more from the same step" with scenarios {
  input = purchase(weight: "30", unit: "lb", cost: "150.00") + """
    cut carcass:
      Eye of Round = 6
      109 rib = 20
      trim = 4
    cut 2.5  OF  eye of round:
      minute steaks = 2.2
      trim = 0.3
    cut 3.5 of eye of round+109 rib:
      roasts = 22
      trim = 1.5
    grind 5 of trim:
      ground beef = 4.6
      trim = 0.3
    prices:
      roasts = 12.00
      minute steaks = 10.00
      ground beef = 6.00
      trim = 3.00
    """
  expect_report(input, """
    Bought 30.000 lb for 150.00

    Product            lb  Price/lb  Sales value    Cost  Cost/lb
    roasts         22.000     12.00       264.00  124.96     5.68
    minute steaks   2.200     10.00        22.00   10.41     4.73
    ground beef     4.600      6.00        27.60   13.07     2.84
    trim            1.100      3.00         3.30    1.56     1.42
    Total          29.900                 316.90  150.00

    Weight           lb   Yield
    Products     29.900   99.7%
    Drip          0.000    0.0%
    Unexplained   0.100    0.3%
    Total        30.000  100.0%

    Line  Source  Pieces   Drip  Unexplained  Step
       5  30.000  30.000  0.000        0.000  cut carcass
       9   2.500   2.500  0.000        0.000  cut 2.500 of Eye of Round
      12  23.500  23.500  0.000        0.000  cut 3.500 of Eye of Round + 109 rib
      15   5.000   4.900  0.000        0.100  grind 5.000 of trim

    """)
}

test "a part can't be more than is on hand" with scenarios {
  input = purchase() + """
    cut carcass:
      trim = 10
    grind 6 of trim:
      mince = 6
    grind 4.001 of trim:
      burgers = 3
    prices:
      mince = 9.00
      burgers = 11.00
      trim = 5.00
    """
  expect_mistake(input, `line 9: the step takes 4.001 kg of "trim", but there is only 4.000 kg`)
}

test "pieces can't outweigh their part" with scenarios {
  input = purchase() + """
    cut carcass:
      trim = 10
    grind 6 of trim:
      mince = 6.001
    prices:
      mince = 9.00
      trim = 5.00
    """
  expect_mistake(input, "line 7: the pieces weigh 6.001 kg, but their source is only 6.000 kg")
}

test "a step can't take two parts of one piece" with scenarios {
  input = purchase() + """
    cut carcass:
      trim = 10
    grind 2 of trim + 3 of trim:
      mince = 5
    prices:
      mince = 9.00
      trim = 5.00
    """
  expect_mistake(input, `line 7: "trim" is named twice as a source`)
}

test "a part can't be 0" with scenarios {
  input = purchase() + """
    cut carcass:
      trim = 8
      fat = 2
    grind trim + 0 of fat:
      mince = 8
    prices:
      mince = 9.00
      fat = 1.00
    """
  expect_mistake(input, `line 8: expected a weight above 0, but found "0"`)
}

test "using a little of a discarded piece doesn't charge other meat for its cure" with scenarios {
  input = purchase(weight: "100", cost: "400.00") + """
    cut carcass:
      steak = 80
      shoulder = 20
    cut shoulder:
      + cure = 0 for 50
      ham = 10
      bone = 10
    cut 0.5 of bone:
      marrow = 0.5
    prices:
      steak = 10
      ham = 12
      marrow = 5
      bone = discard
    """
  expect_report(input, """
    Bought 100.000 kg for 400.00
    Added 0.000 kg for 50.00

    Product      kg  Price/kg  Sales value  Shared    Own    Cost  Cost/kg
    steak    80.000     10.00       800.00  366.76   0.00  366.76     4.58
    ham      10.000     12.00       120.00   33.18  47.62   80.80     8.08
    marrow    0.500      5.00         2.50    0.06   2.38    2.44     4.88
    Total    90.500                 922.50  400.00  50.00  450.00

    Weight            kg   Yield
    Products      90.500   90.5%
    Waste: bone    9.500    9.5%
    Drip           0.000    0.0%
    Unexplained    0.000    0.0%
    Total        100.000  100.0%

    Line   Source  Added   Pieces   Drip  Unexplained  Step
       5  100.000  0.000  100.000  0.000        0.000  cut carcass
       8   20.000  0.000   20.000  0.000        0.000  cut shoulder
      12    0.500  0.000    0.500  0.000        0.000  cut 0.500 of bone

    Line     kg   Cost  Addition
       9  0.000  50.00  cure

    """)
}

test "parts of a discarded piece share its added cost out of the weight that is used"
    with scenarios {
  input = purchase(weight: "40", cost: "160.00") + """
    cut carcass:
      chops = 12
      belly = 9
      leg = 11
      trim = 8
    cut belly:
      + cure = 0 for 18.00
      bacon = 6
      fat = 3
    cut leg:
      + brine = 0 for 10.00
      ham = 7
      fat = 4
    grind 5 of trim + 1.5 of fat:
      sausages = 6.5
    grind trim + 2.5 of fat:
      pate = 5.5
    prices:
      chops = 12.50
      bacon = 16.00
      ham = 14.00
      sausages = 11.00
      pate = 13.00
      fat = discard
    """
  expect_report(input, """
    Bought 40.000 kg for 160.00
    Added 0.000 kg for 28.00

    Product       kg  Price/kg  Sales value  Shared    Own    Cost  Cost/kg
    chops     12.000     12.50       150.00   52.29   0.00   52.29     4.36
    bacon      6.000     16.00        96.00   29.28  12.00   41.28     6.88
    ham        7.000     14.00        98.00   31.11   8.75   39.86     5.69
    sausages   6.500     11.00        71.50   23.98   2.72   26.70     4.11
    pate       5.500     13.00        71.50   23.34   4.53   27.87     5.07
    Total     37.000                 487.00  160.00  28.00  188.00

    Weight           kg   Yield
    Products     37.000   92.5%
    Waste: fat    3.000    7.5%
    Drip          0.000    0.0%
    Unexplained   0.000    0.0%
    Total        40.000  100.0%

    Line  Source  Added  Pieces   Drip  Unexplained  Step
       5  40.000  0.000  40.000  0.000        0.000  cut carcass
      10   9.000  0.000   9.000  0.000        0.000  cut belly
      14  11.000  0.000  11.000  0.000        0.000  cut leg
      18   6.500  0.000   6.500  0.000        0.000  grind 5.000 of trim + 1.500 of fat
      20   5.500  0.000   5.500  0.000        0.000  grind trim + 2.500 of fat

    Line     kg   Cost  Addition
      11  0.000  18.00  cure
      15  0.000  10.00  brine

    """)
}

test "the earliest weight of a discarded piece is used first" with scenarios {
  input = purchase(weight: "30", cost: "120.00") + """
    cut carcass:
      chops = 10
      belly = 8
      hock = 4
      bone = 8
    cut belly:
      + cure = 0 for 9.00
      bacon = 6
      bone = 2
    cut hock:
      + brine = 0 for 3.00
      bone = 4
    cut 5 of bone:
      dog bones = 5
    cut 2 of bacon:
      lardons = 2
    prices:
      chops = 12.00
      bacon = 16.00
      lardons = 18.00
      dog bones = 2.00
      bone = discard
    """
  expect_report(input, """
    Bought 30.000 kg for 120.00
    Added 0.000 kg for 12.00

    Product        kg  Price/kg  Sales value  Shared   Own    Cost  Cost/kg
    chops      10.000     12.00       120.00   66.79  0.00   66.79     6.68
    bacon       4.000     16.00        64.00   32.28  6.00   38.28     9.57
    lardons     2.000     18.00        36.00   18.37  3.00   21.37    10.69
    dog bones   5.000      2.00        10.00    5.56  0.00    5.56     1.11
    Total      21.000                 230.00  123.00  9.00  132.00

    Weight           kg   Yield
    Products     21.000   70.0%
    Waste: bone   9.000   30.0%
    Drip          0.000    0.0%
    Unexplained   0.000    0.0%
    Total        30.000  100.0%

    Line  Source  Added  Pieces   Drip  Unexplained  Step
       5  30.000  0.000  30.000  0.000        0.000  cut carcass
      10   8.000  0.000   8.000  0.000        0.000  cut belly
      14   4.000  0.000   4.000  0.000        0.000  cut hock
      17   5.000  0.000   5.000  0.000        0.000  cut 5.000 of bone
      19   2.000  0.000   2.000  0.000        0.000  cut 2.000 of bacon

    Line     kg  Cost  Addition
      11  0.000  9.00  cure
      15  0.000  3.00  brine

    Added cost shared by all: 3.00

    """)
}

test "a step on one line isn't taken for a price" with scenarios {
  input = purchase(weight: "100", cost: "400.00") + """
    cut carcass:
      leg = 60
      trim = 40
    prices:
      leg = 12
      trim = 4
      mince = 8
    grind 8 of trim: mince = 8
    """
  expect_mistake(input, `line 12: a heading needs a line of its own, so start a new line after ":"`)
}

test "a step on one line isn't taken for a piece" with scenarios {
  input = purchase(weight: "100", cost: "400.00") + """
    cut carcass:
      leg = 60
      loin = 40
    Cut loin: chops = 38
    prices:
      leg = 12
      chops = 14
    """
  expect_mistake(input, `line 8: a heading needs a line of its own, so start a new line after ":"`)
}

test "a # doesn't cut a price short" with scenarios {
  input = purchase(weight: "100", cost: "400.00") + """
    cut carcass:
      leg = 60
      loin = 40
    prices:
      leg = 2#50
      loin = 10
    """
  expect_mistake(input, `line 9: "#" starts a comment, so it can't go between two digits`)
}

test "any other # starts a comment, and a name may have a colon or begin with cut" with scenarios {
  input = purchase(weight: "20", unit: "lb", cost: "90.00") + """
    cut carcass:
      leg = 6#
      cut ham = 6 #8
      #109 rib = 4
      trim = 4  # was 4#2
    grind trim:
      mince 80:20 = 4
    prices:
      leg = 10
      cut ham = 15
      mince 80:20 = 7.50
    """
  expect_report(input, """
    Bought 20.000 lb for 90.00

    Product          lb  Price/lb  Sales value   Cost  Cost/lb
    leg           6.000     10.00        60.00  30.00     5.00
    cut ham       6.000     15.00        90.00  45.00     7.50
    mince 80:20   4.000      7.50        30.00  15.00     3.75
    Total        16.000                 180.00  90.00

    Weight           lb   Yield
    Products     16.000   80.0%
    Drip          0.000    0.0%
    Unexplained   4.000   20.0%
    Total        20.000  100.0%

    Line  Source  Pieces   Drip  Unexplained  Step
       5  20.000  16.000  0.000        4.000  cut carcass
      10   4.000   4.000  0.000        0.000  grind trim

    """)
}

test "a pound sign saved as Windows-1252 is refused on its line" with scenarios {
  with_tool(() => {
    var input = copy "purchase:\r\nunit = kg\r\nweight = 10\r\ncost = 50 # in ".bytes
    input.push(0xa3)
    input.extend("\r\nprices:\r\ncarcass = 6\r\n")
    write_file("pounds.txt", input)
    expect run_command("pounds.txt") == refusal(1, "line 4: {not_utf8}")
  })
}

// No byte above 0x7f is valid alone. `after` is any bytes, so it may have more that aren't valid.
type HighByte = u8 where it > 0x7f

test "the line of the first invalid byte is given" (
  endings: List<Ending>,
  invalid: HighByte,
  after: List<u8>?,
) {
  // A blank line has a space, since a CR and then an empty line with an LF would be one CR LF.
  line = each(" ", "# £5")
  above = endings.map(ending => "{line}{ending.text}").join("")
  var input = copy "{each("", "\u{feff}")}{above}{each("", "épaule = 2 # \u{fffd}")}".bytes
  input.push(invalid)
  if after is some(bytes) { input.extend(concat([" ", bytes])) }
  _ = cost_carcass(input) catch problem {
    expect problem == Problem { line: endings.size + 1, message: not_utf8 }
    return
  }

  panic("it was costed")
}

test "a part with its unit is refused, with help" with scenarios {
  input = purchase(weight: "100", cost: "400.00") + """
    cut carcass:
      leg = 60
      fat = 40
    grind 8 kg OF fat:
      dripping = 8
    prices:
      leg = 12
      fat = 1
      dripping = 4
    """
  expect_mistake(
    input,
    `line 8: there is no piece called "8 kg OF fat" above this line; write a part as in "8 of fat", with no unit`,
  )
}
