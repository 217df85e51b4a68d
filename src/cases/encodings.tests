// What an editor puts in a file unseen: line breaks, invisible marks, and bytes that aren't UTF-8.
import server/scenarios { run_command, write_file }
import ../helpers { Ending }
import ../main {
  cost_carcass, expect_mistake, expect_report, lamb_report, lamb_sheet, refusal, with_tool,
}
import ../sections { Problem }

const not_utf8 = "this line isn't UTF-8 text; save the file as UTF-8"

test "a comment that ends with a CR doesn't swallow the next line" with scenarios {
  mixed = lamb_sheet.replace("rack = 1.9\n", "rack = 1.9 # frenched\r")
  expect_report(mixed, lamb_report)
  expect_mistake(
    mixed.replace("chops = 2.6", "chops = 26"),
    "line 19: the pieces weigh 30.350 kg, but their source is only 7.100 kg",
  )
  expect_report(lamb_sheet.replace("\n", "\r"), lamb_report)
}

test "a byte order mark, CR LF and capitals change nothing" with scenarios {
  input = "\u{feff}PURCHASE:\r\n  Cost = 100.500\r\n  Weight = 40\r\n  Unit = LB\r\n"
    + "Prices:\r\n  Carcass = 4.25\r\n"
  expect_report(input, """
    Bought 40.000 lb for 100.50

    Product      lb  Price/lb  Sales value    Cost  Cost/lb
    carcass  40.000      4.25       170.00  100.50     2.51
    Total    40.000                 170.00  100.50

    Weight           lb   Yield
    Products     40.000  100.0%
    Drip          0.000    0.0%
    Unexplained   0.000    0.0%
    Total        40.000  100.0%

    """)
}

test "a sheet can be joined to a price list that starts with a byte order mark" with scenarios {
  expect_report(lamb_sheet.replace("prices:", "\u{feff}prices:"), lamb_report)
}

test "a name pasted with a zero-width space is the same name" with scenarios {
  expect_mistake(
    "{lamb_sheet}rack\u{200b} = 42.00\n",
    `line 39: "rack" is already listed on line 31`,
  )
  expect_report(lamb_sheet.replace("rack = 38", "rack\u{200b} = 38"), lamb_report)
}

// The marks are a byte order mark, a zero-width space, a word joiner and the three direction marks.
test "an invisible mark changes nothing, wherever it is" {
  mark = each("\u{feff}", "\u{200b}", "\u{2060}", "\u{200e}", "\u{200f}", "\u{61c}")
  for at in 0..=lamb_sheet.size {
    expect cost_carcass("{lamb_sheet[..at]}{mark}{lamb_sheet[at..]}") == lamb_report
  }
}

test "a file in Latin-1 is refused at its first byte" with scenarios {
  with_tool(() => {
    write_file("latin1.txt", [0xc9, 'p'])
    expect run_command("latin1.txt") == refusal(1, "line 1: {not_utf8}")
  })
}

test "a pound sign saved as Windows-1252 is refused on its line" with scenarios {
  with_tool(() => {
    var input = copy "purchase:\r\nunit = kg\r\nweight = 10\r\ncost = 50 # in ".bytes
    input.push(0xa3)
    input.extend("\r\nprices:\r\ncarcass = 6\r\n")
    write_file("pounds.txt", input)
    expect run_command("pounds.txt") == refusal(1, "line 4: {not_utf8}")
  })
}

// No byte above 0x7f is valid alone. `after` is any bytes, so it may have more that aren't valid.
type HighByte = u8 where it > 0x7f

test "the line of the first invalid byte is given" (
  endings: List<Ending>,
  invalid: HighByte,
  after: List<u8>?,
) {
  // A blank line has a space, since a CR and then an empty line with an LF would be one CR LF.
  line = each(" ", "# £5")
  above = endings.map(ending => "{line}{ending.text}").join("")
  var input = copy "{each("", "\u{feff}")}{above}{each("", "épaule = 2 # \u{fffd}")}".bytes
  input.push(invalid)
  if after is some(bytes) { input.extend(concat([" ", bytes])) }
  _ = cost_carcass(input) catch problem {
    expect problem == Problem { line: endings.size + 1, message: not_utf8 }
    return
  }

  panic("it was costed")
}
