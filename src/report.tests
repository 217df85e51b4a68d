import ./helpers { purchase }

fn report_of(weight: Str, cost: Str, lines: Str) -> Text {
  written = sheet.read(purchase(weight, "lb", cost) + lines)
  render(written, account.settle(written))
}

test "a carcass that is sold whole has no steps to show" {
  expect report_of("8", "1", "prices:\ncarcass = 6") == """
    Bought 8.000 lb for 1.00

    Product     lb  Price/lb  Sales value  Cost  Cost/lb
    carcass  8.000      6.00        48.00  1.00     0.13
    Total    8.000                  48.00  1.00

    Weight          lb   Yield
    Products     8.000  100.0%
    Drip         0.000    0.0%
    Unexplained  0.000    0.0%
    Total        8.000  100.0%

    """
}

test "a product with no weight has no cost by weight" {
  report = report_of("1", "5", "cut carcass:\na = 1\nb = 0\nprices:\na = 9\nb = 9")
  expect report.lines()[4].words().list() == ["b", "0.000", "9.00", "0.00", "0.00", "-"]
}

test "the total sales value is that of the rows" {
  report = report_of("1", "5", "cut carcass:\na = 0.5\nb = 0.5\nprices:\na = 0.01\nb = 0.01")
  expect report.lines()[5].words().list() == ["Total", "1.000", "0.02", "5.00"]
}

test "a name can't send control characters to the terminal" {
  name = "\u{1b}[2J"
  report = report_of(
    "2",
    "5",
    "cut carcass:\n{name}a = 2\ncut {name}a:\n{name}b = 1\n{name}c = 1\nprices:\n{name}a = 1\n{name}b = 1\n{name}c = discard",
  )
  expect not report.contains("\u{1b}") and report.count("\u{fffd}") == 4
}

test "a figure that is too large to show is refused" {
  expect report_of("0.001", "90000000000000000", "prices:\ncarcass = 1") fails Problem {
    message: `the cost of "carcass" by weight is too large to work out`,
    ..,
  }

  pieces = List.filled_by(1100, n => "p{n} = 1\n").join("")
  prices = pieces.replace("= 1", "= 90000000000000")
  expect report_of("1100", "1", "cut carcass:\n{pieces}prices:\n{prices}") fails Problem {
    message: "the total sales value is too large to work out",
    ..,
  }
}

test "the heaviest purchase that can be read is pooled and reported" {
  half = "4611686018427387.903"
  report = report_of(
    "9223372036854775.807",
    "5",
    "cut carcass:\na = {half}\na = {half}\nb = 0.001\ngrind a + b:\nc = {half}\ndrip = {half}\nprices:\nc = 0.01",
  )
  expect report.lines()[7..11].map(row => row.words().list().join(" ")) == [
    "Products 4611686018427387.903 50.0%",
    "Drip 4611686018427387.903 50.0%",
    "Unexplained 0.001 0.0%",
    "Total 9223372036854775.807 100.0%",
  ]
}

test "an addition of nothing is still shown, and its name can't send control characters" {
  report = report_of("1", "5", "cut carcass:\n+ \u{1b}[2J = 0 for 0\na = 1\nprices:\na = 9")
  expect report.lines()[1] == "Added 0.000 lb for 0.00" and report.contains("Shared   Own")
  expect report.ends_with("Line     lb  Cost  Addition\n   6  0.000  0.00  \u{fffd}[2J\n")
}

test "the most weight and cost that can be added are reported" {
  report = report_of(
    "0.001",
    "0.01",
    "cut carcass:\n+ a = 9223372036854775.806 for 92233720368547758.06\nb = 1\nprices:\nb = 1",
  )
  rows = report.lines().map(row => row.words().list().join(" "))
  expect rows[5] == "Total 1.000 1.00 0.01 92233720368547758.06 92233720368547758.07"
  expect rows[11] == "Total 9223372036854775.807 100.0%"
}
