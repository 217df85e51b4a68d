// Compares the whole printed report with a plain model of the spec, which calls none of the
// program's code. It works in whole grams and cents, and keeps every piece apart instead of pooling
// them.
import ./account
import ./report
import ./sections { Problem }
import ./sheet

// There are few names, so that steps often pool pieces or name one that was used up.
type Name = carcass | loin | leg | trim | bone

// Pieces are drawn as a part of what's left of the source, so that most steps fit. A few don't.
type Tenths = Int where 0 <= it <= 11
type Grams = Int where 1 <= it <= 500_000
type Cents = Int where 0 <= it <= 500_000

type Unit = kg | lb
type Verb = cut | grind

data DrawnStep {
  verb: Verb,
  source: u8,
  other_source: Name?,
  pieces: [(Name, Tenths); 3],
  drip: Tenths,
}

data ModelPiece { name: Name, grams: Int }
data ModelProduct { name: Name, grams: Int, price: Int }

// A price of none means that the piece is discarded.
data ModelListing { name: Name, price: Cents? }

fn kilos(grams: Int) -> Text { "{grams / 1000}.{(grams % 1000).zero_pad(3)}" }
fn dollars(cents: Int) -> Text { "{cents / 100}.{(cents % 100).zero_pad(2)}" }

// Divides, and rounds half up.
fn rounded(dividend: Int, divisor: Int) -> Int { (2 * dividend + divisor) / (2 * divisor) }

// The sheet as it's written, and what the spec says follows from it.
data Model {
  unit: Unit,
  weight: Grams,
  cost: Cents,
  pieces: List<ModelPiece>,
  text: Text = "",
  listings: List<ModelListing> = [],
  step_rows: List<List<Text>> = [],
  drip: Int = 0,
  unexplained: Int = 0,
  bad_line: Int? = none,
}

fn Model.add_step(edit self, step: DrawnStep) {
  var sources: List<Name> = [@pieces[Int(step.source) % @pieces.size].name]
  if step.other_source is some(other) { sources.push(other) }
  line = @text.count("\n") + 1
  heading = "{step.verb.name} {sources.map(name => name.name).join(" + ")}"
  @text.add("{heading}:\n")

  is_on_hand = sources.all(name => @has(name))
  used = @pieces.filter(piece => sources.has(piece.name)).sum(piece => piece.grams)
  @pieces.retain(piece => not sources.has(piece.name))
  var left = used
  for (name, tenths) in step.pieces {
    grams = max(left, 0) * tenths / 10
    @text.add("{name.name} = {kilos(grams)}\n")
    @pieces.push(ModelPiece { name, grams })
    left -= grams
  }

  drip = max(left, 0) * step.drip / 10
  @text.add("drip = {kilos(drip)}\n")
  @drip += drip
  @unexplained += left - drip
  @step_rows.push([
    "{line}",
    kilos(used),
    kilos(used - left),
    kilos(drip),
    kilos(left - drip),
    heading,
  ])
  if not is_on_hand or Set.of(sources).size < sources.size or drip > left { @bad_line = line }
}

fn Model.has(self, name: Name) -> Bool { @pieces.any(piece => piece.name == name) }

fn Model.grams_of(self, name: Name) -> Int {
  @pieces.filter(piece => piece.name == name).sum(piece => piece.grams)
}

fn Model.products(self) -> List<ModelProduct> {
  @listings.filter(listing => @has(listing.name)).filter_map(listing => {
    some(ModelProduct {
      name: listing.name,
      grams: @grams_of(listing.name),
      price: try listing.price,
    })
  })
}

// Hands out the cents that rounding down leaves, one at a time, to whoever is owed the most.
fn model_shares(cost: Int, values: [Int]) -> List<Int> {
  total = values.sum()
  var shares = values.map(value => cost * value / total)
  while shares.sum() < cost {
    var neediest = 0
    for at in 0..values.size {
      owed = cost * values[at] - shares[at] * total
      if owed > cost * values[neediest] - shares[neediest] * total { neediest = at }
    }

    shares[neediest] += 1
  }

  shares
}

// Pads each column to its widest cell. All but the column of names are aligned right.
fn lay_out(rows: [List<Text>], name_column: Int) -> Text {
  var text = ""
  for row in rows {
    var line = ""
    for at, cell in row {
      widest = rows.filter_map(other => other.get(at)?.size).max() else panic("this row has it")
      padding = " ".repeat(widest - cell.size)
      line.add(if at == name_column { "{cell}{padding}  " } else { "{padding}{cell}  " })
    }

    text.add("{line.trim_end()}\n")
  }

  text
}

fn Model.product_table(self) -> Text {
  unit = @unit.name
  products = @products()
  shares = model_shares(@cost, products.map(product => product.grams * product.price))
  var rows: List<List<Text>> = [
    ["Product", unit, "Price/{unit}", "Sales value", "Cost", "Cost/{unit}"],
  ]
  var total_value = 0
  for at, product in products {
    value = rounded(product.grams * product.price, 1000)
    total_value += value
    rows.push([
      product.name.name,
      kilos(product.grams),
      dollars(product.price),
      dollars(value),
      dollars(shares[at]),
      if product.grams == 0 { "-" } else { dollars(rounded(shares[at] * 1000, product.grams)) },
    ])
  }

  sold_grams = products.sum(product => product.grams)
  rows.push(["Total", kilos(sold_grams), "", dollars(total_value), dollars(@cost)])
  lay_out(rows, 0)
}

fn Model.weight_row(self, label: Str, grams: Int) -> List<Text> {
  per_thousand = rounded(grams * 1000, @weight)
  [label, kilos(grams), "{per_thousand / 10}.{per_thousand % 10}%"]
}

fn Model.weight_table(self) -> Text {
  var rows: List<List<Text>> = [["Weight", @unit.name, "Yield"]]
  rows.push(@weight_row("Products", @products().sum(product => product.grams)))
  for listing in @listings {
    if listing.price is none and @has(listing.name) {
      rows.push(@weight_row("Waste: {listing.name.name}", @grams_of(listing.name)))
    }
  }

  rows.push(@weight_row("Drip", @drip))
  rows.push(@weight_row("Unexplained", @unexplained))
  rows.push(@weight_row("Total", @weight))
  lay_out(rows, 0)
}

fn Model.report(self) -> Text {
  var text = "Bought {kilos(@weight)} {@unit.name} for {dollars(@cost)}\n"
  text.add("\n{@product_table()}\n{@weight_table()}")
  if not @step_rows.is_empty() {
    headings: List<List<Text>> = [["Line", "Source", "Pieces", "Drip", "Unexplained", "Step"]]
    text.add("\n{lay_out(headings + @step_rows, 5)}")
  }

  unused = @listings.filter(listing => listing.price is not none and not @has(listing.name))
  if not unused.is_empty() {
    text.add("\nPrices not used: {unused.map(listing => listing.name.name).join(", ")}\n")
  }

  text
}

fn printed_report(text: Str) -> Text {
  written = sheet.read(text)
  report.render(written, account.settle(written))
}

fn check_report(model: Model) {
  if model.products().all(product => product.grams * product.price == 0) {
    expect printed_report(model.text) fails Problem { line: none, .. }
  } else {
    expect printed_report(model.text) == model.report()
  }
}

test "the report agrees with the model" (
  unit: Unit,
  weight: Grams,
  cost: Cents,
  steps: List<DrawnStep>,
  prices: [Cents?; 5],
) {
  var model = Model { unit, weight, cost, pieces: [ModelPiece { name: :carcass, grams: weight }] }
  model.text.add(
    "purchase:\nunit = {unit.name}\nweight = {kilos(weight)}\ncost = {dollars(cost)}\nprices:\n"
  )
  for at, name in Name.all {
    model.text.add("{name.name} = {prices[at].map(price => dollars(price)) else "discard"}\n")
    model.listings.push(ModelListing { name, price: prices[at] })
  }

  // The sheet is checked after each step, since a long one nearly always has a mistake in the end.
  check_report(model)
  for step in steps {
    model.add_step(step)
    if model.bad_line is some(bad_line) {
      _ = printed_report(model.text) catch problem {
        expect problem.line == bad_line
        return
      }

      panic("a step that should be refused was costed")
    }

    check_report(model)
  }
}
