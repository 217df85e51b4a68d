// Compares the printed report with a plain model of the spec, which calls none of the program's
// code. It works in whole grams and cents, and keeps every piece apart instead of pooling them.
import ./account
import ./report
import ./sections { Problem }
import ./sheet

// There are few names, so that steps often pool pieces or name one that was used up.
type Name = carcass | loin | leg | trim | bone

// Pieces are drawn as a part of what's left of the source, so that most steps fit. A few don't.
type Tenths = Int where 0 <= it <= 11
type Grams = Int where 1 <= it <= 500_000
type Cents = Int where 0 <= it <= 500_000

data DrawnStep { source: u8, other_source: Name?, pieces: [(Name, Tenths); 3], drip: Tenths }
data ModelPiece { name: Name, grams: Int }

fn kilos(grams: Int) -> Text { "{grams / 1000}.{(grams % 1000).zero_pad(3)}" }
fn dollars(cents: Int) -> Text { "{cents / 100}.{(cents % 100).zero_pad(2)}" }

// The sheet as it's written, and what the spec says follows from it.
data Model {
  text: Text,
  pieces: List<ModelPiece>,
  drip: Int = 0,
  unexplained: Int = 0,
  bad_line: Int? = none,
}

fn Model.add_step(edit self, step: DrawnStep) {
  var sources: List<Name> = [@pieces[Int(step.source) % @pieces.size].name]
  if step.other_source is some(other) { sources.push(other) }
  line = @text.count("\n") + 1
  @text.add("grind {sources.map(name => name.name).join(" + ")}:\n")

  is_on_hand = sources.all(name => @pieces.any(piece => piece.name == name))
  var left = @pieces.filter(piece => sources.has(piece.name)).sum(piece => piece.grams)
  @pieces.retain(piece => not sources.has(piece.name))
  for (name, tenths) in step.pieces {
    grams = max(left, 0) * tenths / 10
    @text.add("{name.name} = {kilos(grams)}\n")
    @pieces.push(ModelPiece { name, grams })
    left -= grams
  }

  drip = max(left, 0) * step.drip / 10
  @text.add("drip = {kilos(drip)}\n")
  @drip += drip
  @unexplained += left - drip
  if not is_on_hand or Set.of(sources).size < sources.size or drip > left { @bad_line = line }
}

fn Model.grams_of(self, name: Name) -> Int {
  @pieces.filter(piece => piece.name == name).sum(piece => piece.grams)
}

// Hands out the cents that rounding down leaves, one at a time, to whoever is owed the most.
fn model_shares(cost: Int, values: [Int]) -> List<Int> {
  total = values.sum()
  var shares = values.map(value => cost * value / total)
  while shares.sum() < cost {
    var neediest = 0
    for at in 0..values.size {
      owed = cost * values[at] - shares[at] * total
      if owed > cost * values[neediest] - shares[neediest] * total { neediest = at }
    }

    shares[neediest] += 1
  }

  shares
}

fn printed_report(text: Str) -> Text {
  written = sheet.read(text)
  report.render(written, account.settle(written))
}

// The given columns of the rows of one of the report's tables, without its heading.
fn columns(printed: Str, table_number: Int, wanted: [Int]) -> List<Text> {
  rows = printed.split_text("\n\n").list()[table_number].replace("Waste: ", "Waste:")
  rows.lines()[1..].map(row => wanted.filter_map(at => row.words().get(at)).join(" "))
}

// A price of none means that the piece is discarded.
test "the report agrees with the model" (
  weight: Grams,
  cost: Cents,
  steps: List<DrawnStep>,
  prices: [Cents?; 5],
) {
  var model = Model {
    text: "purchase:\nunit = kg\nweight = {kilos(weight)}\ncost = {dollars(cost)}\nprices:\n",
    pieces: [ModelPiece { name: :carcass, grams: weight }],
  }

  for at, name in Name.all {
    model.text.add("{name.name} = {prices[at].map(price => dollars(price)) else "discard"}\n")
  }

  // The sheet is checked after each step, since a long one nearly always has a mistake in the end.
  for step in steps {
    model.add_step(step)
    if model.bad_line is some(bad_line) {
      _ = printed_report(model.text) catch problem {
        expect problem.line == bad_line
        return
      }

      panic("a step that should be refused was costed")
    }

    check_report(model, weight, cost, prices)
  }
}

fn check_report(model: Model, weight: Int, cost: Int, prices: [Cents?]) {
  finished = Name.all.filter(name => model.pieces.any(piece => piece.name == name))
  sold = finished.filter(name => prices[Int(name)] is not none)
  values = sold.map(name => model.grams_of(name) * (prices[Int(name)] else panic("it's sold")))
  if values.sum() == 0 {
    expect printed_report(model.text) fails Problem { line: none, .. }
    return
  }

  printed = printed_report(model.text)
  shares = model_shares(cost, values)
  sold_grams = sold.sum(name => model.grams_of(name))
  product_rows = List.filled_by(sold.size, at => {
    "{sold[at].name} {kilos(model.grams_of(sold[at]))} {dollars(shares[at])}"
  })

  expect columns(printed, 1, [0, 1, 4])[..sold.size] == product_rows
  expect columns(printed, 1, [0, 1, 3])[sold.size..]
    == ["Total {kilos(sold_grams)} {dollars(cost)}"]

  var weight_rows: List<Text> = ["Products {kilos(sold_grams)}"]
  for name in finished {
    if not sold.has(name) {
      weight_rows.push("Waste:{name.name} {kilos(model.grams_of(name))}")
    }
  }

  weight_rows.push("Drip {kilos(model.drip)}")
  weight_rows.push("Unexplained {kilos(model.unexplained)}")
  weight_rows.push("Total {kilos(weight)}")
  expect columns(printed, 2, [0, 1]) == weight_rows
}
