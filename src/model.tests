// Compares the whole printed report, or the message, with a plain model of the spec, which calls
// none of the program's code. It works in whole grams and cents, and keeps every piece apart
// instead of pooling them.
import random
import ./account
import ./report
import ./sections { Problem }
import ./sheet

// There are few names, so that steps often pool pieces or name one that was used up. Each has three
// spellings, which differ in case, in spacing or in how an accent is typed.
table Name | plain: Str   | capitals: Str | odd: Str {
  carcass  | "carcass"    | "CARCASS"     | "Carcass"
  loin     | "loin chops" | "Loin Chops"  | "loin \t\u{a0}chops"
  shoulder | "épaule"     | "ÉPAULE"      | "e\u{301}paule"
  trim     | "trim"       | "TRIM"        | "tRim"
  bone     | "bone"       | "Bone"        | "BONE"
}

type Spelling = plain | capitals | odd
data TypedName { name: Name, spelling: Spelling }

// Pieces are drawn as a part of what's left of the source, so that most steps fit. A few don't.
type Tenths = Int where 0 <= it <= 11
type Grams = Int where 1 <= it <= 500_000
type Cents = Int where 0 <= it <= 500_000

type Unit = kg | lb
type Verb = cut | grind

data DrawnStep {
  verb: Verb,
  source: u8,
  source_spelling: Spelling,
  other_sources: [TypedName?; 2],
  pieces: [(TypedName, Tenths)?; 3],
  drips: [Tenths?; 2],
}

// A price of none means that the piece is discarded. The price list is in order of rank.
data DrawnListing { spelling: Spelling, price: Cents?, rank: u8, is_above_steps: Bool }

data DrawnSheet {
  unit: Unit,
  weight: Grams,
  cost: Cents,
  is_purchase_last: Bool,
  steps: List<DrawnStep>,
  listings: [DrawnListing; 5],  // There is one for each Name.
  unlisted: Name?,
}

data ModelPiece { name: Name, grams: Int }
data ModelProduct { name: Name, grams: Int, price: Int }
data ModelListing { name: Name, price: Cents? }

fn kilos(grams: Int) -> Text { "{grams / 1000}.{(grams % 1000).zero_pad(3)}" }
fn dollars(cents: Int) -> Text { "{cents / 100}.{(cents % 100).zero_pad(2)}" }

// Divides, and rounds half up.
fn rounded(dividend: Int, divisor: Int) -> Int { (2 * dividend + divisor) / (2 * divisor) }

// The sheet as it's written, and what the spec says follows from it.
data Model {
  unit: Unit,
  weight: Grams,
  cost: Cents,
  pieces: List<ModelPiece>,
  text: Text = "",
  listings: List<ModelListing> = [],
  first_spellings: List<(Name, Text)> = [(:carcass, "carcass")],
  last_used: [Int?; 5] = [none; 5],  // These two have a line number for each Name.
  last_made: [Int?; 5] = [none; 5],
  step_rows: List<List<Text>> = [],
  drip: Int = 0,
  unexplained: Int = 0,
  bad_step: Problem? = none,
}

// Returns the name as it's typed, and remembers how the report should show it.
fn Model.spell(edit self, typed: TypedName) -> Text {
  text = match typed.spelling {
    :plain => typed.name.plain
    :capitals => typed.name.capitals
    :odd => typed.name.odd
  }

  @first_spellings.push((typed.name, text.replace(" \t\u{a0}", " ")))
  text
}

fn Model.shown(self, name: Name) -> Text {
  @first_spellings.first_where(((other, _)) => other == name)?.1 else panic("it was typed")
}

fn Model.add_purchase(edit self) {
  @text.add("purchase:\nunit = {@unit.name}\nweight = {kilos(@weight)}\ncost = {dollars(@cost)}\n")
}

fn Model.add_prices(edit self, drawn: DrawnSheet, is_above_steps: Bool) {
  @text.add("\n# Today's\nprices:\n")
  for name in Name.all.sorted_by(each_name => drawn.listings[Int(each_name)].rank) {
    listing = drawn.listings[Int(name)]
    if listing.is_above_steps != is_above_steps or drawn.unlisted == name { continue }
    typed = @spell(TypedName { name, spelling: listing.spelling })
    @text.add("{typed} = {listing.price.map(price => dollars(price)) else "discard"}\n")
    @listings.push(ModelListing { name, price: listing.price })
  }
}

fn Model.add_step(edit self, step: DrawnStep) {
  first = @pieces.get(Int(step.source) % max(@pieces.size, 1))?.name else Name.carcass
  var typed_sources: List<TypedName> = [TypedName { name: first, spelling: step.source_spelling }]
  typed_sources.append(step.other_sources.filter_map(other => other))
  sources = typed_sources.map(typed => typed.name)
  line = @text.count("\n") + 1
  spelled = typed_sources.map(typed => @spell(typed))
  @text.add("{step.verb.name} {spelled.join(" + ")}:\n")

  source_mistake = @mistake_in(sources)
  used = @pieces.filter(piece => sources.has(piece.name)).sum(piece => piece.grams)
  @pieces.retain(piece => not sources.has(piece.name))
  for name in sources { @last_used[Int(name)] = line }

  var made = 0, drip = 0
  for (typed, tenths) in step.pieces.filter_map(piece => piece) {
    grams = max(used - made, 0) * tenths / 10
    name = @spell(typed)
    @text.add("{name} = {kilos(grams)}\n")
    @pieces.push(ModelPiece { name: typed.name, grams })
    @last_made[Int(typed.name)] = line
    made += grams
  }

  for tenths in step.drips.filter_map(part => part) {
    grams = max(used - made - drip, 0) * tenths / 10
    @text.add("drip = {kilos(grams)}\n")
    drip += grams
  }

  if (source_mistake else weight_mistake(used, made, drip, @unit.name)) is some(message) {
    @bad_step = Problem { line, message }
    return
  }

  missing = used - made - drip
  heading = "{step.verb.name} {sources.map(name => @shown(name)).join(" + ")}"
  @step_rows.push(["{line}", kilos(used), kilos(made), kilos(drip), kilos(missing), heading])
  @drip += drip
  @unexplained += missing
}

fn Model.mistake_in(self, sources: [Name]) -> Text? {
  for at, name in sources {
    quoted = "\"{@shown(name)}\""
    if sources[..at].has(name) { return "{quoted} is named twice as a source" }
    if @has(name) { continue }
    line = @last_used[Int(name)] else return "there is no piece called {quoted} above this line"
    return "{quoted} was already used up on line {line}"
  }

  none
}

fn weight_mistake(used: Int, made: Int, drip: Int, unit: Str) -> Text? {
  if made > used {
    "the pieces weigh {kilos(made)} {unit}, but their source is only {kilos(used)} {unit}"
  } else if made + drip > used {
    "the drip is {kilos(drip)} {unit}, but the pieces leave only {kilos(used - made)} {unit} of their source"
  } else {
    none
  }
}

fn Model.has(self, name: Name) -> Bool { @pieces.any(piece => piece.name == name) }

fn Model.grams_of(self, name: Name) -> Int {
  @pieces.filter(piece => piece.name == name).sum(piece => piece.grams)
}

fn Model.products(self) -> List<ModelProduct> {
  @listings.filter(listing => @has(listing.name)).filter_map(listing => {
    some(ModelProduct {
      name: listing.name,
      grams: @grams_of(listing.name),
      price: try listing.price,
    })
  })
}

// Hands out the cents that rounding down leaves, one at a time, to whoever is owed the most.
fn model_shares(cost: Int, values: [Int]) -> List<Int> {
  total = values.sum()
  var shares = values.map(value => cost * value / total)
  while shares.sum() < cost {
    var neediest = 0
    for at in 0..values.size {
      owed = cost * values[at] - shares[at] * total
      if owed > cost * values[neediest] - shares[neediest] * total { neediest = at }
    }

    shares[neediest] += 1
  }

  shares
}

// An accent that is typed by itself takes up no room.
fn width(cell: Str) -> Int { cell.char_count() - cell.count("\u{301}") }

// Pads each column to its widest cell. All but the column of names are aligned right.
fn lay_out(rows: [List<Text>], name_column: Int) -> Text {
  var text = ""
  for row in rows {
    var line = ""
    for at, cell in row {
      widest = rows.filter_map(other => other.get(at).map(its => width(its))).max()
        else panic("this row has it")
      padding = " ".repeat(widest - width(cell))
      line.add(if at == name_column { "{cell}{padding}  " } else { "{padding}{cell}  " })
    }

    text.add("{line.trim_end()}\n")
  }

  text
}

fn Model.product_table(self) -> Text {
  unit = @unit.name
  products = @products()
  shares = model_shares(@cost, products.map(product => product.grams * product.price))
  var rows: List<List<Text>> = [
    ["Product", unit, "Price/{unit}", "Sales value", "Cost", "Cost/{unit}"],
  ]
  var total_value = 0
  for at, product in products {
    value = rounded(product.grams * product.price, 1000)
    total_value += value
    rows.push([
      @shown(product.name),
      kilos(product.grams),
      dollars(product.price),
      dollars(value),
      dollars(shares[at]),
      if product.grams == 0 { "-" } else { dollars(rounded(shares[at] * 1000, product.grams)) },
    ])
  }

  sold_grams = products.sum(product => product.grams)
  rows.push(["Total", kilos(sold_grams), "", dollars(total_value), dollars(@cost)])
  lay_out(rows, 0)
}

fn Model.weight_row(self, label: Str, grams: Int) -> List<Text> {
  per_thousand = rounded(grams * 1000, @weight)
  [label, kilos(grams), "{per_thousand / 10}.{per_thousand % 10}%"]
}

fn Model.weight_table(self) -> Text {
  var rows: List<List<Text>> = [["Weight", @unit.name, "Yield"]]
  rows.push(@weight_row("Products", @products().sum(product => product.grams)))
  for listing in @listings {
    if listing.price is none and @has(listing.name) {
      rows.push(@weight_row("Waste: {@shown(listing.name)}", @grams_of(listing.name)))
    }
  }

  rows.push(@weight_row("Drip", @drip))
  rows.push(@weight_row("Unexplained", @unexplained))
  rows.push(@weight_row("Total", @weight))
  lay_out(rows, 0)
}

fn Model.report(self) -> Text {
  var text = "Bought {kilos(@weight)} {@unit.name} for {dollars(@cost)}\n"
  text.add("\n{@product_table()}\n{@weight_table()}")
  if not @step_rows.is_empty() {
    headings: List<List<Text>> = [["Line", "Source", "Pieces", "Drip", "Unexplained", "Step"]]
    text.add("\n{lay_out(headings + @step_rows, 5)}")
  }

  unused = @listings.filter(listing => listing.price is not none and not @has(listing.name))
  if not unused.is_empty() {
    text.add("\nPrices not used: {unused.map(listing => @shown(listing.name)).join(", ")}\n")
  }

  text
}

fn printed_report(text: Str) -> Text {
  written = sheet.read(text)
  report.render(written, account.settle(written))
}

fn Model.problem(self) -> Problem? {
  if @bad_step is some(problem) { return problem }
  for piece in @pieces {
    if not @listings.any(listing => listing.name == piece.name) {
      return Problem {
        line: @last_made[Int(piece.name)],
        message: "\"{@shown(piece.name)}\" is left after cutting, so it needs a price or \"discard\" under \"prices:\"",
      }
    }
  }

  if @products().any(product => product.grams * product.price > 0) { return none }
  Problem { line: none, message: "nothing has any sales value, so nothing can carry the cost" }
}

// Finishes the sheet after the steps so far, and expects the model's report or its message.
fn check_report(take model: Model, drawn: DrawnSheet) {
  model.add_prices(drawn, is_above_steps: false)
  if drawn.is_purchase_last { model.add_purchase() }
  printed = printed_report(model.text) catch problem {
    expect model.problem() == problem
    return
  }

  expect model.problem() is none
  expect printed == model.report()
}

// The sheet is checked after each step. A step that is refused is then taken out again, or a long
// sheet would nearly always stop at an early mistake.
fn check_sheet(drawn: DrawnSheet) {
  var model = Model {
    unit: drawn.unit,
    weight: drawn.weight,
    cost: drawn.cost,
    pieces: [ModelPiece { name: :carcass, grams: drawn.weight }],
  }

  if not drawn.is_purchase_last { model.add_purchase() }
  model.add_prices(drawn, is_above_steps: true)
  check_report(model, drawn)
  for step in drawn.steps {
    var longer = copy model
    longer.add_step(step)
    check_report(longer, drawn)
    if longer.bad_step is none { model = longer }
  }
}

test "the report or the message agrees with the model" (drawn: DrawnSheet) { check_sheet(drawn) }

// Generated values lean toward 0 and the ends of their ranges, so those sheets seldom end with
// several products to share the cost. These are drawn so that they mostly do.
fn busy_sheet(seed: u64) -> DrawnSheet {
  var rng = random.new(seed)

  // With small round numbers, shares often tie and figures often fall on a half.
  is_round = rng.below(2) == 0
  var listings = [DrawnListing { spelling: :plain, price: none, rank: 0, is_above_steps: true }; 5]
  for edit listing in listings {
    price = if is_round { 25 * rng.below(4) } else { rng.below(5000) }
    listing = DrawnListing {
      spelling: Spelling.all[rng.below(3)],
      price: if rng.below(5) == 0 { none } else { price },
      rank: u8(rng.below(256)),
      is_above_steps: rng.below(2) == 0,
    }
  }

  var steps = List<DrawnStep>()
  for _ in 0..6 { steps.push(busy_step(edit rng)) }
  DrawnSheet {
    unit: Unit.all[rng.below(2)],
    weight: if is_round { 2000 * (1 + rng.below(8)) } else { 1 + rng.below(500_000) },
    cost: rng.below(500_000),
    is_purchase_last: rng.below(2) == 0,
    steps,
    listings,
    unlisted: if rng.below(10) == 0 { any_name(edit rng).name } else { none },
  }
}

fn busy_step(edit rng: random.Rng) -> DrawnStep {
  DrawnStep {
    verb: Verb.all[rng.below(2)],
    source: u8(rng.below(256)),
    source_spelling: Spelling.all[rng.below(3)],
    other_sources: [if rng.below(3) == 0 { any_name(edit rng) } else { none }, none],
    pieces: [
      (any_name(edit rng), 1 + rng.below(5)),
      (any_name(edit rng), 5),
      (any_name(edit rng), 5 + rng.below(6)),
    ],
    drips: [rng.below(6), rng.below(11)],
  }
}

fn any_name(edit rng: random.Rng) -> TypedName {
  TypedName { name: Name.all[rng.below(5)], spelling: Spelling.all[rng.below(3)] }
}

test "sheets with many products agree with the model" (seed: u64) { check_sheet(busy_sheet(seed)) }
