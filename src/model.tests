// Compares the whole printed report, or the message, with a plain model of the spec, which calls
// none of the program's code. It works in whole grams and cents. Where the program pools pieces of
// one name, the model keeps each apart as a Lot, and uses the earliest first.
import random
import ./account
import ./report
import ./sections { Problem }
import ./sheet

// There are few names, so that steps often pool pieces or name one that was used up. Each has three
// spellings, which differ in case, in spacing or in how an accent is typed.
table Name | plain: Str   | capitals: Str | odd: Str {
  carcass  | "carcass"    | "CARCASS"     | "Carcass"
  loin     | "loin chops" | "Loin Chops"  | "loin \t\u{a0}chops"
  shoulder | "épaule"     | "ÉPAULE"      | "e\u{301}paule"
  trim     | "trim"       | "TRIM"        | "tRim"
  bone     | "bone"       | "Bone"        | "BONE"
}

type Spelling = plain | capitals | odd
data TypedName { name: Name, spelling: Spelling }

// Pieces are drawn as a part of what's left of the source, so that most steps fit. A few don't.
type Tenths = Int where 0 <= it <= 11
type Grams = Int where 1 <= it <= 500_000
type AddedGrams = Int where 0 <= it <= 500_000
type Cents = Int where 0 <= it <= 500_000

type Unit = kg | lb
type Verb = cut | grind

type Charge = whole | by_weight  // Whether an addition is written with "for" or with "at".

const last_place = 3

type Place = Int where 0 <= it <= last_place

// Its label is one of the pieces' names. It's written above the piece at `place`, or below them
// all.
data DrawnAddition {
  label: TypedName,
  grams: AddedGrams,
  charge: Charge,
  cents: Cents,
  place: Place,
}

// A part is drawn as tenths of what there is, so it may be 0, all of it or too much.
data DrawnStep {
  verb: Verb,
  source: u8,
  source_spelling: Spelling,
  other_sources: [TypedName?; 2],
  parts: [Tenths?; 3],  // There is one for each source.
  pieces: [(TypedName, Tenths)?; 3],
  drips: [Tenths?; 2],
  additions: [DrawnAddition?; 2],
}

// A price of none means that the piece is discarded. The price list is in order of rank.
data DrawnListing { spelling: Spelling, price: Cents?, rank: u8, is_above_steps: Bool }

data DrawnSheet {
  unit: Unit,
  weight: Grams,
  cost: Cents,
  is_purchase_last: Bool,
  steps: List<DrawnStep>,
  listings: [DrawnListing; 5],  // There is one for each Name.
  unlisted: Name?,
}

data ModelSource { name: Name, spelling: Spelling, whole: Int, part: Int? }
data ModelPiece { name: Name, spelling: Spelling, grams: Int, place: Int }
data ModelAddition { line: Int, label: Text, grams: Int, cents: Int }

// A drawn step, with its sources picked and its weights worked out.
data ModelStep {
  line: Int,
  verb: Verb,
  sources: List<ModelSource>,
  additions: List<DrawnAddition>,
  pieces: List<ModelPiece> = [],
  drips: List<Int> = [],
}

// One piece as a step made it, and how much of it later steps used. The purchase is step -1. A lot
// that weighs nothing is still on hand until a step names it.
data Lot { name: Name, made_by: Int, grams: Int, used: Int = 0, is_on_hand: Bool = true }

data ModelProduct { name: Name, grams: Int, price: Int }
data ModelListing { name: Name, price: Cents? }

fn kilos(grams: Int) -> Text { "{grams / 1000}.{(grams % 1000).zero_pad(3)}" }
fn dollars(cents: Int) -> Text { "{cents / 100}.{(cents % 100).zero_pad(2)}" }

// Divides, and rounds half up.
fn rounded(dividend: Int, divisor: Int) -> Int { (2 * dividend + divisor) / (2 * divisor) }

// The sheet as it's written, and what the spec says follows from it.
data Model {
  unit: Unit,
  weight: Grams,
  cost: Cents,
  lots: List<Lot>,
  text: Text = "",
  listings: List<ModelListing> = [],
  first_spellings: List<(Name, Text)> = [(:carcass, "carcass")],
  last_used: [Int?; 5] = [none; 5],  // These two have a line number for each Name.
  last_made: [Int?; 5] = [none; 5],
  steps: List<ModelStep> = [],
  additions: List<ModelAddition> = [],
  bad_step: Problem? = none,
}

fn TypedName.as_typed(self) -> Text {
  match @spelling {
    :plain => @name.plain
    :capitals => @name.capitals
    :odd => @name.odd
  }
}

fn TypedName.as_shown(self) -> Text { @as_typed().replace(" \t\u{a0}", " ") }

// Returns the name as it's typed, and remembers how the report should show it.
fn Model.spell(edit self, typed: TypedName) -> Text {
  @first_spellings.push((typed.name, typed.as_shown()))
  typed.as_typed()
}

fn Model.shown(self, name: Name) -> Text {
  @first_spellings.first_where(((other, _)) => other == name)?.1 else panic("it was typed")
}

fn Model.next_line(self) -> Int { @text.count("\n") + 1 }

fn Model.add_purchase(edit self) {
  @text.add("purchase:\nunit = {@unit.name}\nweight = {kilos(@weight)}\ncost = {dollars(@cost)}\n")
}

fn Model.add_prices(edit self, drawn: DrawnSheet, is_above_steps: Bool) {
  @text.add("\n# Today's\nprices:\n")
  for name in Name.all.sorted_by(each_name => drawn.listings[Int(each_name)].rank) {
    listing = drawn.listings[Int(name)]
    if listing.is_above_steps != is_above_steps or drawn.unlisted == name { continue }
    typed = @spell(TypedName { name, spelling: listing.spelling })
    @text.add("{typed} = {listing.price.map(price => dollars(price)) else "discard"}\n")
    @listings.push(ModelListing { name, price: listing.price })
  }
}

fn DrawnAddition.cost(self) -> Int {
  if @charge is :whole { @cents } else { rounded(@grams * @cents, 1000) }
}

fn Model.write_additions(edit self, additions: [DrawnAddition], place: Int) {
  for addition in additions.filter(each_addition => each_addition.place == place) {
    line = @next_line()
    word = if addition.charge is :whole { "for" } else { "at" }
    @text.add(
      "+ {addition.label.as_typed()} = {kilos(addition.grams)} {word} {dollars(addition.cents)}\n"
    )
    @additions.push(ModelAddition {
      line,
      label: addition.label.as_shown(),
      grams: addition.grams,
      cents: addition.cost(),
    })
  }
}

fn ModelSource.taken(self) -> Int { @part else @whole }

fn ModelSource.written_with(self, name: Str) -> Text {
  if @part is some(grams) { "{kilos(grams)} of {name}" } else { name }
}

fn ModelStep.taken(self) -> Int { @sources.sum(source => source.taken()) }
fn ModelStep.added(self) -> Int { @additions.sum(addition => addition.grams) }
fn ModelStep.made(self) -> Int { @pieces.sum(piece => piece.grams) }
fn ModelStep.missing(self) -> Int { @taken() + @added() - @made() - @drips.sum() }

// Writes the step on the sheet, and takes it unless it has a mistake.
fn Model.add_step(edit self, drawn: DrawnStep) {
  step = @work_out(drawn)
  @write_step(step)
  if (@mistake_in(step.sources) else step.weight_mistake(@unit.name)) is some(message) {
    @bad_step = Problem { line: step.line, message }
    return
  }

  @move_weight(step)
  @steps.push(step)
}

// The first source is one that's on hand, if there is any.
fn Model.pick_sources(self, drawn: DrawnStep) -> List<ModelSource> {
  on_hand = @lots.filter(lot => lot.is_on_hand)
  first = on_hand.get(Int(drawn.source) % max(on_hand.size, 1))?.name else Name.carcass
  var typed_sources: List<TypedName> = [TypedName { name: first, spelling: drawn.source_spelling }]
  typed_sources.append(drawn.other_sources.filter_map(other => other))
  var sources = List<ModelSource>()
  for at, typed in typed_sources {
    whole = @grams_of(typed.name)

    // A piece with no weight counts as 1 g, or any part of it would just be refused for being 0.
    part = drawn.parts[at].map(tenths => max(whole, 1) * tenths / 10)
    sources.push(ModelSource { name: typed.name, spelling: typed.spelling, whole, part })
  }

  sources
}

// Each piece, and then each drip, weighs its tenths of what is still missing.
fn Model.work_out(self, drawn: DrawnStep) -> ModelStep {
  var step = ModelStep {
    line: @next_line(),
    verb: drawn.verb,
    sources: @pick_sources(drawn),
    additions: drawn.additions.filter_map(addition => addition),
  }

  for place, piece in drawn.pieces {
    (typed, tenths) = piece else continue
    grams = max(step.missing(), 0) * tenths / 10
    step.pieces.push(ModelPiece { name: typed.name, spelling: typed.spelling, grams, place })
  }

  for tenths in drawn.drips.filter_map(drip => drip) {
    step.drips.push(max(step.missing(), 0) * tenths / 10)
  }

  step
}

fn Model.write_step(edit self, step: ModelStep) {
  var spelled = List<Text>()
  for source in step.sources {
    typed = @spell(TypedName { name: source.name, spelling: source.spelling })
    spelled.push(source.written_with(typed))
  }

  @text.add("{step.verb.name} {spelled.join(" + ")}:\n")
  for place in 0..last_place {
    @write_additions(step.additions, place)
    piece = step.pieces.first_where(each_piece => each_piece.place == place) else continue
    typed = @spell(TypedName { name: piece.name, spelling: piece.spelling })
    @text.add("{typed} = {kilos(piece.grams)}\n")
  }

  for grams in step.drips { @text.add("drip = {kilos(grams)}\n") }
  @write_additions(step.additions, last_place)
}

// Takes each source from the earliest lots that still have some, and makes a lot of each piece.
fn Model.move_weight(edit self, step: ModelStep) {
  for source in step.sources {
    var wanted = source.taken()
    for edit lot in @lots {
      if lot.name != source.name { continue }
      grams = min(wanted, lot.grams - lot.used)
      lot.used += grams
      lot.is_on_hand = lot.used < lot.grams
      wanted -= grams
    }

    @last_used[Int(source.name)] = step.line
  }

  for piece in step.pieces {
    @lots.push(Lot { name: piece.name, made_by: @steps.size, grams: piece.grams })
    @last_made[Int(piece.name)] = step.line
  }
}

fn Model.mistake_in(self, sources: [ModelSource]) -> Text? {
  if sources.any(source => source.part == 0) {
    return `expected a weight above 0, but found "0.000"`
  }

  for at, source in sources {
    name = source.name
    quoted = "\"{@shown(name)}\""
    if sources[..at].any(earlier => earlier.name == name) {
      return "{quoted} is named twice as a source"
    }

    if @has(name) {
      if source.part is some(part) and part > source.whole {
        unit = @unit.name
        return "the step takes {kilos(part)} {unit} of {quoted}, but there is only {kilos(source.whole)} {unit}"
      }

      continue
    }

    line = @last_used[Int(name)] else return "there is no piece called {quoted} above this line"
    return "{quoted} was already used up on line {line}"
  }

  none
}

fn ModelStep.weight_mistake(self, unit: Str) -> Text? {
  (used, made, drip) = (@taken() + @added(), @made(), @drips.sum())
  has_additions = not @additions.is_empty()
  (source, verb) = if has_additions { ("source and additions", "are") } else { ("source", "is") }
  if made > used {
    "the pieces weigh {kilos(made)} {unit}, but their {source} {verb} only {kilos(used)} {unit}"
  } else if made + drip > used {
    "the drip is {kilos(drip)} {unit}, but the pieces leave only {kilos(used - made)} {unit} of their {source}"
  } else {
    none
  }
}

fn Model.has(self, name: Name) -> Bool { @lots.any(lot => lot.name == name and lot.is_on_hand) }

fn Model.grams_of(self, name: Name) -> Int {
  @lots.filter(lot => lot.name == name).sum(lot => lot.grams - lot.used)
}

fn Model.products(self) -> List<ModelProduct> {
  @listings.filter(listing => @has(listing.name)).filter_map(listing => {
    some(ModelProduct {
      name: listing.name,
      grams: @grams_of(listing.name),
      price: try listing.price,
    })
  })
}

// Hands out the cents that rounding down leaves, one at a time, to whoever is owed the most.
fn model_shares(cost: Int, values: [Int]) -> List<Int> {
  total = i128(values.sum())
  exact = values.map(value => i128(cost) * value)
  var shares = exact.map(its => Int(its / total))
  while shares.sum() < cost {
    var neediest = 0
    for at in 0..values.size {
      owed = exact[at] - shares[at] * total
      if owed > exact[neediest] - shares[neediest] * total { neediest = at }
    }

    shares[neediest] += 1
  }

  shares
}

fn Model.is_discarded(self, name: Name) -> Bool {
  @listings.any(listing => listing.name == name and listing.price is none)
}

// The weight of a piece that this step and later ones use.
fn Model.used_from(self, at: Int, name: Name) -> Int {
  @steps[at..]
    .flat_map(step => step.sources.filter(source => source.name == name))
    .sum(source => source.taken())
}

// Returns the added cost that each Name ends up with, and that of the spoiled batches.
fn Model.follow_added_cost(self) -> ([Int; 5], Int) {
  var carried = [0; 5], spoiled_cents = 0
  for at, step in @steps {
    var cents = step.additions.sum(addition => addition.cost())
    for source in step.sources {
      had = carried[Int(source.name)]
      out_of = if @is_discarded(source.name) {
        min(source.whole, @used_from(at, source.name))
      } else {
        source.whole
      }

      taken = if source.part is some(part) { rounded(had * part, out_of) } else { had }
      cents += taken
      carried[Int(source.name)] -= taken
    }

    var takers = List<Name>()
    for piece in step.pieces { _ = takers.push_unique(piece.name) }

    weights = takers.map(name => {
      made = @lots.filter(lot => lot.name == name and lot.made_by == at)
      made.sum(lot => if @is_discarded(name) { lot.used } else { lot.grams })
    })

    if weights.sum() == 0 {
      spoiled_cents += cents
    } else {
      for place, share in model_shares(cents, weights) { carried[Int(takers[place])] += share }
    }
  }

  (carried, spoiled_cents)
}

fn Model.added_grams(self) -> Int { @additions.sum(addition => addition.grams) }
fn Model.added_cents(self) -> Int { @additions.sum(addition => addition.cents) }

// Leaves these columns out if the sheet has no additions.
fn Model.only_with_additions(
  self,
  take rows: List<List<Text>>,
  from: Int,
  to: Int,
) -> List<List<Text>> {
  if @additions.is_empty() {
    for edit row in rows { row.remove_range(from, to) }
  }

  rows
}

// An accent that is typed by itself takes up no room.
fn width(cell: Str) -> Int { cell.char_count() - cell.count("\u{301}") }

// Pads each column to its widest cell. All but the column of names are aligned right.
fn lay_out(rows: [List<Text>], name_column: Int) -> Text {
  var text = ""
  for row in rows {
    var line = ""
    for at, cell in row {
      widest = rows.filter_map(other => other.get(at).map(its => width(its))).max()
        else panic("this row has it")
      padding = " ".repeat(widest - width(cell))
      line.add(if at == name_column { "{cell}{padding}  " } else { "{padding}{cell}  " })
    }

    text.add("{line.trim_end()}\n")
  }

  text
}

fn Model.product_table(self) -> Text {
  unit = @unit.name
  products = @products()
  (carried, spoiled_cents) = @follow_added_cost()
  values = products.map(product => product.grams * product.price)
  margins = products.map(
    product => max(product.grams * product.price - carried[Int(product.name)] * 1000, 0)
  )
  shares = model_shares(@cost + spoiled_cents, if margins.sum() == 0 { values } else { margins })
  var rows: List<List<Text>> = [
    ["Product", unit, "Price/{unit}", "Sales value", "Shared", "Own", "Cost", "Cost/{unit}"],
  ]
  var total_value = 0
  for at, product in products {
    value = rounded(product.grams * product.price, 1000)
    total_value += value
    own = carried[Int(product.name)]
    cost = shares[at] + own
    rows.push([
      @shown(product.name),
      kilos(product.grams),
      dollars(product.price),
      dollars(value),
      dollars(shares[at]),
      dollars(own),
      dollars(cost),
      if product.grams == 0 { "-" } else { dollars(rounded(cost * 1000, product.grams)) },
    ])
  }

  sold_grams = products.sum(product => product.grams)
  rows.push([
    "Total",
    kilos(sold_grams),
    "",
    dollars(total_value),
    dollars(@cost + spoiled_cents),
    dollars(@added_cents() - spoiled_cents),
    dollars(@cost + @added_cents()),
  ])
  lay_out(@only_with_additions(rows, 4, 6), 0)
}

fn Model.weight_row(self, label: Str, grams: Int) -> List<Text> {
  per_thousand = rounded(grams * 1000, @weight + @added_grams())
  [label, kilos(grams), "{per_thousand / 10}.{per_thousand % 10}%"]
}

fn Model.weight_table(self) -> Text {
  var rows: List<List<Text>> = [["Weight", @unit.name, "Yield"]]
  rows.push(@weight_row("Products", @products().sum(product => product.grams)))
  for listing in @listings {
    if listing.price is none and @has(listing.name) {
      rows.push(@weight_row("Waste: {@shown(listing.name)}", @grams_of(listing.name)))
    }
  }

  rows.push(@weight_row("Drip", @steps.sum(step => step.drips.sum())))
  rows.push(@weight_row("Unexplained", @steps.sum(step => step.missing())))
  rows.push(@weight_row("Total", @weight + @added_grams()))
  lay_out(rows, 0)
}

fn Model.step_row(self, step: ModelStep) -> List<Text> {
  shown = step.sources.map(source => source.written_with(@shown(source.name)))
  [
    "{step.line}",
    kilos(step.taken()),
    kilos(step.added()),
    kilos(step.made()),
    kilos(step.drips.sum()),
    kilos(step.missing()),
    "{step.verb.name} {shown.join(" + ")}",
  ]
}

fn Model.step_table(self) -> Text {
  headings: List<List<Text>> = [
    ["Line", "Source", "Added", "Pieces", "Drip", "Unexplained", "Step"],
  ]
  rows = @only_with_additions(headings + @steps.map(step => @step_row(step)), 2, 3)
  lay_out(rows, rows[0].size - 1)
}

fn Model.report(self) -> Text {
  var text = "Bought {kilos(@weight)} {@unit.name} for {dollars(@cost)}\n"
  if not @additions.is_empty() {
    text.add("Added {kilos(@added_grams())} {@unit.name} for {dollars(@added_cents())}\n")
  }

  text.add("\n{@product_table()}\n{@weight_table()}")
  if not @steps.is_empty() { text.add("\n{@step_table()}") }
  if not @additions.is_empty() {
    var rows: List<List<Text>> = [["Line", @unit.name, "Cost", "Addition"]]
    for addition in @additions {
      rows.push(["{addition.line}", kilos(addition.grams), dollars(addition.cents), addition.label])
    }

    text.add("\n{lay_out(rows, 3)}")
  }

  (_, spoiled_cents) = @follow_added_cost()
  if spoiled_cents > 0 {
    text.add("\nAdded cost shared by all: {dollars(spoiled_cents)}\n")
  }

  unused = @listings.filter(listing => listing.price is not none and not @has(listing.name))
  if not unused.is_empty() {
    text.add("\nPrices not used: {unused.map(listing => @shown(listing.name)).join(", ")}\n")
  }

  text
}

fn printed_report(text: Str) -> Text {
  written = sheet.read(text)
  report.render(written, account.settle(written))
}

fn Model.problem(self) -> Problem? {
  if @bad_step is some(problem) { return problem }
  for lot in @lots {
    if lot.is_on_hand and not @listings.any(listing => listing.name == lot.name) {
      return Problem {
        line: @last_made[Int(lot.name)],
        message: "\"{@shown(lot.name)}\" is left after cutting, so it needs a price or \"discard\" under \"prices:\"",
      }
    }
  }

  if @products().any(product => product.grams * product.price > 0) { return none }
  Problem { line: none, message: "nothing has any sales value, so nothing can carry the cost" }
}

// Finishes the sheet after the steps so far, and expects the model's report or its message.
fn check_report(take model: Model, drawn: DrawnSheet) {
  model.add_prices(drawn, is_above_steps: false)
  if drawn.is_purchase_last { model.add_purchase() }
  printed = printed_report(model.text) catch problem {
    expect model.problem() == problem
    return
  }

  expect model.problem() is none
  expect printed == model.report()
}

// The sheet is checked after each step. A step that is refused is then taken out again, or a long
// sheet would nearly always stop at an early mistake.
fn check_sheet(drawn: DrawnSheet) {
  var model = Model {
    unit: drawn.unit,
    weight: drawn.weight,
    cost: drawn.cost,
    lots: [Lot { name: :carcass, made_by: -1, grams: drawn.weight }],
  }

  if not drawn.is_purchase_last { model.add_purchase() }
  model.add_prices(drawn, is_above_steps: true)
  check_report(model, drawn)
  for step in drawn.steps {
    var longer = copy model
    longer.add_step(step)
    check_report(longer, drawn)
    if longer.bad_step is none { model = longer }
  }
}

// Nearly every long sheet is drawn with some part and some addition, so each is also tried without
// one kind, the other and both.
fn check_with_and_without_parts_and_additions(drawn: DrawnSheet) {
  for (has_parts, has_additions) in [(true, true), (true, false), (false, true), (false, false)] {
    var variant = copy drawn
    for edit step in variant.steps {
      if not has_parts { step.parts = [none; 3] }
      if not has_additions { step.additions = [none; 2] }
    }

    check_sheet(variant)
  }
}

test "the report or the message agrees with the model" (drawn: DrawnSheet) {
  check_with_and_without_parts_and_additions(drawn)
}

// Generated values lean toward 0 and the ends of their ranges, so those sheets seldom end with
// several products to share the cost. These are drawn so that they mostly do.
fn busy_sheet(seed: u64, discards_in_five: Int) -> DrawnSheet {
  var rng = random.new(seed)

  // With small round numbers, shares often tie and figures often fall on a half.
  is_round = rng.below(2) == 0
  var listings = [DrawnListing { spelling: :plain, price: none, rank: 0, is_above_steps: true }; 5]
  for edit listing in listings {
    price = if is_round { 25 * rng.below(4) } else { rng.below(5000) }
    listing = DrawnListing {
      spelling: Spelling.all[rng.below(3)],
      price: if rng.below(5) < discards_in_five { none } else { price },
      rank: u8(rng.below(256)),
      is_above_steps: rng.below(2) == 0,
    }
  }

  var steps = List<DrawnStep>()
  for _ in 0..6 { steps.push(busy_step(edit rng, is_round)) }
  DrawnSheet {
    unit: Unit.all[rng.below(2)],
    weight: if is_round { 2000 * (1 + rng.below(8)) } else { 1 + rng.below(500_000) },
    cost: rng.below(500_000),
    is_purchase_last: rng.below(2) == 0,
    steps,
    listings,
    unlisted: if rng.below(10) == 0 { any_name(edit rng).name } else { none },
  }
}

fn busy_step(edit rng: random.Rng, is_round: Bool) -> DrawnStep {
  DrawnStep {
    verb: Verb.all[rng.below(2)],
    source: u8(rng.below(256)),
    source_spelling: Spelling.all[rng.below(3)],
    other_sources: [if rng.below(3) == 0 { any_name(edit rng) } else { none }, none],
    parts: [busy_part(edit rng), busy_part(edit rng), none],
    pieces: [
      (any_name(edit rng), 1 + rng.below(5)),
      (any_name(edit rng), 5),
      (any_name(edit rng), 5 + rng.below(6)),
    ],
    drips: [rng.below(6), rng.below(11)],
    additions: [busy_addition(edit rng, is_round), busy_addition(edit rng, is_round)],
  }
}

fn busy_part(edit rng: random.Rng) -> Tenths? {
  if rng.below(2) == 0 { none } else { 1 + rng.below(11) }
}

fn busy_addition(edit rng: random.Rng, is_round: Bool) -> DrawnAddition? {
  if rng.below(2) == 0 { return none }
  DrawnAddition {
    label: any_name(edit rng),
    grams: if is_round { 500 * rng.below(3) } else { rng.below(20_000) },
    charge: Charge.all[rng.below(2)],
    cents: if is_round { rng.below(150) } else { rng.below(20_000) },
    place: rng.below(4),
  }
}

fn any_name(edit rng: random.Rng) -> TypedName {
  TypedName { name: Name.all[rng.below(5)], spelling: Spelling.all[rng.below(3)] }
}

test "sheets with many products agree with the model" (seed: u64) {
  check_with_and_without_parts_and_additions(busy_sheet(seed, discards_in_five: 1))
}

test "sheets that use parts of discarded pieces agree with the model" (seed: u64) {
  check_sheet(busy_sheet(seed, discards_in_five: 3))
}
