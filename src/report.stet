// Lays an account out as text. Rounding here is only for display, and never affects a cost.
import printf
import unicode { Align }
import ./account { Account }
import ./amounts { Money, SignedMoney, SignedWeight, Weight }
import ./costing { Product }
import ./cutting { Balance, Source }
import ./sections { Problem }
import ./sheet { Purchase, Sheet, WrittenStep }

type Percent = Decimal(1)

data Totals { weight: Weight, sales_value: SignedMoney, own_cost: Money, cost: Money }

// The columns of two tables, from left to right. Some are shown only if the sheet has additions.
table ProductColumn | align: Align | is_for_additions: Bool {
  product           | :left        | false
  weight            | :right       | false
  price             | :right       | false
  sales_value       | :right       | false
  shared_cost       | :right       | true
  own_cost          | :right       | true
  cost              | :right       | false
  unit_cost         | :right       | false
}

// The step itself comes last, where a grind of many sources doesn't widen every other row.
table StepColumn | heading: Str  | align: Align | is_for_additions: Bool {
  line           | "Line"        | :right       | false
  sources        | "Source"      | :right       | false
  added          | "Added"       | :right       | true
  pieces         | "Pieces"      | :right       | false
  drip           | "Drip"        | :right       | false
  unexplained    | "Unexplained" | :right       | false
  step           | "Step"        | :left        | false
}

pub fn render(written: Sheet, settled: Account) -> Text {
  proved require settled.weight() == written.purchase.weight + settled.added_weight
  proved require settled.weight().units <= Int.max_value()
  proved require settled.costing.products.sum(product => product.cost).units <= Int.max_value()
  proved require every product in settled.costing.products { product.own_cost <= product.cost }
  proved require settled.balances.size == written.steps.size
  claim never panics

  purchase = written.purchase
  unit = purchase.unit.name
  has_additions = written.has_additions()
  var heading = "Bought {purchase.weight} {unit} for {purchase.cost}\n"
  if has_additions {
    heading.add("Added {settled.added_weight} {unit} for {settled.added_cost}\n")
  }

  var blocks: List<Text> = [
    heading,
    product_table(settled.costing.products, unit, has_additions),
    weight_table(settled, purchase),
  ]

  if not written.steps.is_empty() { blocks.push(step_table(written, settled, has_additions)) }
  if has_additions { blocks.push(addition_table(written)) }
  if settled.added_cost_shared > 0 {
    blocks.push("Added cost shared by all: {settled.added_cost_shared}\n")
  }

  unused = unused_prices(written, settled)
  if not unused.is_empty() {
    blocks.push("Prices not used: {printf.replace_control_chars(unused.join(", "))}\n")
  }

  blocks.join("\n")
}

// The totals add up the rows as they're printed, so that they can be checked by hand.
fn product_table(products: [Product], unit: Str, has_additions: Bool) -> Text {
  proved require products.sum(product => product.weight).units <= Int.max_value()
  proved require products.sum(product => product.cost).units <= Int.max_value()
  proved require every product in products { product.own_cost <= product.cost }
  claim never panics

  columns = ProductColumn.all.filter(column => has_additions or not column.is_for_additions)
  var rows: List<List<Text>> = [columns.map(column => column.heading(unit))]
  var total_value: SignedMoney = 0
  for product in products {
    value = SignedMoney(product.price).mul(SignedWeight(product.weight), :half_up)
      else fail too_large("a sales value")
    total_value = total_value.checked_add(value) else fail too_large("the total sales value")
    rows.push(columns.map(column => column.cell(product, value)))
  }

  prove products.sum(product => product.own_cost) <= products.sum(product => product.cost)
  totals = Totals {
    weight: products.sum(product => product.weight),
    sales_value: total_value,
    own_cost: products.sum(product => product.own_cost),
    cost: products.sum(product => product.cost),
  }

  rows.push(columns.map(column => column.total(totals)))
  unicode.format_table(rows, columns.map(column => column.align))
}

fn ProductColumn.heading(self, unit: Str) -> Text {
  match self {
    :product => "Product"
    :weight => unit
    :price => "Price/{unit}"
    :sales_value => "Sales value"
    :shared_cost => "Shared"
    :own_cost => "Own"
    :cost => "Cost"
    :unit_cost => "Cost/{unit}"
  }
}

fn ProductColumn.cell(self, product: Product, sales_value: SignedMoney) -> Text {
  match self {
    :product => product.name
    :weight => "{product.weight}"
    :price => "{product.price}"
    :sales_value => "{sales_value}"
    :shared_cost => "{product.shared_cost()}"
    :own_cost => "{product.own_cost}"
    :cost => "{product.cost}"
    :unit_cost => unit_cost(product)
  }
}

fn ProductColumn.total(self, totals: Totals) -> Text {
  match self {
    :product => "Total"
    :weight => "{totals.weight}"
    :sales_value => "{totals.sales_value}"
    :shared_cost => "{totals.cost - totals.own_cost}"
    :own_cost => "{totals.own_cost}"
    :cost => "{totals.cost}"
    :price | :unit_cost => ""
  }
}

fn unit_cost(product: Product) -> Text {
  if product.weight == 0 { return "-" }
  cost = SignedMoney(product.cost)
      .mul_div_decimal(SignedWeight(1), SignedWeight(product.weight), :half_up)
    else fail too_large("the cost of \"{product.name}\" by weight")
  "{cost}"
}

fn weight_table(settled: Account, purchase: Purchase) -> Text {
  proved require settled.weight() == purchase.weight + settled.added_weight
  proved require settled.weight().units <= Int.max_value()
  claim never panics

  whole: Weight = purchase.weight + settled.added_weight
  prove settled.costing.waste.sum(piece => piece.weight) >= 0
  prove 0 <= settled.costing.products.sum(product => product.weight) <= whole
  var uses_of_weight = List<(Text, Weight)>()
  uses_of_weight.push(("Products", settled.costing.products.sum(product => product.weight)))
  for piece in settled.costing.waste { uses_of_weight.push(("Waste: {piece.name}", piece.weight)) }
  uses_of_weight.push(("Drip", settled.drip))
  uses_of_weight.push(("Unexplained", settled.unexplained))
  prove uses_of_weight.sum(((_, weight)) => weight) == whole
  prove every (_, weight) in uses_of_weight { weight <= whole }
  uses_of_weight.push(("Total", uses_of_weight.sum(((_, weight)) => weight)))

  var rows: List<List<Text>> = [["Weight", purchase.unit.name, "Yield"]]
  for (label, weight) in uses_of_weight {
    rows.push([label, "{weight}", percent_of(weight, whole)])
  }

  unicode.format_table(rows, [:left, :right, :right])
}

fn percent_of(part: Weight, whole: Weight) -> Text {
  proved require part <= whole and whole > 0
  claim never panics

  percent = Percent(100).mul_div(part.units, whole.units, :half_up)
    else panic("the purchase weighs something, and no part weighs more than the whole")
  "{percent}%"
}

// Shows which step any unexplained weight went missing in.
fn step_table(written: Sheet, settled: Account, has_additions: Bool) -> Text {
  proved require settled.balances.size == written.steps.size

  columns = StepColumn.all.filter(column => has_additions or not column.is_for_additions)
  var rows: List<List<Text>> = [columns.map(column => Text(column.heading))]
  for at, next in written.steps {
    balance = settled.balances[at]
    rows.push(columns.map(column => column.cell(next, balance)))
  }

  unicode.format_table(rows, columns.map(column => column.align))
}

fn StepColumn.cell(self, written: WrittenStep, balance: Balance) -> Text {
  match self {
    :line => "{written.line}"
    :sources => "{balance.sources}"
    :added => "{balance.added}"
    :pieces => "{balance.pieces}"
    :drip => "{balance.drip}"
    :unexplained => "{balance.unexplained}"
    :step => "{written.verb.name} {written.step.sources.map(describe_source).join(" + ")}"
  }
}

fn describe_source(source: Source) -> Text {
  if source.part is some(part) { "{part} of {source.name}" } else { source.name }
}

fn addition_table(written: Sheet) -> Text {
  var rows: List<List<Text>> = [["Line", written.purchase.unit.name, "Cost", "Addition"]]
  for next in written.steps {
    for addition in next.step.additions {
      rows.push(["{addition.line}", "{addition.weight}", "{addition.cost}", addition.label])
    }
  }

  unicode.format_table(rows, [:right, :right, :right, :left])
}

fn unused_prices(written: Sheet, settled: Account) -> List<Text> {
  sold = Set.of(settled.costing.products.map(product => product.name))
  written.prices.filter_map((name, listing) => {
    if listing.fate is :sold(_) and not sold.has(name) { some(name) } else { none }
  })
}

fn too_large(what: Str) -> Problem {
  Problem { line: none, message: "{what} is too large to work out" }
}
