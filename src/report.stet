// Lays an account out as text. Rounding here is only for display, and never affects a cost.
import printf
import unicode
import ./account { Account }
import ./amounts { SignedMoney, SignedWeight, Weight }
import ./costing { Product }
import ./sections { Problem }
import ./sheet { Purchase, Sheet }

type Percent = Decimal(1)

pub fn render(written: Sheet, settled: Account) -> Text {
  proved require settled.weight() == written.purchase.weight + settled.added_weight
  proved require settled.weight().units <= Int.max_value()
  proved require settled.costing.products.sum(product => product.cost).units <= Int.max_value()
  proved require settled.balances.size == written.steps.size
  claim never panics

  purchase = written.purchase
  unit = purchase.unit.name
  var parts: List<Text> = [
    "Bought {purchase.weight} {unit} for {purchase.cost}\n",
    product_table(settled.costing.products, unit),
    weight_table(settled, purchase),
  ]

  if not written.steps.is_empty() { parts.push(step_table(written, settled)) }
  unused = unused_prices(written, settled)
  if not unused.is_empty() {
    parts.push("Prices not used: {printf.replace_control_chars(unused.join(", "))}\n")
  }

  parts.join("\n")
}

// The totals add up the rows as they're printed, so that they can be checked by hand.
fn product_table(products: [Product], unit: Str) -> Text {
  proved require products.sum(product => product.weight).units <= Int.max_value()
  proved require products.sum(product => product.cost).units <= Int.max_value()
  claim never panics

  var rows: List<List<Text>> = [
    ["Product", unit, "Price/{unit}", "Sales value", "Cost", "Cost/{unit}"],
  ]
  var total_value: SignedMoney = 0
  for product in products {
    value = SignedMoney(product.price).mul(SignedWeight(product.weight), :half_up)
      else fail too_large("a sales value")
    total_value = total_value.checked_add(value) else fail too_large("the total sales value")
    rows.push([
      product.name,
      "{product.weight}",
      "{product.price}",
      "{value}",
      "{product.cost}",
      unit_cost(product),
    ])
  }

  total_weight = products.sum(product => product.weight)
  total_cost = products.sum(product => product.cost)
  rows.push(["Total", "{total_weight}", "", "{total_value}", "{total_cost}"])
  named_rows(rows)
}

fn unit_cost(product: Product) -> Text {
  if product.weight == 0 { return "-" }
  cost = SignedMoney(product.cost)
      .mul_div_decimal(SignedWeight(1), SignedWeight(product.weight), :half_up)
    else fail too_large("the cost of \"{product.name}\" by weight")
  "{cost}"
}

fn weight_table(settled: Account, purchase: Purchase) -> Text {
  proved require settled.weight() == purchase.weight + settled.added_weight
  proved require settled.weight().units <= Int.max_value()
  claim never panics

  whole: Weight = purchase.weight + settled.added_weight
  prove settled.costing.waste.sum(piece => piece.weight) >= 0
  prove 0 <= settled.costing.products.sum(product => product.weight) <= whole
  var uses_of_weight = List<(Text, Weight)>()
  uses_of_weight.push(("Products", settled.costing.products.sum(product => product.weight)))
  for piece in settled.costing.waste { uses_of_weight.push(("Waste: {piece.name}", piece.weight)) }
  uses_of_weight.push(("Drip", settled.drip))
  uses_of_weight.push(("Unexplained", settled.unexplained))
  prove uses_of_weight.sum(((_, weight)) => weight) == whole
  prove every (_, weight) in uses_of_weight { weight <= whole }
  uses_of_weight.push(("Total", uses_of_weight.sum(((_, weight)) => weight)))

  var rows: List<List<Text>> = [["Weight", purchase.unit.name, "Yield"]]
  for (label, weight) in uses_of_weight {
    rows.push([label, "{weight}", percent_of(weight, whole)])
  }

  named_rows(rows)
}

fn percent_of(part: Weight, whole: Weight) -> Text {
  proved require part <= whole and whole > 0
  claim never panics

  percent = Percent(100).mul_div(part.units, whole.units, :half_up)
    else panic("the purchase weighs something, and no part weighs more than the whole")
  "{percent}%"
}

// Shows which step any unexplained weight went missing in. The heading comes last, where a grind
// of many sources doesn't widen every other row.
fn step_table(written: Sheet, settled: Account) -> Text {
  proved require settled.balances.size == written.steps.size

  var rows: List<List<Text>> = [["Line", "Source", "Pieces", "Drip", "Unexplained", "Step"]]
  for at, next in written.steps {
    balance = settled.balances[at]
    rows.push([
      "{next.line}",
      "{balance.sources}",
      "{balance.pieces}",
      "{balance.drip}",
      "{balance.unexplained}",
      "{next.verb.name} {next.step.sources.join(" + ")}",
    ])
  }

  unicode.format_table(rows, [:right, :right, :right, :right, :right, :left])
}

fn unused_prices(written: Sheet, settled: Account) -> List<Text> {
  sold = Set.of(settled.costing.products.map(product => product.name))
  written.prices.filter_map((name, listing) => {
    if listing.fate is :sold(_) and not sold.has(name) { some(name) } else { none }
  })
}

// Formats a column of names, and then up to five of numbers.
fn named_rows(rows: [List<Text>]) -> Text {
  unicode.format_table(rows, [:left, :right, :right, :right, :right, :right])
}

fn too_large(what: Str) -> Problem {
  Problem { line: none, message: "{what} is too large to work out" }
}
