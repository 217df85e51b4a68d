// Lays an account out as text. Rounding here is only for display, and never affects a cost.
import printf
import unicode
import ./account { Account }
import ./amounts { SignedMoney, SignedWeight, Weight }
import ./costing { Product }
import ./cutting { Source }
import ./sections { Problem }
import ./sheet { Purchase, Sheet }

type Percent = Decimal(1)

pub fn render(written: Sheet, settled: Account) -> Text {
  proved require settled.weight() == written.purchase.weight + settled.added_weight
  proved require settled.weight().units <= Int.max_value()
  proved require settled.costing.products.sum(product => product.cost).units <= Int.max_value()
  proved require every product in settled.costing.products { product.own_cost <= product.cost }
  proved require settled.balances.size == written.steps.size
  claim never panics

  purchase = written.purchase
  unit = purchase.unit.name
  has_additions = written.has_additions()
  var heading = "Bought {purchase.weight} {unit} for {purchase.cost}\n"
  if has_additions {
    heading.add("Added {settled.added_weight} {unit} for {settled.added_cost}\n")
  }

  var parts: List<Text> = [
    heading,
    product_table(settled.costing.products, unit, has_additions),
    weight_table(settled, purchase),
  ]

  if not written.steps.is_empty() { parts.push(step_table(written, settled, has_additions)) }
  if has_additions { parts.push(addition_table(written)) }
  if settled.added_cost_shared > 0 {
    parts.push("Added cost shared by all: {settled.added_cost_shared}\n")
  }

  unused = unused_prices(written, settled)
  if not unused.is_empty() {
    parts.push("Prices not used: {printf.replace_control_chars(unused.join(", "))}\n")
  }

  parts.join("\n")
}

// The totals add up the rows as they're printed, so that they can be checked by hand.
fn product_table(products: [Product], unit: Str, has_additions: Bool) -> Text {
  proved require products.sum(product => product.weight).units <= Int.max_value()
  proved require products.sum(product => product.cost).units <= Int.max_value()
  proved require every product in products { product.own_cost <= product.cost }
  claim never panics

  var headings: List<Text> = ["Product", unit, "Price/{unit}", "Sales value"]
  if has_additions { headings.append(["Shared", "Own"]) }
  headings.append(["Cost", "Cost/{unit}"])

  var rows: List<List<Text>> = [headings]
  var total_value: SignedMoney = 0
  for product in products {
    value = SignedMoney(product.price).mul(SignedWeight(product.weight), :half_up)
      else fail too_large("a sales value")
    total_value = total_value.checked_add(value) else fail too_large("the total sales value")
    var row: List<Text> = [product.name, "{product.weight}", "{product.price}", "{value}"]
    if has_additions {
      row.append(["{product.shared_cost()}", "{product.own_cost}"])
    }

    row.append(["{product.cost}", unit_cost(product)])
    rows.push(row)
  }

  total_weight = products.sum(product => product.weight)
  total_cost = products.sum(product => product.cost)
  prove products.sum(product => product.own_cost) <= total_cost
  total_own = products.sum(product => product.own_cost)
  var totals: List<Text> = ["Total", "{total_weight}", "", "{total_value}"]
  if has_additions { totals.append(["{total_cost - total_own}", "{total_own}"]) }
  totals.push("{total_cost}")
  rows.push(totals)
  named_rows(rows)
}

fn unit_cost(product: Product) -> Text {
  if product.weight == 0 { return "-" }
  cost = SignedMoney(product.cost)
      .mul_div_decimal(SignedWeight(1), SignedWeight(product.weight), :half_up)
    else fail too_large("the cost of \"{product.name}\" by weight")
  "{cost}"
}

fn weight_table(settled: Account, purchase: Purchase) -> Text {
  proved require settled.weight() == purchase.weight + settled.added_weight
  proved require settled.weight().units <= Int.max_value()
  claim never panics

  whole: Weight = purchase.weight + settled.added_weight
  prove settled.costing.waste.sum(piece => piece.weight) >= 0
  prove 0 <= settled.costing.products.sum(product => product.weight) <= whole
  var uses_of_weight = List<(Text, Weight)>()
  uses_of_weight.push(("Products", settled.costing.products.sum(product => product.weight)))
  for piece in settled.costing.waste { uses_of_weight.push(("Waste: {piece.name}", piece.weight)) }
  uses_of_weight.push(("Drip", settled.drip))
  uses_of_weight.push(("Unexplained", settled.unexplained))
  prove uses_of_weight.sum(((_, weight)) => weight) == whole
  prove every (_, weight) in uses_of_weight { weight <= whole }
  uses_of_weight.push(("Total", uses_of_weight.sum(((_, weight)) => weight)))

  var rows: List<List<Text>> = [["Weight", purchase.unit.name, "Yield"]]
  for (label, weight) in uses_of_weight {
    rows.push([label, "{weight}", percent_of(weight, whole)])
  }

  named_rows(rows)
}

fn percent_of(part: Weight, whole: Weight) -> Text {
  proved require part <= whole and whole > 0
  claim never panics

  percent = Percent(100).mul_div(part.units, whole.units, :half_up)
    else panic("the purchase weighs something, and no part weighs more than the whole")
  "{percent}%"
}

// Shows which step any unexplained weight went missing in. The heading comes last, where a grind
// of many sources doesn't widen every other row.
fn step_table(written: Sheet, settled: Account, has_additions: Bool) -> Text {
  proved require settled.balances.size == written.steps.size

  var headings: List<Text> = ["Line", "Source", "Pieces", "Drip", "Unexplained", "Step"]
  if has_additions { headings.insert(2, "Added") }
  var alignments = List.filled(headings.size - 1, unicode.Align.right)
  alignments.push(:left)

  var rows: List<List<Text>> = [headings]
  for at, next in written.steps {
    balance = settled.balances[at]
    var row: List<Text> = [
      "{next.line}",
      "{balance.sources}",
      "{balance.pieces}",
      "{balance.drip}",
      "{balance.unexplained}",
      "{next.verb.name} {next.step.sources.map(describe_source).join(" + ")}",
    ]
    if has_additions { row.insert(2, "{balance.added}") }
    rows.push(row)
  }

  unicode.format_table(rows, alignments)
}

fn describe_source(source: Source) -> Text {
  if source.part is some(part) { "{part} of {source.name}" } else { source.name }
}

fn addition_table(written: Sheet) -> Text {
  var rows: List<List<Text>> = [["Line", written.purchase.unit.name, "Cost", "Addition"]]
  for next in written.steps {
    for addition in next.step.additions {
      rows.push(["{addition.line}", "{addition.weight}", "{addition.cost}", addition.label])
    }
  }

  unicode.format_table(rows, [:right, :right, :right, :left])
}

fn unused_prices(written: Sheet, settled: Account) -> List<Text> {
  sold = Set.of(settled.costing.products.map(product => product.name))
  written.prices.filter_map((name, listing) => {
    if listing.fate is :sold(_) and not sold.has(name) { some(name) } else { none }
  })
}

// Formats a column of names, and then up to seven of numbers.
fn named_rows(rows: [List<Text>]) -> Text {
  unicode.format_table(rows, [:left, :right, :right, :right, :right, :right, :right, :right])
}

fn too_large(what: Str) -> Problem {
  Problem { line: none, message: "{what} is too large to work out" }
}
