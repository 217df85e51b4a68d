// Reads a cutting sheet: the purchase, the cuts and grinds, and the price list.
import unicode
import ./amounts { Money, Weight }
import ./costing { Listing }
import ./cutting { Addition, Piece, Source, Step }
import ./sections { Entry, Problem, Section }

pub type Unit = kg | lb
pub data Purchase { unit: Unit, weight: Weight, cost: Money } where weight > 0

// The two words do the same to the weight. They are there so that the sheet reads naturally.
pub type Verb = cut | grind
pub data WrittenStep { line: Int, verb: Verb, step: Step }

// Each name is spelled the same way throughout, so names can be compared with `==`.
pub data Sheet { purchase: Purchase, steps: List<WrittenStep>, prices: Map<Text, Listing> }

pub fn Sheet.has_additions(self) -> Bool { @steps.any(next => not next.step.additions.is_empty()) }

pub fn read(text: Str) -> Sheet {
  var purchase: Purchase? = none
  var steps = List<WrittenStep>(), prices = Map<Text, Listing>(), names = Names.new()
  for section in sections.split(text) {
    line = section.line
    (first_word, rest) = section.heading.cut(' ')
    keyword = first_word.lower_ascii()
    if Verb.from_name(keyword) is some(verb) and rest is some(sources) {
      steps.push(WrittenStep { line, verb, step: read_step(section, sources, edit names) })
    } else if keyword == "purchase" and rest is none {
      if purchase is not none {
        fail Problem { line, message: "there is already a purchase" }
      }

      purchase = read_purchase(section)
    } else if keyword == "prices" and rest is none {
      for entry in section.entries { add_price(edit prices, entry, edit names) }
    } else {
      fail Problem {
        line,
        message: `expected "purchase:", "cut NAME:", "grind NAME + NAME:" or "prices:"`,
      }
    }
  }

  found = purchase else fail Problem { line: none, message: `there is no "purchase:" section` }
  Sheet { purchase: found, steps, prices }
}

fn read_purchase(section: Section) -> Purchase {
  for entry in section.entries {
    refuse_addition(entry)
    if entry.name.lower_ascii() is not "unit" | "weight" | "cost" {
      fail unexpected(entry.line, `"unit", "weight" or "cost"`, entry.name)
    }
  }

  unit_entry = only_entry(section, "unit")
  unit = Unit.from_name(unit_entry.value.lower_ascii())
    else fail unexpected(unit_entry.line, `"kg" or "lb"`, unit_entry.value)

  weight_entry = only_entry(section, "weight")
  weight = read_weight(weight_entry.line, weight_entry.value)
  if weight == 0 {
    fail unexpected(weight_entry.line, "a weight above 0", weight_entry.value)
  }

  cost_entry = only_entry(section, "cost")
  cost = amounts.read_money(cost_entry.value) else fail unexpected(
    cost_entry.line,
    "a cost such as 944.88, with up to 2 decimals",
    cost_entry.value,
  )
  Purchase { unit, weight, cost }
}

fn only_entry(purchase: Section, name: Str) -> Entry {
  match purchase.entries.filter(entry => entry.name.equals_no_case_ascii(name)) {
    [] => fail Problem { line: purchase.line, message: "the purchase has no {name}" }
    [entry] => entry
    [_, second, ..] => fail Problem { line: second.line, message: "the {name} is given twice" }
  }
}

fn read_step(section: Section, sources: Str, edit names: Names) -> Step {
  var step = Step { sources: [], pieces: [] }
  for source in sources.split('+') {
    if source.is_blank() {
      fail Problem { line: section.line, message: `expected a name on each side of "+"` }
    }

    step.sources.push(read_source(section.line, source.trim(), edit names))
  }

  for entry in section.entries {
    if addition_label(entry) is some(label) {
      step.additions.push(read_addition(entry, label))
      continue
    }

    weight = read_weight(entry.line, entry.value)
    if entry.name.equals_no_case_ascii("drip") {
      step.drip = amounts.SignedWeight(step.drip).checked_add(weight)
        else fail Problem { line: entry.line, message: "the drip is too large to add up" }
    } else {
      step.pieces.push(Piece { name: read_name(entry, edit names), weight })
    }
  }

  step
}

// Reads "NAME" or "WEIGHT of NAME". A heading has just one space between its words.
fn read_source(line: Int, typed: Str, edit names: Names) -> Source {
  (number, after_number) = typed.cut(' ')
  (word, after_word) = (after_number else "").cut(' ')
  if not (word.equals_no_case_ascii("of") and amounts.is_number(number)) {
    return Source { name: names.spelling_of(typed) }
  }

  name = after_word else fail Problem { line, message: `expected a name after "of"` }
  part = cutting.Part.of(read_weight(line, number))
    else fail unexpected(line, "a weight above 0", number)
  Source { name: names.spelling_of(name), part }
}

// Whether a source that `read_source` took for a name may have been meant as a part, as
// "8 kg of fat" or "8of fat" would be.
pub fn looks_like_part(name: Str) -> Bool {
  first_digit = name.bytes.find_where(byte => byte.is_digit()) else return false
  name.bytes[first_digit..].lower_ascii().contains("of ")
}

// Returns none if the entry isn't an addition.
fn addition_label(entry: Entry) -> Str? { entry.name.strip_prefix("+")?.trim() }

fn refuse_addition(entry: Entry) {
  if addition_label(entry) is not none {
    fail Problem { line: entry.line, message: "an addition has to be in a cut or a grind" }
  }
}

// The label doesn't go through Names, or it could become the first spelling of a piece.
fn read_addition(entry: Entry, label: Str) -> Addition {
  line = entry.line
  if label.is_empty() { fail Problem { line, message: `expected a name after "+"` } }
  if label.has('+') { fail unexpected(line, `a name without "+"`, label) }

  forms = `"WEIGHT for COST" or "WEIGHT at PRICE"`
  [typed_weight, word, typed_money] =
    entry.value.words().list() else fail unexpected(line, forms, entry.value)
  keyword = word.lower_ascii()
  if keyword is not "for" | "at" { fail unexpected(line, forms, entry.value) }

  weight = read_weight(line, typed_weight)
  money = amounts.read_money(typed_money)
    else fail unexpected(line, "a cost or a price such as 2.35, with up to 2 decimals", typed_money)
  if keyword == "for" { return Addition { line, label, weight, cost: money } }

  cost = amounts.cost_at(weight, money)
    else fail Problem { line, message: "the addition's cost is too large to work out" }
  Addition { line, label, weight, cost }
}

fn add_price(edit prices: Map<Text, Listing>, entry: Entry, edit names: Names) {
  refuse_addition(entry)
  line = entry.line
  name = read_name(entry, edit names)
  if prices.get(name) is some(earlier) {
    fail Problem { line, message: "\"{name}\" is already listed on line {earlier.line}" }
  }

  prices[name] = Listing { line, fate: read_fate(entry) }
}

fn read_fate(entry: Entry) -> costing.Fate {
  if entry.value.equals_no_case_ascii("discard") { return :discarded }
  price = amounts.read_money(entry.value) else fail unexpected(
    entry.line,
    `"discard" or a price such as 12.50, with up to 2 decimals`,
    entry.value,
  )
  :sold(price)
}

fn read_weight(line: Int, typed: Str) -> Weight {
  amounts.read_weight(typed)
    else fail unexpected(line, "a weight such as 12.5, with up to 3 decimals", typed)
}

// A name with a "+" could never be cut or ground, since a heading would read it as two.
fn read_name(entry: Entry, edit names: Names) -> Text {
  if entry.name.has('+') {
    fail unexpected(entry.line, `a name without "+"`, entry.name)
  }

  names.spelling_of(entry.name)
}

fn unexpected(line: Int, expected: Str, found: Str) -> Problem {
  Problem { line, message: "expected {expected}, but found \"{found}\"" }
}

// The first spelling of each name, so that "Trim" and "trim" end up in the same bin.
type Names { by_key: Map<Text, Text> }

fn Names.new() -> Names {
  Names { by_key: Map.of_pairs([(unicode.name_key(cutting.carcass), Text(cutting.carcass))]) }
}

fn Names.spelling_of(edit self, typed: Str) -> Text {
  @by_key.get_or_insert(unicode.name_key(typed), typed)
}
