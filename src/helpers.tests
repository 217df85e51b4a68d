// What the tests of several modules share. There are no tests here.
import ./amounts { Money, Weight }
import ./cutting { Addition, Part, Piece, Source, Step }
import ./sections { Problem }

// The text of a purchase. It takes four lines, so whatever follows it starts on line 5.
pub fn purchase(weight: Str = "10", unit: Str = "kg", cost: Str = "50") -> Text {
  "purchase:\nunit = {unit}\nweight = {weight}\ncost = {cost}\n"
}

// Returns the problem that `attempt` fails with, as "LINE: MESSAGE", or else "no problem".
pub fn problem_of<T>(attempt: fn() -> T fails Problem) -> Text {
  _ = attempt() catch problem {
    return if problem.line is some(line) { "{line}: {problem.message}" } else { problem.message }
  }

  "no problem"
}

// A step whose sources are all of each of `names`, and then `parts`. It has an addition for each
// added weight, and another for each added cost.
pub fn step(
  names: [Str],
  pieces: [(Str, Weight)],
  drip: Weight = 0,
  parts: [(Part, Str)] = [],
  added_weights: [Weight] = [],
  added_costs: [Money] = [],
) -> Step {
  Step {
    sources: names.map(name => Source { name })
      + parts.map(((part, name)) => Source { name, part }),
    additions: added_weights.map(weight => Addition { line: 1, label: "water", weight, cost: 0 })
      + added_costs.map(cost => Addition { line: 1, label: "labour", weight: 0, cost }),
    pieces: pieces.map(((name, weight)) => Piece { name, weight }),
    drip,
  }
}

// These are all of Unicode's mandatory line breaks, for tests that end lines with any mix of them.
pub table Ending      | text: Str {
  lf                  | "\n"
  cr_lf               | "\r\n"
  cr                  | "\r"
  vertical_tab        | "\u{b}"
  form_feed           | "\u{c}"
  next_line           | "\u{85}"
  line_separator      | "\u{2028}"
  paragraph_separator | "\u{2029}"
}
