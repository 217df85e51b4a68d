// Words the reasons why a sheet that was read can't be costed, for whoever wrote it.
import ./amounts { SignedWeight }
import ./costing
import ./cutting { Piece }
import ./sections { Problem }
import ./sheet { Sheet }

pub fn explain_step(refusal: cutting.Refusal, written: Sheet, at: Size) -> Text {
  proved require at < written.steps.size

  unit = written.purchase.unit.name
  step = written.steps[at].step
  has_additions = not step.additions.is_empty()
  match refusal {
    :not_on_hand(name) => {
      if written.steps[..at].last_where(earlier => earlier.step.draws_on(name)) is some(user) {
        "\"{name}\" was already used up on line {user.line}"
      } else {
        help = if sheet.looks_like_part(name) {
          `; write a part as in "8 of fat", with no unit`
        } else {
          ""
        }

        "there is no piece called \"{name}\" above this line{help}"
      }
    }
    :named_twice(name) => "\"{name}\" is named twice as a source"
    :part_too_heavy(name, part, on_hand) => {
      "the step takes {part} {unit} of \"{name}\", but there is only {on_hand} {unit}"
    }
    :additions_too_heavy => "the weight that was bought and added is too large to add up"
    :pieces_too_heavy(available) => {
      supply = if has_additions { "source and additions are" } else { "source is" }
      "the pieces weigh {describe_total(step.pieces, unit)}, but their {supply} only {available} {unit}"
    }
    :drip_too_heavy(missing) => {
      supply = if has_additions { "source and additions" } else { "source" }
      "the drip is {step.drip} {unit}, but the pieces leave only {missing} {unit} of their {supply}"
    }
  }
}

fn describe_total(pieces: [Piece], unit: Str) -> Text {
  var total: SignedWeight = 0
  for piece in pieces {
    total = total.checked_add(piece.weight) else return "too much to add up"
  }

  "{total} {unit}"
}

pub fn explain_costing(refusal: costing.Refusal, written: Sheet) -> Problem {
  match refusal {
    :no_price(name) => Problem {
      line: written.steps.last_where(
        maker => maker.step.pieces.any(piece => piece.name == name)
      )?.line,
      message: "\"{name}\" is left after cutting, so it needs a price or \"discard\" under \"prices:\"",
    }
    :no_sales_value => Problem {
      line: none,
      message: "nothing has any sales value, so nothing can carry the cost",
    }
    :too_large => Problem { line: none, message: "a sales value is too large to work out" }
  }
}

pub const too_costly = "the cost of what was bought and added is too large to add up"
