// Works through a sheet from top to bottom, and says where it is wrong if it can't be costed.
import ./amounts { Weight }
import ./costing { Costing }
import ./cutting { Balance, Stock }
import ./sections { Problem }
import ./sheet { Sheet }

// Where the whole purchase went. There is a balance for each of the sheet's steps.
pub data Account { costing: Costing, drip: Weight, unexplained: Weight, balances: List<Balance> }

pub fn settle(written: Sheet) -> Account {
  claim if succeeds {
    result.costing.products.sum(product => product.weight)
        + result.costing.waste.sum(piece => piece.weight)
        + result.drip
        + result.unexplained
      == written.purchase.weight
  }

  claim if succeeds {
    result.costing.products.sum(product => product.cost) == written.purchase.cost
  }

  claim if succeeds {
    costing.is_proportional(result.costing.products, written.purchase.cost)
  }

  claim if succeeds {
    result.drip == written.steps.sum(each_step => each_step.step.drip)
  }

  claim if succeeds {
    result.unexplained == result.balances.sum(balance => balance.unexplained)
  }

  claim if succeeds { result.balances.size == written.steps.size }

  var stock = Stock(written.purchase.weight), balances = List<Balance>()
  for at, next in written.steps {
    balance = stock.apply(next.step) catch refusal {
      fail Problem { line: next.line, message: explain_step(refusal, written, at) }
    }

    balances.push(balance)
  }

  costed = costing.allocate(stock, written.prices, written.purchase.cost) catch refusal {
    fail explain_costing(refusal, written)
  }

  Account { costing: costed, drip: stock.drip, unexplained: stock.unexplained, balances }
}

fn explain_step(refusal: cutting.Refusal, written: Sheet, at: Size) -> Text {
  unit = written.purchase.unit.name
  step = written.steps[at].step
  match refusal {
    :not_on_hand(name) => {
      if written.steps[..at].last_where(earlier => earlier.step.sources.has(name)) is some(user) {
        "\"{name}\" was already used up on line {user.line}"
      } else {
        "there is no piece called \"{name}\" above this line"
      }
    }
    :named_twice(name) => "\"{name}\" is named twice as a source"
    :pieces_too_heavy(sources) => {
      "the pieces weigh {describe_total(step.pieces, unit)}, but their source is only {sources} {unit}"
    }
    :drip_too_heavy(missing) => {
      "the drip is {step.drip} {unit}, but the pieces leave only {missing} {unit} of their source"
    }
  }
}

fn describe_total(pieces: [cutting.Piece], unit: Str) -> Text {
  var total: amounts.SignedWeight = 0
  for piece in pieces {
    total = total.checked_add(piece.weight) else return "too much to add up"
  }

  "{total} {unit}"
}

fn explain_costing(refusal: costing.Refusal, written: Sheet) -> Problem {
  match refusal {
    :no_price(name) => Problem {
      line: written.steps.last_where(
        maker => maker.step.pieces.any(piece => piece.name == name)
      )?.line,
      message: "\"{name}\" is left after cutting, so it needs a price or \"discard\" under \"prices:\"",
    }
    :no_sales_value => Problem {
      line: none,
      message: "nothing has any sales value, so nothing can carry the cost",
    }
    :too_large => Problem { line: none, message: "a sales value is too large to work out" }
  }
}
