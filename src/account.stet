// Works through a sheet from top to bottom, and says where it is wrong if it can't be costed.
import ./amounts { Money, SignedWeight, Weight }
import ./costing { Costing }
import ./cutting { Balance, Step, Stock }
import ./ledger { Ledger }
import ./sections { Problem }
import ./sheet { Sheet, WrittenStep }

// Where all that was bought or added went. There is a balance for each of the sheet's steps.
pub data Account {
  costing: Costing,
  added_weight: Weight,
  added_cost: Money,
  added_cost_shared: Money,  // The part of added_cost that had no weight left to take it.
  drip: Weight,
  unexplained: Weight,
  balances: List<Balance>,
}

pub spec fn Account.weight(self) -> SignedWeight {
  @costing.products.sum(product => product.weight)
    + @costing.waste.sum(piece => piece.weight)
    + @drip
    + @unexplained
}

// The spec functions here say what a sheet means from its own lines alone, without a Stock.

// Whether there is a piece of this name once the first `done` steps have been taken.
spec fn is_left(written: Sheet, done: Int, name: Text) -> Bool {
  step = written.steps.get(done - 1)?.step else return name == cutting.carcass
  step.makes(name) or (is_left(written, done - 1, name) and not step.sources.has(name))
}

// What all the pieces of this name weigh once the first `done` steps have been taken.
spec fn weight_left(written: Sheet, done: Int, name: Text) -> SignedWeight {
  step = written.steps.get(done - 1)?.step
    else return if name == cutting.carcass { written.purchase.weight } else { 0 }
  kept = if step.sources.has(name) { 0 } else { weight_left(written, done - 1, name) }
  kept + cutting.weight_named(step.pieces, name)
}

// What a step's sources weigh when its turn comes.
spec fn source_weight(written: Sheet, at: Int, step: Step) -> SignedWeight {
  step.sources.sum(name => weight_left(written, at, name))
}

// The weight that was bought, and added by the first `done` steps.
spec fn weight_in(written: Sheet, done: Int) -> SignedWeight {
  written.purchase.weight
    + written.steps.first_items(max(done, 0)).sum(each_step => each_step.step.added_weight())
}

// Whether a step's sources are all there and named once, its pieces and drip fit in them and its
// additions, and the weight so far doesn't overflow.
spec fn is_possible(written: Sheet, at: Int) -> Bool {
  step = written.steps.get(at)?.step else return false
  (every place, name in step.sources {
    is_left(written, at, name) and not step.sources[..place].has(name)
  })
    and step.pieces.sum(piece => piece.weight) + step.drip
      <= source_weight(written, at, step) + step.added_weight()
    and (weight_in(written, at) + step.added_weight()).units <= Int.max_value()
}

spec fn is_balance_of(written: Sheet, at: Int, balance: Balance) -> Bool {
  step = written.steps.get(at)?.step else return false
  balance.sources == source_weight(written, at, step)
    and balance.added == step.added_weight()
    and balance.pieces == step.pieces.sum(piece => piece.weight)
    and balance.drip == step.drip
    and balance.unexplained == balance.sources + balance.added - balance.pieces - balance.drip
}

// Whether a Stock holds just what the first `done` steps leave.
spec fn is_stock_after(written: Sheet, done: Int, stock: Stock) -> Bool {
  stock.purchased == written.purchase.weight
    and stock.purchased + stock.added == weight_in(written, done)
    and (every name: Text { stock.on_hand.has(name) == is_left(written, done, name) })
    and (every name: Text { stock.weight_of(name) == weight_left(written, done, name) })
}

// Whether all that's left is listed, some of it has a sales value, and no sales value overflows.
spec fn can_be_costed(written: Sheet) -> Bool {
  done = written.steps.size
  (every name: Text {
    if is_left(written, done, name) { written.prices.has(name) }
  })
    and (any name, listing in written.prices {
      listing.value_of(weight_left(written, done, name)) > 0
    })
    and (every name, listing in written.prices {
      listing.value_of(weight_left(written, done, name)) <= Int.max_value()
    })
}

spec fn times_listed(costed: Costing, name: Text) -> Int {
  costed.products.count(product => product.name == name)
    + costed.waste.count(piece => piece.name == name)
}

// Whether a step uses this piece up, and neither it nor a later one makes another of that name.
spec fn is_used_up_by(written: Sheet, at: Int, name: Text) -> Bool {
  user = written.steps.get(at) else return false
  user.step.sources.has(name)
    and every later in at..written.steps.size { not written.steps[later].step.makes(name) }
}

proof fn stays_gone(written: Sheet, at: Int, name: Text, done: Int) {
  require is_used_up_by(written, at, name), at < done <= written.steps.size

  about is_used_up_by(written, at, name), is_left(written, done, name)
  claim not is_left(written, done, name)

  decreases done

  if done > at + 1 { stays_gone(written, at, name, done - 1) }
}

pub fn settle(written: Sheet) -> Account {
  spec step_count = written.steps.size
  claim never panics
  claim if succeeds {
    result.weight() == written.purchase.weight + result.added_weight
  }

  claim if succeeds { result.weight().units <= Int.max_value() }
  claim if succeeds {
    result.added_weight == written.steps.sum(each_step => each_step.step.added_weight())
  }

  claim if succeeds {
    result.costing.products.sum(product => product.cost)
      == written.purchase.cost + result.added_cost
  }

  claim if succeeds {
    costing.is_proportional(
      result.costing.products,
      written.purchase.cost + result.added_cost_shared,
    )
  }

  claim if succeeds {
    result.drip == written.steps.sum(each_step => each_step.step.drip)
  }

  claim if succeeds {
    result.unexplained == result.balances.sum(balance => balance.unexplained)
  }

  // A sheet is refused just when a source is outweighed, missing or named twice, or what is left
  // can't be costed.
  claim succeeds
    == ((every at in 0..step_count { is_possible(written, at) }) and can_be_costed(written))

  // The first step that is wrong is the one whose line is given.
  claim every at, next in written.steps {
    if not is_possible(written, at) and every earlier in 0..at { is_possible(written, earlier) } {
      fails Problem(problem) and problem.line == next.line
    }
  }

  claim if succeeds { result.balances.size == step_count }
  claim if succeeds {
    every at, balance in result.balances { is_balance_of(written, at, balance) }
  }

  // The products and the waste are just what the steps leave, at the sheet's prices.
  claim if succeeds {
    every name: Text {
      times_listed(result.costing, name) == if is_left(written, step_count, name) { 1 } else { 0 }
    }
  }

  claim if succeeds {
    every product in result.costing.products {
      product.weight == weight_left(written, step_count, product.name)
        and written.prices.get(product.name)?.fate == :sold(product.price)
    }
  }

  claim if succeeds {
    every piece in result.costing.waste {
      piece.weight == weight_left(written, step_count, piece.name)
        and written.prices.get(piece.name)?.fate == :discarded
    }
  }

  // A section that was divided is never sold or thrown away as well, and is never cut again.
  claim if succeeds {
    every at in 0..step_count {
      every name: Text {
        if is_used_up_by(written, at, name) {
          times_listed(result.costing, name) == 0 and every later in at + 1..step_count {
            not written.steps[later].step.sources.has(name)
          }
        }
      }
    }
  }

  var stock = Stock(written.purchase.weight), balances = List<Balance>()
  for at, next in written.steps {
    invariant balances.size == at
    invariant is_stock_after(written, at, stock)
    invariant every earlier in 0..at { is_possible(written, earlier) }
    invariant every earlier, balance in balances { is_balance_of(written, earlier, balance) }
    invariant stock.drip == written.steps[..at].sum(each_step => each_step.step.drip)
    invariant stock.unexplained == balances.sum(balance => balance.unexplained)

    prove next.step.sources.sum(name => stock.weight_of(name))
      == source_weight(written, at, next.step)
    balance = stock.apply(next.step) catch refusal {
      prove not is_possible(written, at)
      fail Problem { line: next.line, message: explain_step(refusal, written, at) }
    }

    prove is_possible(written, at)
    prove is_balance_of(written, at, balance)
    balances.push(balance)
  }

  costs = follow_costs(written)
  costed = costing.allocate(stock, written.prices, costs) catch refusal {
    fail explain_costing(refusal, written)
  }

  Account {
    costing: costed,
    added_weight: stock.added,
    added_cost: costs.spent - written.purchase.cost,
    added_cost_shared: costs.shared_cost - written.purchase.cost,
    drip: stock.drip,
    unexplained: stock.unexplained,
    balances,
  }
}

// Passes the additions' cost down through the steps, whose weights are known to be right.
fn follow_costs(written: Sheet) -> Ledger {
  var costs = Ledger(written.purchase.cost)
  if not written.has_additions() { return costs }

  last_uses = find_last_uses(written.steps)
  for at, next in written.steps {
    // A piece that's marked `discard` isn't waste yet if a later step uses it.
    takers = next.step.pieces.filter(piece => {
      written.prices.get(piece.name)?.fate != :discarded
        or (last_uses.get(piece.name) is some(user) and user > at)
    })

    costs.apply(next.step, takers) catch _ {
      fail Problem {
        line: next.line,
        message: "the cost of what was bought and added is too large to add up",
      }
    }
  }

  costs
}

// Returns the position of the last step that uses each source.
fn find_last_uses(steps: [WrittenStep]) -> Map<Text, Int> {
  var last_uses = Map<Text, Int>()
  for at, next in steps {
    for name in next.step.sources { last_uses[name] = at }
  }

  last_uses
}

fn explain_step(refusal: cutting.Refusal, written: Sheet, at: Size) -> Text {
  proved require at < written.steps.size

  unit = written.purchase.unit.name
  step = written.steps[at].step
  has_additions = not step.additions.is_empty()
  match refusal {
    :not_on_hand(name) => {
      if written.steps[..at].last_where(earlier => earlier.step.sources.has(name)) is some(user) {
        "\"{name}\" was already used up on line {user.line}"
      } else {
        "there is no piece called \"{name}\" above this line"
      }
    }
    :named_twice(name) => "\"{name}\" is named twice as a source"
    :additions_too_heavy => "the weight that was bought and added is too large to add up"
    :pieces_too_heavy(available) => {
      supply = if has_additions { "source and additions are" } else { "source is" }
      "the pieces weigh {describe_total(step.pieces, unit)}, but their {supply} only {available} {unit}"
    }
    :drip_too_heavy(missing) => {
      supply = if has_additions { "source and additions" } else { "source" }
      "the drip is {step.drip} {unit}, but the pieces leave only {missing} {unit} of their {supply}"
    }
  }
}

fn describe_total(pieces: [cutting.Piece], unit: Str) -> Text {
  var total: SignedWeight = 0
  for piece in pieces {
    total = total.checked_add(piece.weight) else return "too much to add up"
  }

  "{total} {unit}"
}

fn explain_costing(refusal: costing.Refusal, written: Sheet) -> Problem {
  match refusal {
    :no_price(name) => Problem {
      line: written.steps.last_where(
        maker => maker.step.pieces.any(piece => piece.name == name)
      )?.line,
      message: "\"{name}\" is left after cutting, so it needs a price or \"discard\" under \"prices:\"",
    }
    :no_sales_value => Problem {
      line: none,
      message: "nothing has any sales value, so nothing can carry the cost",
    }
    :too_large => Problem { line: none, message: "a sales value is too large to work out" }
  }
}
