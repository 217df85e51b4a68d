// Settles a sheet: takes its steps from top to bottom, costs what they leave, and returns an
// account of it all or else the first mistake. The claims of `settle` are the program's main
// promises.
import ./added_costs { Weighing }
import ./amounts { Money, SignedWeight, Weight }
import ./costing { Costing }
import ./cutting { Balance, Stock }
import ./meaning {
  added_cost, added_upstream, can_be_costed, has_no_spoiled_step, is_left, is_possible,
  is_used_up_by, parts_taken, source_weight, weight_ever_had, weight_in, weight_left,
}
import ./refusals
import ./sections { Problem }
import ./sheet { Sheet }

// Where all that was bought or added went. There is a balance for each of the sheet's steps.
pub data Account {
  costing: Costing,
  added_weight: Weight,
  added_cost: Money,
  added_cost_shared: Money,  // The part of added_cost that went into spoiled batches.
  drip: Weight,
  unexplained: Weight,
  balances: List<Balance>,
}

// The spec functions here tie this module's values to what the sheet means.

pub spec fn Account.weight(self) -> SignedWeight {
  @costing.products.sum(product => product.weight)
    + @costing.waste.sum(piece => piece.weight)
    + @drip
    + @unexplained
}

spec fn is_balance_of(written: Sheet, at: Int, balance: Balance) -> Bool {
  step = written.steps.get(at)?.step else return false
  balance.sources == source_weight(written, at, step)
    and balance.added == step.added_weight()
    and balance.pieces == step.pieces.sum(piece => piece.weight)
    and balance.drip == step.drip
    and balance.unexplained == balance.sources + balance.added - balance.pieces - balance.drip
}

// Whether a Stock holds just what the first `done` steps leave.
spec fn is_stock_after(written: Sheet, done: Int, stock: Stock) -> Bool {
  stock.purchased == written.purchase.weight
    and stock.purchased + stock.added == weight_in(written, done)
    and (every name: Text { stock.on_hand.has(name) == is_left(written, done, name) })
    and (every name: Text { stock.weight_of(name) == weight_left(written, done, name) })
}

spec fn times_listed(costed: Costing, name: Text) -> Int {
  costed.products.count(product => product.name == name)
    + costed.waste.count(piece => piece.name == name)
}

pub fn settle(written: Sheet) -> Account {
  spec step_count = written.steps.size
  claim never panics

  // ---- Weight

  // All that was bought or added is a product, waste, drip or unexplained.
  claim if succeeds {
    result.weight() == written.purchase.weight + result.added_weight
  }

  claim if succeeds { result.weight().units <= Int.max_value() }

  // Each step has the right weights, and the sheet's totals are the sums over its steps.
  claim if succeeds { result.balances.size == step_count }
  claim if succeeds {
    every at, balance in result.balances { is_balance_of(written, at, balance) }
  }

  claim if succeeds {
    result.added_weight == written.steps.sum(each_step => each_step.step.added_weight())
  }

  claim if succeeds {
    result.drip == written.steps.sum(each_step => each_step.step.drip)
  }

  claim if succeeds {
    result.unexplained == result.balances.sum(balance => balance.unexplained)
  }

  // The products and the waste are just what the steps leave, at the sheet's prices.
  claim if succeeds {
    every name: Text {
      times_listed(result.costing, name) == if is_left(written, step_count, name) { 1 } else { 0 }
    }
  }

  claim if succeeds {
    every product in result.costing.products {
      product.weight == weight_left(written, step_count, product.name)
        and written.prices.get(product.name)?.fate == :sold(product.price)
    }
  }

  claim if succeeds {
    every piece in result.costing.waste {
      piece.weight == weight_left(written, step_count, piece.name)
        and written.prices.get(piece.name)?.fate == :discarded
    }
  }

  // A section that was divided is never sold or thrown away as well, and is never cut again.
  claim if succeeds {
    every at in 0..step_count {
      every name: Text {
        if is_used_up_by(written, at, name) {
          times_listed(result.costing, name) == 0
            and every later in at + 1..step_count { not written.steps[later].step.draws_on(name) }
        }
      }
    }
  }

  // A part is never more than is on hand. What's left is what was there less the part, and pools
  // with any more that the step makes.
  claim if succeeds {
    every at, next in written.steps {
      every source in next.step.sources {
        if source.part is some(part) {
          name = source.name
          whole = weight_left(written, at, name)
          part <= whole
            and weight_left(written, at + 1, name)
              == whole - part + cutting.weight_named(next.step.pieces, name)
            and is_left(written, at + 1, name) == (part < whole or next.step.makes(name))
        }
      }
    }
  }

  // However many parts are taken of a piece, they and what's left never outweigh all that there
  // was.
  claim if succeeds {
    every name: Text {
      parts_taken(written, step_count, name) + weight_left(written, step_count, name)
        <= weight_ever_had(written, step_count, name)
    }
  }

  // ---- Cost

  // The products' costs add up to the purchase and all additions.
  claim if succeeds {
    result.costing.products.sum(product => product.cost)
      == written.purchase.cost + result.added_cost
  }

  claim if succeeds { result.added_cost == added_cost(written) }
  claim if succeeds {
    (written.purchase.cost + result.added_cost).units <= Int.max_value()
  }

  // What isn't a product's own is shared in proportion to sales value less own cost.
  claim if succeeds {
    costing.is_proportional(
      result.costing.products,
      written.purchase.cost + result.added_cost_shared,
    )
  }

  // Added cost is some product's own, unless a batch was spoiled.
  claim if succeeds {
    result.costing.products.sum(product => product.own_cost) + result.added_cost_shared
      == result.added_cost
  }

  claim if succeeds and has_no_spoiled_step(written) { result.added_cost_shared == 0 }

  // No product pays for what was added to other meat, and one with no weight pays for nothing.
  claim if succeeds {
    every product in result.costing.products {
      product.own_cost <= added_upstream(written, step_count, product.name)
        and product.own_cost <= product.cost
        and (if product.weight == 0 { product.cost == 0 })
        and (if product.price == 0 { product.cost == product.own_cost })
    }
  }

  // Without additions, the purchase cost is all there is, and goes by plain sales value.
  claim if succeeds and not written.has_additions() {
    result.added_weight == 0
      and result.added_cost == 0
      and result.added_cost_shared == 0
      and every product in result.costing.products { product.own_cost == 0 }
  }

  // ---- Refusal

  // A sheet is refused just when a source is outweighed, missing, named twice or too light for its
  // part, or what is left can't be costed.
  claim succeeds
    == ((every at in 0..step_count { is_possible(written, at) }) and can_be_costed(written))

  // The first step that is wrong is the one whose line is given.
  claim every at, next in written.steps {
    if not is_possible(written, at) and every earlier in 0..at { is_possible(written, earlier) } {
      fails Problem(problem) and problem.line == next.line
    }
  }

  var stock = Stock(written.purchase.weight), balances = List<Balance>()
  var weighings = List<Weighing>()
  for at, next in written.steps {
    invariant balances.size == at and weighings.size == at
    invariant is_stock_after(written, at, stock)
    invariant every earlier in 0..at { is_possible(written, earlier) }
    invariant every earlier in 0..at { added_costs.can_add_up_pieces(written.steps[earlier].step) }
    invariant every earlier, balance in balances { is_balance_of(written, earlier, balance) }
    invariant every earlier, weighing in weighings {
      added_costs.is_weighing_of(written, earlier, weighing)
    }

    invariant stock.drip == written.steps[..at].sum(each_step => each_step.step.drip)
    invariant stock.unexplained == balances.sum(balance => balance.unexplained)

    weighings.push(added_costs.weigh_before(next.step, stock))
    prove next.step.sources.sum(source => source.taken_from(stock.weight_of(source.name)))
      == source_weight(written, at, next.step)
    balance = stock.apply(next.step) catch refusal {
      prove not is_possible(written, at)
      fail Problem { line: next.line, message: refusals.explain_step(refusal, written, at) }
    }

    prove is_possible(written, at)
    prove is_balance_of(written, at, balance)
    balances.push(balance)
  }

  costs = added_costs.follow(written, weighings, stock)
  costed = costing.allocate(stock, written.prices, costs) catch refusal {
    fail refusals.explain_costing(refusal, written)
  }

  Account {
    costing: costed,
    added_weight: stock.added,
    added_cost: costs.spent - written.purchase.cost,
    added_cost_shared: costs.shared_cost - written.purchase.cost,
    drip: stock.drip,
    unexplained: stock.unexplained,
    balances,
  }
}
