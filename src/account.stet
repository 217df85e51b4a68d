// Works through a sheet from top to bottom, and says where it is wrong if it can't be costed.
import ./amounts { Money, SignedMoney, SignedWeight, Weight }
import ./costing { Costing }
import ./cutting { Balance, Piece, Step, Stock }
import ./ledger { Ledger }
import ./meaning {
  is_left, weight_left, source_weight, weight_in, is_possible, can_be_costed, added_cost,
  weight_wanted, weight_counted, added_upstream, has_no_spoiled_step, is_used_up_by, weight_made,
  parts_taken,
}
import ./refusals
import ./sections { Problem }
import ./sheet { Sheet }

// Where all that was bought or added went. There is a balance for each of the sheet's steps.
pub data Account {
  costing: Costing,
  added_weight: Weight,
  added_cost: Money,
  added_cost_shared: Money,  // The part of added_cost that went into spoiled batches.
  drip: Weight,
  unexplained: Weight,
  balances: List<Balance>,
}

pub spec fn Account.weight(self) -> SignedWeight {
  @costing.products.sum(product => product.weight)
    + @costing.waste.sum(piece => piece.weight)
    + @drip
    + @unexplained
}

spec fn is_balance_of(written: Sheet, at: Int, balance: Balance) -> Bool {
  step = written.steps.get(at)?.step else return false
  balance.sources == source_weight(written, at, step)
    and balance.added == step.added_weight()
    and balance.pieces == step.pieces.sum(piece => piece.weight)
    and balance.drip == step.drip
    and balance.unexplained == balance.sources + balance.added - balance.pieces - balance.drip
    and every source in step.sources {
      source.part is none
        or balance.wholes.get(source.name) == weight_left(written, at, source.name)
    }
}

// Whether a Stock holds just what the first `done` steps leave.
spec fn is_stock_after(written: Sheet, done: Int, stock: Stock) -> Bool {
  stock.purchased == written.purchase.weight
    and stock.purchased + stock.added == weight_in(written, done)
    and (every name: Text { stock.on_hand.has(name) == is_left(written, done, name) })
    and (every name: Text { stock.weight_of(name) == weight_left(written, done, name) })
}

// Whether added cost is only on meat that will be sold or used, and came from its own steps.
spec fn is_ledger_after(written: Sheet, done: Int, costs: Ledger) -> Bool {
  (every name: Text {
    if costs.own_cost(name) > 0 { weight_wanted(written, done, name) > 0 }
  }) and every name: Text { costs.own_cost(name) <= added_upstream(written, done, name) }
}

spec fn times_listed(costed: Costing, name: Text) -> Int {
  costed.products.count(product => product.name == name)
    + costed.waste.count(piece => piece.name == name)
}

pub fn settle(written: Sheet) -> Account {
  spec step_count = written.steps.size
  claim never panics
  claim if succeeds {
    result.weight() == written.purchase.weight + result.added_weight
  }

  claim if succeeds { result.weight().units <= Int.max_value() }
  claim if succeeds {
    result.added_weight == written.steps.sum(each_step => each_step.step.added_weight())
  }

  claim if succeeds {
    result.costing.products.sum(product => product.cost)
      == written.purchase.cost + result.added_cost
  }

  claim if succeeds {
    costing.is_proportional(
      result.costing.products,
      written.purchase.cost + result.added_cost_shared,
    )
  }

  claim if succeeds { result.added_cost == added_cost(written) }
  claim if succeeds {
    (written.purchase.cost + result.added_cost).units <= Int.max_value()
  }

  // Added cost is some product's own, unless a batch was spoiled.
  claim if succeeds {
    result.costing.products.sum(product => product.own_cost) + result.added_cost_shared
      == result.added_cost
  }

  claim if succeeds and has_no_spoiled_step(written) { result.added_cost_shared == 0 }

  // No product pays for what was added to other meat, and one with no weight pays for nothing.
  claim if succeeds {
    every product in result.costing.products {
      product.own_cost <= added_upstream(written, step_count, product.name)
        and product.own_cost <= product.cost
        and (if product.weight == 0 { product.cost == 0 })
        and (if product.price == 0 { product.cost == product.own_cost })
    }
  }

  // Without additions, the purchase cost is all there is, and goes by plain sales value.
  claim if succeeds and not written.has_additions() {
    result.added_weight == 0
      and result.added_cost == 0
      and result.added_cost_shared == 0
      and every product in result.costing.products { product.own_cost == 0 }
  }

  claim if succeeds {
    result.drip == written.steps.sum(each_step => each_step.step.drip)
  }

  claim if succeeds {
    result.unexplained == result.balances.sum(balance => balance.unexplained)
  }

  // A sheet is refused just when a source is outweighed, missing, named twice or too light for its
  // part, or what is left can't be costed.
  claim succeeds
    == ((every at in 0..step_count { is_possible(written, at) }) and can_be_costed(written))

  // The first step that is wrong is the one whose line is given.
  claim every at, next in written.steps {
    if not is_possible(written, at) and every earlier in 0..at { is_possible(written, earlier) } {
      fails Problem(problem) and problem.line == next.line
    }
  }

  claim if succeeds { result.balances.size == step_count }
  claim if succeeds {
    every at, balance in result.balances { is_balance_of(written, at, balance) }
  }

  // The products and the waste are just what the steps leave, at the sheet's prices.
  claim if succeeds {
    every name: Text {
      times_listed(result.costing, name) == if is_left(written, step_count, name) { 1 } else { 0 }
    }
  }

  claim if succeeds {
    every product in result.costing.products {
      product.weight == weight_left(written, step_count, product.name)
        and written.prices.get(product.name)?.fate == :sold(product.price)
    }
  }

  claim if succeeds {
    every piece in result.costing.waste {
      piece.weight == weight_left(written, step_count, piece.name)
        and written.prices.get(piece.name)?.fate == :discarded
    }
  }

  // A part is never more than is on hand. What's left is what was there less the part, and pools
  // with any more that the step makes.
  claim if succeeds {
    every at, next in written.steps {
      every source in next.step.sources {
        if source.part is some(part) {
          name = source.name
          whole = weight_left(written, at, name)
          part <= whole
            and weight_left(written, at + 1, name)
              == whole - part + cutting.weight_named(next.step.pieces, name)
            and is_left(written, at + 1, name) == (part < whole or next.step.makes(name))
        }
      }
    }
  }

  // However many parts are taken of a piece, they and what's left never outweigh all that there
  // was.
  claim if succeeds {
    every name: Text {
      parts_taken(written, step_count, name) + weight_left(written, step_count, name)
        <= weight_made(written, step_count, name)
    }
  }

  // A section that was divided is never sold or thrown away as well, and is never cut again.
  claim if succeeds {
    every at in 0..step_count {
      every name: Text {
        if is_used_up_by(written, at, name) {
          times_listed(result.costing, name) == 0
            and every later in at + 1..step_count { not written.steps[later].step.draws_on(name) }
        }
      }
    }
  }

  var stock = Stock(written.purchase.weight), balances = List<Balance>()
  for at, next in written.steps {
    invariant balances.size == at
    invariant is_stock_after(written, at, stock)
    invariant every earlier in 0..at { is_possible(written, earlier) }
    invariant every earlier in 0..at { is_sound(written.steps[earlier].step) }
    invariant every earlier, balance in balances { is_balance_of(written, earlier, balance) }
    invariant stock.drip == written.steps[..at].sum(each_step => each_step.step.drip)
    invariant stock.unexplained == balances.sum(balance => balance.unexplained)

    prove next.step.sources.sum(source => source.taken_from(stock.weight_of(source.name)))
      == source_weight(written, at, next.step)
    balance = stock.apply(next.step) catch refusal {
      prove not is_possible(written, at)
      fail Problem { line: next.line, message: refusals.explain_step(refusal, written, at) }
    }

    prove is_possible(written, at)
    prove is_balance_of(written, at, balance)
    balances.push(balance)
  }

  costs = follow_costs(written, balances, stock)
  costed = costing.allocate(stock, written.prices, costs) catch refusal {
    fail refusals.explain_costing(refusal, written)
  }

  Account {
    costing: costed,
    added_weight: stock.added,
    added_cost: costs.spent - written.purchase.cost,
    added_cost_shared: costs.shared_cost - written.purchase.cost,
    drip: stock.drip,
    unexplained: stock.unexplained,
    balances,
  }
}

// Passes the additions' cost down through the steps, whose weights are known to be right.
fn follow_costs(written: Sheet, balances: [Balance], stock: Stock) -> Ledger {
  proved require is_stock_after(written, written.steps.size, stock)
  proved require balances.size == written.steps.size
  proved require every at, balance in balances {
    is_possible(written, at) and is_balance_of(written, at, balance)
  }

  proved require every at in 0..written.steps.size { is_sound(written.steps[at].step) }
  claim never panics
  claim succeeds == ((written.purchase.cost + added_cost(written)).units <= Int.max_value())
  claim if succeeds { result.spent == written.purchase.cost + added_cost(written) }
  claim if succeeds { result.shared_cost >= written.purchase.cost }
  claim if succeeds and has_no_spoiled_step(written) { result.shared_cost == written.purchase.cost }

  claim if succeeds { is_ledger_after(written, written.steps.size, result) }

  var costs = Ledger(written.purchase.cost)
  if not written.has_additions() { return costs }

  bases = find_bases(written, balances, stock)
  for at, next in written.steps {
    invariant costs.spent
      == written.purchase.cost + written.steps[..at].sum(each_step => each_step.step.added_cost())

    // Added cost is only ever on meat that's wanted, so at the end it is all on products.
    invariant is_ledger_after(written, at, costs)

    follow_step(edit costs, written, at, bases[at]) catch _ {
      fail Problem { line: next.line, message: refusals.too_costly }
    }
  }

  costs
}

// Whether a step names each source once, and its pieces can be added up.
spec fn is_sound(step: Step) -> Bool {
  step.pieces.sum(piece => piece.weight).units <= Int.max_value()
    and cutting.are_distinct(step.sources)
}

// The weights by which a step moves added cost. They leave out all that ends up as waste.
data Basis {
  wholes: Map<Text, Weight>,  // What each of its parts is a share of.
  takers: List<Piece>,
}

spec fn is_basis_of(written: Sheet, at: Int, basis: Basis) -> Bool {
  step = written.steps.get(at)?.step else return false
  (every source in step.sources {
    source.part is none or basis.wholes.get(source.name) == weight_wanted(written, at, source.name)
  })
    and (every name: Text {
      cutting.weight_named(basis.takers, name) == weight_counted(written, at, name)
    })
    and basis.takers.sum(piece => piece.weight) <= step.pieces.sum(piece => piece.weight)
}

// Whether `waste` has all that's on hand after the first `done` steps and will be thrown away.
spec fn is_waste_after(written: Sheet, done: Int, waste: Map<Text, Weight>) -> Bool {
  every name: Text {
    (waste.get(name) else 0)
      == weight_left(written, done, name) - weight_wanted(written, done, name)
  }
}

// Returns each step's Basis. The earliest weight is used first, so the waste at the end is what was
// made last, and this traces it back from there.
fn find_bases(written: Sheet, balances: [Balance], stock: Stock) -> List<Basis> {
  proved require is_stock_after(written, written.steps.size, stock)
  proved require balances.size == written.steps.size
  proved require every at, balance in balances { is_balance_of(written, at, balance) }
  claim never panics
  claim result.size == written.steps.size
  claim every at, basis in result { is_basis_of(written, at, basis) }

  var waste = stock.on_hand.filter((name, _) => written.prices.get(name)?.fate == :discarded)
  var bases = List.filled(balances.size, Basis { wholes: Map(), takers: [] })
  for at in reverse 0..balances.size {
    invariant bases.size == balances.size and is_waste_after(written, at, waste)
    invariant every later in at..bases.size { is_basis_of(written, later, bases[later]) }

    bases[at] = find_basis(written, at, balances[at], edit waste)
  }

  bases
}

// Also takes what the step made out of `waste`, which leaves the waste that was on hand before it.
fn find_basis(written: Sheet, at: Size, balance: Balance, edit waste: Map<Text, Weight>) -> Basis {
  proved require at < written.steps.size and is_balance_of(written, at, balance)
  proved require is_waste_after(written, at + 1, waste)
  claim never panics
  claim is_basis_of(written, at, result) and is_waste_after(written, at, waste)

  step = written.steps[at].step
  takers = take_out_waste(step.pieces, edit waste)
  var wholes = Map<Text, Weight>()
  for done, source in step.sources {
    invariant every earlier in step.sources[..done] {
      earlier.part is none or wholes.get(earlier.name) == weight_wanted(written, at, earlier.name)
    }

    if source.part is not none {
      wholes[source.name] = balance.wholes[source.name] - (waste.get(source.name) else 0)
    }
  }

  Basis { wholes, takers }
}

// Takes as much as it can off both the pieces and the waste of the same name, and returns the
// pieces.
fn take_out_waste(pieces: [Piece], edit waste: Map<Text, Weight>) -> List<Piece> {
  claim never panics
  claim result.sum(piece => piece.weight) <= pieces.sum(piece => piece.weight)
  claim every name: Text {
    made = cutting.weight_named(pieces, name)
    wasted = (old waste).get(name) else 0
    cutting.weight_named(result, name) == max(made - wasted, 0)
      and (waste.get(name) else 0) == max(wasted - made, 0)
  }

  var kept = List<Piece>()
  for piece in pieces {
    var weight = piece.weight
    if edit waste.get(piece.name) is some(unplaced) {
      wasted = min(weight, unplaced)
      weight -= wasted
      unplaced -= wasted
    }

    kept.push(Piece { name: piece.name, weight })
  }

  kept
}

fn follow_step(edit costs: Ledger, written: Sheet, at: Size, basis: Basis) {
  proved require at < written.steps.size and is_sound(written.steps[at].step)
  proved require is_possible(written, at) and is_basis_of(written, at, basis)
  proved require is_ledger_after(written, at, costs)
  claim never panics
  claim succeeds
    == ((old costs.spent + written.steps[at].step.added_cost()).units <= Int.max_value())
  claim if succeeds {
    costs.spent == old costs.spent + written.steps[at].step.added_cost()
  }

  claim if succeeds { costs.shared_cost >= old costs.shared_cost }
  claim if succeeds and has_no_spoiled_step(written) { costs.shared_cost == old costs.shared_cost }

  claim if succeeds { is_ledger_after(written, at + 1, costs) }

  // Each piece gains its share by the weight that's sold or used, which is what the takers weigh.
  spec sources = written.steps[at].step.sources
  spec passed = written.steps[at].step.added_cost() + sources.sum(
    source => ledger.cost_taken(source, (old costs).own_cost(source.name), basis.wholes)
  )
  claim if succeeds {
    every name: Text {
      kept = ledger.cost_kept(sources, name, (old costs).own_cost(name), basis.wholes)
      ledger.is_share_of(costs.own_cost(name) - kept, passed, basis.takers, name)
    }
  }

  // A rest that isn't pooled keeps its cost less the part's share of what was to be sold or used.
  claim if succeeds {
    every source in sources {
      name = source.name
      carried = (old costs).own_cost(name)
      if source.part is some(part) and not written.steps[at].step.makes(name) {
        costs.own_cost(name)
          == carried - amounts.rounded_share(carried, part, weight_wanted(written, at, name))
      }
    }
  }

  step = written.steps[at].step
  prove step.sources.sum(
    source => ledger.cost_taken(source, costs.own_cost(source.name), basis.wholes)
  ) <= step.sources.sum(source => added_upstream(written, at, source.name))
  prove every name: Text {
    kept = ledger.cost_kept(step.sources, name, costs.own_cost(name), basis.wholes)
    0 <= kept <= costs.own_cost(name)
      and if kept > 0 {
        cutting.rest_of(step.sources, name, weight_left(written, at, name)) > 0
          and weight_wanted(written, at + 1, name) > 0
      }
  }

  costs.apply(step, basis.wholes, basis.takers)
}
