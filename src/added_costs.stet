// Follows the additions' cost down through a whole sheet. It finds the weight that is waste, which
// takes no added cost, and has the Ledger move the cost by the weight that remains.
import ./amounts { Weight }
import ./cutting { Piece, Step, Stock }
import ./ledger { Basis, Ledger }
import ./meaning {
  added_cost, added_upstream, has_no_spoiled_step, is_possible, left_less_waste, made_less_waste,
  weight_left,
}
import ./refusals
import ./sections { Problem }
import ./sheet { Sheet }

// What was on hand just before a step, waste included, of each piece that it takes a part of. It
// has to be noted then, though how much of it is waste is only known after the last step.
pub data Weighing { on_hand: Map<Text, Weight> }

// The spec functions here tie this module's values to what the sheet means.

pub spec fn can_add_up_pieces(step: Step) -> Bool {
  step.pieces.sum(piece => piece.weight).units <= Int.max_value()
}

pub spec fn is_weighing_of(written: Sheet, at: Int, weighing: Weighing) -> Bool {
  step = written.steps.get(at)?.step else return false
  every source in step.sources {
    source.part is none
      or weighing.on_hand.get(source.name) == weight_left(written, at, source.name)
  }
}

spec fn is_basis_of(written: Sheet, at: Int, basis: Basis) -> Bool {
  step = written.steps.get(at)?.step else return false
  (every source in step.sources {
    source.part is none
      or basis.wholes.get(source.name) == left_less_waste(written, at, source.name)
  })
    and (every name: Text {
      cutting.weight_named(basis.takers, name) == made_less_waste(written, at, name)
    })
    and basis.takers.sum(piece => piece.weight) <= step.pieces.sum(piece => piece.weight)
}

// Whether `waste` has all that's on hand after the first `done` steps and will be thrown away.
spec fn is_waste_after(written: Sheet, done: Int, waste: Map<Text, Weight>) -> Bool {
  every name: Text {
    (waste.get(name) else 0)
      == weight_left(written, done, name) - left_less_waste(written, done, name)
  }
}

// Whether added cost is only on meat that will be sold or used, and came from its own steps.
pub spec fn is_ledger_after(written: Sheet, done: Int, costs: Ledger) -> Bool {
  (every name: Text {
    if costs.own_cost(name) > 0 { left_less_waste(written, done, name) > 0 }
  }) and every name: Text { costs.own_cost(name) <= added_upstream(written, done, name) }
}

pub fn weigh_before(step: Step, stock: Stock) -> Weighing {
  claim every source in step.sources {
    source.part is none or result.on_hand.get(source.name) == stock.weight_of(source.name)
  }

  var on_hand = Map<Text, Weight>()
  for source in step.sources {
    if source.part is not none { on_hand[source.name] = stock.weight_of(source.name) }
  }

  Weighing { on_hand }
}

// Passes the additions' cost down through the steps, whose weights are known to be right. There is
// a weighing for each step, and `stock` is what the last one leaves.
pub fn follow(written: Sheet, weighings: [Weighing], stock: Stock) -> Ledger {
  proved require every name: Text {
    stock.weight_of(name) == weight_left(written, written.steps.size, name)
  }

  proved require weighings.size == written.steps.size
  proved require every at, weighing in weighings {
    is_possible(written, at) and is_weighing_of(written, at, weighing)
  }

  proved require every at in 0..written.steps.size { can_add_up_pieces(written.steps[at].step) }
  claim never panics
  claim succeeds == ((written.purchase.cost + added_cost(written)).units <= Int.max_value())
  claim if succeeds { result.spent == written.purchase.cost + added_cost(written) }
  claim if succeeds { result.shared_cost >= written.purchase.cost }
  claim if succeeds and has_no_spoiled_step(written) { result.shared_cost == written.purchase.cost }

  claim if succeeds { is_ledger_after(written, written.steps.size, result) }

  var costs = Ledger(written.purchase.cost)
  if not written.has_additions() { return costs }

  bases = find_bases(written, weighings, stock)
  for at, next in written.steps {
    invariant costs.spent
      == written.purchase.cost + written.steps[..at].sum(each_step => each_step.step.added_cost())

    // Added cost is only ever on meat that isn't waste, so at the end it is all on products.
    invariant is_ledger_after(written, at, costs)

    follow_step(edit costs, written, at, bases[at]) catch _ {
      fail Problem { line: next.line, message: refusals.too_costly }
    }
  }

  costs
}

// Returns each step's Basis. The earliest weight is used first, so the waste at the end is what was
// made last, and this traces it back from there.
fn find_bases(written: Sheet, weighings: [Weighing], stock: Stock) -> List<Basis> {
  proved require every name: Text {
    stock.weight_of(name) == weight_left(written, written.steps.size, name)
  }

  proved require weighings.size == written.steps.size
  proved require every at, weighing in weighings { is_weighing_of(written, at, weighing) }
  claim never panics
  claim result.size == written.steps.size
  claim every at, basis in result { is_basis_of(written, at, basis) }

  var waste = stock.on_hand.filter((name, _) => written.prices.get(name)?.fate == :discarded)
  var bases = List.filled(weighings.size, Basis { takers: [] })
  for at in reverse 0..weighings.size {
    invariant bases.size == weighings.size and is_waste_after(written, at, waste)
    invariant every later in at..bases.size { is_basis_of(written, later, bases[later]) }

    bases[at] = find_basis(written, at, weighings[at], edit waste)
  }

  bases
}

// Also takes what the step made out of `waste`, which leaves the waste that was on hand before it.
fn find_basis(
  written: Sheet,
  at: Size,
  weighing: Weighing,
  edit waste: Map<Text, Weight>,
) -> Basis {
  proved require at < written.steps.size and is_weighing_of(written, at, weighing)
  proved require is_waste_after(written, at + 1, waste)
  claim never panics
  claim is_basis_of(written, at, result) and is_waste_after(written, at, waste)

  step = written.steps[at].step
  takers = take_out_waste(step.pieces, edit waste)
  var wholes = Map<Text, Weight>()
  for done, source in step.sources {
    invariant every earlier in step.sources[..done] {
      earlier.part is none or wholes.get(earlier.name) == left_less_waste(written, at, earlier.name)
    }

    if source.part is not none {
      wholes[source.name] = weighing.on_hand[source.name] - (waste.get(source.name) else 0)
    }
  }

  Basis { wholes, takers }
}

// Takes as much as it can off both a step's pieces and the waste of the same name, and returns the
// pieces. The rule that the earliest weight is used first is about different steps. Within a step,
// a name that's listed twice is one piece, so it doesn't matter which of its lines the waste comes
// off. A line that is all waste stays in the list, since its place can settle a tie.
fn take_out_waste(pieces: [Piece], edit waste: Map<Text, Weight>) -> List<Piece> {
  claim never panics
  claim result.sum(piece => piece.weight) <= pieces.sum(piece => piece.weight)
  claim every name: Text {
    made = cutting.weight_named(pieces, name)
    wasted = (old waste).get(name) else 0
    cutting.weight_named(result, name) == max(made - wasted, 0)
      and (waste.get(name) else 0) == max(wasted - made, 0)
  }

  var kept = List<Piece>()
  for piece in pieces {
    var weight = piece.weight
    if edit waste.get(piece.name) is some(unplaced) {
      wasted = min(weight, unplaced)
      weight -= wasted
      unplaced -= wasted
    }

    kept.push(Piece { name: piece.name, weight })
  }

  kept
}

fn follow_step(edit costs: Ledger, written: Sheet, at: Size, basis: Basis) {
  proved require at < written.steps.size and can_add_up_pieces(written.steps[at].step)
  proved require is_possible(written, at) and is_basis_of(written, at, basis)
  proved require is_ledger_after(written, at, costs)
  claim never panics
  claim succeeds
    == ((old costs.spent + written.steps[at].step.added_cost()).units <= Int.max_value())
  claim if succeeds {
    costs.spent == old costs.spent + written.steps[at].step.added_cost()
  }

  claim if succeeds { costs.shared_cost >= old costs.shared_cost }
  claim if succeeds and has_no_spoiled_step(written) { costs.shared_cost == old costs.shared_cost }

  claim if succeeds { is_ledger_after(written, at + 1, costs) }

  // Each piece gains its share by the weight that's sold or used, which is what the takers weigh.
  spec sources = written.steps[at].step.sources
  spec passed = written.steps[at].step.added_cost()
    + sources.sum(source => ledger.cost_taken(source, (old costs).own_cost(source.name), basis))
  claim if succeeds {
    every name: Text {
      kept = ledger.cost_kept(sources, name, (old costs).own_cost(name), basis)
      ledger.is_share_of(costs.own_cost(name) - kept, passed, basis.takers, name)
    }
  }

  // A rest that isn't pooled keeps its cost less the part's share of what was to be sold or used.
  claim if succeeds {
    every source in sources {
      name = source.name
      carried = (old costs).own_cost(name)
      if source.part is some(part) and not written.steps[at].step.makes(name) {
        costs.own_cost(name)
          == carried - amounts.rounded_share(carried, part, left_less_waste(written, at, name))
      }
    }
  }

  step = written.steps[at].step
  prove step.sources.sum(source => ledger.cost_taken(source, costs.own_cost(source.name), basis))
    <= step.sources.sum(source => added_upstream(written, at, source.name))
  prove every name: Text {
    kept = ledger.cost_kept(step.sources, name, costs.own_cost(name), basis)
    0 <= kept <= costs.own_cost(name)
      and if kept > 0 {
        cutting.rest_of(step.sources, name, weight_left(written, at, name)) > 0
          and left_less_waste(written, at + 1, name) > 0
      }
  }

  costs.apply(step, basis)
}
