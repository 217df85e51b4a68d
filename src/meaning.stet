// Says what a sheet means from its own lines alone, for the claims of other modules to refer to.
// Nothing here is built into the program, or knows of the Stock and the Ledger that it's held
// against.
import ./amounts { SignedMoney, SignedWeight }
import ./cutting { Step }
import ./sheet { Sheet }

// ---- What is on hand, and which steps are possible

// Whether there is a piece of this name once the first `done` steps have been taken.
pub spec fn is_left(written: Sheet, done: Int, name: Text) -> Bool {
  step = written.steps.get(done - 1)?.step else return name == cutting.carcass
  step.makes(name)
    or (is_left(written, done - 1, name) and not step.draws_on(name))
    or cutting.rest_of(step.sources, name, weight_left(written, done - 1, name)) > 0
}

// What all the pieces of this name weigh once the first `done` steps have been taken.
pub spec fn weight_left(written: Sheet, done: Int, name: Text) -> SignedWeight {
  claim result >= 0

  step = written.steps.get(done - 1)?.step
    else return if name == cutting.carcass { written.purchase.weight } else { 0 }
  kept = cutting.rest_of(step.sources, name, weight_left(written, done - 1, name))
  kept + cutting.weight_named(step.pieces, name)
}

// What a step takes of its sources when its turn comes.
pub spec fn source_weight(written: Sheet, at: Int, step: Step) -> SignedWeight {
  step.sources.sum(source => source.taken_from(weight_left(written, at, source.name)))
}

// The weight that was bought, and added by the first `done` steps.
pub spec fn weight_in(written: Sheet, done: Int) -> SignedWeight {
  written.purchase.weight
    + written.steps.first_items(max(done, 0)).sum(each_step => each_step.step.added_weight())
}

// Whether a step's sources are all there and named once, no part is more than there is, its pieces
// and drip fit in what it takes and adds, and the weight so far doesn't overflow.
pub spec fn is_possible(written: Sheet, at: Int) -> Bool {
  step = written.steps.get(at)?.step else return false
  (every source in step.sources {
    whole = weight_left(written, at, source.name)
    is_left(written, at, source.name) and source.taken_from(whole) <= whole
  })
    and cutting.are_distinct(step.sources)
    and step.pieces.sum(piece => piece.weight) + step.drip
      <= source_weight(written, at, step) + step.added_weight()
    and (weight_in(written, at) + step.added_weight()).units <= Int.max_value()
}

// ---- No weight is used twice

// Whether a step takes all of this piece, and neither it nor a later one makes any more of it.
pub spec fn is_used_up_by(written: Sheet, at: Int, name: Text) -> Bool {
  user = written.steps.get(at) else return false
  whole = weight_left(written, at, name)
  user.step.sources.any(source => source.name == name and source.taken_from(whole) == whole)
    and every later in at..written.steps.size { not written.steps[later].step.makes(name) }
}

pub proof fn stays_gone(written: Sheet, at: Int, name: Text, done: Int) {
  require is_possible(written, at),
    is_used_up_by(written, at, name),
    at < done <= written.steps.size

  about is_used_up_by(written, at, name), is_left(written, done, name)
  claim not is_left(written, done, name) and weight_left(written, done, name) == 0

  decreases done

  if done > at + 1 { stays_gone(written, at, name, done - 1) }
}

// All that was bought, or made by the first `done` steps, under this name.
pub spec fn weight_ever_had(written: Sheet, done: Int, name: Text) -> SignedWeight {
  (if name == cutting.carcass { written.purchase.weight } else { 0 })
    + written.steps.first_items(max(done, 0))
      .sum(next => cutting.weight_named(next.step.pieces, name))
}

// All the parts that the first `done` steps take under this name.
pub spec fn parts_taken(written: Sheet, done: Int, name: Text) -> SignedWeight {
  written.steps.first_items(max(done, 0)).sum(next => parts_named(next.step.sources, name))
}

spec fn parts_named(sources: [cutting.Source], name: Text) -> SignedWeight {
  sources.sum(source => if source.name == name { source.part else 0 } else { 0 })
}

pub proof fn never_overdrawn(written: Sheet, done: Int, name: Text) {
  require 0 <= done <= written.steps.size, every at in 0..done { is_possible(written, at) }

  about parts_taken(written, done, name)
  claim parts_taken(written, done, name) + weight_left(written, done, name)
    <= weight_ever_had(written, done, name)

  decreases done

  if done > 0 { never_overdrawn(written, done - 1, name) }
}

// ---- Cost

// Whether all that's left is listed, some of it has a sales value, and no sales value overflows,
// nor the total cost.
pub spec fn can_be_costed(written: Sheet) -> Bool {
  done = written.steps.size
  (every name: Text {
    if is_left(written, done, name) { written.prices.has(name) }
  })
    and (written.purchase.cost + added_cost(written)).units <= Int.max_value()
    and (any name, listing in written.prices {
      listing.value_of(weight_left(written, done, name)) > 0
    })
    and (every name, listing in written.prices {
      listing.value_of(weight_left(written, done, name)) <= Int.max_value()
    })
}

pub spec fn added_cost(written: Sheet) -> SignedMoney {
  written.steps.sum(each_step => each_step.step.added_cost())
}

spec fn is_discarded(written: Sheet, name: Text) -> Bool {
  written.prices.get(name)?.fate == :discarded
}

// All the weight of this name that the steps after the first `done` use, even what isn't made yet.
spec fn used_later(written: Sheet, done: Int, name: Text) -> SignedWeight {
  claim result >= 0
  decreases max(written.steps.size - done, 0)

  step = written.steps.get(done)?.step else return 0
  whole = weight_left(written, done, name)
  whole - cutting.rest_of(step.sources, name, whole) + used_later(written, done + 1, name)
}

// What's on hand of a piece after the first `done` steps, less what will be thrown away.
pub spec fn left_less_waste(written: Sheet, done: Int, name: Text) -> SignedWeight {
  whole = weight_left(written, done, name)
  if is_discarded(written, name) { min(whole, used_later(written, done, name)) } else { whole }
}

// What one step makes of a piece, less what will be thrown away. The earliest weight is used first,
// so later steps only reach it once they have used what was there already.
pub spec fn made_less_waste(written: Sheet, at: Int, name: Text) -> SignedWeight {
  step = written.steps.get(at)?.step else return 0
  made = cutting.weight_named(step.pieces, name)
  if not is_discarded(written, name) { return made }
  earlier = cutting.rest_of(step.sources, name, weight_left(written, at, name))
  min(made, max(used_later(written, at + 1, name) - earlier, 0))
}

// The cost of the additions of the steps that a piece's meat went through, among the first `done`.
// A step is counted once for each route from it to the piece.
pub spec fn added_upstream(written: Sheet, done: Int, name: Text) -> SignedMoney {
  claim result >= 0
  decreases max(done, 0)

  step = written.steps.get(done - 1)?.step else return 0
  rest = cutting.rest_of(step.sources, name, weight_left(written, done - 1, name))
  kept = if rest == 0 { 0 } else { added_upstream(written, done - 1, name) }
  if made_less_waste(written, done - 1, name) == 0 { return kept }
  kept
    + step.added_cost()
    + step.sources.sum(source => added_upstream(written, done - 1, source.name))
}

// Whether each step makes some weight that's sold or used.
pub spec fn has_no_spoiled_step(written: Sheet) -> Bool {
  every at, next in written.steps {
    any piece in next.step.pieces { made_less_waste(written, at, piece.name) > 0 }
  }
}
