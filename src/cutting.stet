// Follows the carcass's weight as it is cut up and ground.
import ./amounts { Money, SignedWeight, Weight }

pub data Piece { name: Text, weight: Weight }

pub type Part = Weight where it > 0

// A piece that a step uses. With no part, it uses all that there is.
pub data Source { name: Text, part: Part? = none }

pub spec fn Source.taken_from(self, whole: SignedWeight) -> SignedWeight { @part else whole }

// What these sources leave of a piece that weighed `whole`.
pub spec fn rest_of(sources: [Source], name: Text, whole: SignedWeight) -> SignedWeight {
  user = sources.first_where(source => source.name == name) else return whole
  if user.part is some(part) and part < whole { whole - part } else { 0 }
}

pub spec fn is_named(sources: [Source], name: Text) -> Bool {
  sources.any(source => source.name == name)
}

pub spec fn are_distinct(sources: [Source]) -> Bool {
  every at, source in sources { not is_named(sources[..at], source.name) }
}

// Something that goes into a step besides its sources, such as rusk or labour. It's never a piece.
pub data Addition { line: Int, label: Text, weight: Weight, cost: Money }

// One cut or grind. It uses up its sources and additions, and leaves the pieces in their place.
pub data Step {
  sources: List<Source>,
  additions: List<Addition> = [],
  pieces: List<Piece>,
  drip: Weight = 0,
}

pub spec fn Step.added_weight(self) -> SignedWeight { @additions.sum(addition => addition.weight) }

pub spec fn Step.added_cost(self) -> amounts.SignedMoney {
  @additions.sum(addition => addition.cost)
}

pub fn Step.draws_on(self, name: Str) -> Bool { @sources.any(source => source.name == name) }

pub spec fn Step.makes(self, name: Text) -> Bool { @pieces.any(piece => piece.name == name) }

// Where one step's weight went.
pub data Balance {
  sources: Weight,
  added: Weight = 0,
  pieces: Weight,
  drip: Weight,
  unexplained: Weight,
}

pub type Refusal =
  | not_on_hand(Text)
  | named_twice(Text)
  | part_too_heavy(name: Text, part: Weight, on_hand: Weight)
  | additions_too_heavy
  | pieces_too_heavy(available: Weight)
  | drip_too_heavy(missing: Weight)

// What there is of the carcass now. Pieces with the same name are pooled, as trim is in a bin.
pub type Stock {
  pub readonly purchased: Weight,
  pub readonly added: Weight = 0,
  pub readonly on_hand: Map<Text, Weight>,
  pub readonly drip: Weight = 0,
  pub readonly unexplained: Weight = 0,
}
  // All of the weight is somewhere, and none of it is in two places.
  claim @on_hand.values().sum() + @drip + @unexplained == @purchased + @added
  claim @purchased.units + @added.units <= Int.max_value()

// The name of the only piece that there is before the first step.
pub const carcass = "carcass"

pub fn Stock.new(purchased: Weight) -> Stock {
  claim result.purchased == purchased and result.on_hand.get(carcass) == purchased
  claim result.added == 0
  claim every name, _ in result.on_hand { name == carcass }

  var on_hand = Map<Text, Weight>()
  on_hand[carcass] = purchased
  Stock { purchased, on_hand }
}

pub fn Stock.weight_of(self, name: Str) -> Weight { @on_hand.get(name) else 0 }

// Accounts for the weight that goes into a step, or refuses a step that gives out more.
fn balance(sources: Weight, added: Weight, pieces: [Piece], drip: Weight) -> Balance {
  proved require sources.units + added.units <= Int.max_value()
  claim fails == (pieces.sum(piece => piece.weight) + drip > sources + added)
  claim if succeeds {
    result.sources == sources
      and result.added == added
      and result.drip == drip
      and result.pieces == pieces.sum(piece => piece.weight)
      and result.unexplained == sources + added - result.pieces - drip
  }

  // Counting down can't overflow, however heavy the pieces are said to be.
  available: Weight = sources + added
  var missing = available
  for piece in pieces {
    if piece.weight > missing { fail Refusal.pieces_too_heavy(available) }
    missing -= piece.weight
  }

  if drip > missing { fail Refusal.drip_too_heavy(missing) }
  Balance { sources, added, pieces: available - missing, drip, unexplained: missing - drip }
}

// Whether each source is on hand, with enough for its part, and is named only once.
spec fn Stock.can_supply(self, sources: [Source]) -> Bool {
  are_distinct(sources) and every source in sources {
    @on_hand.get(source.name) is some(whole) and source.taken_from(whole) <= whole
  }
}

// Returns the weight that a step would use up.
fn Stock.weigh(self, sources: [Source]) -> Weight {
  claim never panics
  claim succeeds == @can_supply(sources)
  claim if succeeds {
    result == sources.sum(source => source.taken_from(@weight_of(source.name)))
  }

  // The sources and the other pieces are all on hand, so the total can't overflow.
  spec var others = SpecMap.of(@on_hand)
  var total: Weight = 0, seen = Set<Text>()
  for at, source in sources {
    invariant total + others.entry_list().sum(entry => entry.value) <= @on_hand.values().sum()
    invariant every name: Text { seen.has(name) or others.get(name) == @on_hand.get(name) }
    invariant every name: Text { seen.has(name) == is_named(sources[..at], name) }
    invariant @can_supply(sources[..at])

    name = source.name
    whole = @on_hand.get(name) else fail Refusal.not_on_hand(name)
    if not seen.add(name) { fail Refusal.named_twice(name) }
    taken = source.part else whole
    if taken > whole { fail Refusal.part_too_heavy(name, taken, whole) }
    spec others = others.without(name)
    total += taken
  }

  total
}

// Returns the weight that a step would add. The total that's bought and added has to fit a Weight.
fn Stock.weigh_additions(self, additions: [Addition]) -> Weight {
  claim never panics
  spec added = additions.sum(addition => addition.weight)
  claim succeeds == ((@purchased + @added + added).units <= Int.max_value())
  claim if succeeds { result == added }

  before: SignedWeight = @purchased + @added
  var total = before
  for addition in additions {
    total = total.checked_add(addition.weight) else fail Refusal.additions_too_heavy
  }

  total - before
}

// Carries out a step. One that's refused changes nothing.
pub fn Stock.apply(edit self, step: Step) -> Balance {
  claim never panics
  claim @purchased == old @purchased
  claim if fails { identical(self, old self) }

  // A step is refused just when it uses what isn't there, would make weight out of nothing, or adds
  // more than can be counted.
  spec used = step.sources.sum(source => source.taken_from((old self).weight_of(source.name)))
  spec made = step.pieces.sum(piece => piece.weight)
  spec added = step.added_weight()
  claim succeeds
    == ((old self).can_supply(step.sources)
      and made + step.drip <= used + added
      and (old @purchased + old @added + added).units <= Int.max_value())

  // What was taken is gone, the pieces are added, and everything else stays as it was. This takes
  // two claims, since a piece that weighs nothing is still on hand, and can be priced or cut.
  claim if succeeds {
    every name: Text {
      @on_hand.has(name)
        == (step.makes(name)
          or ((old self).on_hand.has(name) and not step.draws_on(name))
          or rest_of(step.sources, name, (old self).weight_of(name)) > 0)
    }
  }

  claim if succeeds {
    every name: Text {
      @weight_of(name)
        == rest_of(step.sources, name, (old self).weight_of(name)) + weight_named(step.pieces, name)
    }
  }

  claim if succeeds {
    result.sources == used
      and result.added == added
      and result.pieces == made
      and result.drip == step.drip
      and result.unexplained == used + added - made - step.drip
  }

  claim if succeeds {
    @drip == old @drip + step.drip and @unexplained == old @unexplained + result.unexplained
  }

  claim if succeeds { @added == old @added + added }

  outcome = balance(@weigh(step.sources), @weigh_additions(step.additions), step.pieces, step.drip)
  take_all(edit @on_hand, step.sources)
  pool(edit @on_hand, step.pieces)
  @added += outcome.added
  @drip += outcome.drip
  @unexplained += outcome.unexplained
  outcome
}

fn take_all(edit on_hand: Map<Text, Weight>, sources: [Source]) {
  proved require are_distinct(sources)
  proved require every source in sources {
    on_hand.get(source.name) is some(whole) and source.taken_from(whole) <= whole
  }

  claim never panics
  claim every name: Text {
    if not is_named(sources, name) { on_hand.get(name) == (old on_hand).get(name) }
  }

  claim every source in sources {
    whole = (old on_hand).get(source.name) else 0
    on_hand.has(source.name) == (source.taken_from(whole) < whole)
      and (on_hand.get(source.name) else 0) == whole - source.taken_from(whole)
  }

  claim on_hand.values().sum()
      + sources.sum(source => source.taken_from((old on_hand).get(source.name) else 0))
    == (old on_hand).values().sum()

  for at, source in sources {
    invariant every name: Text {
      if not is_named(sources[..at], name) { on_hand.get(name) == (old on_hand).get(name) }
    }

    invariant every earlier in sources[..at] {
      whole = (old on_hand).get(earlier.name) else 0
      on_hand.has(earlier.name) == (earlier.taken_from(whole) < whole)
        and (on_hand.get(earlier.name) else 0) == whole - earlier.taken_from(whole)
    }

    invariant on_hand.values().sum()
        + sources[..at].sum(earlier => earlier.taken_from((old on_hand).get(earlier.name) else 0))
      == (old on_hand).values().sum()

    if source.part is some(part)
        and edit on_hand.get(source.name) is some(weight)
        and part < weight {
      weight -= part
    } else {
      _ = on_hand.swap_remove(source.name)
    }
  }
}

// Adds each piece's weight to the total for its name. A name that's new goes last.
pub fn pool(edit totals: Map<Text, Weight>, pieces: [Piece]) {
  proved require totals.values().sum().units + pieces.sum(piece => piece.weight).units
    <= Int.max_value()
  claim never panics
  claim totals.values().sum() == (old totals).values().sum() + pieces.sum(piece => piece.weight)
  claim every name: Text {
    totals.has(name) == ((old totals).has(name) or pieces.any(piece => piece.name == name))
  }

  claim every name: Text {
    (totals.get(name) else 0) == ((old totals).get(name) else 0) + weight_named(pieces, name)
  }

  for at, piece in pieces {
    invariant totals.values().sum()
      == (old totals).values().sum() + pieces[..at].sum(added => added.weight)

    totals.get_or_insert(piece.name, 0) += piece.weight
  }
}

pub spec fn weight_named(pieces: [Piece], name: Text) -> SignedWeight {
  pieces.sum(piece => if piece.name == name { piece.weight } else { 0 })
}
