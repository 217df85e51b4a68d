// Follows the cost of additions as it passes from piece to piece.
import ./amounts { Money, SignedMoney, Weight }
import ./cutting { Piece, Source, Step }

// What has been spent so far. The pieces carry some as their own, and the rest is shared by all.
pub type Ledger {
  pub readonly spent: Money,
  pub readonly shared_cost: Money,
  pub readonly own_costs: Map<Text, Money>,
}
  // Every cent is somewhere, and none is in two places.
  claim @own_costs.values().sum() + @shared_cost == @spent

pub type TooCostly {}

// The weights by which a step moves added cost. They leave out all that ends up as waste.
pub data Basis {
  wholes: Map<Text, Weight> = Map(),  // What each of the step's parts is a share of, by name.
  takers: List<Piece>,                // The step's pieces, which split its cost.
}

pub fn Ledger.new(purchase_cost: Money) -> Ledger {
  claim result.spent == purchase_cost and result.shared_cost == purchase_cost
  claim result.own_costs.is_empty()

  Ledger { spent: purchase_cost, shared_cost: purchase_cost, own_costs: Map() }
}

pub fn Ledger.own_cost(self, name: Str) -> Money { @own_costs.get(name) else 0 }

// Passes the cost of a step's additions, and what its sources carry, to the basis's takers. If they
// weigh nothing, that cost is shared by all.
pub fn Ledger.apply(edit self, step: Step, basis: Basis) {
  spec takers_weight = basis.takers.sum(piece => piece.weight)
  proved require takers_weight.units <= Int.max_value()
  proved require cutting.are_distinct(step.sources) and parts_fit(step.sources, basis)
  claim never panics
  claim succeeds == ((old @spent + step.added_cost()).units <= Int.max_value())
  claim if succeeds { @spent == old @spent + step.added_cost() }

  spec passed = step.added_cost()
    + step.sources.sum(source => cost_taken(source, (old self).own_cost(source.name), basis))
  claim if succeeds {
    @shared_cost == old @shared_cost + if takers_weight == 0 { passed } else { 0 }
  }

  claim if succeeds {
    every name: Text {
      kept = cost_kept(step.sources, name, (old self).own_cost(name), basis)
      is_share_of(@own_cost(name) - kept, passed, basis.takers, name)
    }
  }

  var spent: SignedMoney = @spent
  for addition in step.additions {
    spent = spent.checked_add(addition.cost) else fail TooCostly {}
  }

  passing: Money = spent - @spent + collect(edit @own_costs, step.sources, basis)
  @spent = spent
  if passing > 0 and not hand_out(edit @own_costs, passing, basis.takers) {
    @shared_cost += passing
  }
}

pub spec fn parts_fit(sources: [Source], basis: Basis) -> Bool {
  every source in sources {
    if source.part is some(part) {
      basis.wholes.get(source.name) is some(whole) and part <= whole
    }
  }
}

// What a source takes of the cost that its piece carries.
pub spec fn cost_taken(source: Source, carried: SignedMoney, basis: Basis) -> SignedMoney {
  part = source.part else return carried
  amounts.rounded_share(carried, part, basis.wholes.get(source.name) else 0)
}

// What these sources leave of the cost that a piece carries.
pub spec fn cost_kept(
  sources: [Source],
  name: Text,
  carried: SignedMoney,
  basis: Basis,
) -> SignedMoney {
  user = sources.first_where(source => source.name == name) else return carried
  carried - cost_taken(user, carried, basis)
}

// Whether `share` is less than a cent from this name's part of `cost` by weight. It's never more
// than the cost, and is nothing for a name with no weight.
pub spec fn is_share_of(
  share: SignedMoney,
  cost: SignedMoney,
  takers: [Piece],
  name: Text,
) -> Bool {
  part = cutting.weight_named(takers, name)
  if part == 0 { return share == 0 }
  0 <= share <= cost
    and amounts.is_fair_share(share, cost, part.units, takers.sum(piece => piece.weight).units)
}

// Removes the cost that each source takes with it, and returns the sum.
fn collect(edit own_costs: Map<Text, Money>, sources: [Source], basis: Basis) -> Money {
  proved require own_costs.values().sum().units <= Int.max_value()
  proved require cutting.are_distinct(sources) and parts_fit(sources, basis)
  claim never panics
  claim result
    == sources.sum(source => cost_taken(source, (old own_costs).get(source.name) else 0, basis))
  claim own_costs.values().sum() + result == (old own_costs).values().sum()
  claim every name: Text {
    (own_costs.get(name) else 0)
      == cost_kept(sources, name, (old own_costs).get(name) else 0, basis)
  }

  var total: Money = 0
  for source in sources {
    carried = own_costs.swap_remove(source.name) else 0
    taken = match source.part {
      some(part) => amounts.share_by_weight(carried, part, basis.wholes[source.name])
      none => carried
    }

    if taken < carried { own_costs[source.name] = carried - taken }
    total += taken
  }

  total
}

// Splits a cost among the takers by weight. Returns false, and changes nothing, if they weigh
// nothing.
fn hand_out(edit own_costs: Map<Text, Money>, cost: Money, takers: [Piece]) -> Bool {
  proved require takers.sum(piece => piece.weight).units <= Int.max_value()
  proved require (own_costs.values().sum() + cost).units <= Int.max_value()
  claim never panics
  claim result == (takers.sum(piece => piece.weight) > 0)
  claim own_costs.values().sum() == (old own_costs).values().sum() + if result { cost } else { 0 }
  claim every name: Text {
    is_share_of(
      (own_costs.get(name) else 0) - ((old own_costs).get(name) else 0),
      cost,
      takers,
      name,
    )
  }

  // A name that's listed twice is one piece, at its first place.
  var pooled = Map<Text, Weight>()
  cutting.pool(edit pooled, takers)
  shares = SignedMoney(cost).split_by_weights(pooled.values().map(weight => weight.units))
    else return false
  names = pooled.keys()
  prove pooled.values().map(weight => weight.units).sum() == takers.sum(piece => piece.weight).units
  prove every at, name in names {
    0 <= shares[at] <= cost and is_share_of(shares[at], cost, takers, name)
  }

  for at, name in names {
    invariant own_costs.values().sum() == (old own_costs).values().sum() + shares[..at].sum()
    invariant every earlier in 0..at {
      (own_costs.get(names[earlier]) else 0)
        == ((old own_costs).get(names[earlier]) else 0) + shares[earlier]
    }

    invariant every other: Text {
      names[..at].has(other) or own_costs.get(other) == (old own_costs).get(other)
    }

    prove shares[..at].sum() + shares[at] <= cost
    prove (own_costs.get(name) else 0) <= own_costs.values().sum()
    own_costs.get_or_insert(name, 0) += shares[at]
  }

  true
}
