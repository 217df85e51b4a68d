// Follows the cost of additions as it passes from piece to piece.
import ./amounts { Money, SignedMoney, Weight }
import ./cutting { Piece, Step }

// What has been spent so far. The pieces carry some as their own, and the rest is shared by all.
pub type Ledger {
  pub readonly spent: Money,
  pub readonly shared_cost: Money,
  pub readonly own_costs: Map<Text, Money>,
}
  // Every cent is somewhere, and none is in two places.
  claim @own_costs.values().sum() + @shared_cost == @spent

pub type TooCostly {}

pub fn Ledger.new(purchase_cost: Money) -> Ledger {
  claim result.spent == purchase_cost and result.shared_cost == purchase_cost
  claim result.own_costs.is_empty()

  Ledger { spent: purchase_cost, shared_cost: purchase_cost, own_costs: Map() }
}

pub fn Ledger.own_cost(self, name: Str) -> Money { @own_costs.get(name) else 0 }

// Passes the cost of a step's additions, and what its sources carry, to `takers`: those of its
// pieces that aren't waste. If they weigh nothing, that cost is shared by all.
pub fn Ledger.apply(edit self, step: Step, takers: [Piece]) {
  var spent: SignedMoney = @spent
  for addition in step.additions {
    spent = spent.checked_add(addition.cost) else fail TooCostly {}
  }

  var passing: Money = spent - @spent
  for name in step.sources { passing += @own_costs.swap_remove(name) else 0 }
  @spent = spent
  if passing == 0 { return }

  // A name that's listed twice is one piece, at its first place.
  var pooled = Map<Text, Weight>()
  cutting.add_all(edit pooled, takers)
  shares = SignedMoney(passing).split_by_weights(pooled.values().map(weight => weight.units)) else {
    @shared_cost += passing
    return
  }

  for at, name in pooled.keys() { @own_costs.get_or_insert(name, 0) += shares[at] }
}
