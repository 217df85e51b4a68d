// Spreads the shared cost over what is left after cutting, by sales value less own cost.
import ./amounts { Money, Weight }
import ./cutting { Piece, Stock }
import ./ledger { Ledger }

pub type Fate = sold(price: Money) | discarded

// One entry of the price list. Its line orders the products, and so settles ties.
pub data Listing { line: Int, fate: Fate }

// `cost` is the whole of it. `own_cost` is the part that came with the meat, from additions.
pub data Product { name: Text, weight: Weight, price: Money, own_cost: Money = 0, cost: Money = 0 }

pub fn Product.shared_cost(self) -> amounts.SignedMoney { @cost - @own_cost }

// Waste has no cost field, so it can't carry any.
pub data Costing { products: List<Product>, waste: List<Piece> }

pub type Refusal = no_price(Text) | no_sales_value | too_large

// Weight times price, unrounded, in thousandths of a cent.
spec fn sales_value(product: Product) -> Int { product.weight.units * product.price.units }

// Sales value less own cost, or 0 if that's negative, in the same units.
spec fn net_value(product: Product) -> Int {
  max(sales_value(product) - 1000 * product.own_cost.units, 0)
}

// What a piece would sell for as it's listed, in the same units.
pub spec fn Listing.value_of(self, weight: amounts.SignedWeight) -> Int {
  match @fate {
    :sold(price) => weight.units * price.units
    :discarded => 0
  }
}

// Whether each product's cost, beyond its own, is less than a cent away from its exact share of
// `cost`. That goes by net value, or by sales value if no product has any net value.
pub spec fn is_proportional(products: [Product], cost: amounts.SignedMoney) -> Bool {
  net_total = products.sum(product => net_value(product))
  sales_total = products.sum(product => sales_value(product))
  every product in products {
    if net_total > 0 {
      amounts.is_fair_share(product.cost - product.own_cost, cost, net_value(product), net_total)
    } else {
      amounts.is_fair_share(
        product.cost - product.own_cost,
        cost,
        sales_value(product),
        sales_total,
      )
    }
  }
}

// Whether every piece that has a cost of its own is on hand, and isn't waste.
pub spec fn is_carried_by_products(
  costs: Ledger,
  on_hand: Map<Text, Weight>,
  prices: Map<Text, Listing>,
) -> Bool {
  every name: Text {
    if costs.own_cost(name) > 0 { on_hand.has(name) and prices.get(name)?.fate != :discarded }
  }
}

// Sorts what's on hand into products and waste. The products have only their own cost so far.
fn classify(on_hand: Map<Text, Weight>, prices: Map<Text, Listing>, costs: Ledger) -> Costing {
  claim succeeds == every name, _ in on_hand { prices.has(name) }
  claim if succeeds { result.weight() == on_hand.values().sum() }
  claim if succeeds { result.follows(on_hand, prices) }
  claim if succeeds { result.lists_each_once(on_hand) }
  claim if succeeds {
    every product in result.products { product.own_cost == costs.own_cost(product.name) }
  }

  claim if succeeds and is_carried_by_products(costs, on_hand, prices) {
    result.products.sum(product => product.own_cost) == costs.own_costs.values().sum()
  }

  spec var unplaced = SpecMap.of(costs.own_costs)
  var products = List<Product>(), waste = List<Piece>()
  for name, weight in on_hand {
    invariant products.sum(product => product.own_cost)
        + unplaced.entry_list().sum(entry => entry.value)
      == costs.own_costs.values().sum()
    invariant every other: Text {
      is_placed =
        on_hand.has(other) and not _rest.has(other) and prices.get(other)?.fate != :discarded
      unplaced.get(other) == if is_placed { none } else { costs.own_costs.get(other) }
    }

    invariant every other: Text {
      products.count(product => product.name == other) + waste.count(piece => piece.name == other)
        == if on_hand.has(other) and not _rest.has(other) { 1 } else { 0 }
    }

    listing = prices.get(name) else fail Refusal.no_price(name)
    match listing.fate {
      :sold(price) => {
        own_cost = costs.own_cost(name)
        products.push(Product { name, weight, price, own_cost, cost: own_cost })
        spec unplaced = unplaced.without(name)
      }
      :discarded => waste.push(Piece { name, weight })
    }
  }

  products.sort_by(product => prices.get(product.name)?.line else panic("it was listed above"))
  waste.sort_by(piece => prices.get(piece.name)?.line else panic("it was listed above"))
  Costing { products, waste }
}

spec fn Costing.weight(self) -> amounts.SignedWeight {
  @products.sum(product => product.weight) + @waste.sum(piece => piece.weight)
}

spec fn Costing.lists_each_once(self, on_hand: Map<Text, Weight>) -> Bool {
  every name, _ in on_hand {
    @products.count(product => product.name == name) + @waste.count(piece => piece.name == name)
      == 1
  }
}

// Whether every product and all waste is on hand at that weight, and is treated as it's listed.
spec fn Costing.follows(self, on_hand: Map<Text, Weight>, prices: Map<Text, Listing>) -> Bool {
  (every product in @products {
    on_hand.get(product.name) == product.weight
      and prices.get(product.name) is some(listing)
      and listing.fate == :sold(product.price)
  })
    and (every piece in @waste {
      on_hand.get(piece.name) == piece.weight
        and prices.get(piece.name) is some(listing)
        and listing.fate is :discarded
    })
}

// Returns the products with their shares of `cost` added. Each share is rounded down, and the spare
// cents go to those that lost most by that, or to the earlier of two that lost the same.
fn share_cost(products: [Product], cost: Money) -> List<Product> {
  proved require (products.sum(product => product.own_cost) + cost).units <= Int.max_value()
  claim succeeds
    == (products.sum(product => sales_value(product)) > 0
      and every product in products { sales_value(product) <= Int.max_value() })
  claim if succeeds {
    result.sum(product => product.cost) == products.sum(product => product.own_cost) + cost
  }

  claim if succeeds { is_proportional(result, cost) }
  claim if succeeds {
    every product in result {
      0 <= product.cost - product.own_cost <= cost
        and if sales_value(product) == 0 { product.cost == product.own_cost }
    }
  }

  claim if succeeds {
    result.size == products.size
      and every at, product in result { product == Product { ..products[at], cost: product.cost } }
  }

  var values = List<Int>(), net_values = List<Int>()
  for at, product in products {
    invariant values == products[..at].map(earlier => sales_value(earlier))
    invariant net_values == products[..at].map(earlier => net_value(earlier))

    value = product.weight.units.checked_mul(product.price.units) else fail Refusal.too_large
    values.push(value)
    net_values.push(less_own_cost(value, product.own_cost))
  }

  prove values.sum() == products.sum(product => sales_value(product))
  prove net_values.sum() == products.sum(product => net_value(product))
  prove net_values.sum() <= values.sum()
  prove net_values.any(value => value > 0) == (net_values.sum() > 0)
  proportions = if net_values.any(value => value > 0) { net_values } else { values }
  shares = amounts.SignedMoney(cost).split_by_weights(proportions) else fail Refusal.no_sales_value
  costed = List.filled_by(products.size, at => Product {
    ..products[at],
    cost: products[at].own_cost + shares[at],
  })

  prove every at, share in shares {
    amounts.is_fair_share(share, cost, proportions[at], proportions.sum())
  }

  prove every at, product in costed {
    product.cost - product.own_cost == shares[at]
      and net_value(product) == net_values[at]
      and sales_value(product) == values[at]
  }

  prove costed.sum(product => net_value(product)) == net_values.sum()
  prove costed.sum(product => sales_value(product)) == values.sum()
  costed
}

// A sales value is in thousandths of a cent, and an own cost in those units may not fit in an Int.
fn less_own_cost(value: Int, own_cost: Money) -> Int {
  Int(max(i128(value) - 1000 * i128(own_cost.units), 0))
}

pub fn allocate(stock: Stock, prices: Map<Text, Listing>, costs: Ledger) -> Costing {
  proved require is_carried_by_products(costs, stock.on_hand, prices)

  // It takes a listing for every piece, something that sells, and no sales value that overflows.
  claim succeeds
    == ((every name, _ in stock.on_hand { prices.has(name) })
      and (any name, listing in prices { listing.value_of(stock.weight_of(name)) > 0 })
      and (every name, listing in prices {
        listing.value_of(stock.weight_of(name)) <= Int.max_value()
      }))

  claim if succeeds {
    result.weight() + stock.drip + stock.unexplained == stock.purchased + stock.added
  }

  claim if succeeds { result.follows(stock.on_hand, prices) }
  claim if succeeds { result.lists_each_once(stock.on_hand) }
  claim if succeeds { result.products.sum(product => product.cost) == costs.spent }
  claim if succeeds { is_proportional(result.products, costs.shared_cost) }
  claim if succeeds {
    every product in result.products { product.own_cost == costs.own_cost(product.name) }
  }

  claim if succeeds {
    result.products.sum(product => product.own_cost) + costs.shared_cost == costs.spent
  }

  // No product costs more than was spent, and one that brings in nothing has only its own cost.
  claim if succeeds {
    every product in result.products {
      product.own_cost <= product.cost <= costs.spent
        and if product.weight == 0 or product.price == 0 { product.cost == product.own_cost }
    }
  }

  Costing { products, waste } = classify(stock.on_hand, prices, costs)
  prove every product in products {
    prices.get(product.name) is some(listing)
      and listing.value_of(stock.weight_of(product.name)) == sales_value(product)
  }

  prove every name, listing in prices {
    if listing.value_of(stock.weight_of(name)) > 0 {
      any product in products {
        product.name == name and sales_value(product) == listing.value_of(stock.weight_of(name))
      }
    }
  }

  prove (products.sum(product => sales_value(product)) > 0)
    == any product in products { sales_value(product) > 0 }

  Costing { products: share_cost(products, costs.shared_cost), waste }
}
