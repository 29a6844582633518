// The terms of trade: offers, matches, and the rules that compare prices.

pub type OfferId = Int where it >= 0
pub type Price = Int where it >= 0
pub type Quantity = Int where it >= 1
pub type Owner = Int where it >= 0

// A part of a quantity, which may be nothing.
pub type Amount = Int where it >= 0

pub type Side = buy | sell
pub data Offer { id: OfferId, side: Side, price: Price, quantity: Quantity, owner: Owner? = none }
pub data Match { buyer: OfferId, seller: OfferId, price: Price, quantity: Quantity }

// A match as one of its two owners sees it. `other` is the other offer's owner.
pub data Trade { side: Side, offer: OfferId, price: Price, quantity: Quantity, other: Owner? }

pub table opposite(side: Side) -> Side {
  :buy  => :sell
  :sell => :buy
}

// The key by which one side's prices are sorted, so that its best price comes first.
pub fn rank(side: Side, price: Price) -> Int {
  match side {
    :buy => -price
    :sell => price
  }
}

// The buyer who pays more comes first, and so does the seller who asks less.
pub proof fn better_prices_rank_first(a: Price, b: Price) {
  claim (rank(:buy, a) < rank(:buy, b)) == (a > b)
  claim (rank(:sell, a) < rank(:sell, b)) == (a < b)
}

// Whether this offer is willing to trade at `price`.
pub fn Offer.accepts(self, price: Price) -> Bool {
  claim if @side == :buy { result == (price <= @price) }
  claim if @side == :sell { result == (price >= @price) }

  rank(@side, @price) <= rank(@side, price)
}

// The match between this incoming offer and a waiting one.
pub fn Offer.match_with(self, other: OfferId, price: Price, quantity: Quantity) -> Match {
  match @side {
    :buy => Match { buyer: @id, seller: other, price, quantity }
    :sell => Match { buyer: other, seller: @id, price, quantity }
  }
}

test "an offer accepts its own price and any that is better for it" {
  buy = Offer { id: 1, side: :buy, price: 10, quantity: 1 }
  expect [9, 10, 11].map(price => buy.accepts(price)) == [true, true, false]

  sell = Offer { ..buy, side: :sell }
  expect [9, 10, 11].map(price => sell.accepts(price)) == [false, true, true]
}
