// A slow, plain book for tests to compare with. It follows SPEC.md, and calls none of the engine.
import ./book { Change }
import ./offers { Match, Offer, Side, Trade }

pub data Entry { offer: Offer, matched: Int = 0, canceled: Int = 0, waiting: Int }

// The entries are in order of arrival at their present prices.
pub data Model { entries: List<Entry> = [], matches: List<Match> = [] }

pub fn model_of(changes: [Change]) -> Model {
  var model = Model {}
  for change in changes { model.apply(change) }
  model
}

pub fn Model.find(self, id: Int) -> Entry? {
  try @entries.first_where(entry => entry.offer.id == id)
}

pub fn Model.apply(edit self, change: Change) {
  match change {
    :place(offer) => @place(offer)
    :cancel(id) => @cancel(id)
    :withdraw(owner) => @withdraw(owner)
    :reprice(id, price) => @reprice(id, price)
  }
}

// Places an offer, unless its id is taken.
pub fn Model.place(edit self, offer: Offer) {
  if @find(offer.id) is not none { return }
  @arrive(Entry { offer, waiting: offer.quantity })
}

// Moves what an offer has waiting to a new price, where it's the latest to arrive.
pub fn Model.reprice(edit self, id: Int, price: Int) {
  at = @entries.find_where(entry => entry.offer.id == id) else return
  if @entries[at].waiting == 0 or @entries[at].offer.price == price { return }
  var entry = @entries.remove(at)
  entry.offer.price = price
  @arrive(entry)
}

fn Model.arrive(edit self, entry: Entry) {
  offer = entry.offer
  var incoming = entry
  while incoming.waiting > 0 and @best_partner(offer) is some(at) {
    edit partner = @entries[at]
    if offer.owner is some(mine) and partner.offer.owner is some(theirs) and mine == theirs {
      (incoming.canceled, incoming.waiting) = (incoming.waiting, 0)
      break
    }

    quantity = min(incoming.waiting, partner.waiting)
    (partner.waiting, partner.matched) = (partner.waiting - quantity, partner.matched + quantity)
    (incoming.waiting, incoming.matched) =
      (incoming.waiting - quantity, incoming.matched + quantity)

    (buy, sell) = if offer.side == :buy { (offer, partner.offer) } else { (partner.offer, offer) }
    @matches.push(Match { buyer: buy.id, seller: sell.id, price: partner.offer.price, quantity })
  }

  @entries.push(incoming)
}

pub fn Model.cancel(edit self, id: Int) {
  edit entry = @entries.first_where(each => each.offer.id == id) else return
  entry.canceled += entry.waiting
  entry.waiting = 0
}

pub fn Model.withdraw(edit self, owner: Int) {
  for entry in @waiting(owner) { @cancel(entry.offer.id) }
}

fn Model.best_partner(self, offer: Offer) -> Size? {
  var best: Size? = none
  for at, entry in @entries {
    if entry.waiting == 0 or entry.offer.side == offer.side { continue }
    price = entry.offer.price
    is_better = match offer.side {
      :buy => if best is some(other) {
        price < @entries[other].offer.price
      } else {
        price <= offer.price
      }
      :sell => if best is some(other) {
        price > @entries[other].offer.price
      } else {
        price >= offer.price
      }
    }

    if is_better { best = at }
  }

  best
}

// The price and the waiting quantity of each level, best first.
pub fn Model.levels(self, side: Side) -> List<(Int, i128)> {
  var totals = Map<Int, i128>()
  for entry in @entries {
    if entry.offer.side == side and entry.waiting > 0 {
      totals.get_or_insert(entry.offer.price, 0) += entry.waiting
    }
  }

  prices = totals.keys().sorted()
  (if side == :buy { prices.reversed() } else { prices }).map(price => (price, totals[price]))
}

// The owner's offers that have something waiting, by rising id.
pub fn Model.waiting(self, owner: Int) -> List<Entry> {
  @entries
    .filter(entry => entry.offer.owner == owner and entry.waiting > 0)
    .sorted_by(entry => entry.offer.id)
}

// The owner's matches that are numbered above `after`, each with its number.
pub fn Model.trades(self, owner: Int, after: Int) -> List<(Int, Trade)> {
  var trades = List<(Int, Trade)>()
  for at, made in @matches {
    if at + 1 <= after { continue }
    buy = @find(made.buyer)?.offer else panic("a match names offers that were placed")
    sell = @find(made.seller)?.offer else panic("a match names offers that were placed")
    (mine, theirs) = if buy.owner == owner { (buy, sell) } else { (sell, buy) }
    if mine.owner != owner { continue }

    Match { price, quantity, .. } = made
    trade = Trade { side: mine.side, offer: mine.id, price, quantity, other: theirs.owner }
    trades.push((at + 1, trade))
  }

  trades
}
