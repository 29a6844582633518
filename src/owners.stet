// What each owner has in the book. It's sorted by owner, so one owner's part is read without the
// rest.
import ./offers { OfferId, Owner, Trade }
import ./page { Capacities, OwnerKey, OwnerRoots, Waiting }
import ./pager { Pager }
import ./tree { Tree, empty_root }

// `waiting` has a row for each owned offer, by its id, for just as long as any of it waits.
// `trades` has one for each owned side of a match, by the match's number.
pub data Owners { waiting: Tree<Waiting>, trades: Tree<Trade> }

// Returns none if the book has never had an owned offer.
pub fn Owners.find(pager: Pager, capacities: Capacities) -> Owners? {
  Owners.at(try pager.header.owner_roots, capacities)
}

// Adds the empty trees to a book that has none.
pub fn Owners.create(edit pager: Pager, capacities: Capacities) -> Owners {
  roots = OwnerRoots {
    waiting: pager.allocate(empty_root<Waiting>()),
    trades: pager.allocate(empty_root<Trade>()),
  }

  pager.set_owner_roots(roots)
  Owners.at(roots, capacities)
}

fn Owners.at(roots: OwnerRoots, capacities: Capacities) -> Owners {
  Owners {
    waiting: Tree { root: roots.waiting, capacities },
    trades: Tree { root: roots.trades, capacities },
  }
}

pub fn Owners.add_waiting(self, edit pager: Pager, owner: Owner, id: OfferId) {
  @waiting.put(edit pager, OwnerKey { owner, number: id }, Waiting {})
}

pub fn Owners.remove_waiting(self, edit pager: Pager, owner: Owner, id: OfferId) {
  @waiting.remove(edit pager, OwnerKey { owner, number: id })
}

// The owner's offers that have something waiting, by rising id.
pub fn Owners.waiting_ids(self, edit pager: Pager, owner: Owner) -> List<OfferId> {
  var ids = List<OfferId>()
  low = OwnerKey { owner, number: 0 }
  @waiting.each_between(edit pager, low, last_key(owner), (key, _) => ids.push(key.number))
  ids
}

pub fn Owners.add_trade(self, edit pager: Pager, owner: Owner, number: Int, trade: Trade) {
  @trades.put(edit pager, OwnerKey { owner, number }, trade)
}

// Visits the owner's trades in order, each with its match's number, from the number `first` on.
pub fn Owners.each_trade<E>(
  self,
  edit pager: Pager,
  owner: Owner,
  first: Int,
  visit: fn(Int, Trade) fails E,
) {
  low = OwnerKey { owner, number: first }
  @trades.each_between(edit pager, low, last_key(owner), (key, trade) => visit(key.number, trade))
}

fn last_key(owner: Owner) -> OwnerKey { OwnerKey { owner, number: Int.max_value() } }
