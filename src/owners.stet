// What each owner has in the book. It's sorted by owner, so one owner's part is read without the
// rest.
import ./offers { OfferId, Owner }
import ./page { Capacities, OwnerKey, OwnerRoots, Waiting }
import ./pager { Pager }
import ./tree { Tree, empty_root }

// `waiting` has a row for each owned offer, by its id, for just as long as any of it waits.
pub data Owners { waiting: Tree<Waiting> }

// Returns none if the book has never had an owned offer.
pub fn Owners.find(pager: Pager, capacities: Capacities) -> Owners? {
  Owners.at(try pager.header.owner_roots, capacities)
}

// Adds the empty trees to a book that has none.
pub fn Owners.create(edit pager: Pager, capacities: Capacities) -> Owners {
  roots = OwnerRoots { waiting: pager.allocate(empty_root<Waiting>()) }
  pager.set_owner_roots(roots)
  Owners.at(roots, capacities)
}

fn Owners.at(roots: OwnerRoots, capacities: Capacities) -> Owners {
  Owners { waiting: Tree { root: roots.waiting, capacities } }
}

pub fn Owners.add_waiting(self, edit pager: Pager, owner: Owner, id: OfferId) {
  @waiting.put(edit pager, OwnerKey { owner, number: id }, Waiting {})
}

pub fn Owners.remove_waiting(self, edit pager: Pager, owner: Owner, id: OfferId) {
  @waiting.remove(edit pager, OwnerKey { owner, number: id })
}

// The owner's offers that have something waiting, by rising id.
pub fn Owners.waiting_ids(self, edit pager: Pager, owner: Owner) -> List<OfferId> {
  var ids = List<OfferId>()
  first = OwnerKey { owner, number: 0 }
  @waiting.each_between(edit pager, first, last_key(owner), (key, _) => ids.push(key.number))
  ids
}

fn last_key(owner: Owner) -> OwnerKey { OwnerKey { owner, number: Int.max_value() } }
