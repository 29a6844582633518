// One page of the queue of offers that wait at a price.
import ./offers { OfferId, Owner, Quantity }

pub type PageNumber = u32

// A quantity that belongs to one offer: what it has waiting, or what was just taken from it.
pub data Lot { id: OfferId, quantity: Quantity, owner: Owner? = none }

// A lot that has no owner belongs to nobody, and not to the other offers that have none.
pub fn Lot.belongs_to(self, owner: Owner?) -> Bool { owner is not none and @owner == owner }

// The lots are in order of arrival. The links lead to the pages before and after this one.
pub data Queue { lots: List<Lot>, previous: PageNumber? = none, next: PageNumber? = none }

// The owners are saved apart from the lots, and only if there are any. A full page from before
// owners has no room for even a byte more in each lot.
pub data SavedQueue {
  lots: List<SavedLot>,
  previous: PageNumber? = none,
  next: PageNumber? = none,
  owners: List<Owner?> = [],
}

pub data SavedLot { id: OfferId, quantity: Quantity }

pub Queue is StandIn {
  fn stand_in(self) -> SavedQueue {
    SavedQueue {
      lots: @lots.map(lot => SavedLot { id: lot.id, quantity: lot.quantity }),
      previous: @previous,
      next: @next,
      owners: if @has_owners() { @lots.map(lot => lot.owner) } else { [] },
    }
  }

  fn from_stand_in(take saved: SavedQueue) -> Queue? {
    if not saved.owners.is_empty() and saved.owners.size != saved.lots.size { return none }
    var lots = saved.lots.map(lot => Lot { id: lot.id, quantity: lot.quantity })
    for at, owner in saved.owners { lots[at].owner = owner }
    Queue { lots, previous: saved.previous, next: saved.next }
  }
}

pub fn Queue.has_owners(self) -> Bool { @lots.any(lot => lot.owner is not none) }

pub spec fn total(lots: [Lot]) -> Int { lots.sum(lot => lot.quantity) }

// The lots that come before an owner's first.
spec fn ahead_of(owner: Owner?, lots: [Lot]) -> [Lot] {
  lots[..lots.find_where(lot => owner is not none and lot.owner == owner) else lots.size]
}

pub fn Queue.join(edit self, lot: Lot) {
  claim @lots == old @lots + [lot]
  claim @previous == old @previous and @next == old @next

  @lots.push(lot)
}

// Takes up to `wanted` from the front of the page, and returns what each offer gave. It stops at a
// lot of the taker's own.
pub fn Queue.fill(edit self, wanted: Quantity, taker: Owner?) -> List<Lot> {
  // Nobody takes from themselves.
  claim if taker is not none { result.all(lot => lot.owner != taker) }

  // It takes all that it can, and no quantity is made or lost.
  claim total(result) == min(wanted, total(ahead_of(taker, old @lots)))
  claim total(result) + total(@lots) == total(old @lots)

  // Offers give in order of arrival, and only the last to give may keep anything.
  claim result.size <= old @lots.size
  claim every i in 0..result.size { result[i].id == (old @lots)[i].id }
  claim every i in 0..result.size { result[i].owner == (old @lots)[i].owner }
  claim every i in 1..result.size { result[i - 1] == (old @lots)[i - 1] }

  // What that one keeps stays at the front, and the others wait behind it as they were.
  claim @lots == (old @lots)[result.size..]
    or (result.size > 0
      and @lots.size > 0
      and @lots[0].id == result[result.size - 1].id
      and @lots[1..] == (old @lots)[result.size..])

  claim @previous == old @previous and @next == old @next

  var emptied = 0, left: Int = wanted
  while emptied < @lots.size
      and @lots[emptied].quantity <= left
      and not @lots[emptied].belongs_to(taker) {
    invariant emptied <= @lots.size and left >= 0 and left + total(@lots[..emptied]) == wanted
    invariant every i in 0..emptied { not @lots[i].belongs_to(taker) }

    left -= @lots[emptied].quantity
    emptied += 1
  }

  var taken = copy @lots[..emptied]
  @lots.remove_range(0, emptied)
  if left > 0 and not @lots.is_empty() and not @lots[0].belongs_to(taker) {
    @lots[0].quantity -= left
    taken.push(Lot { ..@lots[0], quantity: left })
  }

  taken
}

// Removes an offer from the page, and returns the quantity that it had waiting.
pub fn Queue.take_out(edit self, id: OfferId) -> Quantity? {
  claim (result is none) == (old @lots).all(lot => lot.id != id)
  claim if result is none { @lots == old @lots }

  // Just that offer leaves, and the others keep their order.
  claim if result is some(quantity) {
    any at in 0..old @lots.size {
      (old @lots)[at].id == id
        and (old @lots)[at].quantity == quantity
        and @lots == (old @lots)[..at] + (old @lots)[at + 1..]
    }
  }

  claim @previous == old @previous and @next == old @next

  at = try @lots.find_where(lot => lot.id == id)
  @lots.remove(at).quantity
}
