// One page of the queue of offers that wait at a price.
import ./offers { OfferId, Quantity }

pub type PageNumber = u32

// A quantity that belongs to one offer: what it has waiting, or what was just taken from it.
pub data Lot { id: OfferId, quantity: Quantity }

// The lots are in order of arrival. The links lead to the pages before and after this one.
pub data Queue { lots: List<Lot>, previous: PageNumber? = none, next: PageNumber? = none }

pub spec fn total(lots: [Lot]) -> Int { lots.sum(lot => lot.quantity) }

pub fn Queue.join(edit self, lot: Lot) {
  claim @lots == old @lots + [lot]
  claim @previous == old @previous and @next == old @next

  @lots.push(lot)
}

// Takes up to `wanted` from the front of the page, and returns what each offer gave.
pub fn Queue.fill(edit self, wanted: Quantity) -> List<Lot> {
  // It takes all that it can, and no quantity is made or lost.
  claim total(result) == min(wanted, total(old @lots))
  claim total(result) + total(@lots) == total(old @lots)

  // Offers give in order of arrival, and only the last to give may keep anything.
  claim result.size <= old @lots.size
  claim every i in 0..result.size { result[i].id == (old @lots)[i].id }
  claim every i in 1..result.size { result[i - 1] == (old @lots)[i - 1] }

  // What that one keeps stays at the front, and the others wait behind it as they were.
  claim @lots == (old @lots)[result.size..]
    or (result.size > 0
      and @lots.size > 0
      and @lots[0].id == result[result.size - 1].id
      and @lots[1..] == (old @lots)[result.size..])

  claim @previous == old @previous and @next == old @next

  var emptied = 0, left: Int = wanted
  while emptied < @lots.size and @lots[emptied].quantity <= left {
    invariant emptied <= @lots.size and left >= 0 and left + total(@lots[..emptied]) == wanted

    left -= @lots[emptied].quantity
    emptied += 1
  }

  var taken = copy @lots[..emptied]
  @lots.remove_range(0, emptied)
  if left > 0 and not @lots.is_empty() {
    @lots[0].quantity -= left
    taken.push(Lot { id: @lots[0].id, quantity: left })
  }

  taken
}

// Removes an offer from the page, and returns the quantity that it had waiting.
pub fn Queue.withdraw(edit self, id: OfferId) -> Quantity? {
  claim (result is none) == (old @lots).all(lot => lot.id != id)
  claim if result is none { @lots == old @lots }

  // Just that offer leaves, and the others keep their order.
  claim if result is some(quantity) {
    any at in 0..old @lots.size {
      (old @lots)[at] == Lot { id, quantity } and @lots == (old @lots)[..at] + (old @lots)[at + 1..]
    }
  }

  claim @previous == old @previous and @next == old @next

  at = try @lots.find_where(lot => lot.id == id)
  @lots.remove(at).quantity
}
