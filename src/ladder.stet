// One side of the book: a tree of price levels, best first, each with a linked queue of pages.
// No level and no queue page is ever left empty.
import io
import ./block { Damaged }
import ./offers { OfferId, Owner, Price, Quantity, Side, rank }
import ./page { Level }
import ./pager { Pager, wrong_kind }
import ./queue { Lot, PageNumber, Queue, total }
import ./tree { Tree }

pub data Ladder { side: Side, levels: Tree<Level> }

pub fn Ladder.best(self, edit pager: Pager) -> Level? {
  claim if succeeds {
    last Tree<Level>.first(@levels, _) returned first and result == first
  }

  @levels.first(edit pager)
}

// Puts a lot at the back of a price's queue, and returns the page that it's on.
pub fn Ladder.join(self, edit pager: Pager, price: Price, lot: Lot) -> PageNumber {
  // The lot is added once, at the back of the page that ends the saved level's queue.
  claim Queue.join.calls.size <= 1
  claim before Tree<Level>.put(_, pages, _, level) {
    any Queue.join(queue, added) returned _ {
      added == lot and queue_at(pages, level.last) == queue
    }
  }

  // The level gains just the lot's quantity. Its front stays, and a new page goes behind the last.
  claim if succeeds {
    last Tree<Level>.get(@levels, _, rank(@side, price)) returned found
      and last Tree<Level>.put(@levels, _, rank(@side, price), saved) returned _
      and saved.last == result
      and match found {
        none => saved == Level { price, quantity: lot.quantity, first: result, last: result }
        some(was) => saved.price == was.price
          and saved.quantity == was.quantity + lot.quantity
          and saved.first == was.first
          and if add_page_after called {
            add_page_after(_, was.last) returned result
          } else {
            result == was.last
          }
      }
  }

  key = rank(@side, price)
  var level = @levels.get(edit pager, key) else {
    page = pager.allocate(:queue(Queue { lots: [] }))
    Level { price, quantity: 0, first: page, last: page }
  }

  if not @levels.capacities.has_room(change_queue(edit pager, level.last), lot) {
    level.last = add_page_after(edit pager, level.last)
  }

  change_queue(edit pager, level.last).join(lot)
  level.quantity += lot.quantity
  @levels.put(edit pager, key, level)
  level.last
}

// Adds an empty page to the end of a queue.
fn add_page_after(edit pager: Pager, end: PageNumber) -> PageNumber {
  claim if succeeds {
    Pager.allocate(_, :queue(Queue { lots: [], previous: end, next: none })) returned result
      and set_next(_, end, result) returned _
  }

  page = pager.allocate(:queue(Queue { lots: [], previous: end }))
  set_next(edit pager, end, page)
  page
}

// Takes up to `wanted` from a level's first page, and returns what each offer gave. It stops at a
// lot of the taker's own.
pub fn Ladder.fill(
  self,
  edit pager: Pager,
  level: Level,
  wanted: Quantity,
  taker: Owner?,
) -> List<Lot> {
  claim if succeeds { total(result) <= wanted }
  claim if succeeds and taker is not none { result.all(lot => lot.owner != taker) }

  // The lots come from the level's first page, and the level loses just their total.
  claim Queue.fill.calls.size <= 1
  claim before Ladder.settle(_, pages, _, _, _) {
    any Queue.fill(queue, asked, asker) returned _ {
      asked == wanted and asker == taker and queue_at(pages, level.first) == queue
    }
  }

  claim if succeeds {
    last Queue.fill returned lots
      and result == lots
      and last Ladder.settle(self, _, level, level.first, removed) returned _
      and removed == total(lots)
  }

  lots = change_queue(edit pager, level.first).fill(wanted, taker)
  @settle(edit pager, level, level.first, lots.sum(lot => lot.quantity))
  lots
}

// Takes an offer out of the queue page that it's waiting on, and returns its quantity.
pub fn Ladder.take_out(
  self,
  edit pager: Pager,
  price: Price,
  page: PageNumber,
  id: OfferId,
) -> Quantity {
  // The offer leaves that page, and the level at its price loses just what it had there.
  claim Queue.take_out.calls.size <= 1
  claim before Ladder.settle(_, pages, _, _, _) {
    any Queue.take_out(queue, _) returned _ { queue_at(pages, page) == queue }
  }

  claim if succeeds {
    last Tree<Level>.get(@levels, _, rank(@side, price)) returned some(found)
      and last Queue.take_out(_, id) returned some(removed)
      and Ladder.settle(self, _, found, page, removed) returned _
      and result == removed
  }

  level = @levels.get(edit pager, rank(@side, price))
    else fail Damaged { problem: "offer {id} waits at a price that has no level" }
  quantity = change_queue(edit pager, page).take_out(id) else panic("the caller found it there")
  @settle(edit pager, level, page, quantity)
  quantity
}

// Updates a level after `removed` has left one of its pages, which is unlinked if it's now empty.
fn Ladder.settle(self, edit pager: Pager, was: Level, page: PageNumber, removed: Int) {
  proved require queue_at(pager, page) is not none

  // A page is unlinked if, and only if, it's empty.
  claim if succeeds and queue_at(old pager, page) is some(left) {
    if left.lots.is_empty() {
      unlink(_, page, left.previous, left.next) returned _
    } else {
      unlink never called
    }
  }

  // The level goes with its last offer. Until then it loses just `removed`, and an end of its queue
  // moves only past an empty page.
  claim if succeeds and queue_at(old pager, page) is some(left) {
    is_empty = left.lots.is_empty()
    if is_empty and left.previous is none and left.next is none {
      Tree<Level>.remove(@levels, _, rank(@side, was.price)) returned _
        and not Tree<Level>.put called
    } else {
      not Tree<Level>.remove called
        and last Tree<Level>.put(@levels, _, rank(@side, was.price), saved) returned _
        and saved.price == was.price
        and saved.quantity == was.quantity - removed
        and (if is_empty and left.previous is none {
          saved.first == left.next
        } else {
          saved.first == was.first
        })
        and (if is_empty and left.next is none {
          saved.last == left.previous
        } else {
          saved.last == was.last
        })
    }
  }

  key = rank(@side, was.price)
  var level = Level { ..was, quantity: was.quantity - removed }
  edit queue = change_queue(edit pager, page)
  if queue.lots.is_empty() {
    (previous, next) = (queue.previous, queue.next)
    unlink(edit pager, page, previous, next)
    match (previous, next) {
      (none, none) => return @levels.remove(edit pager, key)
      (none, some(after)) => level.first = after
      (some(before), none) => level.last = before
      (some(_), some(_)) => {}
    }
  }

  @levels.put(edit pager, key, level)
}

// Frees a page, and links its neighbors to each other.
fn unlink(edit pager: Pager, page: PageNumber, previous: PageNumber?, next: PageNumber?) {
  claim if succeeds {
    Pager.free(_, page) returned _
      and (if previous is some(before) { set_next(_, before, next) returned _ })
      and (if next is some(after) { set_previous(_, after, previous) returned _ })
  }

  pager.free(page)
  if previous is some(before) { set_next(edit pager, before, next) }
  if next is some(after) { set_previous(edit pager, after, previous) }
}

// The lot that's next to be taken at a level.
pub fn front_of(edit pager: Pager, level: Level) -> Lot {
  claim if succeeds {
    queue_at(pager, level.first) is some(queue) and queue.lots.first() == result
  }

  pager.read(level.first, contents => {
    :queue(queue) = contents else fail wrong_kind(level.first)
    queue.lots[0]
  })
}

// The quantity that an offer has on a page, which needn't be a queue page any more.
pub fn waiting_on(edit pager: Pager, page: PageNumber, id: OfferId) -> Quantity? {
  claim if succeeds {
    lots = queue_at(pager, page)?.lots else []
    if result is some(quantity) {
      lots.any(lot => lot.id == id and lot.quantity == quantity)
    } else {
      lots.all(lot => lot.id != id)
    }
  }

  pager.read(page, contents => {
    :queue(queue) = contents else return none
    queue.lots.first_where(lot => lot.id == id)?.quantity
  })
}

fn set_next(edit pager: Pager, page: PageNumber, next: PageNumber?) {
  claim if succeeds { queue_at(pager, page) is some(queue) and queue.next == next }

  change_queue(edit pager, page).next = next
}

fn set_previous(edit pager: Pager, page: PageNumber, previous: PageNumber?) {
  claim if succeeds {
    queue_at(pager, page) is some(queue) and queue.previous == previous
  }

  change_queue(edit pager, page).previous = previous
}

// The queue on a page that has just been used.
spec fn queue_at(pager: Pager, page: PageNumber) -> Queue? {
  if pager.cached(page) is some(:queue(queue)) { queue } else { none }
}

fn change_queue(edit pager: Pager, page: PageNumber) -> edit Queue fails Damaged | io.Error {
  if edit pager.change(page) is :queue(queue) { queue } else { fail wrong_kind(page) }
}
