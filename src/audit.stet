// Reads a whole book, and checks that its parts agree with each other.
part of book

import ./block { Damaged }
import ./offers { rank }
import ./page { OwnerKey, header_page }
import ./pager { wrong_kind }

pub data Totals { offered: i128 = 0, matched: i128 = 0, canceled: i128 = 0, waiting: i128 = 0 }
pub data Summary { buys: Totals = Totals {}, sells: Totals = Totals {} }

type Audit {
  summary: Summary = Summary {},
  is_reached: List<Bool>,
  // What the history and the queues hold for each offer.
  found: Map<OfferId, i128> = Map(),
  // The owned offers that are in the queues.
  queued: List<OwnerKey> = [],
  owner_of: Map<OfferId, Owner> = Map(),
}

// Each total is added up from its own source: matched from the history, waiting from the queues,
// and the others from the index. It fails with `Damaged` unless they balance for every offer.
pub fn Book.audit(edit self) -> Summary {
  @pager.verify_file()
  var audit = Audit { is_reached: List.filled(@pager.header.page_count, false) }
  audit.reach(header_page)
  for side in Side.all { @audit_ladder(edit audit, side) }
  @audit_history(edit audit)
  @audit_index(edit audit)
  @audit_waiting(edit audit)
  @audit_trades(edit audit)
  @audit_free_pages(edit audit)
  if audit.is_reached.find(false) is some(number) { fail damaged("nothing leads to page {number}") }
  if @buys.best(edit @pager) is some(bid)
      and @sells.best(edit @pager) is some(ask)
      and bid.price >= ask.price {
    fail damaged("offers that should have matched are waiting")
  }

  audit.summary
}

fn Book.audit_ladder(edit self, edit audit: Audit, side: Side) {
  levels = @ladder(side).levels
  levels.verify(edit @pager, number => audit.reach(number))
  var rows = List<(Int, Level)>()
  levels.each(edit @pager, (key, level) => rows.push((key, level)))
  for (key, level) in rows {
    if key != rank(side, level.price) or level.quantity != @audit_queue(edit audit, side, level) {
      fail damaged("the {side.name} level at {level.price} doesn't agree with its queue")
    }

    audit.totals(side).waiting += level.quantity
  }
}

// Returns the quantity that's in a level's queue.
fn Book.audit_queue(edit self, edit audit: Audit, side: Side, level: Level) -> i128 {
  var quantity = i128(0), previous: PageNumber? = none, next: PageNumber? = level.first
  while next is some(number) {
    audit.reach(number)
    :queue(queue) = @pager.read(number, page => copy page) else fail wrong_kind(number)
    is_linked = queue.previous == previous and (queue.next is none) == (number == level.last)
    if not is_linked or queue.lots.is_empty() { fail damaged("page {number} is wrongly linked") }

    for lot in queue.lots {
      is_indexed = @index.get(edit @pager, lot.id) is some(placed)
        and (placed.side, placed.price, placed.page) == (side, level.price, some(number))
        and placed.owner == lot.owner
      if not is_indexed { fail damaged("the index doesn't lead to offer {lot.id}") }
      audit.found.get_or_insert(lot.id, 0) += lot.quantity
      if lot.owner is some(owner) { audit.queued.push(OwnerKey { owner, number: lot.id }) }
      quantity += lot.quantity
    }

    (previous, next) = (number, queue.next)
  }

  quantity
}

fn Book.audit_history(edit self, edit audit: Audit) {
  @history.verify(edit @pager, number => audit.reach(number))
  var expected = 1
  @history.each(edit @pager, (number, made) => {
    if number != expected { fail damaged("match {expected} is missing") }
    expected += 1
    for (side, id) in [(Side.buy, made.buyer), (Side.sell, made.seller)] {
      audit.found.get_or_insert(id, 0) += made.quantity
      audit.totals(side).matched += made.quantity
    }
  })
}

fn Book.audit_index(edit self, edit audit: Audit) {
  @index.verify(edit @pager, number => audit.reach(number))
  @index.each(edit @pager, (key, placed) => {
    id = OfferId.of(key) else fail damaged("the index has a negative id")
    if (audit.found.swap_remove(id) else 0) + placed.canceled != placed.quantity {
      fail damaged("the quantities of offer {id} don't add up")
    }

    audit.totals(placed.side).offered += placed.quantity
    audit.totals(placed.side).canceled += placed.canceled
    if placed.owner is some(owner) { audit.owner_of[id] = owner }
  })

  for id, _ in audit.found { fail damaged("the index doesn't lead to offer {id}") }
}

// The owners' waiting offers have to be just the owned ones in the queues.
fn Book.audit_waiting(edit self, edit audit: Audit) {
  var listed = List<OwnerKey>()
  if @find_owners() is some(found) {
    found.waiting.verify(edit @pager, number => audit.reach(number))
    found.waiting.each(edit @pager, (key, _) => listed.push(key))
  }

  audit.queued.sort()
  if listed != audit.queued { fail wrongly_listed() }
}

// The owners' trades have to be just the owned sides of the matches in the history.
fn Book.audit_trades(edit self, edit audit: Audit) {
  trades = @find_owners()?.trades
  var unexplained = 0
  if trades is some(listed) {
    listed.verify(edit @pager, number => audit.reach(number))
    listed.each(edit @pager, (_, _) => { unexplained += 1 })
  }

  if not audit.owner_of.is_empty() {
    for number in 1..=@match_count {
      made = @history.get(edit @pager, number) else fail damaged("match {number} is missing")
      for (owner, trade) in audit.trades_of(made) {
        if trade.other == owner { fail damaged("match {number} has one owner on both sides") }
        listed = trades else fail wrong_trades()
        if listed.get(edit @pager, OwnerKey { owner, number }) != trade { fail wrong_trades() }
        unexplained -= 1
      }
    }
  }

  if unexplained != 0 { fail wrong_trades() }
}

// What a match should have added to its owners' trades, going by the index.
fn Audit.trades_of(self, made: Match) -> List<(Owner, Trade)> {
  Match { buyer, seller, price, quantity } = made
  [(Side.buy, buyer, seller), (Side.sell, seller, buyer)].filter_map(((side, offer, other)) => {
    owner = @owner_of.get(offer) else return none
    (owner, Trade { side, offer, price, quantity, other: @owner_of.get(other) })
  })
}

fn Book.audit_free_pages(edit self, edit audit: Audit) {
  var next = @pager.header.first_free
  while next is some(number) {
    audit.reach(number)
    :free(after) = @pager.read(number, page => copy page) else fail wrong_kind(number)
    next = after
  }
}

fn Audit.reach(edit self, number: PageNumber) {
  if number >= @is_reached.size or replace(edit @is_reached[number], true) {
    fail damaged("a link to page {number} is wrong")
  }
}

fn Audit.totals(self, side: Side) -> edit Totals {
  match side {
    :buy => @summary.buys
    :sell => @summary.sells
  }
}

fn wrongly_listed() -> Damaged {
  damaged("an owner's waiting offers don't agree with the queues")
}

fn wrong_trades() -> Damaged { damaged("an owner's trades don't agree with the matches") }
fn damaged(take problem: Text) -> Damaged { Damaged { problem } }
