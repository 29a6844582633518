// The book: two ladders of waiting offers, an index of every offer, the history of matches, and
// what each owner has.
//
// Its changes are durable only after a checkpoint. If one fails, the Book must be dropped.
part audit

import io
import ./ladder { Ladder, front_of, waiting_on }
import ./offers { Amount, Match, Offer, OfferId, Owner, Price, Quantity, Side, Trade, opposite }
import ./owners { Owners }
import ./page { Capacities, Header, Level, LogId, Page, Placed }
import ./pager { Base, CacheSize, Pager }
import ./queue { Lot, PageNumber }
import ./tree { Tree, empty_root }

pub type Book {
  pager: Pager,
  buys: Ladder,
  sells: Ladder,
  index: Tree<Placed>,
  history: Tree<Match>,
  pub readonly match_count: Int,
  // The matches that `record` has put in the history since the book was opened.
  recorded: ProofOnly<List<Match>> = proof_only([]),
}
  claim @buys.side == :buy and @sells.side == :sell

spec fn volume(matches: [Match]) -> Int { matches.sum(made => made.quantity) }

// What has become of an offer.
pub data Standing { offer: Offer, matched: Amount, canceled: Amount, waiting: Amount }

// Matches are numbered from 1. These are the ones above `after`, up to and including `last`.
pub data MatchRange { after: Int, last: Int }

pub type Change = place(Offer) | cancel(OfferId) | withdraw(Owner) | reprice(OfferId, Price)

pub type Outcome =
  | placed(Standing, MatchRange)
  | repriced(Standing, MatchRange)
  | canceled(Standing)
  | withdrawn(Owner, canceled: List<OfferId>)
  | unchanged(Standing)  // The offer was already as asked, or it had nothing waiting.
  | id_taken(OfferId)    // A different offer has this id.
  | unknown_id(OfferId)

// Whether the answer says that anything was placed, repriced or canceled.
pub spec fn Outcome.reports_change(self) -> Bool {
  self is :placed(_, _) | :repriced(_, _) | :canceled(_)
    or (self is :withdrawn(_, ids) and ids.size > 0)
}

pub fn Outcome.has_changed_book(self) -> Bool {
  match self {
    :placed(_, _) | :repriced(_, _) | :canceled(_) => true
    :withdrawn(_, ids) => not ids.is_empty()
    :unchanged(_) | :id_taken(_) | :unknown_id(_) => false
  }
}

// The trees that every book has. Their roots are the first pages after the header, in this order,
// which is part of the file's format.
type Root = buys | sells | index | history

fn Root.page(self) -> PageNumber { u32(Int(self) + 1) }

table empty_page(root: Root) -> Page {
  :buys or :sells => empty_root<Level>()
  :index          => empty_root<Placed>()
  :history        => empty_root<Match>()
}

// Makes an empty book in a folder.
pub fn create(folder: io.Folder) { pager.create(folder, Root.all.map(empty_page)) }

pub fn Book.open(take folder: io.Folder, cache_size: CacheSize, capacities: Capacities) -> Book {
  var pages = Pager.open(folder, cache_size)
  history = Tree<Match> { root: Root.history.page(), capacities }
  match_count = history.last_key(edit pages) else 0
  Book {
    pager: pages,
    buys: Ladder { side: :buy, levels: Tree { root: Root.buys.page(), capacities } },
    sells: Ladder { side: :sell, levels: Tree { root: Root.sells.page(), capacities } },
    index: Tree { root: Root.index.page(), capacities },
    history,
    match_count,
  }
}

pub fn Book.folder(self) -> read io.Folder { @pager.folder() }

pub fn Book.verify_file(self) { @pager.verify_file() }

// After a crash, this has to come before the first change.
pub fn Book.finish_or_discard_checkpoint(edit self) { @pager.finish_or_discard_checkpoint() }

pub fn Book.checkpoint(edit self, log_id: LogId?) {
  claim if succeeds { Pager.checkpoint returned _ }

  @pager.checkpoint(log_id)
}

// The number of checkpoints so far.
pub fn Book.generation(self) -> Int { @pager.header.generation }

pub fn Book.header(self) -> Header { @pager.header }

pub fn Book.read_base(self) -> Base { @pager.read_base() }

pub fn Book.apply(edit self, change: Change) -> Outcome {
  claim if succeeds {
    match change {
      :place(offer) => Book.place(_, offer) returned result
      :cancel(id) => Book.cancel(_, id) returned result
      :withdraw(owner) => Book.withdraw(_, owner) returned result
      :reprice(id, price) => Book.reprice(_, id, price) returned result
    }
  }

  // The matches that an answer announces are just the new ones.
  claim if succeeds and result is :placed(_, range) | :repriced(_, range) {
    range.after == old @match_count
      and range.last == @match_count
      and range.last - range.after == @recorded.size - (old @recorded).size
  }

  // A request whose answer reports no change isn't logged, so it mustn't do anything.
  claim if succeeds and not result.reports_change() {
    not (Ladder.join called
      or Ladder.fill called
      or Ladder.take_out called
      or Book.record called
      or Book.owners called
      or Tree<Placed>.put called)
  }

  match change {
    :place(offer) => @place(offer)
    :cancel(id) => @cancel(id)
    :withdraw(owner) => @withdraw(owner)
    :reprice(id, price) => @reprice(id, price)
  }
}

// Brings in the whole of an offer, unless its id is taken.
fn Book.place(edit self, offer: Offer) -> Outcome {
  // A new offer is always placed, and one whose id is in the index is never matched or queued
  // again.
  claim if succeeds {
    (result is :placed(_, _)) == (Tree<Placed>.get(@index, _, offer.id) returned none)
  }

  claim before Book.bring_in(_, _, _, _) { Book.standing(id: offer.id) returned none }

  // All of it comes in, once, and the answer says what became of it.
  claim Book.bring_in.calls.size <= 1
  claim Tree<Placed>.put.calls.size <= 1
  claim never uses Book.trade except [Book.bring_in]
  claim never uses Ladder.join except [Book.bring_in]
  claim if succeeds and result is :placed(standing, matches) {
    Book.bring_in(_, offer, offer.quantity, 0) returned Arrival { standing, matches }
      and standing.matched == volume(@recorded) - volume(old @recorded)
  }

  if @standing(offer.id) is some(earlier) {
    return if earlier.offer == offer { :unchanged(earlier) } else { :id_taken(offer.id) }
  }

  Arrival { standing, matches } = @bring_in(offer, offer.quantity, canceled_before: 0)
  if standing.waiting > 0 and offer.owner is some(owner) {
    @owners().add_waiting(edit @pager, owner, offer.id)
  }

  :placed(standing, matches)
}

// What has become of an offer that has just come in, and the matches that it made.
type Arrival { standing: Standing, matches: MatchRange }

// Matches `quantity` of a new or repriced offer as far as its price allows, queues the rest and
// indexes it. If it reaches an offer of its owner's, the rest is canceled instead.
fn Book.bring_in(edit self, offer: Offer, quantity: Quantity, canceled_before: Amount) -> Arrival {
  // What's recorded as matched, what's canceled and what waits add up to just that quantity.
  claim Book.trade.calls.size <= 1
  claim if succeeds {
    last Book.trade(_, Offer { ..offer, quantity }) returned rest
      and result.standing.waiting == rest.waiting
      and result.standing.canceled == canceled_before + rest.canceled
      and volume(@recorded) - volume(old @recorded) + rest.canceled + rest.waiting == quantity
  }

  // What it couldn't trade, and only that, then joins the queue at its own side and price, once.
  claim before Ladder.join(ladder, _, price, lot) {
    not Ladder.join called
      and ladder == (if offer.side == :buy { old @buys } else { old @sells })
      and price == offer.price
      and last Book.trade returned rest
      and lot.id == offer.id
      and lot.owner == offer.owner
      and lot.quantity == rest.waiting
  }

  claim if succeeds {
    if result.standing.waiting == 0 { Ladder.join never called } else { Ladder.join returned _ }
  }

  // The index and the answer get its terms, and the index gets the page where it waits.
  claim Tree<Placed>.put.calls.size <= 1
  claim if succeeds {
    result.standing.offer == offer
      and last Tree<Placed>.put(@index, _, offer.id, placed) returned _
      and describes(result.standing, offer.id, placed)
      and if placed.page is some(page) {
        Ladder.join returned page
      } else {
        result.standing.waiting == 0
      }
  }

  after = @match_count
  rest = @trade(Offer { ..offer, quantity })
  Offer { id, side, price, owner, .. } = offer
  var page: PageNumber? = none
  if rest.waiting > 0 {
    page = @ladder(side).join(edit @pager, price, Lot { id, quantity: rest.waiting, owner })
  }

  canceled = canceled_before + rest.canceled
  @index.put(edit @pager, id, Placed {
    side,
    price,
    quantity: offer.quantity,
    canceled,
    page,
    owner,
  })

  matched = offer.quantity - canceled - rest.waiting
  Arrival {
    standing: Standing { offer, matched, canceled, waiting: rest.waiting },
    matches: MatchRange { after, last: @match_count },
  }
}

// Nothing has been taken since the best level was last looked up.
spec fn is_best_current() -> Bool {
  after Ladder.fill(_, _, _, _, _) returned _ { Ladder.best returned _ }
}

// What becomes of the part of an incoming offer that didn't match.
type Remainder { canceled: Amount = 0, waiting: Amount = 0 }

// Takes the best opposing offers, a page at a time, and returns what's left.
fn Book.trade(edit self, offer: Offer) -> Remainder {
  claim if succeeds {
    volume(@recorded) - volume(old @recorded) + result.canceled + result.waiting == offer.quantity
  }

  claim if succeeds {
    @match_count - old @match_count == @recorded.size - (old @recorded).size
  }

  // An incoming buyer never pays more than they posted, and a seller never gets less.
  claim before Book.record(_, made) {
    match offer.side {
      :buy => made.buyer == offer.id and made.price <= offer.price
      :sell => made.seller == offer.id and made.price >= offer.price
    }
  }

  // Each page that it takes from is at the best opposing level, as the book is at that moment.
  claim before Ladder.best(ladder, _) {
    ladder.side != offer.side and (ladder == old @buys or ladder == old @sells)
  }

  claim before Ladder.fill(ladder, _, level, _, _) {
    is_best_current() and last Ladder.best(ladder, _) returned some(best) and best == level
  }

  // It waits only when the best that's left is beyond its price.
  claim if succeeds and result.waiting > 0 {
    is_best_current() and last Ladder.best returned best and match (best, offer.side) {
      (none, _) => true
      (some(level), :buy) => level.price > offer.price
      (some(level), :sell) => level.price < offer.price
    }
  }

  // The rest is canceled only if the next offer that it would take is its owner's, and then all is.
  claim if succeeds and result.canceled > 0 {
    result.waiting == 0
      and is_best_current()
      and last Ladder.best returned some(level)
      and offer.accepts(level.price)
      and last front_of(_, level) returned next
      and next.owner is some(owner)
      and offer.owner == owner
  }

  // No quantity is taken without its match, and no match is made without its quantity.
  claim never uses Ladder.fill except [Book.trade_page]
  claim never uses Book.record except [Book.trade_page]

  opposing = @ladder(opposite(offer.side))
  var left: Amount = offer.quantity
  while left > 0 and opposing.best(edit @pager) is some(level) and offer.accepts(level.price) {
    invariant volume(@recorded) - volume(old @recorded) + left == offer.quantity
    invariant @match_count - old @match_count == @recorded.size - (old @recorded).size

    if offer.owner is not none and front_of(edit @pager, level).belongs_to(offer.owner) {
      return Remainder { canceled: left }
    }

    left = @trade_page(offer, opposing, level, left)
  }

  Remainder { waiting: left }
}

// Takes up to `wanted` from a level's first page, and returns the quantity that's left.
fn Book.trade_page(
  edit self,
  offer: Offer,
  opposing: Ladder,
  level: Level,
  wanted: Quantity,
) -> Amount {
  claim if succeeds { volume(@recorded) - volume(old @recorded) + result == wanted }

  // Each offer that gave a quantity gets one match, in the queue's order.
  claim Ladder.fill.calls.size <= 1
  claim if succeeds {
    last Ladder.fill(opposing, _, level, wanted, offer.owner) returned lots
      and @recorded == old @recorded + lots.map(lot => match_for(offer, level, lot))
  }

  // None of them has the incoming offer's owner.
  claim if succeeds and offer.owner is some(owner) {
    last Ladder.fill returned lots and lots.all(lot => lot.owner != owner)
  }

  var left: Amount = wanted
  lots = opposing.fill(edit @pager, level, wanted, offer.owner)
  for at, lot in lots {
    invariant volume(@recorded) - volume(old @recorded) + left == wanted
    invariant @recorded == old @recorded + lots[..at].map(each => match_for(offer, level, each))

    @record(offer.match_with(lot.id, level.price, lot.quantity))
    @record_trades(offer, level.price, lot)
    left -= lot.quantity
    if lot.owner is some(owner) and waiting_on(edit @pager, level.first, lot.id) is none {
      @owners().remove_waiting(edit @pager, owner, lot.id)
    }
  }

  left
}

// A match is at the price where the lot waited, and names the offer that gave it.
spec fn match_for(incoming: Offer, level: Level, given: Lot) -> Match {
  Match {
    buyer: if incoming.side == :buy { incoming.id } else { given.id },
    seller: if incoming.side == :sell { incoming.id } else { given.id },
    price: level.price,
    quantity: given.quantity,
  }
}

fn Book.record(edit self, made: Match) {
  // `recorded` grows by what really goes in the history, under the next number.
  claim if succeeds {
    @recorded == old @recorded + [made]
      and @match_count == old @match_count + 1
      and Tree<Match>.put(@history, _, @match_count, made) returned _
  }

  @match_count += 1
  @history.put(edit @pager, @match_count, made)
  @recorded = proof_only(@recorded + [made])
}

// Adds the latest match to the trades of each of its offers' owners.
fn Book.record_trades(edit self, incoming: Offer, price: Price, given: Lot) {
  quantity = given.quantity
  if incoming.owner is some(owner) {
    trade = Trade { side: incoming.side, offer: incoming.id, price, quantity, other: given.owner }
    @owners().add_trade(edit @pager, owner, @match_count, trade)
  }

  if given.owner is some(owner) {
    side = opposite(incoming.side)
    trade = Trade { side, offer: given.id, price, quantity, other: incoming.owner }
    @owners().add_trade(edit @pager, owner, @match_count, trade)
  }
}

// Takes what an offer has waiting out of its queue, and brings that in again at a new price.
fn Book.reprice(edit self, id: OfferId, price: Price) -> Outcome {
  // It moves if, and only if, it has another price and is found on the page that the index names.
  claim if succeeds {
    last Tree<Placed>.get(@index, _, id) returned found and match result {
      :unknown_id(unknown) => unknown == id and found is none
      :unchanged(standing) => found is some(was)
        and describes(standing, id, was)
        and if was.price != price and was.page is some(page) {
          waiting_on(_, page, id) returned none
        }
      :repriced(_, _) => found is some(was) and was.price != price
      :placed(_, _) | :canceled(_) | :withdrawn(_, _) | :id_taken(_) => false
    }
  }

  // Just what left its old queue comes in again, once, so nothing is sold twice. It keeps its side,
  // owner and offered quantity, and the move itself cancels nothing.
  claim Ladder.take_out.calls.size <= 1 and Book.bring_in.calls.size <= 1
  claim Tree<Placed>.put.calls.size <= 1
  claim never uses Book.trade except [Book.bring_in]
  claim never uses Ladder.join except [Book.bring_in]
  claim if succeeds and result is :repriced(standing, matches) {
    last Tree<Placed>.get(@index, _, id) returned some(was)
      and was.page is some(page)
      and last Ladder.take_out(own, _, was.price, page, id) returned moved
      and own == (if was.side == :buy { @buys } else { @sells })
      and Book.bring_in(_, standing.offer, moved, was.canceled) returned Arrival {
        standing,
        matches,
      }
      and describes(standing, id, Placed { ..was, price, canceled: standing.canceled })
      and volume(@recorded) - volume(old @recorded) + standing.canceled + standing.waiting
        == was.canceled + moved
  }

  // No earlier match or trade is written over.
  claim before Tree<Match>.put(_, _, number, _) { number > old @match_count }
  claim before Tree<Trade>.put(_, _, key, _) { key.number > old @match_count }

  was = @index.get(edit @pager, id) else return :unknown_id(id)
  earlier = @standing_of(id, was)
  if earlier.waiting == 0 or was.price == price { return :unchanged(earlier) }

  page = was.page else panic("an offer that's waiting has a page")
  moved = @ladder(was.side).take_out(edit @pager, was.price, page, id)
  Arrival { standing, matches } = @bring_in(Offer { ..earlier.offer, price }, moved, was.canceled)
  if standing.waiting == 0 and was.owner is some(owner) {
    @owners().remove_waiting(edit @pager, owner, id)
  }

  :repriced(standing, matches)
}

// Cancels whatever an offer still has waiting.
fn Book.cancel(edit self, id: OfferId) -> Outcome {
  // It cancels if, and only if, the offer is found on the page that the index names.
  claim if succeeds {
    last Tree<Placed>.get(@index, _, id) returned found and match result {
      :unknown_id(unknown) => unknown == id and found is none
      :unchanged(standing) => found is some(was)
        and describes(standing, id, was)
        and standing.waiting == 0
        and if was.page is some(page) { waiting_on(_, page, id) returned none }
      :canceled(_) => found is not none
      :placed(_, _) | :repriced(_, _) | :withdrawn(_, _) | :id_taken(_) => false
    }
  }

  // What's counted as canceled, in the index and in the answer, is just what left the offer's
  // queue.
  claim Ladder.take_out.calls.size <= 1
  claim if succeeds and result is :canceled(standing) {
    last Tree<Placed>.get(@index, _, id) returned some(was)
      and was.page is some(page)
      and last Ladder.take_out(own, _, was.price, page, id) returned removed
      and own == (if was.side == :buy { @buys } else { @sells })
      and last Tree<Placed>.put(@index, _, id, now) returned _
      and now == Placed { ..was, canceled: now.canceled, page: none }
      and now.canceled == was.canceled + removed
      and describes(standing, id, now)
      and standing.waiting == 0
  }

  claim never uses Book.record

  var placed = @index.get(edit @pager, id) else return :unknown_id(id)
  standing = @standing_of(id, placed)
  if standing.waiting == 0 { return :unchanged(standing) }

  page = placed.page else panic("an offer that's waiting has a page")
  placed.canceled += @ladder(placed.side).take_out(edit @pager, placed.price, page, id)
  placed.page = none
  if placed.owner is some(owner) { @owners().remove_waiting(edit @pager, owner, id) }
  @index.put(edit @pager, id, placed)
  :canceled(@standing_of(id, placed))
}

// Cancels everything that an owner has waiting, by rising id.
fn Book.withdraw(edit self, owner: Owner) -> Outcome {
  // It cancels each offer that's listed for the owner and no other, and its answer names just
  // those.
  claim if succeeds {
    last Book.waiting_ids(_, owner) returned listed
      and result == :withdrawn(owner, listed)
      and Book.cancel.calls.size == listed.size
      and every id in listed { Book.cancel(_, id) returned :canceled(_) }
  }

  // It never succeeds after canceling someone else's offer.
  claim if succeeds {
    every Book.cancel returned outcome {
      outcome is :canceled(standing) and standing.offer.owner == owner
    }
  }

  claim never uses Ladder.take_out except [Book.cancel]
  claim never uses Book.record

  ids = @waiting_ids(owner)
  for at, id in ids {
    invariant Book.cancel.calls.size == at
    invariant every done in ids[..at] { Book.cancel(_, done) returned :canceled(_) }

    is_theirs = @cancel(id) is :canceled(standing) and standing.offer.owner == owner
    if not is_theirs { fail wrongly_listed() }
  }

  :withdrawn(owner, ids)
}

// The standing has the terms that are in the index, and its parts add up to what was offered.
spec fn describes(standing: Standing, id: OfferId, placed: Placed) -> Bool {
  standing.offer == Offer {
    id,
    side: placed.side,
    price: placed.price,
    quantity: placed.quantity,
    owner: placed.owner,
  }
    and standing.canceled == placed.canceled
    and standing.matched + standing.canceled + standing.waiting == placed.quantity
}

pub fn Book.standing(edit self, id: OfferId) -> Standing? {
  claim if succeeds {
    last Tree<Placed>.get(@index, _, id) returned found
      and if result is some(standing) {
        found is some(placed) and describes(standing, id, placed)
      } else {
        found is none
      }
  }

  @standing_of(id, try @index.get(edit @pager, id))
}

fn Book.standing_of(edit self, id: OfferId, placed: Placed) -> Standing {
  waiting = if placed.page is some(page) { waiting_on(edit @pager, page, id) else 0 } else { 0 }
  Standing {
    offer: Offer {
      id,
      side: placed.side,
      price: placed.price,
      quantity: placed.quantity,
      owner: placed.owner,
    },
    matched: placed.quantity - placed.canceled - waiting,
    canceled: placed.canceled,
    waiting,
  }
}

// Visits one side's price levels, best first.
pub fn Book.each_level<E>(edit self, side: Side, visit: fn(Level) fails E) {
  @ladder(side).levels.each(edit @pager, (_, level) => visit(level))
}

// Visits matches in order, each with its number.
pub fn Book.each_match<E>(edit self, range: MatchRange, visit: fn(Int, Match) fails E) {
  if range.after >= range.last { return }
  @history.each_between(edit @pager, range.after + 1, range.last, visit)
}

// Visits the owner's offers that have something waiting, by rising id.
pub fn Book.each_waiting<E>(edit self, owner: Owner, visit: fn(Standing) fails E) {
  for id in @waiting_ids(owner) { visit(@standing(id) else fail wrongly_listed()) }
}

// Visits the owner's matches that are numbered above `after`, in order.
pub fn Book.each_trade<E>(edit self, owner: Owner, after: Amount, visit: fn(Int, Trade) fails E) {
  if after >= @match_count { return }
  found = @find_owners() else return
  found.each_trade(edit @pager, owner, after + 1, visit)
}

pub fn Book.waiting_ids(edit self, owner: Owner) -> List<OfferId> {
  found = @find_owners() else return []
  found.waiting_ids(edit @pager, owner)
}

fn Book.find_owners(self) -> Owners? { Owners.find(@pager, @index.capacities) }

// Makes the owners' trees if the book has none yet, so only a change may call it.
fn Book.owners(edit self) -> Owners {
  @find_owners() else Owners.create(edit @pager, @index.capacities)
}

fn Book.ladder(self, side: Side) -> Ladder {
  match side {
    :buy => @buys
    :sell => @sells
  }
}
