import random
import system { FakeDisk }
import ./helpers { book_folder, buy, sell, tiny }
import ./model { Entry, Model }

with Fs, Disk, FileInfo, FileControl = FakeDisk.new()

const some_owners: List<Owner?> = [none, 0, Int.max_value(), 1, 2, 3, 4, 5]

fn new_book(cache_size: CacheSize = 6) -> Book {
  create(book_folder())
  Book.open(book_folder(), cache_size, tiny.capacities)
}

fn Book.place_all(edit self, offers: [Offer]) {
  for offer in offers { expect @place(offer) is :placed(_, _) }
}

fn Book.levels(edit self, side: Side) -> List<(Int, i128)> {
  var levels = List<(Int, i128)>()
  @each_level(side, level => levels.push((level.price, level.quantity)))
  levels
}

fn Book.matches(edit self) -> List<Match> {
  var matches = List<Match>()
  @each_match(MatchRange { after: 0, last: @match_count }, (number, made) => {
    matches.push(made)
    expect number == matches.size
  })

  matches
}

fn Book.waiting(edit self, owner: Owner) -> List<Standing> {
  var standings = List<Standing>()
  @each_waiting(owner, standing => standings.push(standing))
  standings
}

fn Book.trades(edit self, owner: Owner, after: Amount) -> List<(Int, Trade)> {
  var trades = List<(Int, Trade)>()
  @each_trade(owner, after, (number, trade) => trades.push((number, trade)))
  trades
}

fn totals_of(model: Model, side: Side) -> Totals {
  entries = model.entries.filter(entry => entry.offer.side == side)
  Totals {
    offered: entries.sum(entry => entry.offer.quantity),
    matched: entries.sum(entry => entry.matched),
    canceled: entries.sum(entry => entry.canceled),
    waiting: entries.sum(entry => entry.waiting),
  }
}

fn standing_for(entry: Entry) -> Standing {
  Entry { offer, matched, canceled, waiting } = entry
  Standing { offer, matched, canceled, waiting }
}

fn Book.expect_same_as(edit self, model: Model) {
  expect @audit() == Summary { buys: totals_of(model, :buy), sells: totals_of(model, :sell) }
  expect @matches() == model.matches
  for side in Side.all { expect @levels(side) == model.levels(side) }
  for entry in model.entries { expect @standing(entry.offer.id) == standing_for(entry) }
  for owner in some_owners.filter_map(each => each) {
    expect @waiting(owner) == model.waiting(owner).map(standing_for)
    for after in [0, model.matches.size / 2, Int.max_value()] {
      expect @trades(owner, after) == model.trades(owner, after)
    }
  }
}

test "better prices match first, then earlier offers, and the remainder waits" {
  var book = new_book()
  book.place_all([
    sell(9, 101, 2),
    sell(8, 100, 2),
    sell(7, 100, 2),
    sell(6, 103, 2),
    buy(1, 102, 7),
  ])
  expect book.matches().map(made => (made.seller, made.price)) == [(8, 100), (7, 100), (9, 101)]
  expect book.levels(:buy) == [(102, 1)] and book.levels(:sell) == [(103, 2)]
}

test "an offer that's sent again changes nothing" {
  var book = new_book()
  book.place_all([sell(1, 100, 9), buy(2, 100, 4)])
  expect book.place(buy(2, 100, 4))
    == :unchanged(Standing { offer: buy(2, 100, 4), matched: 4, canceled: 0, waiting: 0 })
  expect book.place(each(buy(2, 100, 5), buy(2, 101, 4), sell(2, 100, 4))) == :id_taken(2)
  expect book.match_count == 1 and book.levels(:sell) == [(100, 5)]
}

test "one offer consumes more pages than the cache holds, and they are reused" {
  var book = new_book()
  book.place_all(List.filled_by(60, id => sell(id, 100 + id % 3, 2)))
  book.place_all([buy(60, 102, 119)])
  expect book.match_count == 60 and book.levels(:sell) == [(102, 1)]
  expect book.standing(59)?.waiting == 1

  // A finished offer stays finished when its page goes to other offers.
  book.place_all(List.filled_by(60, id => sell(100 + id, 100, 2)))
  for id in 0..59 { expect book.standing(id)?.matched == 2 }
}

test "a cancel at any place in a queue keeps the others in order" {
  var book = new_book()
  book.place_all(List.filled_by(6, id => sell(id, 100, 1)))

  // Every set of the six offers, which are on three pages.
  chosen = each(0..64)
  for id in 0..6 {
    if (chosen >> id) % 2 == 1 { expect book.cancel(id) is :canceled(_) }
  }

  book.place_all([sell(6, 100, 1), buy(7, 100, 9)])
  expect book.matches().map(made => made.seller)
    == [0, 1, 2, 3, 4, 5, 6].filter(id => (chosen >> id) % 2 == 0)
}

test "a cancel takes only what is waiting, and only once" {
  var book = new_book()
  book.place_all([sell(1, 100, 9), buy(2, 100, 4)])
  standing = Standing { offer: sell(1, 100, 9), matched: 4, canceled: 5, waiting: 0 }
  expect book.cancel(1) == :canceled(standing)
  expect book.cancel(1) == :unchanged(standing)
  expect book.place(sell(1, 100, 9)) == :unchanged(standing)
  expect book.cancel(2) is :unchanged(Standing { matched: 4, canceled: 0, .. })
  expect book.cancel(3) == :unknown_id(3)
  expect book.levels(:sell).is_empty()
}

test "an offer stops at its owner's own, wherever that waits, and the rest of it is canceled" {
  var book = new_book()

  // Three offers at each of two prices, so that the owner's may begin a page or a level.
  own = each(0..6)
  book.place_all(List.filled_by(6, id => sell(id, 100 + id / 3, 2, if id == own { 7 } else { 8 })))
  offer = buy(6, 101, 20, 7)
  standing = Standing { offer, matched: own * 2, canceled: 20 - own * 2, waiting: 0 }
  expect book.place(offer) == :placed(standing, MatchRange { after: 0, last: own })
  expect book.place(offer) == :unchanged(standing) and book.cancel(6) == :unchanged(standing)
  expect book.levels(:buy).is_empty()

  book.place_all([buy(7, 101, 20)])
  expect book.matches().map(made => made.seller) == [0, 1, 2, 3, 4, 5]
  expect book.matches().all(made => made.quantity == 2)
}

test "an offer of one's own that isn't reached changes nothing" {
  var book = new_book()
  book.place_all([sell(1, 100, 2, 8), sell(2, 101, 2, 7)])
  offer = each(buy(3, 101, 2, 7), buy(3, 100, 5, 7))
  book.place_all([offer])
  expect book.standing(3)
    == Standing { offer, matched: 2, canceled: 0, waiting: offer.quantity - 2 }
}

test "a repriced offer joins the back of its new queue, from any place in its old one" {
  var book = new_book()

  // Five offers at each of three prices, which are on three pages each.
  book.place_all(List.filled_by(15, id => sell(id, 100 + id / 5, 1)))
  (moved, price) = (each(5..10), each(100, 102))
  standing = Standing { offer: sell(moved, price, 1), matched: 0, canceled: 0, waiting: 1 }
  expect book.reprice(moved, price) == :repriced(standing, MatchRange { after: 0, last: 0 })

  book.place_all([buy(15, 102, 15)])
  var sellers = List.filled_by(15, id => id).filter(id => id != moved)
  sellers.insert(if price == 100 { 5 } else { 14 }, moved)
  expect book.matches().map(made => made.seller) == sellers
}

test "an offer loses its place by moving away and back, and not by keeping its price" {
  var book = new_book()
  book.place_all([sell(1, 100, 1), sell(2, 100, 1), sell(3, 100, 1)])
  for price in [101, 100] { expect book.reprice(1, price) is :repriced(_, _) }
  expect book.reprice(2, 100) is :unchanged(Standing { waiting: 1, .. })
  book.place_all([buy(4, 100, 3)])
  expect book.matches().map(made => made.seller) == [2, 3, 1]
}

test "a reprice moves only what is waiting, and leaves earlier matches as they were" {
  var book = new_book()
  book.place_all([sell(1, 120, 5, 7), buy(2, 120, 2), buy(3, 95, 9), buy(4, 100, 1)])
  standing = Standing { offer: sell(1, 90, 5, 7), matched: 5, canceled: 0, waiting: 0 }
  expect book.reprice(1, 90) == :repriced(standing, MatchRange { after: 1, last: 3 })
  expect book.matches().map(made => (made.price, made.quantity)) == [(120, 2), (100, 1), (95, 2)]
  expect book.waiting(7).is_empty() and book.levels(:buy) == [(95, 7)]

  expect book.reprice(1, 80) == :unchanged(standing)
  expect book.reprice(9, 80) == :unknown_id(9)
  expect book.place(sell(1, 90, 5, 7)) == :unchanged(standing)
  expect book.place(sell(1, 120, 5, 7)) == :id_taken(1)
}

test "a repriced offer stops at its owner's own, and the rest of it is canceled" {
  var book = new_book()
  book.place_all([buy(1, 90, 9, 7), sell(2, 100, 2, 8), sell(3, 100, 2, 7), sell(4, 100, 2, 8)])
  standing = Standing { offer: buy(1, 100, 9, 7), matched: 2, canceled: 7, waiting: 0 }
  expect book.reprice(1, 100) == :repriced(standing, MatchRange { after: 0, last: 1 })
  expect book.reprice(1, 90) == :unchanged(standing)
  expect book.levels(:buy).is_empty() and book.levels(:sell) == [(100, 4)]
  expect book.waiting(7).map(listed => listed.offer.id) == [3]
}

test "the largest prices and quantities add up exactly" {
  var book = new_book()
  most = Int.max_value()
  book.place_all([buy(most, most, most), buy(1, most, most), buy(2, most, most), buy(3, 0, 1)])
  book.place_all([sell(4, 0, 1), sell(5, 0, most)])
  expect book.levels(:buy) == [(most, i128(most) * 2 - 1), (0, 1)]
}

test "the book agrees with the model" (seed: u64) {
  var book = new_book(), model = Model {}, rng = random.new(seed)
  price_count = 1 + rng.below(16)
  owners = some_owners[..1 + rng.below(some_owners.size)]
  for step in 1..=150 {
    // Most offers are small and away from the other side, so that queues grow for a few to sweep.
    side = Side.all[rng.below(2)]
    is_sweep = rng.below(12) == 0
    is_low = (side == :buy) != is_sweep
    price = rng.below(price_count) + if is_low { 0 } else { price_count - 1 }
    offer = Offer {
      id: rng.below(400),
      side,
      price,
      quantity: 1 + rng.below(if is_sweep { 40 } else { 4 }),
      owner: owners[rng.below(owners.size)],
    }

    after = model.matches.size
    is_new = model.find(offer.id) is none
    model.place(offer)
    outcome = book.place(offer)
    expect is_new == (outcome is :placed(_, _))
    if outcome is :placed(standing, range) {
      expect range == MatchRange { after, last: model.matches.size }
      expect book.standing(offer.id) == standing
    }

    if rng.below(3) == 0 {
      id = model.entries[rng.below(model.entries.size)].offer.id
      was_waiting = model.find(id)?.waiting != 0
      model.cancel(id)
      expect was_waiting == (book.cancel(id) is :canceled(_))
    }

    for _ in 0..rng.below(3) {
      // Recent offers are the likeliest to be waiting, and most stay away from the other side.
      recent = model.entries.last_items(10)
      was = recent[rng.below(recent.size)]
      is_lower_half = (was.offer.side == :buy) != (rng.below(6) == 0)
      new_price = rng.below(price_count) + if is_lower_half { 0 } else { price_count - 1 }
      earlier_count = model.matches.size
      model.reprice(was.offer.id, new_price)
      now = standing_for(try model.find(was.offer.id))
      expect book.reprice(was.offer.id, new_price)
        == if was.waiting == 0 or was.offer.price == new_price {
          :unchanged(standing_for(was))
        } else {
          :repriced(now, MatchRange { after: earlier_count, last: model.matches.size })
        }
    }

    if rng.below(15) == 0 and owners[rng.below(owners.size)] is some(owner) {
      ids = model.waiting(owner).map(entry => entry.offer.id)
      model.withdraw(owner)
      expect book.withdraw(owner) == :withdrawn(owner, ids)
    }

    if step % 50 == 0 {
      book.checkpoint(none)
      book = Book.open(book_folder(), 6, tiny.capacities)
    }

    if step % 25 == 0 { book.expect_same_as(model) }
  }
}

table Flaw          | problem: Str {
  leaked_page       | "nothing leads to page"
  page_in_two_uses  | "a link to page"
  broken_back_link  | "is wrongly linked"
  wrong_last_page   | "is wrongly linked"
  empty_page        | "is wrongly linked"
  misranked_level   | "doesn't agree with its queue"
  unindexed_match   | "the index doesn't lead to offer 3"
  wrong_level_total | "doesn't agree with its queue"
  stale_index       | "the index doesn't lead to offer 1"
  wrong_lot_owner   | "the index doesn't lead to offer 2"
  repeated_match    | "the quantities of offer 0 don't add up"
  skipped_match     | "match 2 is missing"
  misplaced_key     | "is out of order in its tree"
  crossed_prices    | "should have matched"
}

test "the audit finds each kind of flaw" {
  var book = new_book()
  book.place_all([sell(0, 100, 2), sell(1, 100, 2), sell(2, 100, 2), buy(3, 100, 1)])
  expect book.audit() succeeds
  level = try book.sells.best(edit book.pager)
  placed = try book.index.get(edit book.pager, 1)
  made = book.matches()[0]

  flaw = each(Flaw.all)
  match flaw {
    :leaked_page => _ = book.pager.allocate(:free(none))
    :page_in_two_uses => book.buys.levels.put(edit book.pager, -100, Level { ..level, first: 1 })
    :broken_back_link => if edit book.pager.change(level.last) is :queue(queue) {
      queue.previous = none
    }
    :wrong_last_page =>
      book.sells.levels.put(edit book.pager, 100, Level { ..level, last: level.first })
    :empty_page => if edit book.pager.change(level.last) is :queue(queue) { queue.lots.clear() }
    :misranked_level => {
      book.sells.levels.remove(edit book.pager, 100)
      book.sells.levels.put(edit book.pager, 99, level)
    }
    :unindexed_match => book.index.remove(edit book.pager, 3)
    :wrong_level_total =>
      book.sells.levels.put(edit book.pager, 100, Level { ..level, quantity: 6 })
    :stale_index => book.index.put(edit book.pager, 1, Placed { ..placed, page: level.last })
    :wrong_lot_owner => if edit book.pager.change(level.last) is :queue(queue) {
      queue.lots[0].owner = 7
    }
    :repeated_match => book.record(made)
    :skipped_match => book.history.put(edit book.pager, 3, made)
    :misplaced_key => if edit book.pager.change(book.index.root) is :branch(branch) {
      _ = branch.put(9, branch.remove_at(1))
    }
    :crossed_prices => {
      page = book.buys.join(edit book.pager, 100, Lot { id: 4, quantity: 1 })
      book.index.put(edit book.pager, 4, Placed { side: :buy, price: 100, quantity: 1, page })
    }
  }

  problem = {
    _ = book.audit()
    ""
  } catch Damaged(damage) {
    damage.problem
  }

  expect problem.contains(flaw.problem)
}

type ListFlaw = missing | finished | unknown | another_owners | nobodys

test "the audit finds each kind of flaw in an owner's waiting offers" {
  var book = new_book()
  book.place_all([sell(0, 100, 1, 7), sell(1, 100, 2, 7), sell(2, 100, 2), buy(3, 100, 2, 8)])
  expect book.audit() succeeds
  lists = book.owners()
  match each(ListFlaw.all) {
    :missing => lists.remove_waiting(edit book.pager, 7, 1)
    :finished => lists.add_waiting(edit book.pager, 7, 0)
    :unknown => lists.add_waiting(edit book.pager, 7, 9)
    :another_owners => {
      lists.remove_waiting(edit book.pager, 7, 1)
      lists.add_waiting(edit book.pager, 8, 1)
    }
    :nobodys => lists.add_waiting(edit book.pager, 0, 2)
  }

  expect book.audit() fails Damaged {
    problem: "an owner's waiting offers don't agree with the queues",
  }
}

test "a withdrawal fails rather than cancel an offer that's listed under the wrong owner" {
  var book = new_book()
  book.place_all([sell(0, 100, 1, each(none, some(8)))])
  book.owners().add_waiting(edit book.pager, 7, 0)
  expect book.withdraw(7) fails Damaged { .. }
}

type TradeFlaw = missing | no_match | nobodys | wrong_terms | with_oneself

test "the audit finds each kind of flaw in an owner's trades" {
  var book = new_book()
  book.place_all([sell(0, 100, 1, 7), sell(1, 100, 1), buy(2, 100, 2, 8)])
  expect book.audit() succeeds
  lists = book.owners()
  (_, trade) = book.trades(7, 0)[0]
  match each(TradeFlaw.all) {
    :missing => lists.trades.remove(edit book.pager, OwnerKey { owner: each(7, 8), number: 1 })
    :no_match => lists.add_trade(edit book.pager, 7, 3, trade)
    :nobodys => lists.add_trade(edit book.pager, 0, 2, Trade { ..trade, offer: 1 })
    :wrong_terms => {
      wrong = each(
        Trade { ..trade, side: :buy },
        Trade { ..trade, offer: 1 },
        Trade { ..trade, price: 99 },
        Trade { ..trade, quantity: 2 },
        Trade { ..trade, other: none },
      )

      lists.add_trade(edit book.pager, 7, 1, wrong)
    }
    :with_oneself => {
      placed = try book.index.get(edit book.pager, 0)
      book.index.put(edit book.pager, 0, Placed { ..placed, owner: 8 })
      expect book.audit() fails Damaged { problem: "match 1 has one owner on both sides" }
      return
    }
  }

  expect book.audit() fails Damaged { problem: "an owner's trades don't agree with the matches" }
}
