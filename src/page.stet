// What a page can hold.
import bytes { Bytes }
import ./node { Node }
import ./offers { Amount, Match, Owner, Price, Quantity, Side, Trade }
import ./queue { Lot, PageNumber, Queue }

pub type Page =
  | header(Header)
  | branch(Node<Int, PageNumber>)
  | levels(Node<Int, Level>)
  | index(Node<Int, Placed>)
  | matches(Node<Int, Match>)
  | queue(Queue)
  | free(next: PageNumber?)
  | owner_branch(Node<OwnerKey, PageNumber>)
  | waiting(Node<OwnerKey, Waiting>)
  | trades(Node<OwnerKey, Trade>)

pub Page is Bytes { is_saved = true }

// `generation` counts the checkpoints. A book gets its `owner_roots` with its first owned offer.
// One from before seals gets its `seal` with its next checkpoint.
pub data Header {
  generation: Int,
  page_count: PageNumber,
  first_free: PageNumber?,
  owner_roots: OwnerRoots? = none,
  seal: Seal? = none,
}

// Tells one checkpoint from any other, of any book or history. `digest` covers every page but the
// header, and `log_id` names the log that the checkpoint took in, if that had a name.
pub data Seal { digest: u64, log_id: LogId? }

// It's drawn at random.
pub type LogId = Int where it >= 0

pub fn new_log_id() -> LogId { Random.below(Int.max_value()) }

pub data OwnerRoots { waiting: PageNumber, trades: PageNumber }

pub const header_page: PageNumber = 0

// A price at which offers wait, their total quantity, and the two ends of their queue.
pub data Level { price: Price, quantity: i128, first: PageNumber, last: PageNumber }

// The index's record of an offer. `page` is the queue page that it last joined, if it had to wait.
//
// A match doesn't update this record, so `page` may since have been freed or reused. Ids are never
// reused, so the offer is waiting exactly if that page is still a queue that has its id.
pub data Placed {
  side: Side,
  price: Price,
  quantity: Quantity,
  canceled: Amount = 0,
  page: PageNumber?,
  owner: Owner? = none,
}

// Sorts by owner, and then by an offer's id or a match's number.
pub data OwnerKey { owner: Owner, number: Amount }

OwnerKey is Ordered

// Says that the offer in its key has something waiting.
pub data Waiting {}

// How many entries a page may have. The defaults fit in a block even if every number is as large
// as it can be. Tests pass less, to get deep trees and long queues from a few offers.
//
// Owners take room, so a page that names any has the lower, `owned_` capacity.
pub data Capacities {
  branch: Capacity = 320,
  leaf: Capacity = 84,
  queue: Capacity = 220,
  owned_branch: Capacity = 180,
  owned_leaf: Capacity = 70,
  owned_queue: Capacity = 148,
}

pub type Capacity = Int where it >= 2

spec fn Capacities.allow(self, lots: [Lot]) -> Bool {
  lots.size <= @queue and (lots.size <= @owned_queue or lots.all(lot => lot.owner is none))
}

pub fn Capacities.has_room(self, queue: Queue, lot: Lot) -> Bool {
  claim if @allow(queue.lots) { result == @allow(queue.lots + [lot]) }

  size = queue.lots.size
  if size >= @queue { return false }
  if size < @owned_queue { return true }

  // A page that has grown past `owned_queue` has no owners, so it isn't searched again.
  lot.owner is none and (size > @owned_queue or not queue.has_owners())
}

// A kind of key that a tree can be sorted by. `branch_in` and `edit_branch` return none for a page
// of another kind.
pub trait TreeKey: Ordered + Plain {
  const lowest: Self
  const highest: Self
  branch_capacity(capacities: Capacities) -> Capacity
  page_of(take branch: Node<Self, PageNumber>) -> Page
  branch_in(page: Page) -> read Node<Self, PageNumber>?
  edit_branch<R: Owned>(edit page: Page, change: fn(edit Node<Self, PageNumber>) -> R) -> R?
}

pub Int is TreeKey {
  lowest = Int.min_value()
  highest = Int.max_value()

  fn branch_capacity(capacities: Capacities) -> Capacity { capacities.branch }
  fn page_of(take branch: Node<Int, PageNumber>) -> Page { :branch(branch) }

  fn branch_in(page: Page) -> read Node<Int, PageNumber>? {
    if page is :branch(branch) { branch } else { none }
  }

  fn edit_branch<R: Owned>(edit page: Page, change: fn(edit Node<Int, PageNumber>) -> R) -> R? {
    if edit page is :branch(branch) { some(change(edit branch)) } else { none }
  }
}

pub OwnerKey is TreeKey {
  lowest = OwnerKey { owner: 0, number: 0 }
  highest = OwnerKey { owner: Int.max_value(), number: Int.max_value() }

  fn branch_capacity(capacities: Capacities) -> Capacity { capacities.owned_branch }
  fn page_of(take branch: Node<OwnerKey, PageNumber>) -> Page { :owner_branch(branch) }

  fn branch_in(page: Page) -> read Node<OwnerKey, PageNumber>? {
    if page is :owner_branch(branch) { branch } else { none }
  }

  fn edit_branch<R: Owned>(
    edit page: Page,
    change: fn(edit Node<OwnerKey, PageNumber>) -> R,
  ) -> R? {
    if edit page is :owner_branch(branch) { some(change(edit branch)) } else { none }
  }
}

// A kind of value that a tree's leaves can hold. `leaf_in` and `edit_leaf` return none for a page
// of another kind.
pub trait Row {
  type Key: TreeKey
  fits(leaf: Node<Self.Key, Self>, capacities: Capacities) -> Bool
  page_of(take leaf: Node<Self.Key, Self>) -> Page
  leaf_in(page: Page) -> read Node<Self.Key, Self>?
  edit_leaf<R: Owned>(edit page: Page, change: fn(edit Node<Self.Key, Self>) -> R) -> R?
}

pub Level is Row {
  Key = Int

  fn fits(leaf: Node<Int, Level>, capacities: Capacities) -> Bool {
    leaf.keys.size <= capacities.leaf
  }

  fn page_of(take leaf: Node<Int, Level>) -> Page { :levels(leaf) }

  fn leaf_in(page: Page) -> read Node<Int, Level>? {
    if page is :levels(leaf) { leaf } else { none }
  }

  fn edit_leaf<R: Owned>(edit page: Page, change: fn(edit Node<Int, Level>) -> R) -> R? {
    if edit page is :levels(leaf) { some(change(edit leaf)) } else { none }
  }
}

pub Placed is Row {
  Key = Int

  fn fits(leaf: Node<Int, Placed>, capacities: Capacities) -> Bool {
    leaf.keys.size <= capacities.leaf
      and (leaf.keys.size <= capacities.owned_leaf or leaf.values.all(row => row.owner is none))
  }

  fn page_of(take leaf: Node<Int, Placed>) -> Page { :index(leaf) }

  fn leaf_in(page: Page) -> read Node<Int, Placed>? {
    if page is :index(leaf) { leaf } else { none }
  }

  fn edit_leaf<R: Owned>(edit page: Page, change: fn(edit Node<Int, Placed>) -> R) -> R? {
    if edit page is :index(leaf) { some(change(edit leaf)) } else { none }
  }
}

pub Match is Row {
  Key = Int

  fn fits(leaf: Node<Int, Match>, capacities: Capacities) -> Bool {
    leaf.keys.size <= capacities.leaf
  }

  fn page_of(take leaf: Node<Int, Match>) -> Page { :matches(leaf) }

  fn leaf_in(page: Page) -> read Node<Int, Match>? {
    if page is :matches(leaf) { leaf } else { none }
  }

  fn edit_leaf<R: Owned>(edit page: Page, change: fn(edit Node<Int, Match>) -> R) -> R? {
    if edit page is :matches(leaf) { some(change(edit leaf)) } else { none }
  }
}

pub Waiting is Row {
  Key = OwnerKey

  // It has only keys, so as many fit as in a branch.
  fn fits(leaf: Node<OwnerKey, Waiting>, capacities: Capacities) -> Bool {
    leaf.keys.size <= capacities.owned_branch
  }

  fn page_of(take leaf: Node<OwnerKey, Waiting>) -> Page { :waiting(leaf) }

  fn leaf_in(page: Page) -> read Node<OwnerKey, Waiting>? {
    if page is :waiting(leaf) { leaf } else { none }
  }

  fn edit_leaf<R: Owned>(edit page: Page, change: fn(edit Node<OwnerKey, Waiting>) -> R) -> R? {
    if edit page is :waiting(leaf) { some(change(edit leaf)) } else { none }
  }
}

pub Trade is Row {
  Key = OwnerKey

  fn fits(leaf: Node<OwnerKey, Trade>, capacities: Capacities) -> Bool {
    leaf.keys.size <= capacities.owned_leaf
  }

  fn page_of(take leaf: Node<OwnerKey, Trade>) -> Page { :trades(leaf) }

  fn leaf_in(page: Page) -> read Node<OwnerKey, Trade>? {
    if page is :trades(leaf) { leaf } else { none }
  }

  fn edit_leaf<R: Owned>(edit page: Page, change: fn(edit Node<OwnerKey, Trade>) -> R) -> R? {
    if edit page is :trades(leaf) { some(change(edit leaf)) } else { none }
  }
}
