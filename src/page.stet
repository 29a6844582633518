// What a page can hold.
import bytes { Bytes }
import ./node { Node }
import ./offers { Amount, Match, Owner, Price, Quantity, Side }
import ./queue { Lot, PageNumber, Queue }

pub type Page =
  | header(Header)
  | branch(Node<PageNumber>)
  | levels(Node<Level>)
  | index(Node<Placed>)
  | matches(Node<Match>)
  | queue(Queue)
  | free(next: PageNumber?)

pub Page is Bytes { is_saved = true }

// `generation` counts the checkpoints.
pub data Header { generation: Int, page_count: PageNumber, first_free: PageNumber? }

pub const header_page: PageNumber = 0

// A price at which offers wait, their total quantity, and the two ends of their queue.
pub data Level { price: Price, quantity: i128, first: PageNumber, last: PageNumber }

// The index's record of an offer. `page` is the queue page that it joined, if it had to wait.
//
// A match doesn't update this record, so `page` may since have been freed or reused. Ids are never
// reused, so the offer is waiting exactly if that page is still a queue that has its id.
pub data Placed {
  side: Side,
  price: Price,
  quantity: Quantity,
  canceled: Amount = 0,
  page: PageNumber?,
  owner: Owner? = none,
}

// How many entries a page may have. The defaults fit in a block even if every number is as large
// as it can be. Tests pass less, to get deep trees and long queues from a few offers.
//
// Owners take room, so a page that names any has the lower, `owned_` capacity.
pub data Capacities {
  branch: Capacity = 320,
  leaf: Capacity = 84,
  queue: Capacity = 220,
  owned_leaf: Capacity = 70,
  owned_queue: Capacity = 148,
}

pub type Capacity = Int where it >= 2

pub fn Capacities.has_room(self, queue: Queue, lot: Lot) -> Bool {
  queue.lots.size < @queue
    and (queue.lots.size < @owned_queue or (lot.owner is none and not queue.has_owners()))
}

// A kind of value that a tree's leaves can hold. `leaf_in` and `edit_leaf` return none for a page
// of another kind.
pub trait Row {
  fits(leaf: Node<Self>, capacities: Capacities) -> Bool
  page_of(take leaf: Node<Self>) -> Page
  leaf_in(page: Page) -> read Node<Self>?
  edit_leaf<R: Owned>(edit page: Page, change: fn(edit Node<Self>) -> R) -> R?
}

pub Level is Row {
  fn fits(leaf: Node<Level>, capacities: Capacities) -> Bool { leaf.keys.size <= capacities.leaf }

  fn page_of(take leaf: Node<Level>) -> Page { :levels(leaf) }

  fn leaf_in(page: Page) -> read Node<Level>? {
    if page is :levels(leaf) { leaf } else { none }
  }

  fn edit_leaf<R: Owned>(edit page: Page, change: fn(edit Node<Level>) -> R) -> R? {
    if edit page is :levels(leaf) { some(change(edit leaf)) } else { none }
  }
}

pub Placed is Row {
  fn fits(leaf: Node<Placed>, capacities: Capacities) -> Bool {
    leaf.keys.size <= capacities.leaf
      and (leaf.keys.size <= capacities.owned_leaf or leaf.values.all(row => row.owner is none))
  }

  fn page_of(take leaf: Node<Placed>) -> Page { :index(leaf) }

  fn leaf_in(page: Page) -> read Node<Placed>? {
    if page is :index(leaf) { leaf } else { none }
  }

  fn edit_leaf<R: Owned>(edit page: Page, change: fn(edit Node<Placed>) -> R) -> R? {
    if edit page is :index(leaf) { some(change(edit leaf)) } else { none }
  }
}

pub Match is Row {
  fn fits(leaf: Node<Match>, capacities: Capacities) -> Bool { leaf.keys.size <= capacities.leaf }

  fn page_of(take leaf: Node<Match>) -> Page { :matches(leaf) }

  fn leaf_in(page: Page) -> read Node<Match>? {
    if page is :matches(leaf) { leaf } else { none }
  }

  fn edit_leaf<R: Owned>(edit page: Page, change: fn(edit Node<Match>) -> R) -> R? {
    if edit page is :matches(leaf) { some(change(edit leaf)) } else { none }
  }
}
