import ./block
import ./queue { Lot }

const largest = Int.max_value()
const last_page = u32.max_value()

fn full_node<V: Copy + Owned>(size: Capacity, value: V) -> Node<Int, V> {
  var node = Node<Int, V>()
  for i in 0..size { _ = node.put(largest - i, value) }
  node
}

fn full_owner_node<V: Copy + Owned>(size: Capacity, value: V) -> Node<OwnerKey, V> {
  var node = Node<OwnerKey, V>()
  for i in 0..size {
    _ = node.put(OwnerKey { owner: largest, number: largest - i }, value)
  }

  node
}

test "a full page of the largest numbers fits in a block" {
  capacities = Capacities {}
  level = Level { price: largest, quantity: i128.max_value(), first: last_page, last: last_page }
  placed = Placed {
    side: :sell,
    price: largest,
    quantity: largest,
    canceled: largest,
    page: last_page,
  }

  trade = Match { buyer: largest, seller: largest, price: largest, quantity: largest }
  sale = Trade { side: :sell, offer: largest, price: largest, quantity: largest, other: largest }
  lots = List.filled(capacities.queue, Lot { id: largest, quantity: largest })
  owned_lots = List.filled(capacities.owned_queue, Lot { ..lots[0], owner: largest })
  pages: List<Page> = [
    :branch(full_node(capacities.branch, last_page)),
    :levels(full_node(capacities.leaf, level)),
    :index(full_node(capacities.leaf, placed)),
    :index(full_node(capacities.owned_leaf, Placed { ..placed, owner: largest })),
    :matches(full_node(capacities.leaf, trade)),
    :queue(Queue { lots, previous: last_page, next: last_page }),
    :queue(Queue { lots: owned_lots, previous: last_page, next: last_page }),
    :owner_branch(full_owner_node(capacities.owned_branch, last_page)),
    :waiting(full_owner_node(capacities.owned_branch, Waiting {})),
    :trades(full_owner_node(capacities.owned_leaf, sale)),
  ]

  for page in pages {
    expect block.encode(last_page, page).size == block.block_size
  }
}
