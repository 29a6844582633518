import random
import system { FakeDisk }
import ./helpers { book_folder }
import ./offers { Match }
import ./page { Capacity, Level }
import ./pager as pagers

with Fs, Disk, FileInfo, FileControl = FakeDisk.new()

type SmallCapacity = Int where 2 <= it <= 5

fn new_pager(cache_size: pagers.CacheSize) -> Pager {
  pagers.create(book_folder(), [empty_root<Match>()])
  Pager.open(book_folder(), cache_size)
}

fn tree_of(capacity: Capacity) -> Tree<Match> {
  Tree { root: 1, capacities: Capacities { branch: capacity, leaf: capacity } }
}

fn row(mark: Size) -> Match { Match { buyer: mark, seller: 0, price: 0, quantity: 1 } }

test "a tree agrees with a map as it grows and shrinks" (seed: u64, capacity: SmallCapacity) {
  var pager = new_pager(8), model = Map<Int, Match>(), rng = random.new(seed)
  tree = tree_of(capacity)
  for step in 0..240 {
    key = rng.below(40) - 20
    is_growing = step % 120 < 50
    if rng.below(10) < if is_growing { 9 } else { 1 } {
      tree.put(edit pager, key, row(step))
      model[key] = row(step)
    } else {
      tree.remove(edit pager, key)
      _ = model.swap_remove(key)
    }

    tree.verify(edit pager, _ => {})
    keys = model.keys().sorted()
    probe = rng.below(44) - 22
    expect tree.get(edit pager, probe) == model.get(probe)
    expect tree.first(edit pager) == keys.first().map(first => model[first])
    expect tree.last_key(edit pager) == keys.last()

    var seen = List<(Int, Match)>()
    high = probe + rng.below(20) - 2
    tree.each_between(edit pager, probe, high, (at, value) => seen.push((at, value)))
    expect seen == keys.filter(at => probe <= at <= high).map(at => (at, model[at]))
  }
}

test "rising keys fill their pages, and an emptied tree gives every page back" {
  var pager = new_pager(8)
  tree = tree_of(4)
  for _ in 0..2 {
    for key in 0..64 { tree.put(edit pager, key, row(key)) }
    expect pager.header.page_count == 1 + 1 + 4 + 16  // The header, and three levels.
    for key in 0..64 { tree.remove(edit pager, key) }
    expect pager.read(1, page => page == empty_root<Match>())
  }
}

test "the lowest and highest keys work like any others" {
  var pager = new_pager(8), seen = List<Int>()
  tree = tree_of(2)
  keys = [0, Int.max_value(), Int.min_value(), 1, -1, Int.min_value() + 1]
  for key in keys { tree.put(edit pager, key, row(0)) }
  tree.each(edit pager, (key, _) => seen.push(key))
  expect seen == keys.sorted()
}

test "another tree's page is reported as damage" {
  var pager = new_pager(8)
  levels = Tree<Level> { root: 1, capacities: Capacities {} }
  expect levels.first(edit pager) fails Damaged { problem: "page 1 is of the wrong kind" }
  expect levels.remove(edit pager, 0) fails Damaged { problem: "page 1 is of the wrong kind" }
}
