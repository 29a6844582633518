// A B+ tree in pages, from keys to rows.
//
// Each key of a branch is no more than any key below its child, and above every key below the
// children before it. The root never moves, and only the root may be empty. A page is freed when
// its last entry goes, and pages aren't merged before that.
import ./block { Damaged }
import ./node { Node }
import ./page { Capacities, Page, Row, TreeKey }
import ./pager { Pager, wrong_kind }
import ./queue { PageNumber }

pub data Tree<V: Row + Copy + Owned> { root: PageNumber, capacities: Capacities }

// The page that a split added, and the lowest key that belongs in it.
type Split<K> { key: K, page: PageNumber }

// The root of a tree that has no rows.
pub fn empty_root<V: Row>() -> Page { V.page_of(Node<V.Key, V>()) }

pub fn Tree.get(self, edit pager: Pager, key: V.Key) -> V? {
  @read_leaf(edit pager, key, leaf => leaf.values[try leaf.position_of(key)])
}

// The row with the lowest key.
pub fn Tree.first(self, edit pager: Pager) -> V? {
  @read_leaf(edit pager, V.Key.lowest, leaf => try leaf.values.first())
}

pub fn Tree.last_key(self, edit pager: Pager) -> V.Key? {
  @read_leaf(edit pager, V.Key.highest, leaf => try leaf.keys.last())
}

// Visits the rows whose keys are from `low` to `high`, in order.
pub fn Tree.each_between<V, E>(
  self,
  edit pager: Pager,
  low: V.Key,
  high: V.Key,
  visit: fn(V.Key, V) fails E,
) {
  var pages: List<PageNumber> = [@root]
  while pages.pop() is some(number) {
    pager.read(number, page => {
      if V.Key.branch_in(page) is some(branch) {
        for at in reverse child_at(branch, low)..=child_at(branch, high) {
          pages.push(branch.values[at])
        }

        return
      }

      leaf = V.leaf_in(page) else fail wrong_kind(number)
      first = leaf.keys.partition_point(key => key < low)
      for at in first..leaf.count_up_to(high) { visit(leaf.keys[at], leaf.values[at]) }
    })
  }
}

pub fn Tree.each<V, E>(self, edit pager: Pager, visit: fn(V.Key, V) fails E) {
  @each_between(edit pager, V.Key.lowest, V.Key.highest, visit)
}

// Adds a row, or replaces the one with this key.
pub fn Tree.put(self, edit pager: Pager, key: V.Key, row: V) {
  split = @put_below(edit pager, @root, key, row, is_rightmost: true) else return

  // The root keeps its page, so its lower half moves to a new one.
  var root = Node<V.Key, PageNumber>()
  _ = root.put(V.Key.lowest, pager.allocate(pager.read(@root, page => copy page)))
  _ = root.put(split.key, split.page)
  edit page = pager.change(@root)
  page = V.Key.page_of(root)
}

pub fn Tree.remove(self, edit pager: Pager, key: V.Key) {
  _ = @remove_below(edit pager, @root, key)
  while pager.read(@root, page => only_child<V.Key>(page)) is some(child) {
    new_root = pager.free(child)
    edit page = pager.change(@root)
    page = new_root
  }
}

// Visits every page, and fails if one is empty or has a key that a search wouldn't find there.
pub fn Tree.verify<V, E>(self, edit pager: Pager, visit: fn(PageNumber) fails E) {
  var pages: List<(PageNumber, V.Key, V.Key?)> = [(@root, V.Key.lowest, none)]
  while pages.pop() is some((number, low, end)) {
    visit(number)
    is_in_order = pager.read(number, page => {
      branch = V.Key.branch_in(page) else {
        leaf = V.leaf_in(page) else fail wrong_kind(number)
        return (number == @root and leaf.keys.is_empty()) or has_keys_between(leaf, low, end)
      }

      for at, child in branch.values {
        pages.push((child, branch.keys[at], branch.keys.get(at + 1) else end))
      }

      has_keys_between(branch, low, end)
    })

    if not is_in_order {
      fail Damaged { problem: "page {number} is out of order in its tree" }
    }
  }
}

// The keys have to be at least `low`, and below `end` if there is one.
fn has_keys_between<K: TreeKey, T>(node: Node<K, T>, low: K, end: K?) -> Bool {
  not node.keys.is_empty()
    and node.keys.all(key => low <= key and if end is some(limit) { key < limit } else { true })
}

fn Tree.read_leaf<V, R: Owned>(
  self,
  edit pager: Pager,
  key: V.Key,
  look: fn(Node<V.Key, V>) -> R?,
) -> R? {
  var number = @root
  while route(edit pager, number, key) is some(step) { number = step.child }
  pager.read(number, page => look(V.leaf_in(page) else fail wrong_kind(number)))
}

fn Tree.change_leaf<V, R: Owned>(
  self,
  edit pager: Pager,
  number: PageNumber,
  change: fn(edit Node<V.Key, V>) -> R,
) -> R {
  edit page = pager.change(number)
  V.edit_leaf(edit page, change) else fail wrong_kind(number)
}

fn Tree.change_branch<V, R: Owned>(
  self,
  edit pager: Pager,
  number: PageNumber,
  change: fn(edit Node<V.Key, PageNumber>) -> R,
) -> R {
  edit page = pager.change(number)
  V.Key.edit_branch(edit page, change) else fail wrong_kind(number)
}

fn Tree.put_below(
  self,
  edit pager: Pager,
  number: PageNumber,
  key: V.Key,
  row: V,
  is_rightmost: Bool,
) -> Split<V.Key>? {
  step = route(edit pager, number, key) else {
    upper = try @change_leaf(edit pager, number, (edit leaf) => {
      put_and_split(edit leaf, key, row, is_rightmost, node => V.fits(node, @capacities))
    })

    return Split { key: upper.keys[0], page: pager.allocate(V.page_of(upper)) }
  }

  if key < step.key {
    // The key is below all of this branch's, so the first child's range has to widen.
    @change_branch(edit pager, number, (edit branch) => {
      branch.remove_at(0)
      _ = branch.put(key, step.child)
    })
  }

  split = try @put_below(edit pager, step.child, key, row, is_rightmost and step.is_last)
  upper = try @change_branch(edit pager, number, (edit branch) => {
    put_and_split(edit branch, split.key, split.page, is_rightmost, node => {
      node.keys.size <= V.Key.branch_capacity(@capacities)
    })
  })

  Split { key: upper.keys[0], page: pager.allocate(V.Key.page_of(upper)) }
}

// Returns the node's upper part, if the new entry took it over its capacity.
fn put_and_split<K: TreeKey, T>(
  edit node: Node<K, T>,
  key: K,
  take value: T,
  is_rightmost: Bool,
  fits: fn(Node<K, T>) -> Bool,
) -> Node<K, T>? {
  at = node.put(key, value)
  if fits(node) { return none }

  // Rising keys, such as the numbers of matches, never come back to fill a half-empty page.
  is_appending = is_rightmost and at == node.keys.size - 1
  node.split_off(if is_appending { at } else { node.keys.size / 2 })
}

// Returns whether the page was left empty.
fn Tree.remove_below(self, edit pager: Pager, number: PageNumber, key: V.Key) -> Bool {
  step = route(edit pager, number, key)
    else return @change_leaf(edit pager, number, (edit leaf) => {
      if leaf.position_of(key) is some(at) { leaf.remove_at(at) }
      leaf.keys.is_empty()
    })

  if not @remove_below(edit pager, step.child, key) { return false }
  pager.free(step.child)
  @change_branch(edit pager, number, (edit branch) => {
    branch.remove_at(step.at)
    branch.keys.is_empty()
  })
}

// The entry of a branch that a search follows.
type Route<K> { at: Size, key: K, child: PageNumber, is_last: Bool }

// Returns none if the page isn't a branch.
fn route<K: TreeKey>(edit pager: Pager, number: PageNumber, key: K) -> Route<K>? {
  pager.read(number, page => {
    branch = K.branch_in(page) else return none
    at = child_at(branch, key)
    Route {
      at,
      key: branch.keys[at],
      child: branch.values[at],
      is_last: at == branch.keys.size - 1,
    }
  })
}

// A key that's below all of a branch's belongs to its first child.
fn child_at<K: TreeKey>(branch: Node<K, PageNumber>, key: K) -> Size {
  max(branch.count_up_to(key), 1) - 1
}

fn only_child<K: TreeKey>(page: Page) -> PageNumber? {
  if K.branch_in(page) is some(branch) and branch.values.size == 1 {
    branch.values[0]
  } else {
    none
  }
}
