// A B+ tree in pages, from Ints to rows.
//
// Each key of a branch is no more than any key below its child, and above every key below the
// children before it. The root never moves, and only the root may be empty. A page is freed when
// its last entry goes, and pages aren't merged before that.
import io
import ./block { Damaged }
import ./node { Node }
import ./page { Capacities, Page, Row }
import ./pager { Pager, wrong_kind }
import ./queue { PageNumber }

pub data Tree<V: Row + Copy + Owned> { root: PageNumber, capacities: Capacities }

// The page that a split added, and the lowest key that belongs in it.
type Split { key: Int, page: PageNumber }

// The root of a tree that has no rows.
pub fn empty_root<V: Row>() -> Page { V.page_of(Node<V>()) }

pub fn Tree.get(self, edit pager: Pager, key: Int) -> V? {
  @read_leaf(edit pager, key, leaf => leaf.values[try leaf.position_of(key)])
}

// The row with the lowest key.
pub fn Tree.first(self, edit pager: Pager) -> V? {
  @read_leaf(edit pager, Int.min_value(), leaf => try leaf.values.first())
}

pub fn Tree.last_key(self, edit pager: Pager) -> Int? {
  @read_leaf(edit pager, Int.max_value(), leaf => try leaf.keys.last())
}

// Visits the rows whose keys are from `low` to `high`, in order.
pub fn Tree.each_between<V, E>(
  self,
  edit pager: Pager,
  low: Int,
  high: Int,
  visit: fn(Int, V) fails E,
) {
  var pages: List<PageNumber> = [@root]
  while pages.pop() is some(number) {
    pager.read(number, page => {
      if page is :branch(branch) {
        for at in reverse child_at(branch, low)..=child_at(branch, high) {
          pages.push(branch.values[at])
        }

        return
      }

      leaf = V.leaf_in(page) else fail wrong_kind(number)
      first = leaf.keys.partition_point(key => key < low)
      for at in first..leaf.count_up_to(high) { visit(leaf.keys[at], leaf.values[at]) }
    })
  }
}

pub fn Tree.each<V, E>(self, edit pager: Pager, visit: fn(Int, V) fails E) {
  @each_between(edit pager, Int.min_value(), Int.max_value(), visit)
}

// Adds a row, or replaces the one with this key.
pub fn Tree.put(self, edit pager: Pager, key: Int, row: V) {
  split = @put_below(edit pager, @root, key, row, is_rightmost: true) else return

  // The root keeps its page, so its lower half moves to a new one.
  var root = Node<PageNumber>()
  _ = root.put(Int.min_value(), pager.allocate(pager.read(@root, page => copy page)))
  _ = root.put(split.key, split.page)
  edit page = pager.change(@root)
  page = :branch(root)
}

pub fn Tree.remove(self, edit pager: Pager, key: Int) {
  _ = @remove_below(edit pager, @root, key)
  while pager.read(@root, page => only_child(page)) is some(child) {
    new_root = pager.free(child)
    edit page = pager.change(@root)
    page = new_root
  }
}

// Visits every page, and fails if one is empty or has a key that a search wouldn't find there.
pub fn Tree.verify<V, E>(self, edit pager: Pager, visit: fn(PageNumber) fails E) {
  var pages: List<(PageNumber, Int, Int)> = [(@root, Int.min_value(), Int.max_value())]
  while pages.pop() is some((number, low, high)) {
    visit(number)
    is_in_order = pager.read(number, page => {
      :branch(branch) = page else {
        leaf = V.leaf_in(page) else fail wrong_kind(number)
        return (number == @root and leaf.keys.is_empty()) or has_keys_between(leaf, low, high)
      }

      for at, child in branch.values {
        pages.push(
          (
            child,
            branch.keys[at],
            if branch.keys.get(at + 1) is some(next) { next - 1 } else { high },
          )
        )
      }

      has_keys_between(branch, low, high)
    })

    if not is_in_order {
      fail Damaged { problem: "page {number} is out of order in its tree" }
    }
  }
}

fn has_keys_between<T>(node: Node<T>, low: Int, high: Int) -> Bool {
  not node.keys.is_empty() and node.keys.all(key => low <= key <= high)
}

fn Tree.read_leaf<V, R: Owned>(self, edit pager: Pager, key: Int, look: fn(Node<V>) -> R?) -> R? {
  var number = @root
  while route(edit pager, number, key) is some(step) { number = step.child }
  pager.read(number, page => look(V.leaf_in(page) else fail wrong_kind(number)))
}

fn Tree.change_leaf<V, R: Owned>(
  self,
  edit pager: Pager,
  number: PageNumber,
  change: fn(edit Node<V>) -> R,
) -> R {
  edit page = pager.change(number)
  V.edit_leaf(edit page, change) else fail wrong_kind(number)
}

fn Tree.put_below(
  self,
  edit pager: Pager,
  number: PageNumber,
  key: Int,
  row: V,
  is_rightmost: Bool,
) -> Split? {
  step = route(edit pager, number, key) else {
    upper = try @change_leaf(edit pager, number, (edit leaf) => {
      put_and_split(edit leaf, key, row, is_rightmost, node => V.fits(node, @capacities))
    })

    return Split { key: upper.keys[0], page: pager.allocate(V.page_of(upper)) }
  }

  if key < step.key {
    // The key is below all of this branch's, so the first child's range has to widen.
    edit branch = change_branch(edit pager, number)
    branch.remove_at(0)
    _ = branch.put(key, step.child)
  }

  split = try @put_below(edit pager, step.child, key, row, is_rightmost and step.is_last)
  edit branch = change_branch(edit pager, number)
  upper = try put_and_split(edit branch, split.key, split.page, is_rightmost, node => {
    node.keys.size <= @capacities.branch
  })

  Split { key: upper.keys[0], page: pager.allocate(:branch(upper)) }
}

// Returns the node's upper part, if the new entry took it over its capacity.
fn put_and_split<T>(
  edit node: Node<T>,
  key: Int,
  take value: T,
  is_rightmost: Bool,
  fits: fn(Node<T>) -> Bool,
) -> Node<T>? {
  at = node.put(key, value)
  if fits(node) { return none }

  // Rising keys, such as the numbers of matches, never come back to fill a half-empty page.
  is_appending = is_rightmost and at == node.keys.size - 1
  node.split_off(if is_appending { at } else { node.keys.size / 2 })
}

// Returns whether the page was left empty.
fn Tree.remove_below(self, edit pager: Pager, number: PageNumber, key: Int) -> Bool {
  step = route(edit pager, number, key)
    else return @change_leaf(edit pager, number, (edit leaf) => {
      if leaf.position_of(key) is some(at) { leaf.remove_at(at) }
      leaf.keys.is_empty()
    })

  if not @remove_below(edit pager, step.child, key) { return false }
  pager.free(step.child)
  edit branch = change_branch(edit pager, number)
  branch.remove_at(step.at)
  branch.keys.is_empty()
}

// The entry of a branch that a search follows.
type Route { at: Size, key: Int, child: PageNumber, is_last: Bool }

// Returns none if the page isn't a branch.
fn route(edit pager: Pager, number: PageNumber, key: Int) -> Route? {
  pager.read(number, page => {
    :branch(branch) = page else return none
    at = child_at(branch, key)
    Route {
      at,
      key: branch.keys[at],
      child: branch.values[at],
      is_last: at == branch.keys.size - 1,
    }
  })
}

// A key that's below all of a branch's belongs to its first child.
fn child_at(branch: Node<PageNumber>, key: Int) -> Size { max(branch.count_up_to(key), 1) - 1 }

fn only_child(page: Page) -> PageNumber? {
  if page is :branch(branch) and branch.values.size == 1 { branch.values[0] } else { none }
}

fn change_branch(edit pager: Pager, number: PageNumber) -> edit Node<PageNumber>
    fails Damaged | io.Error {
  if edit pager.change(number) is :branch(branch) { branch } else { fail wrong_kind(number) }
}
