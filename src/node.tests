import bytes

data Saved is Bytes { node: Node<Int, Int> }
data Unchecked is Bytes { node: Columns }
data Columns { keys: List<Int>, values: List<Int> }

test "a node keeps the last value of each key, in the keys' order" (puts: List<(i8, Int)>) {
  var node = Node<Int, Int> {}, model = Map<Int, Int>()
  for (key, value) in puts {
    _ = node.put(key, value)
    model[key] = value
  }

  expect node.keys == model.keys().sorted()
  expect node.values == node.keys.map(key => model[key])
}

test "a split and a removal keep each value with its key" {
  var node = Node { keys: [1, 3, 5, 7], values: [10, 30, 50, 70] }
  expect node.split_off(2) == Node { keys: [5, 7], values: [50, 70] }
  expect node.remove_at(0) == 10
  expect node == Node { keys: [3], values: [30] }
}

test "a node whose keys are out of order isn't read" {
  expect is_readable([1, 2]) and not is_readable([2, 1]) and not is_readable([1, 1])
}

fn is_readable(keys: [Int]) -> Bool {
  saved = bytes.encode(Unchecked { node: Columns { keys, values: [0, 0] } })
  bytes.try_decode<Saved>(saved) is not none
}
