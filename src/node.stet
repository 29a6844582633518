// One page of a B+ tree: keys in rising order, each with a value.
import bytes { Bytes }

pub type Node<K: Ordered + Plain, V> {
  pub readonly keys: List<K> = [],
  pub readonly values: List<V> = [],
}
  claim @keys.size == @values.size
  claim every i in 1..@keys.size { @keys[i - 1] < @keys[i] }

pub Node<K: Bytes<For>, V: Bytes<For>> is Bytes

pub fn Node.new<K: Ordered + Plain, V>() -> Node<K, V> { Node {} }

// The number of keys that are at most `key`.
pub fn Node.count_up_to(self, key: K) -> Size {
  claim result <= @keys.size
  claim every i in 0..@keys.size { (i < result) == (@keys[i] <= key) }

  @keys.partition_point(each => each <= key)
}

pub fn Node.position_of(self, key: K) -> Size? {
  claim (result is none) == (not @keys.has(key))
  claim if result is some(at) { at < @keys.size and @keys[at] == key }

  count = @count_up_to(key)
  if count > 0 and @keys[count - 1] == key { count - 1 } else { none }
}

// Sets a key's value, and returns its position.
pub fn Node.put(edit self, key: K, take value: V) -> Size {
  claim result < @keys.size and @keys[result] == key
  claim @keys.size == old @keys.size + if (old @keys).has(key) { 0 } else { 1 }

  // Every other key stays, with its value.
  spec rest = if (old @keys).has(key) { result + 1 } else { result }
  claim @keys == (old @keys)[..result] + [key] + (old @keys)[rest..]
  claim identical(@values[..], (old @values)[..result] + [old value] + (old @values)[rest..])

  if @position_of(key) is some(at) {
    @values[at] = value
    return at
  }

  at = @count_up_to(key)
  @keys.insert(at, key)
  @values.insert(at, value)
  at
}

pub fn Node.remove_at(edit self, at: Size) -> ignorable V {
  require at < @keys.size
  claim @keys == (old @keys)[..at] + (old @keys)[at + 1..]
  claim identical(@values[..], (old @values).without(at))

  @keys.remove(at)
  @values.remove(at)
}

// Moves the entries from `at` on to a new node.
pub fn Node.split_off(edit self, at: Size) -> Node<K, V> {
  require at <= @keys.size
  claim @keys + result.keys == old @keys and @keys.size == at
  claim identical(@values + result.values, (old @values)[..])

  Node { keys: @keys.split_off(at), values: @values.split_off(at) }
}
