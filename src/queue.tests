fn lots(pairs: [(OfferId, Quantity)]) -> List<Lot> {
  pairs.map(((id, quantity)) => Lot { id, quantity })
}

test "the earliest offers give first, and a remainder stays at the front" {
  var queue = Queue { lots: lots([(7, 2), (3, 5), (9, 1)]) }
  expect queue.fill(4) == lots([(7, 2), (3, 2)])
  expect queue.lots == lots([(3, 3), (9, 1)])
  expect queue.fill(3) == lots([(3, 3)])
  expect queue.fill(100) == lots([(9, 1)])
  expect queue.lots.is_empty()
}

test "a withdrawal leaves the others in order" {
  var queue = Queue { lots: lots([(7, 2), (3, 5), (9, 1), (4, 4)]) }
  expect queue.withdraw(3) == 5
  expect queue.withdraw(3) is none
  expect queue.lots == lots([(7, 2), (9, 1), (4, 4)])
}
