fn lots(pairs: [(OfferId, Quantity)]) -> List<Lot> {
  pairs.map(((id, quantity)) => Lot { id, quantity })
}

test "the earliest offers give first, and a remainder stays at the front" {
  var queue = Queue { lots: lots([(7, 2), (3, 5), (9, 1)]) }
  expect queue.fill(4, none) == lots([(7, 2), (3, 2)])
  expect queue.lots == lots([(3, 3), (9, 1)])
  expect queue.fill(3, none) == lots([(3, 3)])
  expect queue.fill(100, none) == lots([(9, 1)])
  expect queue.lots.is_empty()
}

test "a taker stops at a lot of their own, and takes nothing from behind it" {
  theirs = Lot { id: 1, quantity: 2, owner: 8 }
  rest = [Lot { id: 2, quantity: 5, owner: 0 }, Lot { id: 3, quantity: 1 }].list()
  var queue = Queue { lots: [theirs].list() + rest }
  expect queue.fill(each(2, 3, 7, 100), 0) == [theirs]
  expect queue.fill(100, 0).is_empty() and queue.lots == rest
  expect queue.fill(100, none) == rest
}

test "taking an offer out leaves the others in order" {
  var queue = Queue { lots: lots([(7, 2), (3, 5), (9, 1), (4, 4)]) }
  expect queue.take_out(3) == 5
  expect queue.take_out(3) is none
  expect queue.lots == lots([(7, 2), (9, 1), (4, 4)])
}
