test "an offer reads back from its line" (offer: Offer) {
  var line = "{offer.side.name} {offer.id} {offer.price} {offer.quantity}"
  if offer.owner is some(owner) { line.add(" {owner}") }
  expect parse(line) == :change(:place(offer))
}

test "the other requests, with any spacing" {
  expect parse(" cancel \t 7\r") == :change(:cancel(7))
  expect parse("reprice 7 0") == :change(:reprice(7, 0))
  expect parse("withdraw 7") == :change(:withdraw(7))
  expect parse("show 0") == :query(:show(0))
  expect parse("waiting 0") == :query(:waiting(0))
  expect parse("trades 7") == :query(:trades(7, 0))
  expect parse("trades 7 12") == :query(:trades(7, 12))
  expect parse("levels") == :query(:levels)
  expect parse("matches") == :query(:matches(0))
  expect parse("matches 12") == :query(:matches(12))
  expect parse("check") == :query(:check)
}

test "each kind of bad line" {
  expect parse(each("bid 1 2 3", "buy 1 2", "buy 1 2 3 4 5", "levels 1")) fails :unknown_request
  expect parse(each("buy -1 2 3", "cancel x", "show 9223372036854775808")) fails :bad_id
  expect parse("sell 1 2.50 3") fails :bad_price
  expect parse("sell 1 2 0") fails :bad_quantity
  expect parse(each("matches -1", "trades 7 x")) fails :bad_match_number
}

test "a bad owner, in each request that takes one" {
  request = each("buy 1 2 3", "sell 1 2 3", "waiting", "trades", "withdraw")
  expect parse("{request} {each("ann", "-1", "9223372036854775808")}") fails :bad_owner
}

test "a bad reprice" {
  expect parse(each("reprice", "reprice 1", "reprice 1 2 3")) fails :unknown_request
  expect parse(each("reprice x 5", "reprice -1 x")) fails :bad_id
  expect parse("reprice 1 {each("-1", "2.50", "9223372036854775808")}") fails :bad_price
}
