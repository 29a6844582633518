// What a caller can ask of a book.
import ./book { Change }
import ./offers { Amount, Offer, OfferId, Owner, Price, Quantity, Side }

pub type Request = change(Change) | query(Query)

// A request that leaves the book as it is.
pub type Query =
  | show(OfferId)
  | waiting(Owner)
  | trades(Owner, after: Amount)
  | levels
  | matches(after: Int)
  | check

// What's wrong with a line of input.
pub table BadLine  | message: Str {
  unknown_request  | "expected buy, sell, reprice, cancel, withdraw, show, waiting, trades, levels, matches or check, and its operands"
  bad_id           | "an id is a whole number from 0 to 9223372036854775807"
  bad_price        | "a price is a whole number from 0 to 9223372036854775807"
  bad_quantity     | "a quantity is a whole number from 1 to 9223372036854775807"
  bad_owner        | "an owner is a whole number from 0 to 9223372036854775807"
  bad_match_number | "a match's number is a whole number from 0 to 9223372036854775807"
  unfinished       | "the input ended in the middle of it"
}

// Reads a request that's worded as on the command line.
pub fn parse(line: [u8]) -> Request {
  match line.words().list() {
    ["buy", id, price, quantity] => parse_offer(:buy, id, price, quantity, none)
    ["buy", id, price, quantity, owner] => parse_offer(:buy, id, price, quantity, owner)
    ["sell", id, price, quantity] => parse_offer(:sell, id, price, quantity, none)
    ["sell", id, price, quantity, owner] => parse_offer(:sell, id, price, quantity, owner)
    ["reprice", id, price] => :change(:reprice(parse_id(id), parse_price(price)))
    ["cancel", id] => :change(:cancel(parse_id(id)))
    ["withdraw", owner] => :change(:withdraw(parse_owner(owner)))
    ["show", id] => :query(:show(parse_id(id)))
    ["waiting", owner] => :query(:waiting(parse_owner(owner)))
    ["trades", owner] => :query(:trades(parse_owner(owner), 0))
    ["trades", owner, after] => :query(:trades(parse_owner(owner), parse_match_number(after)))
    ["levels"] => :query(:levels)
    ["matches"] => :query(:matches(0))
    ["matches", after] => :query(:matches(parse_match_number(after)))
    ["check"] => :query(:check)
    else => fail BadLine.unknown_request
  }
}

fn parse_offer(side: Side, id: [u8], price: [u8], quantity: [u8], owner: [u8]?) -> Request {
  :change(:place(Offer {
    id: parse_id(id),
    side,
    price: parse_price(price),
    quantity: parse_quantity(quantity) else fail BadLine.bad_quantity,
    owner: if owner is some(word) { parse_owner(word) } else { none },
  }))
}

fn parse_id(word: [u8]) -> OfferId { word.parse_digits(10) else fail BadLine.bad_id }
fn parse_price(word: [u8]) -> Price { word.parse_digits(10) else fail BadLine.bad_price }
fn parse_owner(word: [u8]) -> Owner { word.parse_digits(10) else fail BadLine.bad_owner }
fn parse_quantity(word: [u8]) -> Quantity? { Quantity.of(try word.parse_digits(10)) }

fn parse_match_number(word: [u8]) -> Amount {
  word.parse_digits(10) else fail BadLine.bad_match_number
}
