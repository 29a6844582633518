// README.md's steps for a caller, for tests to follow.
import ./book { Change }
import ./offers { OfferId, Price }

// Returns how many of `sent` are done and mustn't be sent again, when their answers were lost
// unread. `earlier` were answered, and `show` gives an offer's price, if the book has it.
pub fn count_done(sent: [Change], earlier: [Change], show: fn(OfferId) -> Price?) -> Size {
  for at, change in reverse sent {
    before = earlier + sent[..at]
    took_effect = match change {
      :place(offer) => prices_given(offer.id, before).is_empty() and show(offer.id) is not none
      :reprice(id, price) => not prices_given(id, before).has(price) and show(id) == price
      :cancel(_) | :withdraw(_) => false
    }

    if took_effect { return at + 1 }
  }

  0
}

// The price that an offer was placed at, and those that it has been moved to since.
fn prices_given(id: OfferId, changes: [Change]) -> List<Price> {
  var prices = List<Price>()
  for change in changes {
    match change {
      :place(offer) if offer.id == id and prices.is_empty() => prices.push(offer.price)
      :reprice(moved, price) if moved == id and not prices.is_empty() => prices.push(price)
      else => {}
    }
  }

  prices
}
