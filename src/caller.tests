// README.md's steps for a caller, for tests to follow.
import ./book { Change }
import ./offers { OfferId, Price }

// Returns how many of `sent` are done and mustn't be sent again, when their answers were lost
// unread. `show` gives an offer's price, if the book has it.
pub fn count_done(sent: [Change], _earlier: [Change], show: fn(OfferId) -> Price?) -> Size {
  var done: Size = 0
  for at, change in sent {
    is_done = match change {
      :withdraw(owner) => sent[at..].first_where(later => {
        later is :place(offer) and offer.owner == owner
      }) is some(:place(next)) and show(next.id) is not none
      :reprice(id, price) => show(id) == price
      :place(_) | :cancel(_) => false
    }

    if is_done { done = at + 1 }
  }

  done
}
