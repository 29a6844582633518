import random
import ./caller
import ./model { Model, model_of }
import ./offers { Offer }

// There are few ids, prices and owners, so that changes often name the same offer.
fn random_change(edit rng: random.Rng) -> Change {
  (id, price, owner) = (rng.below(5), rng.below(3), rng.below(3))
  match rng.below(10) {
    0 => :cancel(id)
    1 => :withdraw(owner)
    2..=5 => :reprice(id, price)
    else => {
      side = Side.all[rng.below(2)]
      :place(Offer { id, side, price, quantity: 1 + rng.below(3), owner })
    }
  }
}

// A crash may keep just the first few changes, and the caller may have had some of their answers.
// Sending the others again must change nothing, and find each offer on the terms that it first did.
fn expect_harmless_resend(before: Model, changes: [Change]) {
  var model = copy before, terms = List<Offer?>()
  for kept, change in changes {
    model.apply(change)
    terms.push(if change is :place(offer) { model.find(offer.id)?.offer } else { none })
    for at, resent in changes[..=kept] {
      var again = copy model
      again.apply(resent)
      expect again == model
      if resent is :place(offer) { expect model.find(offer.id)?.offer == terms[at] }
    }
  }
}

test "whatever shares a commit can be sent again" (seed: u64) {
  var rng = random.new(seed), model = Model {}, batch = Batch {}
  for _ in 0..40 {
    change = random_change(edit rng)
    if not batch.can_add(change) {
      for committed in batch.take_changes() { model.apply(committed) }
    }

    batch.add(change)
    expect_harmless_resend(model, batch.changes)
  }
}

test "requests for different offers share a commit" {
  var batch = Batch {}
  offer = Offer { id: 1, side: :sell, price: 100, quantity: 1 }
  changes: List<Change> = [:place(offer), :reprice(2, 90), :reprice(3, 90), :cancel(2)]
  for change in changes {
    expect batch.can_add(change)
    batch.add(change)
  }
}

// Whether one of `sent` returns an offer to a price that it has left.
fn moves_back(earlier: [Change], sent: [Change]) -> Bool {
  var model = Model {}, left = Set<(OfferId, Int)>()
  for at, change in earlier + sent {
    before = copy model
    model.apply(change)
    if change is :reprice(id, price) and model != before {
      if at >= earlier.size and left.has((id, price)) { return true }
      left.add((id, before.find(id)?.offer.price else panic("it was moved")))
    }
  }

  false
}

test "however much was committed and lost unread, the README's steps end as an unbroken run" (
  seed: u64,
) {
  var rng = random.new(seed)
  for _ in 0..50 {
    earlier = List.filled_by(rng.below(6), _ => random_change(edit rng))
    sent = List.filled_by(rng.below(12), _ => random_change(edit rng))
    for kept in 0..=sent.size {
      var model = model_of(earlier + sent[..kept])
      done = caller.count_done(sent, earlier, id => model.find(id)?.offer.price)

      // This much holds even for an offer that's moved back: nothing is skipped, and no cancel or
      // withdrawal finds an offer that was sent after it.
      expect done <= kept
      for at in done..sent.size {
        if sent[at] is :cancel(_) | :withdraw(_) {
          original = model_of(earlier + sent[..at])
          expect model.entries.all(entry => original.find(entry.offer.id) is not none)
        }

        model.apply(sent[at])
      }

      if not moves_back(earlier, sent[..kept]) { expect model == model_of(earlier + sent) }
    }
  }
}
