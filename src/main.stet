// offers BOOK COMMAND
//
// Reads the command line, and turns each way that a run can end into an exit code.
import cli
import io
import system
import ./block { Damaged }
import ./book { Book }
import ./offers { Amount, Offer, OfferId, Owner, Price, Quantity }
import ./request { Request }
import ./session { Session }
import ./store { Store, Tuning, Unavailable }

// Keeps a book of buy and sell offers in the folder BOOK, and matches them.
data Options { book: cli.File, command: Command }

Options is cli.Cli { book as "BOOK", command as "COMMAND" }

type Command =
  | create  // make an empty book
  // offer to buy at this price or less
  | buy(id: OfferId, price: Price, quantity: Quantity, owner: Owner?)
  // offer to sell at this price or more
  | sell(id: OfferId, price: Price, quantity: Quantity, owner: Owner?)
  // move what an offer has waiting to a new price
  | reprice(id: OfferId, price: Price)
  | cancel(id: OfferId)     // cancel what an offer has waiting
  | withdraw(owner: Owner)  // cancel all that an owner has waiting
  | show(id: OfferId)       // print what has become of an offer
  | waiting(owner: Owner)   // print an owner's offers that have something waiting
  // print an owner's matches, or those after this number
  | trades(owner: Owner, after: Amount?)
  | levels                   // print the quantity at each price
  | matches(after: Amount?)  // print the matches, or those after this number
  | check                    // verify the whole book, and print its totals
  | run                      // take these commands from standard input, one on each line

table Exit    | code: u8 {
  done        | 0
  refused     | 1
  not_started | 2
  failed      | 3
  damaged     | 4
  pipe_closed | 141
}

// No command changes the book without going through the log.
claim never uses Book.apply except [Store.commit, Store.open]

fn main() -> u8 { main_with(Tuning {}) }

fn main_with(tuning: Tuning) -> u8 {
  options = cli.read<Options>("offers") catch e { return cli.report(e) }
  is_accepted = perform(options.book.path(), options.command, tuning) catch e {
    return match e {
      Damaged(damage) => report(:damaged, "the book is damaged: {damage.problem}")
      Unavailable(why) => report(:not_started, why.message)
      io.Error(error) => if error.reason is :closed {
        Exit.pipe_closed.code
      } else {
        report(:failed, "{error}")
      }
    }
  }

  (if is_accepted { Exit.done } else { Exit.refused }).code
}

// Returns whether every request was accepted.
fn perform(folder: Path, command: Command, tuning: Tuning) -> Bool {
  request: Request? = match command {
    :create => {
      store.create(folder)
      return true
    }
    :buy(id, price, quantity, owner) =>
      :change(:place(Offer { id, side: :buy, price, quantity, owner }))
    :sell(id, price, quantity, owner) =>
      :change(:place(Offer { id, side: :sell, price, quantity, owner }))
    :reprice(id, price) => :change(:reprice(id, price))
    :cancel(id) => :change(:cancel(id))
    :withdraw(owner) => :change(:withdraw(owner))
    :show(id) => :query(:show(id))
    :waiting(owner) => :query(:waiting(owner))
    :trades(owner, after) => :query(:trades(owner, after else 0))
    :levels => :query(:levels)
    :matches(after) => :query(:matches(after else 0))
    :check => :query(:check)
    :run => none
  }

  var session = Session.open(folder, tuning)
  match request {
    some(:change(change)) => session.change([change])
    some(:query(query)) => session.answer(query)
    none => session.run()
  }

  session.close()
}

fn report(exit: Exit, message: Str) -> u8 {
  io.report(exit.code, "offers: {system.unquoted_line(message)}")
}
