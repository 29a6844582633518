// offers BOOK COMMAND
//
// Reads the command line, and turns each way that a run can end into an exit code.
import cli
import io
import system
import ./block { Damaged }
import ./book { Book }
import ./offers { Amount, Offer, Side }
import ./request { Request }
import ./session { Session }
import ./store { Store, Tuning, Unavailable }

// Keeps a book of buy and sell offers in the folder BOOK, and matches them.
data Options { book: cli.File, command: Command }

Options is cli.Cli { book as "BOOK", command as "COMMAND" }

type Command =
  | create  // make an empty book
  // offer to buy at this price or less
  | buy(id: Number, price: Number, quantity: Count, owner: Number?)
  // offer to sell at this price or more
  | sell(id: Number, price: Number, quantity: Count, owner: Number?)
  // move what an offer has waiting to a new price
  | reprice(id: Number, price: Number)
  | cancel(id: Number)       // cancel what an offer has waiting
  | withdraw(owner: Number)  // cancel all that an owner has waiting
  | show(id: Number)         // print what has become of an offer
  | waiting(owner: Number)   // print an owner's offers that have something waiting
  // print an owner's matches, or those after this number
  | trades(owner: Number, after: Number?)
  | levels                   // print the quantity at each price
  | matches(after: Number?)  // print the matches, or those after this number
  | check                    // verify the whole book, and print its totals
  | run                      // take these commands from standard input, one on each line

// An operand that's digits alone, as in `run`. An Int would take a sign too.
data Number { value: Amount }

Number is Shown {
  fn text(self) -> Text { "{@value}" }
}

Number is FromText {
  misfit = "must be digits alone, and at most 9223372036854775807"

  fn read(text: Str) -> Number? { Number { value: try text.parse_digits(10) } }
}

type Count = Number where it.value >= 1, "must be at least 1"

table Exit    | code: u8 {
  done        | 0
  refused     | 1
  not_started | 2
  failed      | 3
  damaged     | 4
  pipe_closed | 141
}

// No command changes the book without going through the log.
claim never uses Book.apply except [Store.commit, Store.open]

fn main() -> u8 { main_with(Tuning {}) }

fn main_with(tuning: Tuning) -> u8 {
  options = cli.read<Options>("offers") catch e { return cli.report(e) }
  is_accepted = perform(options.book.path(), options.command, tuning) catch e {
    return match e {
      Damaged(damage) => report(:damaged, "the book is damaged: {damage.problem}")
      Unavailable(why) => report(:not_started, why.message)
      io.Error(error) => if error.reason is :closed {
        Exit.pipe_closed.code
      } else {
        report(:failed, "{error}")
      }
    }
  }

  (if is_accepted { Exit.done } else { Exit.refused }).code
}

// Returns whether every request was accepted.
fn perform(folder: Path, command: Command, tuning: Tuning) -> Bool {
  request: Request? = match command {
    :create => {
      store.create(folder)
      return true
    }
    :buy(id, price, quantity, owner) => place(:buy, id, price, quantity, owner)
    :sell(id, price, quantity, owner) => place(:sell, id, price, quantity, owner)
    :reprice(id, price) => :change(:reprice(id.value, price.value))
    :cancel(id) => :change(:cancel(id.value))
    :withdraw(owner) => :change(:withdraw(owner.value))
    :show(id) => :query(:show(id.value))
    :waiting(owner) => :query(:waiting(owner.value))
    :trades(owner, after) => :query(:trades(owner.value, after?.value else 0))
    :levels => :query(:levels)
    :matches(after) => :query(:matches(after?.value else 0))
    :check => :query(:check)
    :run => none
  }

  var session = Session.open(folder, tuning)
  match request {
    some(:change(change)) => session.change([change])
    some(:query(query)) => session.answer(query)
    none => session.run()
  }

  session.close()
}

fn place(side: Side, id: Number, price: Number, quantity: Count, owner: Number?) -> Request {
  :change(:place(Offer {
    id: id.value,
    side,
    price: price.value,
    quantity: quantity.value,
    owner: owner?.value,
  }))
}

fn report(exit: Exit, message: Str) -> u8 {
  io.report(exit.code, "offers: {system.unquoted_line(message)}")
}
