// What the tests of several modules share.
import io
import random
import ./book { Change }
import ./offers { Offer, OfferId, Owner }
import ./page { Capacities }
import ./store { Tuning }

// With these, a few offers spill from the cache, split pages and bring on checkpoints.
pub const tiny = Tuning {
  cache_size: 8,
  log_blocks: 3,
  capacities: Capacities { branch: 3, leaf: 3, queue: 2, owned_branch: 3, owned_leaf: 2 },
}

pub fn buy(id: OfferId, price: Int, quantity: Int, owner: Owner? = none) -> Offer {
  Offer { id, side: :buy, price, quantity, owner }
}

pub fn sell(id: OfferId, price: Int, quantity: Int, owner: Owner? = none) -> Offer {
  Offer { id, side: :sell, price, quantity, owner }
}

// Opens the folder `book`, and makes it if it's missing.
pub fn book_folder() -> io.Folder {
  if not io.exists("book") { io.make_folders("book") }
  io.Folder.open_to_edit("book")
}

// The contents of each file in a folder, by name.
pub type Files = Map<Text, List<u8>>

pub fn files_in(folder: Path) -> Files {
  var files = Map<Text, List<u8>>()
  for name in io.list_names(folder) { files[name] = io.read("{folder}/{name}") }
  files
}

// Copies files over those in a folder, as `cp` would.
pub fn copy_in(folder: Path, files: Files) {
  for name, contents in files { io.save("{folder}/{name}", contents) }
}

// Leaves a folder with just these files.
pub fn put_back(folder: Path, files: Files) {
  for name in io.list_names(folder) { io.remove("{folder}/{name}") }
  copy_in(folder, files)
}

// Offers that mostly wait, a few that sweep, cancels, withdrawals, reprices and repeats. An offer's
// id is its position, and half of them have owners.
//
// Any stretch of it may become one commit, and a session never commits a withdrawal together with a
// later offer of that owner's. So a member who withdraws comes back under a new number. Nor does it
// commit a reprice together with a later offer or reprice of that id. So no reprice comes before
// its offer, and each offer has just one new price.
pub fn random_history(edit rng: random.Rng, size: Size) -> List<Change> {
  var history = List<Change>(), members = List.filled_by(8, number => number)
  for id in 0..size {
    edit member = members[rng.below(8)]
    owner: Owner? = if rng.below(2) == 0 { member } else { none }
    history.push(match rng.below(24) {
      0 if id > 0 => history[rng.below(id)]
      1..=3 => :cancel(rng.below(id + 1))
      4 => :place(buy(id, 104, 1 + rng.below(20), owner))
      5 => :place(sell(id, 96, 1 + rng.below(20), owner))
      6..=12 => :place(buy(id, 100 - rng.below(5), 1 + rng.below(6), owner))
      13 => :withdraw(replace(edit member, 8 + id))
      14..=16 => {
        moved = id - rng.below(min(id, 20) + 1)
        :reprice(moved, 96 + moved % 9)
      }
      else => :place(sell(id, 100 + rng.below(5), 1 + rng.below(6), owner))
    })
  }

  history
}
