// What the tests of several modules share.
import io
import ./offers { Offer, OfferId, Owner }
import ./page { Capacities }
import ./store { Tuning }

// With these, a few offers spill from the cache, split pages and bring on checkpoints.
pub const tiny = Tuning {
  cache_size: 8,
  log_blocks: 3,
  capacities: Capacities { branch: 3, leaf: 3, queue: 2, owned_branch: 3, owned_leaf: 2 },
}

pub fn buy(id: OfferId, price: Int, quantity: Int, owner: Owner? = none) -> Offer {
  Offer { id, side: :buy, price, quantity, owner }
}

pub fn sell(id: OfferId, price: Int, quantity: Int, owner: Owner? = none) -> Offer {
  Offer { id, side: :sell, price, quantity, owner }
}

// Opens the folder `book`, and makes it if it's missing.
pub fn book_folder() -> io.Folder {
  if not io.exists("book") { io.make_folders("book") }
  io.Folder.open_to_edit("book")
}

// The contents of each file in a folder, by name.
pub type Files = Map<Text, List<u8>>

pub fn files_in(folder: Path) -> Files {
  var files = Map<Text, List<u8>>()
  for name in io.list_names(folder) { files[name] = io.read("{folder}/{name}") }
  files
}

// Copies files over those in a folder, as `cp` would.
pub fn copy_in(folder: Path, files: Files) {
  for name, contents in files { io.save("{folder}/{name}", contents) }
}

// Leaves a folder with just these files.
pub fn put_back(folder: Path, files: Files) {
  for name in io.list_names(folder) { io.remove("{folder}/{name}") }
  copy_in(folder, files)
}
