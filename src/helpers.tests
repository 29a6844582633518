// What the tests of several modules share.
import io

// Opens the folder `book`, and makes it if it's missing.
pub fn book_folder() -> io.Folder {
  if not io.exists("book") { io.make_folders("book") }
  io.Folder.open_to_edit("book")
}

// The contents of each file in a folder, by name.
pub type Files = Map<Text, List<u8>>

// Picks a folder's files out of all those on a fake disk.
pub fn files_in(all: Map<Text, List<u8>>, folder: Str) -> Files {
  var files = Map<Text, List<u8>>()
  for path, contents in all {
    if path.strip_prefix("{folder}/") is some(name) { files[name] = contents }
  }

  files
}
