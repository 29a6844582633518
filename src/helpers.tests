// What the tests of several modules share.
import io
import system { FakeDisk }

// Opens the folder `book`, and makes it if it's missing.
pub fn book_folder() -> io.Folder {
  if not io.exists("book") { io.make_folders("book") }
  io.Folder.open_to_edit("book")
}

// The contents of each file in a folder, by name.
pub type Files = Map<Text, List<u8>>

pub fn files_in(disk: FakeDisk, folder: Str) -> Files {
  var files = Map<Text, List<u8>>()
  for path, contents in disk.files {
    if path.strip_prefix("{folder}/") is some(name) { files[name] = contents }
  }

  files
}
