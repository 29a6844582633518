// What the tests of several modules share.
import io

// Opens the folder `book`, and makes it if it's missing.
pub fn book_folder() -> io.Folder {
  if not io.exists("book") { io.make_folders("book") }
  io.Folder.open_to_edit("book")
}
