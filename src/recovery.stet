// Brings back a book whose last run didn't close it.
part of store

import ./unsealed

// Does nothing if the last run left only `pages`.
fn Store.recover(edit self) {
  // No file is changed until all of them have been read, and found sound. So a refusal leaves what
  // the undamaged files hold.
  claim never uses files except [
    files.read,
    Store.verify_files,
    Book.finish_or_discard_checkpoint,
    Store.replay,
    Store.checkpoint,
  ]

  claim never uses io.Folder.remove except [Book.finish_or_discard_checkpoint, Store.checkpoint]
  claim before Store.verify_files(_, left_log) {
    left_log is not none or log.Reader.open returned none
  }

  claim before Book.finish_or_discard_checkpoint(_) { Store.verify_files returned _ }
  claim before Book.apply(_, _) { Book.finish_or_discard_checkpoint returned _ }

  // A log is always replayed, once, before it's given up.
  claim Store.replay.calls.size <= 1
  claim if succeeds { log.Reader.open returned none or Store.replay returned _ }
  claim before Store.replay(_, _) { Book.finish_or_discard_checkpoint returned _ }
  claim before Store.checkpoint(_, _) { Store.replay returned _ }

  left_log = log.Reader.open(@book.folder())
  if left_log is none and not page_file.has_leftovers(@book.folder()) { return }

  @verify_files(left_log)
  @book.finish_or_discard_checkpoint()
  if left_log is some(reader) {
    @replay(reader)

    // The log may not have reached the disk, so this has to come before anything is shown.
    @checkpoint(reader.id())
  }
}

// Fails unless the pages and the log are intact, and belong together.
fn Store.verify_files(edit self, left_log: log.Reader?) {
  // Both are checked, and only a log that gives no origin gets the weaker checks of an old one.
  claim if succeeds { Book.verify_file returned _ }
  claim if succeeds and left_log is some(reader) {
    if reader.first is some(first) and first.origin is none {
      unsealed.verify_log returned _
    } else {
      log.Reader.verify returned _
    }
  }

  // It only reads. An old log's audit reads through the cache, which could stage a changed page,
  // but none has been changed yet.
  claim never uses files except [files.read, unsealed.verify_log]

  @book.verify_file()
  reader = left_log else return
  if unsealed.is_old_log(reader) {
    unsealed.verify_log(edit @book, reader)
  } else {
    reader.verify(@book.read_base())
  }
}

// Applies the logged changes again. Each of them changed the book the first time.
fn Store.replay(edit self, reader: log.Reader) {
  // It takes those that follow the checkpoint that the pages are at, once.
  claim log.Reader.each_change.calls.size <= 1
  claim if succeeds { log.Reader.each_change returned _ }
  claim before log.Reader.each_change(_, generation, _) { generation == (old @book).generation() }
  claim never uses files except [files.read, Book.apply]

  reader.each_change(@book.generation(), change => {
    if not @book.apply(change).has_changed_book() { fail log.not_following() }
  })
}
