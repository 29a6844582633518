import io
import random
import system { FakeDisk }
import ./block { Damaged }
import ./book as books
import ./faults { fail_after_rename }
import ./helpers { book_folder, random_history }
import ./model { Model }
import ./page { Page, header_page }
import ./pager { Pager, marked }
import ./store { Tuning }

with Fs, Disk, FileInfo, FileControl = FakeDisk.new()

fn verify_old_log_on(generation: Int, seal: Seal?) {
  reader = log.Reader.open(book_folder()) else panic("a log was written")
  expect is_old_log(reader)
  verify_log_against_header(reader, Header { generation, page_count: 1, first_free: none, seal })
}

test "a log from before seals follows only pages from before seals" {
  record = log.Record { generation: 5, commit_start: 0, changes: [:cancel(0)] }
  block.write(book_folder().open_to_write("log"), 0, 0, record)

  seal = Seal { digest: 1, log_id: none }
  verify_old_log_on(5, none)
  verify_old_log_on(6, each(some(seal), none))
  expect verify_old_log_on(5, seal) fails Damaged {
    problem: "its log doesn't follow from its pages",
  }

  expect verify_old_log_on(6, Seal { ..seal, log_id: 2 }) fails Damaged {
    problem: "its log doesn't follow from its pages",
  }
}

// Makes a file whose header has no seal, and so is the same whatever its other page holds.
fn unsealed_file(mark: u8) -> List<u8> {
  header = Header { generation: 1, page_count: 2, first_free: none }
  block.encode(header_page, Page.header(header)) + block.encode(1, marked(mark))
}

test "the first checkpoint of pages from before seals is copied into no others" {
  book_folder().save("pages", unsealed_file(1))
  var pager = Pager.open(book_folder(), 4)
  edit page = pager.change(1)
  page = marked(2)
  fail_after_rename(() => pager.checkpoint(none))

  io.save("book/pages", unsealed_file(3))
  expect Pager.open(book_folder(), 4) fails Damaged {
    problem: "its checkpoint doesn't follow from its pages",
  }

  io.save("book/pages", unsealed_file(1))
  pager = Pager.open(book_folder(), 4)
  pager.finish_or_discard_checkpoint()
  expect pager.read(1, saved => saved == marked(2))
}

test "a book ends with the changes that took effect, and not with one that's still to come" (
  seed: u64,
) {
  books.create(book_folder())
  Tuning { cache_size, capacities, .. } = Tuning {}
  var rng = random.new(seed), book = Book.open(book_folder(), cache_size, capacities)
  var model = Model {}, logged = List<Change>()
  for change in random_history(edit rng, 100) {
    before = copy model
    model.apply(change)
    if model == before { continue }

    logged.push(change)
    latest = logged.last_items(1 + rng.below(logged.size))
    expect not ends_with(edit book, latest)
    _ = book.apply(change)
    expect ends_with(edit book, latest)
  }
}
