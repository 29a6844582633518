import system { FakeDisk }
import ./helpers { book_folder }
import ./queue { Lot, Queue }

with Fs, Disk, FileInfo, FileControl = FakeDisk.new()

type Step = allocate(u8) | change(which: u8, u8) | free(which: u8) | checkpoint | reopen
type SmallCache = Int where 1 <= it <= 4

fn marked(mark: u8) -> Page { :queue(Queue { lots: [Lot { id: mark, quantity: 1 }] }) }

test "the pages agree with a map, and a reopen goes back to the last checkpoint" (
  steps: List<Step>,
  cache_size: SmallCache,
) {
  create(book_folder(), [])
  var pager = Pager.open(book_folder(), cache_size)
  var model = Map<PageNumber, u8>(), saved = Map<PageNumber, u8>(), most_in_use = 0
  for step in steps {
    numbers = model.keys()
    match step {
      :allocate(mark) => {
        number = pager.allocate(marked(mark))
        expect number != header_page and not model.has(number)
        model[number] = mark
      }
      :change(which, mark) => if not numbers.is_empty() {
        number = numbers[Int(which) % numbers.size]
        edit page = pager.change(number)
        page = marked(mark)
        model[number] = mark
      }
      :free(which) => if not numbers.is_empty() {
        number = numbers[Int(which) % numbers.size]
        expect pager.free(number) == marked(try model.swap_remove(number))
      }
      :checkpoint => {
        pager.checkpoint(none)
        pager.verify_file()
        saved = model
      }
      :reopen => {
        pager = Pager.open(book_folder(), cache_size)
        pager.recover()
        model = saved
      }
    }

    for number, mark in model { expect pager.read(number, page => page == marked(mark)) }
    expect pager.frames.size <= cache_size

    // The file grows only when no page is free.
    most_in_use = max(most_in_use, model.size)
    expect pager.header.page_count <= most_in_use + 1
  }
}

// Makes a file whose header has no seal, and so is the same whatever its other page holds.
fn unsealed_file(mark: u8) -> List<u8> {
  header = Header { generation: 1, page_count: 2, first_free: none }
  block.encode(header_page, Page.header(header)) + block.encode(1, marked(mark))
}

test "the first checkpoint of pages from before seals is copied into no others" {
  book_folder().save("pages", unsealed_file(1))
  var pager = Pager.open(book_folder(), 4)
  edit page = pager.change(1)
  page = marked(2)
  Disk.syncs_before_failure = 3
  expect pager.checkpoint(none) fails io.Error { .. }
  Disk.syncs_before_failure = none

  io.save("book/pages", unsealed_file(3))
  expect Pager.open(book_folder(), 4) fails Damaged {
    problem: "its checkpoint doesn't follow from its pages",
  }

  io.save("book/pages", unsealed_file(1))
  pager = Pager.open(book_folder(), 4)
  pager.recover()
  expect pager.read(1, saved => saved == marked(2))
}
