import system { FakeDisk }
import ./helpers { book_folder }
import ./queue { Lot, Queue }

with Fs, Disk, FileInfo, FileControl = FakeDisk.new()

type Step = allocate(u8) | change(which: u8, u8) | free(which: u8) | checkpoint | reopen
type SmallCache = Int where 1 <= it <= 4

pub fn marked(mark: u8) -> Page { :queue(Queue { lots: [Lot { id: mark, quantity: 1 }] }) }

test "the pages agree with a map, and a reopen goes back to the last checkpoint" (
  steps: List<Step>,
  cache_size: SmallCache,
) {
  create(book_folder(), [])
  var pager = Pager.open(book_folder(), cache_size)
  var model = Map<PageNumber, u8>(), saved = Map<PageNumber, u8>(), most_in_use = 0
  for step in steps {
    numbers = model.keys()
    match step {
      :allocate(mark) => {
        number = pager.allocate(marked(mark))
        expect number != header_page and not model.has(number)
        model[number] = mark
      }
      :change(which, mark) => if not numbers.is_empty() {
        number = numbers[Int(which) % numbers.size]
        edit page = pager.change(number)
        page = marked(mark)
        model[number] = mark
      }
      :free(which) => if not numbers.is_empty() {
        number = numbers[Int(which) % numbers.size]
        expect pager.free(number) == marked(try model.swap_remove(number))
      }
      :checkpoint => {
        pager.checkpoint(none)
        pager.verify_file()
        saved = model
      }
      :reopen => {
        pager = Pager.open(book_folder(), cache_size)
        pager.finish_or_discard_checkpoint()
        model = saved
      }
    }

    for number, mark in model { expect pager.read(number, page => page == marked(mark)) }
    expect pager.frames.size <= cache_size

    // The file grows only when no page is free.
    most_in_use = max(most_in_use, model.size)
    expect pager.header.page_count <= most_in_use + 1
  }
}
