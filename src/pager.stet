// Hands out pages through a cache of a fixed size, and reuses those that are freed.
//
// A changed page that has to leave the cache is staged, so one change may touch any number of pages
// in the same amount of memory.
import io
import ./block { Damaged }
import ./page { Header, LogId, OwnerRoots, Page, Seal, header_page, new_log_id }
import ./page_file { Contents, PageFile, share_of_digest }
import ./queue { PageNumber }
import ./unsealed

pub type CacheSize = Int where it >= 1

pub type Pager {
  file: PageFile,
  pub readonly header: Header,
  cache_size: CacheSize,
  frames: List<Frame> = [],
  frame_of: Map<PageNumber, Size> = Map(),
  clock_hand: Size = 0,
}

type Frame { number: PageNumber, page: Page, is_changed: Bool, is_recent: Bool = true }

// Makes a file whose pages are the header and then `pages`, which are numbered from 1.
pub fn create(folder: io.Folder, pages: [Page]) {
  blocks = List.filled_by(pages.size, index => block.encode(u32(index + 1), pages[index]))
  var digest = u64(0)
  for page in blocks { digest +%= share_of_digest(page) }

  // There has been no log yet. An id that none has tells this book from every other empty one.
  seal = Seal { digest, log_id: new_log_id() }
  header = Header { generation: 0, page_count: u32(pages.size + 1), first_free: none, seal }
  page_file.create(folder, block.encode(header_page, Page.header(header)) + blocks.join([]))
}

pub fn Pager.open(take folder: io.Folder, cache_size: CacheSize) -> Pager {
  file = PageFile.open(folder)
  header = saved_header(file)
  Pager { file, header, cache_size }
}

// The header as of the last checkpoint.
fn saved_header(file: PageFile) -> Header {
  :header(header) = file.read<Page>(header_page) else fail wrong_kind(header_page)
  header
}

// Reads the whole file. The cache can hide damage there, which the next run would meet.
pub fn Pager.verify_file(self) {
  saved = saved_header(@file)
  digest = @file.verify(saved.page_count)
  if saved.seal is some(seal) and seal.digest != digest {
    fail Damaged { problem: "its pages aren't all from the same checkpoint" }
  }
}

// The last checkpoint, as a log knows it.
pub data Base { generation: Int, seal: Seal }

// If the header has no seal, this has to read the whole book.
pub fn Pager.read_base(self) -> Base {
  claim if succeeds { result.generation == @header.generation }

  seal = @header.seal else unsealed.work_out_seal(@file, saved_header(@file))
  Base { generation: @header.generation, seal }
}

pub fn Pager.finish_or_discard_checkpoint(edit self) { @file.finish_or_discard_checkpoint() }

pub fn Pager.folder(self) -> read io.Folder { @file.folder }

pub fn Pager.set_owner_roots(edit self, roots: OwnerRoots) { @header.owner_roots = roots }

pub fn wrong_kind(number: PageNumber) -> Damaged {
  Damaged { problem: "page {number} is of the wrong kind" }
}

// What a page holds, if it's in the cache, as it is just after it has been used.
pub spec fn Pager.cached(self, number: PageNumber) -> Page? {
  @frames.get(try @frame_of.get(number))?.page
}

// Returns what `look` finds in a page.
pub fn Pager.read<R: Owned, E>(edit self, number: PageNumber, look: fn(Page) -> R fails E) -> R {
  frame = @load(number)
  look(@frames[frame].page)
}

// Returns a page for editing. What's done to it will be in the next checkpoint.
pub fn Pager.change(edit self, number: PageNumber) -> edit Page fails Damaged | io.Error {
  frame = @load(number)
  @frames[frame].is_changed = true
  @frames[frame].page
}

// Stores a new page, and returns its number.
pub fn Pager.allocate(edit self, take page: Page) -> PageNumber {
  if @header.first_free is some(number) {
    :free(next) = replace(edit @change(number), page) else fail wrong_kind(number)
    @header.first_free = next
    return number
  }

  number = @header.page_count
  @header.page_count += 1
  _ = @admit(Frame { number, page, is_changed: true })
  number
}

// Frees a page, and returns what it held.
pub fn Pager.free(edit self, number: PageNumber) -> ignorable Page {
  next = @header.first_free.take()
  @header.first_free = number
  replace(edit @change(number), :free(next))
}

// Makes every change so far durable, all at once, and begins the next generation. `log_id` names
// the log that has those changes.
pub fn Pager.checkpoint(edit self, log_id: LogId?) {
  claim if succeeds { PageFile.checkpoint returned _ }
  claim before PageFile.checkpoint(file, _) { file.has_staged() }

  for edit frame in @frames { frame.stage_if_changed(edit @file) }
  digest = @read_base().seal.digest
  last = saved_header(@file)
  saved = Contents { page_count: last.page_count, digest }
  @header.seal = Seal { digest: @file.next_digest(saved), log_id }
  @header.generation += 1
  @file.stage(header_page, Page.header(@header))
  @file.checkpoint(unsealed.contents_to_record(last, saved))
}

fn Frame.stage_if_changed(edit self, edit file: PageFile) {
  claim if succeeds and (old file).has_staged() { file.has_staged() }

  if @is_changed { file.stage(@number, @page) }
  @is_changed = false
}

// Returns the frame that holds a page, after reading it if it isn't cached.
fn Pager.load(edit self, number: PageNumber) -> Size {
  if @frame_of.get(number) is some(frame) {
    @frames[frame].is_recent = true
    return frame
  }

  @admit(Frame { number, page: @file.read<Page>(number), is_changed: false })
}

// Caches a page. If the cache is full, it replaces one that hasn't been used since the clock's hand
// last passed it.
fn Pager.admit(edit self, take frame: Frame) -> Size {
  if @frames.size < @cache_size {
    @frame_of[frame.number] = @frames.size
    @frames.push(frame)
    return @frames.size - 1
  }

  while replace(edit @frames[@clock_hand].is_recent, false) { @advance_clock() }
  victim = @clock_hand
  @advance_clock()
  @frames[victim].stage_if_changed(edit @file)
  _ = @frame_of.swap_remove(@frames[victim].number)
  @frame_of[frame.number] = victim
  @frames[victim] = frame
  victim
}

fn Pager.advance_clock(edit self) { @clock_hand = (@clock_hand + 1) % @frames.size }
