// Hands out pages through a cache of a fixed size, and reuses those that are freed.
//
// A changed page that has to leave the cache is staged, so one change may touch any number of pages
// in the same amount of memory.
import io
import ./block { Damaged }
import ./page { Header, OwnerRoots, Page, header_page }
import ./page_file { PageFile }
import ./queue { PageNumber }

pub type CacheSize = Int where it >= 1

pub type Pager {
  file: PageFile,
  pub readonly header: Header,
  cache_size: CacheSize,
  frames: List<Frame> = [],
  frame_of: Map<PageNumber, Size> = Map(),
  clock_hand: Size = 0,
}

type Frame { number: PageNumber, page: Page, is_changed: Bool, is_recent: Bool = true }

// Makes a file whose pages are the header and then `pages`, which are numbered from 1.
pub fn create(folder: io.Folder, pages: [Page]) {
  header = Header { generation: 0, page_count: u32(pages.size + 1), first_free: none }
  var blocks = block.encode(header_page, Page.header(header))
  for index, page in pages { blocks.append(block.encode(u32(index + 1), page)) }
  page_file.create(folder, blocks)
}

pub fn Pager.open(take folder: io.Folder, cache_size: CacheSize) -> Pager {
  file = PageFile.open(folder)
  header = saved_header(file)
  Pager { file, header, cache_size }
}

// The header as of the last checkpoint.
fn saved_header(file: PageFile) -> Header {
  :header(header) = file.read<Page>(header_page) else fail wrong_kind(header_page)
  header
}

// Reads the whole file. The cache can hide damage there, which the next run would meet.
pub fn Pager.verify_file(self) { @file.verify(saved_header(@file).page_count) }

pub fn Pager.recover(edit self) { @file.recover() }

pub fn Pager.folder(self) -> read io.Folder { @file.folder }

pub fn Pager.set_owner_roots(edit self, roots: OwnerRoots) { @header.owner_roots = roots }

pub fn wrong_kind(number: PageNumber) -> Damaged {
  Damaged { problem: "page {number} is of the wrong kind" }
}

// What a page holds, if it's in the cache, as it is just after it has been used.
pub spec fn Pager.cached(self, number: PageNumber) -> Page? {
  @frames.get(try @frame_of.get(number))?.page
}

// Returns what `look` finds in a page.
pub fn Pager.read<R: Owned, E>(edit self, number: PageNumber, look: fn(Page) -> R fails E) -> R {
  frame = @load(number)
  look(@frames[frame].page)
}

// Returns a page for editing. What's done to it will be in the next checkpoint.
pub fn Pager.change(edit self, number: PageNumber) -> edit Page fails Damaged | io.Error {
  frame = @load(number)
  @frames[frame].is_changed = true
  @frames[frame].page
}

// Stores a new page, and returns its number.
pub fn Pager.allocate(edit self, take page: Page) -> PageNumber {
  if @header.first_free is some(number) {
    :free(next) = replace(edit @change(number), page) else fail wrong_kind(number)
    @header.first_free = next
    return number
  }

  number = @header.page_count
  @header.page_count += 1
  _ = @admit(Frame { number, page, is_changed: true })
  number
}

// Frees a page, and returns what it held.
pub fn Pager.free(edit self, number: PageNumber) -> ignorable Page {
  next = @header.first_free.take()
  @header.first_free = number
  replace(edit @change(number), :free(next))
}

// Makes every change so far durable, all at once, and begins the next generation.
pub fn Pager.checkpoint(edit self) {
  claim if succeeds { PageFile.checkpoint returned _ }
  claim before PageFile.checkpoint(file) { file.has_staged() }

  @header.generation += 1
  @file.stage(header_page, Page.header(@header))
  for edit frame in @frames { frame.stage_if_changed(edit @file) }
  @file.checkpoint()
}

fn Frame.stage_if_changed(edit self, edit file: PageFile) {
  claim if succeeds and (old file).has_staged() { file.has_staged() }

  if @is_changed { file.stage(@number, @page) }
  @is_changed = false
}

// Returns the frame that holds a page, after reading it if it isn't cached.
fn Pager.load(edit self, number: PageNumber) -> Size {
  if @frame_of.get(number) is some(frame) {
    @frames[frame].is_recent = true
    return frame
  }

  @admit(Frame { number, page: @file.read<Page>(number), is_changed: false })
}

// Caches a page. If the cache is full, it replaces one that hasn't been used since the clock's hand
// last passed it.
fn Pager.admit(edit self, take frame: Frame) -> Size {
  if @frames.size < @cache_size {
    @frame_of[frame.number] = @frames.size
    @frames.push(frame)
    return @frames.size - 1
  }

  while replace(edit @frames[@clock_hand].is_recent, false) { @advance_clock() }
  victim = @clock_hand
  @advance_clock()
  @frames[victim].stage_if_changed(edit @file)
  _ = @frame_of.swap_remove(@frames[victim].number)
  @frame_of[frame.number] = victim
  @frames[victim] = frame
  victim
}

fn Pager.advance_clock(edit self) { @clock_hand = (@clock_hand + 1) % @frames.size }
