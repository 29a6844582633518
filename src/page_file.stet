// The file of pages, which moves from one checkpoint to the next as a whole, or not at all.
//
// A changed page is first written to the file `staging`, which a crash discards. A checkpoint syncs
// that file and renames it to `checkpoint`, and only then copies its pages into `pages`. After a
// crash, the pages are read through that file until the copy has been made again.
//
// While the copy is under way, the checkpoint's manifest takes the place of page 0. So if
// `checkpoint` is lost, a file that's half copied can't pass for a whole one.
import bytes { Anywhere, Bytes }
import io
import ./block { Damaged, block_size }
import ./queue { PageNumber }
import ./unsealed

// Files are reached through the open folder, since its path may come to lead to another book.
pub type PageFile {
  pub readonly folder: io.Folder,
  file: io.File,
  unfinished: Checkpoint? = none,
  staging: Staging? = none,
}

// `positions` says where each staged page is in the file. Position 0 is kept for the manifest.
type Staging { file: io.File, positions: Map<PageNumber, Size> = Map() }

// The file `checkpoint`, once all of it has been found intact.
type Checkpoint { file: io.File, manifest: Manifest, positions: Map<PageNumber, Size> }

// The first block of a checkpoint. `kept_bytes` is the size that `pages` had before it.
//
// It may be copied only into a file whose page 0 has one of `header_sums`, which are that page's
// checksums before and after it. The last field is for src/unsealed.stet.
pub data Manifest {
  kept_bytes: Size,
  page_count: Size,
  header_sums: List<u32> = [],
  unsealed: Contents? = none,
}

// How many pages a checkpoint has, and their digest.
pub data Contents { page_count: PageNumber, digest: u64 }

Manifest is Bytes { is_saved = true }

// The manifest has this number while it's in the place of page 0.
const half_copied_number = u32.max_value() - 1

// Makes the file with these pages. It fails with `exists` if there is one.
pub fn create(folder: io.Folder, blocks: [u8]) { folder.save_new("pages", blocks) }

pub fn exists_at(path: Path) -> Bool { io.exists("{path}/pages") }
pub fn exists_in(folder: io.Folder) -> Bool { folder.exists("pages") }

// Whether a run ended with pages that were staged, or in the middle of a checkpoint.
pub fn has_leftovers(folder: io.Folder) -> Bool {
  folder.exists("staging") or folder.exists("checkpoint")
}

// Opens the file as of its last checkpoint. The caller has to hold the folder's lock, and after a
// crash, to call `finish_or_discard_checkpoint` before it stages a page.
pub fn PageFile.open(take folder: io.Folder) -> PageFile {
  claim never uses files except [files.read, io.Folder.open_to_write]

  file = folder.open_to_write("pages", create: false)
  var pages = PageFile { folder, file }
  if pages.folder.exists("checkpoint") {
    pages.unfinished = pages.read_checkpoint()
  } else if pages.copy_under_way() is not none {
    fail Damaged { problem: "its checkpoint was lost while it was being copied" }
  }

  pages
}

// Finishes the checkpoint that a crash interrupted, or discards it if it was still being staged.
pub fn PageFile.finish_or_discard_checkpoint(edit self) {
  if @unfinished.take() is some(checkpoint) {
    // The run that renamed it may have been killed before the new name was durable.
    @folder.sync()
    @finish_checkpoint(checkpoint)
  }

  @folder.remove("staging", durable: false)
}

// Returns the latest value of a page, whether or not it has been through a checkpoint.
pub fn PageFile.read<T: Bytes<Anywhere> + Owned>(self, number: PageNumber) -> T {
  value = if @staging is some(staging) and staging.positions.get(number) is some(position) {
    block.read<T>(staging.file, position, number)
  } else {
    Place { file, position } = @saved_place(number)
    block.read<T>(file, position, number)
  }

  value else fail unreadable(number)
}

// Fails unless the first `page_count` pages of the last checkpoint are intact, and in their places.
// Returns their digest.
pub fn PageFile.verify(self, page_count: PageNumber) -> u64 {
  var digest = u64(0)
  for number in 0..page_count {
    Place { file, position } = @saved_place(number)
    page = block.read_intact(file, position) else fail unreadable(number)
    if block.number_of(page) != number { fail unreadable(number) }
    digest +%= share_of_digest(page)
  }

  digest
}

// Returns the digest that the next checkpoint will have, given the last one's.
pub fn PageFile.next_digest(self, saved: Contents) -> u64 {
  staging = @staging else return saved.digest
  var digest = saved.digest
  for number, position in staging.positions {
    if number < saved.page_count {
      digest -%= share_of_digest(block.read_intact(@file, number) else fail unreadable(number))
    }

    page = block.read_intact(staging.file, position) else fail unreadable(number)
    digest +%= share_of_digest(page)
  }

  digest
}

// A digest is a sum over the pages, so a checkpoint has to read only those that it changes. Page 0
// holds the digest, and so has no share in it.
pub fn share_of_digest(page: [u8]) -> u64 {
  if block.number_of(page) == 0 { return 0 }

  // Otherwise the same change to two pages would cancel out too often.
  mixed = u64(block.checksum_of(page)) *% 0x9e37_79b9_7f4a_7c15
  mixed ^ (mixed >> 32)
}

type Place { file: read io.File, position: Size }

// Where a page is, as of the last checkpoint.
fn PageFile.saved_place(self, number: PageNumber) -> Place {
  if @unfinished is some(checkpoint) and checkpoint.positions.get(number) is some(position) {
    Place { file: checkpoint.file, position }
  } else {
    Place { file: @file, position: number }
  }
}

pub spec fn PageFile.has_staged(self) -> Bool { @staging is not none }

// Sets a page's value, which lasts only if a checkpoint follows.
pub fn PageFile.stage<T: Bytes<Anywhere>>(edit self, number: PageNumber, value: T) {
  claim if succeeds { @has_staged() }

  if @staging is none {
    @staging = Staging { file: @folder.create_new("staging", replacing: "pages") }
  }

  edit staging = @staging else panic("it was just made")
  next_position = staging.positions.size + 1
  block.write(staging.file, staging.positions.get_or_insert(number, next_position), number, value)
}

// Makes every staged page durable, all at once. Page 0 has to be one of them.
pub fn PageFile.checkpoint(edit self, old_contents: Contents? = none) {
  // No page is overwritten until all of the new ones are safely on disk under their final name.
  claim before io.Folder.rename(_, _, _, _, _) {
    old @staging is some(staged)
      and any io.File.sync(file) returned _ { file.name == staged.file.name }
  }

  claim before block.write<Manifest>(_, _, number, _) {
    number == half_copied_number or not io.File.sync called
  }

  claim before PageFile.finish_checkpoint(_, _) { io.Folder.rename returned _ }

  // It succeeds only if they have all been copied.
  claim if succeeds and (old self).has_staged() { PageFile.finish_checkpoint returned _ }

  Staging { file, positions } = @staging.take() else return
  var manifest = Manifest {
    kept_bytes: @file.size(),
    page_count: positions.size,
    unsealed: old_contents,
  }

  if block.checksum_at(@file, 0) is some(before) { manifest.header_sums.push(before) }
  header_at = positions.get(0) else panic("every checkpoint changes page 0")
  manifest.header_sums.push(block.checksum_at(file, header_at) else fail damaged_checkpoint())

  block.write(file, 0, 0, manifest)
  file.sync()
  file.close()
  @folder.rename("staging", "checkpoint")
  @finish_checkpoint(@read_checkpoint())
}

// Fails unless the whole checkpoint can be read, and follows from the pages.
fn PageFile.read_checkpoint(self) -> Checkpoint {
  file = @folder.open("checkpoint")
  manifest = block.read<Manifest>(file, 0, 0) else fail damaged_checkpoint()
  if not @leads_to(manifest) {
    fail Damaged { problem: "its checkpoint doesn't follow from its pages" }
  }

  var positions = Map<PageNumber, Size>()
  for position in 1..=manifest.page_count {
    page = block.read_intact(file, position) else fail damaged_checkpoint()
    positions[block.number_of(page)] = position
  }

  if not positions.has(0) { fail damaged_checkpoint() }
  Checkpoint { file, manifest, positions }
}

// Whether the file is as it would be before, during or after the copy of this checkpoint.
fn PageFile.leads_to(self, manifest: Manifest) -> Bool {
  if @copy_under_way() is some(begun) { return begun == manifest }

  // A page 0 that isn't intact was torn by an earlier try.
  sum = block.checksum_at(@file, 0) else return true
  if unsealed.is_old_checkpoint(manifest) { return unsealed.checkpoint_fits(manifest, self, sum) }
  manifest.header_sums.has(sum)
}

fn PageFile.copy_under_way(self) -> Manifest? { block.read<Manifest>(@file, 0, half_copied_number) }

// Nothing has been written to a file since the last sync.
spec fn is_synced() -> Bool {
  after io.File.write_at(_, _, _) returned _ { io.File.sync returned _ }
}

fn PageFile.finish_checkpoint(self, checkpoint: Checkpoint) {
  // The checkpoint is kept until its pages are safely in place.
  claim before io.Folder.remove(_, _, _) { PageFile.copy_page(_, _, 0) returned _ and is_synced() }
  claim before io.File.sync(file) { file.name == @file.name }
  claim if succeeds { io.Folder.remove returned _ }

  // The file is marked before any page is overwritten. Page 0, which ends the mark, is copied only
  // when the others are on the disk.
  claim never uses io.File.write_at except [PageFile.mark_half_copied, PageFile.copy_page]
  claim before PageFile.copy_page(_, _, number) {
    PageFile.mark_half_copied returned _
      and not PageFile.copy_page(_, _, 0) called
      and (number != 0 or is_synced())
  }

  @cut_off_added_pages(checkpoint.manifest)
  @copy_pages(checkpoint)
  @folder.remove("checkpoint")
}

// Takes back any pages that an earlier try added to the file. If that try failed to sync, a disk
// may lose those blocks even if they're written again, so the copy needs new ones.
fn PageFile.cut_off_added_pages(self, manifest: Manifest) {
  // The earlier try may have copied page 0 too, which ended its mark. Without a new one, a file
  // that has lost these pages would pass for a whole one.
  if @file.size() > manifest.kept_bytes { @mark_half_copied(manifest) }
  @file.resize(manifest.kept_bytes)
}

// The file is marked as half copied from before the first page until the last, which is page 0.
fn PageFile.copy_pages(self, checkpoint: Checkpoint) {
  @mark_half_copied(checkpoint.manifest)
  for number, _ in checkpoint.positions {
    if number != 0 { @copy_page(checkpoint, number) }
  }

  @file.sync()
  @copy_page(checkpoint, 0)
  @file.sync()
}

fn PageFile.mark_half_copied(self, manifest: Manifest) {
  claim if succeeds { block.write returned _ and is_synced() }
  claim before block.write<Manifest>(file, position, number, _) {
    file.name == @file.name and position == 0 and number == half_copied_number
  }

  block.write(@file, 0, half_copied_number, manifest)
  @file.sync()
}

fn PageFile.copy_page(self, checkpoint: Checkpoint, number: PageNumber) {
  position = checkpoint.positions[number]
  page = block.read_intact(checkpoint.file, position) else fail damaged_checkpoint()
  @file.write_at(Int(number) * block_size, page)
}

fn unreadable(number: PageNumber) -> Damaged { Damaged { problem: "page {number} can't be read" } }
fn damaged_checkpoint() -> Damaged { Damaged { problem: "its checkpoint can't be read" } }
