import system { FakeDisk }
import ./faults { with_fault }
import ./helpers { book_folder }

with Fs, Disk, FileInfo, FileControl = FakeDisk.new()

data Sample is Bytes { version: Int }

fn recovered_file() -> PageFile {
  var pages = PageFile.open(book_folder())
  pages.finish_or_discard_checkpoint()
  pages
}

// Makes a file of two pages, which are both at version 0.
fn new_file() -> PageFile {
  create(
    book_folder(),
    block.encode(0, Sample { version: 0 }) + block.encode(1, Sample { version: 0 }),
  )
  recovered_file()
}

fn PageFile.versions(self, count: PageNumber) -> List<Int> {
  List.filled_by(count, number => @read<Sample>(u32(number)).version)
}

// Rewrites both pages and adds a third.
fn PageFile.upgrade(edit self) {
  for number in [u32(1), 2, 0] { @stage(number, Sample { version: 1 }) }
  @checkpoint()
}

test "a staged page reads back, and is gone after a reopen" {
  var pages = new_file()
  pages.stage(1, Sample { version: 4 })
  pages.stage(1, Sample { version: 5 })
  expect pages.versions(2) == [0, 5]
  expect recovered_file().versions(2) == [0, 0]
}

test "a checkpoint is whole or absent, wherever the power fails" {
  var pages = new_file()
  changes = each(0..=20)
  is_done = with_fault(:power_cut, changes, each(0..8), () => pages.upgrade())
  if changes == 20 { expect is_done }  // So no step was left out.

  recovered = recovered_file()
  if is_done or recovered.versions(1) == [1] {
    expect recovered.versions(3) == [1, 1, 1]
  } else {
    expect recovered.versions(2) == [0, 0]
  }

  expect io.list_names("book") == ["pages"]
}

test "a checkpoint whose copy failed to sync is finished by the next run, and lasts" {
  var pages = new_file()
  _ = with_fault(:failed_sync, each(0..6), garbles: false, () => pages.upgrade())

  is_upgraded = recovered_file().versions(1) == [1]
  Disk.restart(0)
  recovered = recovered_file()
  if is_upgraded {
    expect recovered.versions(3) == [1, 1, 1]
  } else {
    expect recovered.versions(2) == [0, 0]
  }
}

test "a changed byte is noticed" {
  pages = new_file()
  at = each(0, 4, 8, 12, 100, block_size - 1)
  Fs.files["book/pages"][block_size + at] ^= 1
  expect pages.read<Sample>(1) fails Damaged { problem: "page 1 can't be read" }
}

test "a page in the wrong place, or past the end, is noticed" {
  pages = new_file()
  io.open_to_write("book/pages").write_at(block_size, block.encode(0, Sample { version: 0 }))
  expect pages.read<Sample>(each(1, 2)) fails Damaged { .. }
}

// Leaves the files as a kill would, just after a checkpoint's rename and before its folder's sync.
fn leave_unfinished_checkpoint() {
  var pages = new_file()
  for number in [u32(1), 2, 0] { pages.stage(number, Sample { version: 1 }) }
  staging = pages.staging.take() else panic("pages were staged")
  block.write(staging.file, 0, 0, Manifest { kept_bytes: 2 * block_size, page_count: 3 })
  staging.file.sync()
  io.rename("book/staging", "book/checkpoint", durable: false)
}

test "a power cut during the recovery from a kill leaves a checkpoint whole or absent" {
  leave_unfinished_checkpoint()
  changes = each(0..=12)
  is_done =
    with_fault(:power_cut, changes, each(0..8), garbles: false, () => { _ = recovered_file() })

  if changes == 12 { expect is_done }

  recovered = recovered_file()
  expect recovered.versions(2) == [0, 0] or recovered.versions(3) == [1, 1, 1]
}

test "a damaged checkpoint is reported, and kept" {
  leave_unfinished_checkpoint()
  position = each(0..4)
  Fs.files["book/checkpoint"][position * block_size + 20] ^= 1
  expect recovered_file() fails Damaged { problem: "its checkpoint can't be read" }
  expect io.exists("book/checkpoint")
}
