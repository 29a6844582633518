// Every file of a book is a row of blocks. A block holds one value, under a number that says where
// it belongs, and a checksum covers both.
//
//     checksum: u32 | number: u32 | size of the value: u32 | the value | zeros
import bytes { Anywhere, Bytes }
import crc
import io

pub const block_size = 4096

const number_at = 4
const size_at = 8
const value_at = 12

// The book's files don't hold what was written to them.
pub data Damaged { problem: Text }

// Writes `value` as the block at `position` in a file.
pub fn write<T: Bytes<Anywhere>>(file: io.File, position: Size, number: u32, value: T) {
  claim if succeeds { io.File.write_at returned _ }
  claim before io.File.write_at(to, at, data) {
    to.name == file.name and at == position * block_size and data == encode(number, value)
  }

  file.write_at(position * block_size, encode(number, value))
}

// Returns the block at `position` in a file, unless it's cut short or fails its checksum.
pub fn read_intact(file: io.File, position: Size) -> List<u8>? {
  block = try file.read_exact(position * block_size, block_size)
  if checksum_of(block) == checksum(block) { block } else { none }
}

// Returns the checksum of the block at `position` in a file, if it's intact.
pub fn checksum_at(file: io.File, position: Size) -> u32? {
  checksum_of(try read_intact(file, position))
}

// Returns the value at `position` in a file, if its block is intact and has this number.
pub fn read<T: Bytes<Anywhere> + Owned>(file: io.File, position: Size, number: u32) -> T? {
  block = try read_intact(file, position)
  if number_of(block) != number { return none }
  bytes.try_decode<T>(try block.slice(value_at, value_at + Int(block.load_le32(size_at))))
}

pub fn checksum_of(block: [u8]) -> u32 { block.load_le32(0) }
pub fn number_of(block: [u8]) -> u32 { block.load_le32(number_at) }

pub fn encode<T: Bytes<Anywhere>>(number: u32, value: T) -> List<u8> {
  // It's exactly one block, so writing it leaves its neighbors alone.
  claim result.size == block_size

  var block = List<u8>()
  block.reserve(block_size)
  block.grow_to(value_at, 0)
  bytes.encode_to(value, edit block)
  if block.size > block_size { panic("each kind of block has a capacity that lets it fit") }

  block.store_le32(number_at, number)
  block.store_le32(size_at, u32(block.size - value_at))
  block.grow_to(block_size, 0)
  block.store_le32(0, checksum(block))
  block
}

fn checksum(block: [u8]) -> u32 { crc.crc32c(0, block[number_at..]) }
