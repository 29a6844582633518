// Books from before seals.
//
// Today's files say which others they belong with. The header of `pages` has a seal, a log gives
// the seal that it follows, and a checkpoint gives checksums of the header. Earlier versions left
// files that say less. They still have to open and recover, so they're judged here by what they
// hold.
//
// - An old header has no seal, and is the same in many books. A seal is worked out from its pages
//   whenever one is needed, until the book's next checkpoint saves a real one.
// - An old log has no origin, but only a count of checkpoints. An old run also didn't mark its
//   pages as half copied. So its log is used only with pages that pass the audit.
// - The oldest checkpoints give no checksums, and so are copied into any pages. The one that gives
//   an old book its first seal also records what the old pages held, since their header doesn't
//   tell.
//
// README.md says what these checks can miss.
import ./book { Book, Change }
import ./log
import ./offers { Offer, OfferId, Owner, Price }
import ./page { Header, Seal }
import ./page_file { Contents, Manifest, PageFile }

// Stands in for the seal that an old header lacks. It reads every page.
pub fn work_out_seal(file: PageFile, saved: Header) -> Seal {
  Seal { digest: file.verify(saved.page_count), log_id: none }
}

pub fn is_old_log(reader: log.Reader) -> Bool {
  reader.first is some(first) and first.origin is none
}

// Fails unless an old log is intact, and the book either comes just before it or has taken it in.
pub fn verify_log(edit book: Book, reader: log.Reader) {
  claim if succeeds {
    verify_log_against_header(reader, _) returned _ and Book.audit returned _
  }

  verify_log_against_header(reader, book.header())
  _ = book.audit()
  generation = generation_of(reader)
  if generation == book.generation() { return }
  if not ends_with(edit book, reader.changes(generation)) { fail log.not_following() }
}

fn verify_log_against_header(reader: log.Reader, header: Header) {
  reader.verify_blocks(header.generation)
  if generation_of(reader) == header.generation {
    // No version that writes old logs can open a book that has a seal.
    if header.seal is not none { fail log.not_following() }
    reader.verify_one_origin()
  } else if header.seal?.log_id is not none {
    // An old log has no id, so the checkpoint that took it in names none.
    fail log.not_following()
  }
}

fn generation_of(reader: log.Reader) -> Int {
  reader.first?.generation else panic("an old log is known by its first block")
}

// Whether the book shows that these were the last changes to take effect.
fn ends_with(edit book: Book, changes: [Change]) -> Bool {
  var last_price = Map<OfferId, Price>(), placed_later = Set<OfferId>(), withdrawn = Set<Owner>()
  for change in reverse changes {
    match change {
      :place(offer) => {
        price = last_price.get(offer.id) else offer.price
        if book.standing(offer.id)?.offer != (Offer { ..offer, price }) { return false }
        placed_later.add(offer.id)
      }
      :reprice(id, price) => if book.standing(id)?.offer.price
          != last_price.get_or_insert(id, price) {
        return false
      }
      :cancel(id) => if book.standing(id)?.waiting != 0 { return false }
      :withdraw(owner) => if withdrawn.add(owner) {
        if not book.waiting_ids(owner).all(id => placed_later.has(id)) { return false }
      }
    }
  }

  true
}

// What the checkpoint after `last` has to record of the pages that it starts from.
pub fn contents_to_record(last: Header, saved: Contents) -> Contents? {
  if last.seal is none { saved } else { none }
}

// Whether an earlier version wrote it, or it starts from pages that one wrote.
pub fn is_old_checkpoint(manifest: Manifest) -> Bool {
  manifest.header_sums.is_empty() or manifest.unsealed is not none
}

// Whether an old checkpoint may be copied into a file whose page 0 has the checksum `header_sum`.
pub fn checkpoint_fits(manifest: Manifest, file: PageFile, header_sum: u32) -> Bool {
  old_header_sum = manifest.header_sums.first() else return true
  if header_sum == old_header_sum and manifest.unsealed is some(saved) {
    return file.verify(saved.page_count) == saved.digest
  }

  manifest.header_sums.has(header_sum)
}
