// Whose journal is it? A backup may have been copied over the page file that a journal was written
// for, and the two mustn't be mixed.
//
// So each commit puts a new stamp at the end of page 0, and the journal lists the stamps that its
// own page file can have. `origin_of` compares them, once as the store is opened, and again before
// anything is written in place.
import io
import xxh
import ./journal { Journal }
import ./pages { Damaged, Page, content_size, page_size }

pub const stamp_at = content_size - 8

// Whether a page file is the one that the journal was written for.
pub type Origin =
  | own      // It's used.
  | foreign  // It's refused.
  | unknown  // Damage hides its stamp, so `Survey.open` only takes it if the audit passes.

// Returns the journal that was left beside the page file, or else an empty one.
pub fn journal_for(folder: io.Folder, file: io.File) -> Journal {
  var left = journal.load(folder) else return empty_journal(file)
  if left.stamps is :unlisted and is_never_stamped(file, left) { left.stamps = :listed([0]) }
  left
}

pub fn empty_journal(file: io.File) -> Journal {
  settled_count = file.size().ceil_div(page_size)
  Journal { settled_count, stamps: :listed(if settled_count == 0 { [] } else { [stamp_of(file)] }) }
}

// The first builds left zeros in the stamp's place. So if only they have written a store, its stamp
// is 0 both before their journal and after it, although that doesn't list it.
fn is_never_stamped(file: io.File, left: Journal) -> Bool {
  (left.changed.get(0).map(stamp_in) else stamp_of(file)) == 0
}

// Lists and returns a stamp for the changes so far, which is a hash of them and of all the ones
// before. Returns none if the journal lists no stamps.
pub fn add_stamp(edit pending: Journal) -> u64? {
  :listed(own) = edit pending.stamps else return none
  var stamp = own.last() else 0
  for number, page in pending.changed { stamp = xxh.xxh64(page, seed: stamp ^ u64(number)) }
  own.push(stamp)
  stamp
}

pub fn check_on_opening(file: io.File, pending: Journal) -> Origin {
  origin = origin_of(file, pending)
  if origin is :foreign {
    fail Damaged {
      what: "the journal belongs to other pages; if you've restored a backup, remove the journal",
    }
  }

  origin
}

// A stamp that was readable when the store was opened can't have been lost to a crash.
pub fn check_before_writing(file: io.File, pending: Journal, on_opening: Origin) {
  origin = origin_of(file, pending)
  if origin is not :own and origin != on_opening { fail file.error(:changed) }
}

fn origin_of(file: io.File, pending: Journal) -> Origin {
  if file.size().ceil_div(page_size) > pending.page_count() { return :foreign }

  // A crash may have torn page 0, which the journal then replaces.
  first = file.read_exact(0, page_size)
    else return if pending.settled_count == 0 { :own } else { :unknown }

  match pending.stamps {
    :listed(own) => {
      stamp = readable_stamp(first, own) else return :unknown
      if own.has(stamp) { :own } else { :foreign }
    }
    // With nothing to compare it with, any stamp has to be trusted.
    :unlisted => if readable_stamp(first, []) is none { :unknown } else { :own }
  }
}

fn stamp_of(file: io.File) -> u64 { file.read_exact(0, page_size).map(stamp_in) else 0 }

fn stamp_in(first: Page) -> u64 { first.load_le64(stamp_at) }

// Returns none if damage may have changed the stamp, which a journal expects to be one of `listed`.
// A page that fails its checksum mostly still has its stamp, be it a torn one or a backup's.
fn readable_stamp(first: Page, listed: [u64]) -> u64? {
  stamp = stamp_in(first)
  if pages.sealed_number(first) == 0 { return stamp }

  // A sector that a crash has ruined is noise or all zeros. An intact one has zeros on each side of
  // the stamp, and ends with a checksum.
  is_intact = first.load_le64(stamp_at - 8) == 0
    and first.load_le64(stamp_at + 8) == 0
    and first.load_le32(page_size - 4) != 0
  if not is_intact { return none }

  if listed.has(stamp) or not listed.any(was => could_have_had(first, was)) { stamp } else { none }
}

// A write that stops inside the stamp leaves at least half of the old one or the new one. And if
// only the stamp is damaged, the right one mends the checksum.
fn could_have_had(first: Page, stamp: u64) -> Bool {
  same_bytes = (stamp_in(first) ^ stamp).le_bytes().count(byte => byte == 0)
  var mended = copy first
  mended.store_le64(stamp_at, stamp)
  same_bytes >= 4 or pages.sealed_number(mended) == 0
}
