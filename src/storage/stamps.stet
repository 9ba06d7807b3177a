// Each commit puts a new stamp at the end of page 0, so that a journal can tell its own page file
// from a backup that was copied over it.
import ./pages { Page, content_size, page_size }

pub const stamp_at = content_size - 8

pub fn of_page(first: Page) -> u64 { first.load_le64(stamp_at) }

// Returns none if damage may have changed the stamp, which a journal expects to be one of `listed`.
// A page that fails its checksum mostly still has its stamp, be it a torn one or a backup's.
pub fn read(first: Page, listed: [u64]) -> u64? {
  stamp = of_page(first)
  if pages.sealed_number(first) == 0 { return stamp }

  // A sector that a crash has ruined is noise or all zeros. An intact one has zeros on each side of
  // the stamp, and ends with a checksum.
  is_intact = first.load_le64(stamp_at - 8) == 0
    and first.load_le64(stamp_at + 8) == 0
    and first.load_le32(page_size - 4) != 0
  if not is_intact { return none }

  if listed.has(stamp) or not listed.any(was => could_have_had(first, was)) { stamp } else { none }
}

// A write that stops inside the stamp leaves at least half of the old one or the new one. And if
// only the stamp is damaged, the right one mends the checksum.
fn could_have_had(first: Page, stamp: u64) -> Bool {
  same_bytes = (of_page(first) ^ stamp).le_bytes().count(byte => byte == 0)
  var mended = copy first
  mended.store_le64(stamp_at, stamp)
  same_bytes >= 4 or pages.sealed_number(mended) == 0
}
