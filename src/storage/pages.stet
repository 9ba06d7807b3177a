// A page is its contents, then its own number, then a checksum of both.
import crc

pub const page_size = 4096
pub const content_size = 4084
const checksum_at = 4092

pub type Page = List<u8> where it.size == page_size

// The files hold something that this program wouldn't have written.
pub data Damaged { what: Text }

pub fn blank() -> Page { List.filled(page_size, u8(0)) }

pub fn seal(edit page: Page, number: Size) {
  store_size(edit page, content_size, number)
  page.store_le32(checksum_at, crc.crc32c(0, page[..checksum_at]))
}

// Returns the number that the page was sealed with, or none if it has changed since.
pub fn sealed_number(page: Page) -> Size? {
  if page.load_le32(checksum_at) != crc.crc32c(0, page[..checksum_at]) { return none }
  Size.of(page.load_le64(content_size))
}

pub fn load_size(bytes: [u8], at: Size) -> Size {
  Size.of(bytes.load_le64(at)) else fail Damaged { what: "a number is out of range" }
}

pub fn store_size(edit bytes: [u8], at: Size, size: Size) { bytes.store_le64(at, u64(size)) }

test "a change to any byte breaks the seal" {
  var page: Page = blank()
  seal(edit page, 7)
  for at in 0..page_size {
    expect sealed_number(page) == 7
    page[at] ^= 1
    expect sealed_number(page) is none
    page[at] ^= 1
  }
}
