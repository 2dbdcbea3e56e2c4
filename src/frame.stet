// The frame around each page on disk: a mark, the page size as a u32, and a CRC-32C of the page's
// number and contents. Because of the number, a page in the wrong place fails its checksum too.
import crc
import ./damage { Damage }
import ./layout { PageSize }
import ./page { PageNumber }

const mark = "jmp1"
pub const frame_bytes = 12

// Returns a whole page, with zeros after the contents.
pub fn wrap(number: PageNumber, contents: [u8], page_size: PageSize) -> List<u8> {
  var page = List<u8>()
  put(number, contents, page_size, edit page)
  page
}

// The page has these contents, and the checksum that it needs under this number.
pub spec fn is_framed(page: [u8], number: PageNumber, contents: [u8]) -> Bool {
  opaque

  frame_bytes + contents.size <= page.size <= 65_536
    and contents.is_prefix_of(page[frame_bytes..])
    and has_checksum(page, number)
}

pub spec fn has_checksum(page: [u8], number: PageNumber) -> Bool {
  page.size >= frame_bytes and page.load_le32(8) == checksum(number, page[frame_bytes..])
}

// Adds to `out` what `wrap` returns.
pub fn put(number: PageNumber, contents: [u8], page_size: PageSize, edit out: List<u8>) {
  require contents.size <= page_size - frame_bytes

  claim out.size == old out.size + page_size and (old out).is_prefix_of(out)
  claim is_framed(out[old out.size..], number, contents)

  start = out.size
  out.grow_by(page_size, 0)
  edit page = out[start..]
  page[frame_bytes..frame_bytes + contents.size].copy_from(contents)
  page[..4].copy_from(mark.bytes)
  page.store_le32(4, u32(page_size))
  page.store_le32(8, checksum(number, page[frame_bytes..]))
}

// Returns the contents and the zeros after them.
pub fn unwrap(number: PageNumber, page: [u8]) -> [u8] {
  require page.size >= frame_bytes

  claim if succeeds {
    result == page[frame_bytes..] and page.load_le32(8) == checksum(number, result)
  }

  contents = page[frame_bytes..]
  if stated_page_size(page) != page.size or page.le32(8) != checksum(number, contents) {
    fail Damage { page: number, flaw: :bad_checksum }
  }

  contents
}

pub fn stated_page_size(frame: [u8]) -> PageSize? {
  if frame.starts_with(mark) { PageSize.of(try frame.le32(4)) } else { none }
}

fn checksum(number: PageNumber, contents: [u8]) -> u32 {
  crc.crc32c(crc.crc32c(0, u64(number).le_bytes()), contents)
}

test "a change to any byte is noticed" {
  var page = wrap(5, "contents", 256)
  expect unwrap(5, page).starts_with("contents")
  page[each(0..256)] ^= 1
  expect unwrap(5, page) fails Damage { page: 5, flaw: :bad_checksum }
}

expect unwrap(6, wrap(5, "contents", 256)) fails Damage { page: 6, flaw: :bad_checksum }
