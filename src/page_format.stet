// The bytes of a tree page. Numbers are little-endian.
//
//   page    level: u8, number of entries: u16, entries
//   row     key size: u16, key, value size: u16, value
//   child   key size: u16, key, row count: u64, page number: u64
import cursor
import ./damage { Damage }
import ./layout { Layout }
import ./page { Entry, Page, PageNumber, Row }
import ./page_file { PageFile }

// Every branch has at least two children and every row takes room in a file, so no real tree comes
// near these. They keep a forged page from overflowing a count or the stack.
pub const max_level = 64
pub const max_count = 1 << 48

pub data Malformed {}

// Each child has to have been stored first, so that it has a page number.
pub fn write_page(page: Page, edit out: List<u8>) {
  out.push(u8(page.level))
  out.put_le16(u16(page.entries.size))
  for entry in page.entries {
    write_field(entry.key, edit out)
    match entry.target {
      :value(value) => write_field(value, edit out)
      :stored(number) => {
        out.put_le64(u64(entry.count))
        out.put_le64(u64(number))
      }
      :loaded(_) => panic("children are stored before their parent")
    }
  }
}

fn write_field(field: [u8], edit out: List<u8>) {
  out.put_le16(u16(field.size))
  out.extend(field)
}

// Reads any page but the root from the file.
pub fn read_at_level(edit file: PageFile, number: PageNumber, level: Size) -> Page {
  contents = file.read(number)
  var input = cursor.new(contents)
  page = read_page(edit input, file.layout()) catch _ {
    fail Damage { page: number, flaw: :malformed }
  }

  if page.level != level { fail Damage { page: number, flaw: :wrong_level } }
  page
}

pub fn read_page(edit input: cursor.Cursor, layout: Layout) -> Page {
  claim never panics

  level = input.u8()
  if level > max_level { fail Malformed {} }

  var page = Page.empty(level)
  for _ in 0..input.le16() {
    entry = if level == 0 { read_row(edit input) } else { read_child(edit input) }
    if entry.size() > layout.quarter() or entry.count > max_count - page.count { fail Malformed {} }
    page.insert(page.entries.size, entry)
    if layout.is_overfull(page) { fail Malformed {} }
  }

  if level > 0 and page.entries.is_empty() { fail Malformed {} }
  page
}

fn read_row(edit input: cursor.Cursor) -> Entry {
  key = read_field(edit input)
  Entry.of_row(Row { key, value: read_field(edit input) })
}

fn read_child(edit input: cursor.Cursor) -> Entry {
  key = read_field(edit input)
  count = read_size(edit input)
  if count == 0 { fail Malformed {} }
  Entry.of_stored(key, count, read_size(edit input))
}

fn read_field(edit input: cursor.Cursor) -> List<u8> {
  size = input.le16()
  copy input.bytes(size)
}

pub fn read_size(edit input: cursor.Cursor) -> Size { Size.of(input.le64()) else fail Malformed {} }
