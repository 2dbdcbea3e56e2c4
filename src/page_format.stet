// The bytes of a tree page. Numbers are little-endian.
//
//   page    level: u8, number of entries: u16, entries
//   row     key size: u16, key, value size: u16, value
//   child   key size: u16, key, row count: u64, page number: u64
import cursor
import ./damage { Damage }
import ./encoding {
  are_storable, entries_bytes, entry_bytes, field_bytes, is_page, is_storable, page_bytes,
}
import ./layout { Layout }
import ./page { Entry, Page, PageNumber, Row }
import ./page_file { PageFile }

// Every branch has at least two children and every row takes room in a file, so no real tree comes
// near these. They keep a forged page from overflowing a count or the stack.
pub const max_level = 64
pub const max_count = 1 << 48

pub data Malformed {}

// Each child has to have been stored first, so that it has a page number.
pub fn bytes_of(page: Page) -> List<u8> {
  claim is_page(result, page.level, page.entries) and encoding.entries_in(result) == page.entries

  var out = List<u8>()
  write_page(page, edit out)
  proof encoding.page_reads_back(out, page.level, page.entries)
  out
}

pub fn write_page(page: Page, edit out: List<u8>) {
  claim page.level < 256 and out == old out + page_bytes(u8(page.level), page.entries)
  claim page.entries.size < 65_536 and are_storable(page.entries, page.level)

  out.push(u8(page.level))
  out.put_le16(u16(page.entries.size))
  spec header = out
  for done, entry in page.entries {
    invariant out == header + entries_bytes(page.entries[..done])

    write_entry(entry, edit out)
  }
}

fn write_entry(entry: Entry, edit out: List<u8>) {
  claim out == old out + entry_bytes(entry)
  claim is_storable(entry, if entry.target is :value(_) { 0 } else { 1 })

  write_field(entry.key, edit out)
  match entry.target {
    :value(value) => write_field(value, edit out)
    :stored(number) => {
      out.put_le64(u64(entry.count))
      out.put_le64(u64(number))
    }
    :loaded(_) => panic("children are stored before their parent")
  }
}

fn write_field(field: [u8], edit out: List<u8>) {
  claim out == old out + field_bytes(field) and field.size < 65_536

  out.put_le16(u16(field.size))
  out.extend(field)
}

// Reads any page but the root from the file.
pub fn read_at_level(edit file: PageFile, number: PageNumber, level: Size) -> Page {
  claim if succeeds {
    any PageFile.read(_, asked) returned contents {
      asked == number and is_page(contents, level, result.entries)
    }
  }

  contents = file.read(number)
  var input = cursor.new(contents)
  page = read_page(edit input, file.layout()) catch _ {
    fail Damage { page: number, flaw: :malformed }
  }

  if page.level != level { fail Damage { page: number, flaw: :wrong_level } }
  page
}

pub fn read_page(edit input: cursor.Cursor, layout: Layout) -> Page {
  claim never panics
  claim if succeeds { is_page(old input.rest, result.level, result.entries) }

  level = input.u8()
  if level > max_level { fail Malformed {} }

  var page = Page.empty(level)
  count = input.le16()
  spec body = input.rest
  prove old input.rest == [level] + encoding.short_bytes(count) + body
  for done in 0..count {
    invariant page.level == level
      and page.entries.size == done
      and are_storable(page.entries, level)
    invariant body == entries_bytes(page.entries) + input.rest

    entry = if level == 0 { read_row(edit input) } else { read_child(edit input) }
    if entry.size() > layout.quarter() or entry.count > max_count - page.count { fail Malformed {} }
    proof encoding.bytes_of_join(page.entries, [entry])
    page.insert(page.entries.size, entry)
    if layout.is_overfull(page) { fail Malformed {} }
  }

  if level > 0 and page.entries.is_empty() { fail Malformed {} }
  page
}

fn read_row(edit input: cursor.Cursor) -> Entry {
  claim if succeeds {
    old input.rest == entry_bytes(result) + input.rest and is_storable(result, 0)
  }

  key = read_field(edit input)
  Entry.of_row(Row { key, value: read_field(edit input) })
}

fn read_child(edit input: cursor.Cursor) -> Entry {
  claim if succeeds {
    old input.rest == entry_bytes(result) + input.rest and is_storable(result, 1)
  }

  key = read_field(edit input)
  count = read_size(edit input)
  if count == 0 { fail Malformed {} }
  Entry.of_stored(key, count, read_size(edit input))
}

fn read_field(edit input: cursor.Cursor) -> List<u8> {
  claim if succeeds {
    old input.rest == field_bytes(result) + input.rest and result.size < 65_536
  }

  size = input.le16()
  copy input.bytes(size)
}

pub fn read_size(edit input: cursor.Cursor) -> Size {
  claim if succeeds { old input.rest == encoding.long_bytes(result) + input.rest }

  Size.of(input.le64()) else fail Malformed {}
}
