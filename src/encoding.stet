// What the bytes of a page mean. Only claims use this module, and page_format.stet has the format.
part encoding_lemmas

import ./page { Entry, Row }

// The bytes that are written

pub spec fn short_bytes(number: Int) -> [u8] {
  [u8(number.floor_mod(256)), u8(number.floor_div(256).floor_mod(256))]
}

pub spec fn long_bytes(number: Size) -> [u8] { u64(number).le_bytes() }

pub spec fn field_bytes(field: [u8]) -> [u8] { short_bytes(field.size) + field }

pub spec fn row_bytes(row: Row) -> [u8] { field_bytes(row.key) + field_bytes(row.value) }

pub spec fn rows_bytes(rows: [Row]) -> [u8] { rows.flat_map(row => row_bytes(row)) }

pub spec fn fits_format(row: Row) -> Bool { row.key.size < 65_536 and row.value.size < 65_536 }

pub spec fn entry_bytes(entry: Entry) -> [u8] {
  field_bytes(entry.key) + match entry.target {
    :value(value) => field_bytes(value)
    :stored(number) => long_bytes(entry.count) + long_bytes(number)
    :loaded(_) => []
  }
}

pub spec fn entries_bytes(entries: [Entry]) -> [u8] {
  entries.flat_map(entry => entry_bytes(entry))
}

pub spec fn page_bytes(level: u8, entries: [Entry]) -> [u8] {
  [level] + short_bytes(entries.size) + entries_bytes(entries)
}

// The format has a way to write this entry in a page at this level.
pub spec fn is_storable(entry: Entry, level: Int) -> Bool {
  entry.key.size < 65_536 and match entry.target {
    :value(value) => level == 0 and value.size < 65_536
    :stored(_) => level > 0
    :loaded(_) => false
  }
}

pub spec fn are_storable(entries: [Entry], level: Int) -> Bool {
  every entry in entries { is_storable(entry, level) }
}

// `contents` begins with the page that has these entries.
pub spec fn is_page(contents: [u8], level: Int, entries: [Entry]) -> Bool {
  0 <= level < 256
    and entries.size < 65_536
    and are_storable(entries, level)
    and page_bytes(u8(level), entries).is_prefix_of(contents)
}

// The entries that bytes stand for

pub spec fn short_at(bytes: [u8], at: Int) -> Int {
  if 0 <= at and at + 2 <= bytes.size { bytes[at] + 256 * bytes[at + 1] } else { 0 }
}

pub spec fn field_end(bytes: [u8], at: Int) -> Int { at + 2 + short_at(bytes, at) }

pub spec fn entry_end(bytes: [u8], at: Int, level: Int) -> Int {
  if level == 0 { field_end(bytes, field_end(bytes, at)) } else { field_end(bytes, at) + 16 }
}

pub spec fn long_at(bytes: [u8], at: Int) -> Int {
  if 0 <= at and at + 8 <= bytes.size { bytes[at..at + 8].load_le64(0) } else { 0 }
}

pub spec fn has_entry_at(bytes: [u8], at: Int, level: Int) -> Bool {
  end = entry_end(bytes, at, level)
  0 <= at
    and end <= bytes.size
    and (level == 0
      or (1 <= long_at(bytes, end - 16) <= Size.largest()
        and long_at(bytes, end - 8) <= Size.largest()))
}

// It's an empty row if there's no entry there.
pub spec fn entry_at(bytes: [u8], at: Int, level: Int) -> Entry {
  if not has_entry_at(bytes, at, level) { return page.row_entry(Row { key: [], value: [] }) }

  key_end = field_end(bytes, at)
  key = bytes[at + 2..key_end]
  if level == 0 {
    page.row_entry(Row { key, value: bytes[key_end + 2..field_end(bytes, key_end)] })
  } else {
    page.stored_entry(key, long_at(bytes, key_end), long_at(bytes, key_end + 8))
  }
}

spec fn entries_at(bytes: [u8], at: Int, level: Int, count: Int) -> [Entry] {
  decreases count

  if count <= 0 { return [] }
  [entry_at(bytes, at, level)] + entries_at(bytes, entry_end(bytes, at, level), level, count - 1)
}

pub spec fn entries_in(contents: [u8]) -> [Entry] {
  opaque

  entries_at(contents, 3, contents.first() else 0, short_at(contents, 1))
}

// A page reads back as the entries that were written, with their counts, whatever follows it.
pub proof fn page_reads_back(contents: [u8], level: Int, entries: [Entry]) {
  require is_page(contents, level, entries)
  claim entries_in(contents) == entries and contents[0] == level

  entries_read_back(contents, 3, level, entries)
}
