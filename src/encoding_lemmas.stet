// How the bytes of entries and the entries in bytes go together.
part of encoding

pub proof fn bytes_of_join(left: [Entry], right: [Entry]) {
  claim entries_bytes(left + right) == entries_bytes(left) + entries_bytes(right)
}

pub proof fn field_reads_back(bytes: [u8], at: Int, field: [u8]) {
  require field.size < 65_536, 0 <= at, at + 2 + field.size <= bytes.size
  require bytes[at..at + 2 + field.size] == field_bytes(field)
  claim short_at(bytes, at) == field.size and bytes[at + 2..at + 2 + field.size] == field
}

proof fn long_reads_back(bytes: [u8], at: Int, number: Size) {
  require 0 <= at, at + 8 <= bytes.size, bytes[at..at + 8] == long_bytes(number)
  claim long_at(bytes, at) == number
}

proof fn long_is_its_bytes(bytes: [u8], at: Int) {
  require 0 <= at, at + 8 <= bytes.size, long_at(bytes, at) <= Size.largest()
  claim bytes[at..at + 8] == long_bytes(long_at(bytes, at))
}

pub proof fn entry_reads_back(bytes: [u8], at: Int, level: Int, entry: Entry) {
  spec end = at + entry_bytes(entry).size

  require is_storable(entry, level), 0 <= at, end <= bytes.size
  require bytes[at..end] == entry_bytes(entry)

  claim has_entry_at(bytes, at, level) and entry_end(bytes, at, level) == end
  claim entry_at(bytes, at, level) == entry

  key_end = at + 2 + entry.key.size
  field_reads_back(bytes, at, entry.key)
  if entry.target is :stored(number) {
    long_reads_back(bytes, key_end, entry.count)
    long_reads_back(bytes, key_end + 8, number)
  }
}

pub proof fn row_reads_back(bytes: [u8], at: Int, row: Row) {
  spec end = at + row_bytes(row).size

  require fits_format(row), 0 <= at, end <= bytes.size, bytes[at..end] == row_bytes(row)

  claim short_at(bytes, at) == row.key.size and entry_end(bytes, at, 0) == end
  claim bytes[at + 2..at + 2 + row.key.size] == row.key
    and bytes[at + 4 + row.key.size..end] == row.value
}

pub proof fn entry_is_its_bytes(bytes: [u8], at: Int, level: Int) {
  require level >= 0, has_entry_at(bytes, at, level)
  claim is_storable(entry_at(bytes, at, level), level)
  claim bytes[at..entry_end(bytes, at, level)] == entry_bytes(entry_at(bytes, at, level))

  key_end = field_end(bytes, at)
  if level > 0 { long_is_its_bytes(bytes, key_end) }
}

proof fn entries_read_back(bytes: [u8], at: Int, level: Int, entries: [Entry]) {
  spec end = at + entries_bytes(entries).size

  require are_storable(entries, level), 0 <= at, end <= bytes.size
  require bytes[at..end] == entries_bytes(entries)
  decreases entries.size

  claim entries_at(bytes, at, level, entries.size) == entries

  if entries.size > 0 {
    bytes_of_join([entries[0]], entries[1..])
    entry_reads_back(bytes, at, level, entries[0])
    entries_read_back(bytes, at + entry_bytes(entries[0]).size, level, entries[1..])
  }
}
