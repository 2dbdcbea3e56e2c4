// Why the places that a view has found are those of its page's entries.
part of page_view

spec fn entries_from(bytes: [u8], starts: [u32], level: Int) -> [Entry] {
  require starts.size >= 1

  starts[..starts.size - 1].map(start => entry_at(bytes, start, level))
}

// The sum of the counts of a branch's entries.
spec fn rows_from(bytes: [u8], starts: [u32]) -> Int {
  require starts.size >= 1

  starts[1..].sum(end => encoding.long_at(bytes, end - 16))
}

proof fn entries_are_their_bytes(
  bytes: [u8],
  starts: [u32],
  level: Int,
  entries: [Entry],
  first: Int,
  end: Int,
) {
  require level >= 0, are_entries(bytes, starts, level, entries), 0 <= first <= end <= entries.size
  decreases end
  claim starts[first] <= starts[end] <= bytes.size
  claim bytes[starts[first]..starts[end]] == entries_bytes(entries[first..end])

  if first < end {
    entries_are_their_bytes(bytes, starts, level, entries, first, end - 1)
    encoding.entry_is_its_bytes(bytes, starts[end - 1], level)
  }
}

proof fn page_is_found(bytes: [u8], start: Int, end: Int, starts: [u32], level: Int) {
  spec entries = entries_from(bytes, starts, level)

  require 0 <= start, start + 3 <= end <= bytes.size, starts.size >= 1, starts[0] == start + 3
  require level == bytes[start], starts.size - 1 == encoding.short_at(bytes, start + 1)
  require are_starts(bytes[..end], starts, min(level, 1))

  claim are_entries(bytes, starts, level, entries) and is_page(bytes[start..end], level, entries)
  claim entries.sum(entry => entry.count)
    == if level == 0 { entries.size } else { rows_from(bytes[..end], starts) }

  entries_are_their_bytes(bytes, starts, level, entries, 0, entries.size)
  prove starts[entries.size] <= end
  prove every index in 0..entries.size {
    entries[index].count
      == if level == 0 { 1 } else { encoding.long_at(bytes[..end], starts[index + 1] - 16) }
  }
}
