// How a change to the entries of a page shows in its rows.
part of tree_rows

pub proof fn rows_of_join(left: [Entry], right: [Entry], disk: StoredRows) {
  about rows_in(left + right, disk)
  claim rows_in(left + right, disk) == rows_in(left, disk) + rows_in(right, disk)
}

pub proof fn rows_around(entries: [Entry], index: Int, disk: StoredRows) {
  require 0 <= index < entries.size
  claim rows_in(entries, disk)
    == rows_in(entries[..index], disk)
      + rows_beneath(entries[index], disk)
      + rows_in(entries[index + 1..], disk)
}

// Cutting a page's entries at an index cuts its rows at the sum of the counts before it.
pub proof fn rows_cut(entries: [Entry], index: Int, disk: StoredRows) {
  require 0 <= index <= entries.size

  spec start = entries[..index].sum(entry => entry.count)
  claim start <= rows_in(entries, disk).size
  claim rows_in(entries[..index], disk) == rows_in(entries, disk)[..start]
  claim rows_in(entries[index..], disk) == rows_in(entries, disk)[start..]
}

pub proof fn rows_after_insert(now: [Entry], was: [Entry], index: Int, disk: StoredRows) {
  require 0 <= index < now.size and was == now.without(index)

  spec start = was[..index].sum(entry => entry.count)
  claim start <= rows_in(was, disk).size
  claim rows_in(now, disk)
    == rows_in(was, disk)[..start] + rows_beneath(now[index], disk) + rows_in(was, disk)[start..]

  rows_around(now, index, disk)
  rows_cut(was, index, disk)
}

// The rows at the edges of an entry have the keys of that entry and of the one before it.
proof fn keys_at_edges(entries: [Entry], index: Int, disk: StoredRows) {
  require 0 <= index <= entries.size

  spec rows = rows_in(entries, disk)
  spec start = entries[..index].sum(entry => entry.count)
  claim if index > 0 {
    0 < start <= rows.size and rows[start - 1].key == entries[index - 1].key
  }

  claim if index < entries.size {
    end = start + entries[index].count
    0 < end <= rows.size and rows[end - 1].key == entries[index].key
  }
}

pub proof fn inserted_in_leaf(now: Page, was: Page, index: Int, row: Row) {
  require was.level == 0, 0 <= index < now.entries.size, was.entries == now.entries.without(index)
  require now.entries[index].key == row.key,
    now.entries[index].target is :value(value) and value == row.value
  require index == 0 or was.entries[index - 1].key <= row.key
  require index == was.entries.size or was.entries[index].key > row.key
  claim every disk: StoredRows {
    is_inserted(rows_in(now.entries, disk), rows_in(was.entries, disk), index, row)
  } by {
    prove was.entries[..index].sum(entry => entry.count) == index
    prove rows_in(was.entries, disk).size == was.entries.size
    prove rows_beneath(now.entries[index], disk) == [row]
    keys_at_edges(was.entries, index, disk)
    rows_after_insert(now.entries, was.entries, index, disk)
  }
}

// A row's place in the child at `index` is its place in the parent, if that's the first child that
// ends with a greater key, or else the last child.
pub proof fn inserted_in_child(was: Page, index: Int, offset: Int, key: [u8], disk: StoredRows) {
  require 0 <= index < was.entries.size

  spec rows = rows_in(was.entries, disk)
  spec start = was.entries[..index].sum(entry => entry.count)
  spec child_rows = rows_beneath(was.entries[index], disk)

  require index == 0 or was.entries[index - 1].key[..] <= key or was.entries[index].key[..] <= key
  require index == was.entries.size - 1 or was.entries[index].key[..] > key

  claim if is_sorted(rows) { is_sorted(child_rows) }
  claim if is_sorted(rows) and is_end_of(key, child_rows, offset) {
    is_end_of(key, rows, start + offset)
  }

  rows_around(was.entries, index, disk)
}

// No key comes between this one and itself with a zero byte added.
pub proof fn is_next_key(key: [u8], next: [u8]) {
  require next == key + [0]
  claim every other: List<u8> { (other[..] < next) == (other[..] <= key) }
}

pub proof fn rows_of_leaf(entries: [Entry]) {
  require encoding.are_storable(entries, 0)
  claim every disk: StoredRows {
    rows_in(entries, disk).size == entries.size and every index in 0..entries.size {
      entries[index] == page.row_entry(rows_in(entries, disk)[index])
    }
  }
}

pub proof fn rows_of_span(entries: [Entry], first: Int, end: Int, disk: StoredRows) {
  require encoding.are_storable(entries, 0), 0 <= first <= end <= entries.size
  claim rows_in(entries[first..end], disk) == entries.map(page.row_of)[first..end]

  rows_of_leaf(entries[first..end])
}

// `part` is the rows from `start` on, and the key's rank is in it, or else is at the very end.
pub spec fn has_start_of(key: [u8], rows: [Row], start: Int, part: [Row]) -> Bool {
  end = start + part.size
  0 <= start
    and end <= rows.size
    and rows[start..end] == part
    and (start == 0 or rows[start - 1].key[..] < key)
    and (end == rows.size or (part.size > 0 and part[part.size - 1].key[..] >= key))
}

// The key's rank is beneath the entry at `index`, or else is after the last.
pub spec fn leads_to_start_of(
  key: [u8],
  rows: [Row],
  start: Int,
  entries: [Entry],
  index: Int,
  disk: StoredRows,
) -> Bool {
  0 <= index <= entries.size and {
    next = start + entries[..index].sum(entry => entry.count)
    has_start_of(
      key,
      rows,
      next,
      if index < entries.size { rows_beneath(entries[index], disk) } else { [] },
    )
  }
}

pub proof fn start_is_beneath(
  key: [u8],
  rows: [Row],
  start: Int,
  entries: [Entry],
  index: Int,
  disk: StoredRows,
) {
  require 0 <= index <= entries.size, has_start_of(key, rows, start, rows_in(entries, disk))
  require index == 0 or entries[index - 1].key[..] < key
  require index == entries.size or entries[index].key[..] >= key
  claim leads_to_start_of(key, rows, start, entries, index, disk)

  if index < entries.size { rows_around(entries, index, disk) }
}
