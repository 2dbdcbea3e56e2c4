// What a step does to a sorted list of rows, and what it prints. Only claims use this module.
import ./listing
import ./page { Row }
import ./row_text { line_of }
import ./step { Step }

spec fn start_of(key: [u8], rows: [Row]) -> Int { rows.count(row => row.key[..] < key) }

spec fn end_of(key: [u8], rows: [Row]) -> Int { rows.count(row => row.key[..] <= key) }

spec fn with_row(rows: [Row], row: Row) -> [Row] {
  position = end_of(row.key, rows)
  rows[..position] + [row] + rows[position..]
}

// The position of the first row that has this key and this value, or else the end.
spec fn place_of(named: Row, rows: [Row]) -> Int { rows.find(named) else rows.size }

// This is false of a step that exits with 1 when it's run alone.
pub spec fn is_found(step: Step, rows: [Row]) -> Bool {
  match step {
    :insert(_) => true
    :delete_key(key) | :rank(key) => any row in rows { row.key == key }
    :delete_row(named) | :move(named, _) | :find(named) => place_of(named, rows) < rows.size
    :remove(start, count) => start + count <= rows.size
    :at(position) => position < rows.size
  }
}

pub spec fn rows_after(step: Step, rows: [Row]) -> [Row] {
  if not is_found(step, rows) { return rows }

  match step {
    :insert(row) => with_row(rows, row)
    :delete_key(key) => rows[..start_of(key, rows)] + rows[end_of(key, rows)..]
    :delete_row(named) => rows.without(place_of(named, rows))
    :remove(start, count) => rows[..start] + rows[start + count..]
    :move(named, new_key) => {
      if new_key == named.key { return rows }
      with_row(rows.without(place_of(named, rows)), Row { key: new_key, value: named.value })
    }
    :find(_) | :at(_) | :rank(_) => rows
  }
}

pub spec fn line(step: Step, rows: [Row]) -> [u8] {
  if not is_found(step, rows) { return line_if_not_found(step, rows) }

  match step {
    :insert(row) => "inserted at position " + signed_decimal(end_of(row.key, rows)) + "\n"
    :delete_key(key) => "deleted " + counted(end_of(key, rows) - start_of(key, rows)) + "\n"
    :delete_row(_) => "deleted 1 row\n"
    :remove(_, count) => "removed " + counted(count) + "\n"
    :move(named, new_key) => {
      from = place_of(named, rows)
      to = if new_key == named.key { from } else { end_of(new_key, rows.without(from)) }
      "moved from position " + signed_decimal(from) + " to position " + signed_decimal(to) + "\n"
    }
    :find(named) => line_of(place_of(named, rows), named)
    :at(position) => line_of(position, rows[position])
    :rank(key) => "rank " + signed_decimal(start_of(key, rows)) + "\n"
  }
}

spec fn line_if_not_found(step: Step, rows: [Row]) -> [u8] {
  match step {
    :insert(_) => []
    :delete_key(_) => "no such key\n"
    :delete_row(_) | :move(_, _) | :find(_) => "no such row\n"
    :remove(_, _) | :at(_) => "past the end: the store has " + counted(rows.size) + "\n"
    :rank(key) => "no such key: it would have rank " + signed_decimal(start_of(key, rows)) + "\n"
  }
}

spec fn counted(count: Int) -> [u8] {
  decimal_with_commas(count) + if count == 1 { " row" } else { " rows" }
}

// An insert goes after just the rows whose keys aren't greater, and the others stay as they were.
pub proof fn insert_adds_its_row(rows: [Row], row: Row) {
  require listing.is_sorted(rows)
  claim listing.is_inserted(rows_after(:insert(row), rows), rows, end_of(row.key, rows), row)
}

// Deleting a key removes all the rows that have it, and no others.
pub proof fn delete_removes_its_key(rows: [Row], key: List<u8>) {
  require listing.is_sorted(rows)
  claim rows_after(:delete_key(key), rows) == rows.filter(row => row.key != key)
  claim end_of(key, rows) - start_of(key, rows) == rows.count(row => row.key == key)
}
