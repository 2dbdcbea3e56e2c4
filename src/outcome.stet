// What a step does to a sorted list of rows, and what it prints. Only claims use this module.
import ./listing
import ./page { Row }
import ./step { Step }

spec fn start_of(key: [u8], rows: [Row]) -> Int { rows.count(row => row.key[..] < key) }

spec fn end_of(key: [u8], rows: [Row]) -> Int { rows.count(row => row.key[..] <= key) }

spec fn with_row(rows: [Row], row: Row) -> [Row] {
  position = end_of(row.key, rows)
  rows[..position] + [row] + rows[position..]
}

// This is false of a step that exits with 1 when it's run alone.
pub spec fn is_found(step: Step, rows: [Row]) -> Bool {
  match step {
    :insert(_) => true
    :delete_key(key) => any row in rows { row.key == key }
    :remove(start, count) => start + count <= rows.size
  }
}

pub spec fn rows_after(step: Step, rows: [Row]) -> [Row] {
  if not is_found(step, rows) { return rows }

  match step {
    :insert(row) => with_row(rows, row)
    :delete_key(key) => rows[..start_of(key, rows)] + rows[end_of(key, rows)..]
    :remove(start, count) => rows[..start] + rows[start + count..]
  }
}

pub spec fn line(step: Step, rows: [Row]) -> [u8] {
  match step {
    :insert(row) => "inserted at position " + signed_decimal(end_of(row.key, rows)) + "\n"
    :delete_key(key) => {
      if not is_found(step, rows) { return "no such key\n" }
      "deleted " + counted(end_of(key, rows) - start_of(key, rows)) + "\n"
    }
    :remove(_, count) => {
      if is_found(step, rows) { "removed " + counted(count) + "\n" } else { past_the_end(rows) }
    }
  }
}

spec fn past_the_end(rows: [Row]) -> [u8] {
  "past the end: the store has " + counted(rows.size) + "\n"
}

spec fn counted(count: Int) -> [u8] {
  decimal_with_commas(count) + if count == 1 { " row" } else { " rows" }
}

// An insert goes after just the rows whose keys aren't greater, and the others stay as they were.
pub proof fn insert_adds_its_row(rows: [Row], row: Row) {
  require listing.is_sorted(rows)
  claim listing.is_inserted(rows_after(:insert(row), rows), rows, end_of(row.key, rows), row)
}

// Deleting a key removes all the rows that have it, and no others.
pub proof fn delete_removes_its_key(rows: [Row], key: List<u8>) {
  require listing.is_sorted(rows)
  claim rows_after(:delete_key(key), rows) == rows.filter(row => row.key != key)
  claim end_of(key, rows) - start_of(key, rows) == rows.count(row => row.key == key)
}
