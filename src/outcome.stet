// What a step does to a sorted list of rows, and what it prints. Only claims use this module.
import ./layout { Layout }
import ./page { Row }
import ./row_text { line_of }
import ./step { Step }
import ./tree_rows

pub spec fn start_of(key: [u8], rows: [Row]) -> Int { rows.count(row => row.key[..] < key) }

pub spec fn end_of(key: [u8], rows: [Row]) -> Int { rows.count(row => row.key[..] <= key) }

spec fn with_row(rows: [Row], row: Row) -> [Row] {
  position = end_of(row.key, rows)
  rows[..position] + [row] + rows[position..]
}

// The position of the first row that has this key and this value, or else the end.
spec fn place_of(named: Row, rows: [Row]) -> Int { rows.find(named) else rows.size }

pub spec fn is_question(step: Step) -> Bool { step is :find(_) | :at(_) | :rank(_) }

// A step that goes by position compares no keys, so it does what this module says even to rows
// that aren't sorted. Any other has to search for a key.
pub spec fn goes_by_position(step: Step) -> Bool { step is :remove(_, _) | :at(_) }

pub spec fn is_defined(step: Step, rows: [Row]) -> Bool {
  goes_by_position(step) or tree_rows.is_sorted(rows)
}

// Any row that it would store is within the limit.
pub spec fn fits(step: Step, limits: Layout) -> Bool {
  match step {
    :insert(row) => row.key.size + row.value.size <= limits.max_row_bytes()
    :move(named, new_key) => new_key.size + named.value.size <= limits.max_row_bytes()
    else => true
  }
}

// This is false of a step that exits with 1 when it's run alone.
pub spec fn is_found(step: Step, rows: [Row]) -> Bool {
  match step {
    :insert(_) => true
    :delete_key(key) | :rank(key) => any row in rows { row.key == key }
    :delete_row(named) | :move(named, _) | :find(named) => place_of(named, rows) < rows.size
    :remove(start, count) => start + count <= rows.size
    :at(position) => position < rows.size
  }
}

pub spec fn rows_after(step: Step, rows: [Row]) -> [Row] {
  if not is_found(step, rows) { return rows }

  match step {
    :insert(row) => with_row(rows, row)
    :delete_key(key) => rows[..start_of(key, rows)] + rows[end_of(key, rows)..]
    :delete_row(named) => rows.without(place_of(named, rows))
    :remove(start, count) => rows[..start] + rows[start + count..]
    :move(named, new_key) => {
      if new_key == named.key { return rows }
      with_row(rows.without(place_of(named, rows)), Row { key: new_key, value: named.value })
    }
    :find(_) | :at(_) | :rank(_) => rows
  }
}

pub spec fn line(step: Step, rows: [Row]) -> [u8] {
  if not is_found(step, rows) { return line_if_not_found(step, rows) }

  match step {
    :insert(row) => "inserted at position " + signed_decimal(end_of(row.key, rows)) + "\n"
    :delete_key(key) => "deleted " + counted(end_of(key, rows) - start_of(key, rows)) + "\n"
    :delete_row(_) => "deleted 1 row\n"
    :remove(_, count) => "removed " + counted(count) + "\n"
    :move(named, new_key) => {
      from = place_of(named, rows)
      to = if new_key == named.key { from } else { end_of(new_key, rows.without(from)) }
      "moved from position " + signed_decimal(from) + " to position " + signed_decimal(to) + "\n"
    }
    :find(named) => line_of(place_of(named, rows), named)
    :at(position) => line_of(position, rows[position])
    :rank(key) => "rank " + signed_decimal(start_of(key, rows)) + "\n"
  }
}

spec fn line_if_not_found(step: Step, rows: [Row]) -> [u8] {
  match step {
    :insert(_) => []
    :delete_key(_) => "no such key\n"
    :delete_row(_) | :move(_, _) | :find(_) => "no such row\n"
    :remove(_, _) | :at(_) => "past the end: the store has " + counted(rows.size) + "\n"
    :rank(key) => "no such key: it would have rank " + signed_decimal(start_of(key, rows)) + "\n"
  }
}

spec fn counted(count: Int) -> [u8] {
  decimal_with_commas(count) + if count == 1 { " row" } else { " rows" }
}

// These say what steps do when they're run singly, with nothing between them.

pub spec fn rows_after_all(steps: [Step], rows: [Row]) -> [Row] {
  last = steps.last() else return rows
  rows_after(last, rows_after_all(steps[..steps.size - 1], rows))
}

pub spec fn lines(steps: [Step], rows: [Row]) -> [u8] {
  last = steps.last() else return []
  earlier = steps[..steps.size - 1]
  lines(earlier, rows) + line(last, rows_after_all(earlier, rows))
}

// Each of the changes finds what it names.
pub spec fn all_go_through(steps: [Step], rows: [Row]) -> Bool {
  last = steps.last() else return true
  earlier = steps[..steps.size - 1]
  all_go_through(earlier, rows)
    and (is_question(last) or is_found(last, rows_after_all(earlier, rows)))
}

// The step at this index is the first change that finds nothing, and `text` says so.
pub spec fn stops_at(index: Int, steps: [Step], rows: [Row], text: [u8]) -> Bool {
  0 <= index < steps.size and all_go_through(steps[..index], rows) and {
    seen = rows_after_all(steps[..index], rows)
    not is_question(steps[index])
      and not is_found(steps[index], seen)
      and text == "line " + signed_decimal(index + 1) + ": " + line(steps[index], seen)
  }
}

pub proof fn keeps_order(step: Step, rows: [Row]) {
  require tree_rows.is_sorted(rows)
  claim tree_rows.is_sorted(rows_after(step, rows))

  if step is :move(named, new_key) and rows.find(named) is some(from) {
    prove tree_rows.is_sorted(rows.without(from))
    insert_adds_its_row(rows.without(from), Row { key: new_key, value: named.value })
  }
}

// A move loses nobody: the row is there with its new key, and all the others are as they were.
pub proof fn move_keeps_other_rows(rows: [Row], named: Row, new_key: List<u8>) {
  require tree_rows.is_sorted(rows), rows.has(named)

  spec now = rows_after(:move(named, new_key), rows)
  claim any from, row in rows {
    row == named and any to, moved in now {
      moved.key == new_key and moved.value == named.value and now.without(to) == rows.without(from)
    }
  }
}

// An insert goes after just the rows whose keys aren't greater, and the others stay as they were.
pub proof fn insert_adds_its_row(rows: [Row], row: Row) {
  require tree_rows.is_sorted(rows)
  claim tree_rows.is_inserted(rows_after(:insert(row), rows), rows, end_of(row.key, rows), row)
}

// Deleting a key removes all the rows that have it, and no others.
pub proof fn delete_removes_its_key(rows: [Row], key: List<u8>) {
  require tree_rows.is_sorted(rows)
  claim rows_after(:delete_key(key), rows) == rows.filter(row => row.key != key)
  claim end_of(key, rows) - start_of(key, rows) == rows.count(row => row.key == key)
}

// The rest link these to the words of the store's claims.

pub proof fn inserted_at_end(rows: [Row], key: [u8], position: Int) {
  require tree_rows.is_sorted(rows), tree_rows.is_end_of(key, rows, position)
  claim position == end_of(key, rows)
}

pub proof fn deleted_span(now: [Row], was: [Row], key: List<u8>, count: Size) {
  require tree_rows.is_sorted(was), tree_rows.is_deleted(now, was, key, count)
  claim now == rows_after(:delete_key(key), was) and tree_rows.is_sorted(now)
  claim count == end_of(key, was) - start_of(key, was)
  claim (count > 0) == is_found(:delete_key(key), was)

  bounds_of_key(was, key)
}

// In sorted rows, those with smaller keys come first, and then those with this one.
pub proof fn bounds_of_key(rows: [Row], key: [u8]) {
  require tree_rows.is_sorted(rows)
  claim every at, row in rows { (at < start_of(key, rows)) == (row.key[..] < key) }
  claim every at, row in rows { (at < end_of(key, rows)) == (row.key[..] <= key) }
}
