// The order in which `top` shows a sorted list of rows. Only claims use this module.
//
// A row's `place` is the number of rows that `top` shows before it.
import ./outcome { bounds_of_key, end_of, start_of }
import ./page { Row }
import ./row_text { line_of }
import ./tree_rows { is_sorted }

// Counting back from the last row gives the place's key, and that key's rows then go forwards.
pub spec fn position_at(place: Int, rows: [Row]) -> Int {
  from_end = rows.size - 1 - place
  row = rows.get(from_end) else return from_end
  start_of(row.key, rows) + (end_of(row.key, rows) - 1 - from_end)
}

// What `at` prints for the row in this place.
pub spec fn line_at(place: Int, rows: [Row]) -> [u8] {
  position = position_at(place, rows)
  row = rows.get(position) else return []
  line_of(position, row)
}

// The lines for the places from `first` up to `end`.
pub spec fn lines(first: Int, end: Int, rows: [Row]) -> [u8] {
  decreases end - first

  if end <= first { [] } else { lines(first, end - 1, rows) + line_at(end - 1, rows) }
}

// One page and then the next show what a single longer one would.
pub proof fn pages_join(first: Int, middle: Int, end: Int, rows: [Row]) {
  require first <= middle <= end
  decreases end - middle
  claim lines(first, middle, rows) + lines(middle, end, rows) == lines(first, end, rows)

  if middle < end { pages_join(first, middle, end - 1, rows) }
}

// Each place has a row.
pub proof fn place_has_row(place: Int, rows: [Row]) {
  require is_sorted(rows), 0 <= place < rows.size
  claim 0 <= position_at(place, rows) < rows.size
  claim rows[position_at(place, rows)].key == rows[rows.size - 1 - place].key

  bounds_of_key(rows, rows[rows.size - 1 - place].key)
}

// No row is left out. It comes after those with higher keys, and the earlier arrivals with its own.
pub proof fn row_has_place(position: Int, rows: [Row]) {
  require is_sorted(rows), 0 <= position < rows.size

  spec key = rows[position].key
  spec place = (rows.size - end_of(key, rows)) + (position - start_of(key, rows))
  claim 0 <= place < rows.size and position_at(place, rows) == position

  bounds_of_key(rows, key)
}

// Nobody is shown behind a lower key, or behind a later arrival with the same key, or twice.
pub proof fn places_are_in_order(ahead: Int, behind: Int, rows: [Row]) {
  require is_sorted(rows), 0 <= ahead < behind < rows.size

  spec first = position_at(ahead, rows)
  spec second = position_at(behind, rows)
  claim 0 <= first < rows.size and 0 <= second < rows.size
  claim rows[first].key > rows[second].key
    or (rows[first].key == rows[second].key and first < second)

  place_has_row(ahead, rows)
  place_has_row(behind, rows)
}

// The rows from `first` up to `end` have one key. The places that count back to them have as many
// of that key's rows, from `start` on.
pub proof fn lines_of_ties(first: Int, end: Int, start: Int, key: [u8], rows: [Row]) {
  require is_sorted(rows), start_of(key, rows) <= first <= end <= end_of(key, rows)
  require start == start_of(key, rows) + end_of(key, rows) - end
  decreases end - first
  claim lines(rows.size - end, rows.size - first, rows)
    == row_text.lines_of(start, rows[start..start + end - first])

  bounds_of_key(rows, key)
  if first < end { lines_of_ties(first + 1, end, start, key, rows) }
}
