// A store's rows from the highest key down. Rows with equal keys keep their order of arrival, so
// this is the store backwards only key by key, and not row by row.
import ./outcome
import ./page { Row }
import ./row_text
import ./standings
import ./store { Store }
import ./tree_rows { StoredRows, is_sorted, reads_agree_with }

// The store's pages passed their checks, but its keys aren't sorted.
pub data OutOfOrder {}

// Returns a line for each of `count` rows, after the first `skip`.
//
// It reads the span that has `skip` rows after it. That has the right keys, but either end may cut
// through a key's rows, and then it has the wrong ones of those. So however many keys there are, it
// goes down the tree five times at most: once for the span, and twice for each end.
pub fn lines(edit engine: Store, skip: Size, count: Size) -> List<u8> {
  require skip + count <= engine.row_count()

  claim every disk: StoredRows {
    all = (old engine).rows(disk)
    if succeeds and reads_agree_with(disk) and is_sorted(all) {
      result == standings.lines(skip, skip + count, all)
    }
  }

  low = engine.row_count() - skip - count
  span = engine.rows_from(low, count)
  var text = List<u8>(), end = count
  while end > 0 {
    invariant 0 <= end <= count
    invariant every disk: StoredRows {
      all = (old engine).rows(disk)
      engine.rows(disk) == all
        and if reads_agree_with(disk) and is_sorted(all) {
          span == all[low..low + count]
            and text == standings.lines(skip, skip + count - end, all)
            and (end == 0 or end == count or span[end - 1].key != span[end].key)
        } else {
          true
        }
    }

    key = span[end - 1].key
    first = start_of_ties(span, end - 1)

    // The span leaves out this many of the key's rows on each side.
    below = if first == 0 { low - engine.rank(key).position } else { 0 }
    above = if end == count { engine.end_of(key) - (low + count) } else { 0 }
    prove every disk: StoredRows {
      all = (old engine).rows(disk)
      if reads_agree_with(disk) and is_sorted(all) {
        outcome.start_of(key, all) == low + first - below
          and outcome.end_of(key, all) == low + end + above
          and below >= 0
          and above >= 0
      }
    } by {
      outcome.bounds_of_key((old engine).rows(disk), key)
    }

    if below < 0 or above < 0 { fail OutOfOrder {} }

    // As many as are above it have been skipped, but those were the key's earliest.
    start = low + first - below + above
    if below == above {
      write_rows(start, span[first..end], edit text)
    } else {
      write_rows(start, engine.rows_from(start, end - first), edit text)
    }

    prove every disk: StoredRows {
      all = (old engine).rows(disk)
      if reads_agree_with(disk) and is_sorted(all) {
        text == standings.lines(skip, skip + count - first, all)
      }
    } by {
      standings.lines_of_ties(low + first, low + end, start, key, (old engine).rows(disk))
      standings.pages_join(skip, skip + count - end, skip + count - first, (old engine).rows(disk))
    }

    end = first
  }

  text
}

// Returns the index where the run of equal keys that has the row at `last` begins.
fn start_of_ties(rows: [Row], last: Size) -> Size {
  require last < rows.size

  claim result <= last and every at in result..=last { rows[at].key == rows[last].key }
  claim result == 0 or rows[result - 1].key != rows[last].key

  var first = last
  while first > 0 and rows[first - 1].key == rows[last].key { first -= 1 }
  first
}

fn write_rows(start: Size, rows: [Row], edit text: List<u8>) {
  claim text == old text + row_text.lines_of(start, rows)

  for index, row in rows {
    row_text.write_row(start + index, row.key, row.value, edit text)
  }
}
