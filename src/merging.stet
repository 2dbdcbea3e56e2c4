// What merging new rows into old ones has to give. Only claims use this module.
import ./page { Row }
import ./sorting { is_stable_sort, with_key }
import ./tree_rows { is_sorted }

// `done` are the rows that have been put in order so far, and `waiting` the new ones that haven't.
pub spec data Merging { done: List<Row>, waiting: List<Row> }

// Adds these old rows, each after the new ones with smaller keys.
pub spec fn Merging.past(self, rows: [Row]) -> Merging {
  decreases rows.size + @waiting.size

  if rows.is_empty() { return self }
  if @waiting.first() is some(next) and next.key < rows[0].key { return @with_next().past(rows) }
  Merging { done: @done + [rows[0]], waiting: @waiting }.past(rows[1..])
}

pub spec fn Merging.with_next(self) -> Merging {
  require not @waiting.is_empty()

  Merging { done: @done + [@waiting[0]], waiting: @waiting[1..] }
}

// The new rows that are left go after the last old one.
pub spec fn Merging.finished(self) -> Merging { Merging { done: @done + @waiting, waiting: [] } }

pub proof fn past_both(merging: Merging, left: [Row], right: [Row]) {
  decreases left.size + merging.waiting.size
  claim merging.past(left + right) == merging.past(left).past(right)

  if not left.is_empty() {
    if merging.waiting.first() is some(next) and next.key < left[0].key {
      past_both(merging.with_next(), left, right)
    } else {
      prove (left + right)[1..] == left[1..] + right
      past_both(
        Merging { done: merging.done + [left[0]], waiting: merging.waiting },
        left[1..],
        right,
      )
    }
  }
}

// Old rows go in together if no new one comes before the last of them.
pub proof fn past_smaller(merging: Merging, rows: [Row]) {
  require is_sorted(rows)
  require rows.is_empty()
    or merging.waiting.is_empty()
    or rows[rows.size - 1].key <= merging.waiting[0].key
  decreases rows.size
  claim merging.past(rows) == Merging { done: merging.done + rows, waiting: merging.waiting }

  if not rows.is_empty() {
    past_smaller(Merging { done: merging.done + [rows[0]], waiting: merging.waiting }, rows[1..])
  }
}

// The next new row goes in just before the first old one with a greater key, which is at `end`.
pub proof fn past_some_and_next(merging: Merging, rows: [Row], first: Int, end: Int) {
  require is_sorted(rows), 0 <= first <= end < rows.size, not merging.waiting.is_empty()
  require end == first or rows[end - 1].key <= merging.waiting[0].key,
    merging.waiting[0].key < rows[end].key

  spec after = Merging { done: merging.done + rows[first..end], waiting: merging.waiting }
  claim merging.past(rows[first..]) == after.with_next().past(rows[end..])

  past_both(merging, rows[first..end], rows[end..])
  past_smaller(merging, rows[first..end])
}

// A merge is a stable sort in which the old rows arrived first.
pub proof fn merges_stably(merging: Merging, rows: [Row]) {
  spec all = merging.past(rows).finished().done

  require is_sorted(merging.done + rows), is_sorted(merging.done + merging.waiting)
  decreases rows.size + merging.waiting.size

  claim is_stable_sort(all, merging.done + rows + merging.waiting)

  if rows.is_empty() { return }

  if merging.waiting.first() is some(next) and next.key < rows[0].key {
    after = merging.with_next()
    goes_between(merging.done, next, merging.waiting[1..], rows)
    merges_stably(after, rows)

    // The new row overtakes no old one with its key.
    prove with_key(rows, next.key) == []
    prove every key: List<u8> {
      with_key(after.done + rows + after.waiting, key)
        == with_key(merging.done + rows + merging.waiting, key)
    }
  } else {
    after = Merging { done: merging.done + [rows[0]], waiting: merging.waiting }
    merges_stably(after, rows[1..])
  }
}

proof fn goes_between(done: [Row], row: Row, after: [Row], others: [Row]) {
  require is_sorted(done + [row] + after),
    is_sorted(done + others),
    others.is_empty() or row.key <= others[0].key
  claim is_sorted(done + [row] + others)
}
