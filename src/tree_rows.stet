// What a tree means: the list of its rows. Only claims use this module.
//
// A proof can't see the pages that are still on disk. So each claim is about every `disk` that
// agrees with the pages that were read, and the real file is one of those.
part tree_rows_lemmas

import ./encoding
import ./page { Entry, Page, PageNumber, Row }
import ./page_view { PageView }
import ./page_writer { PageWriter }
import ./pager { Pager }

// The rows beneath each stored page, by its number.
pub type StoredRows = Map<PageNumber, List<Row>>

// A list of rows that may be longer than memory could hold, as a store's is.
pub type AnyRows = ProofOnly<List<Row>>

pub spec fn rows_in(entries: [Entry], disk: StoredRows) -> [Row] {
  claim result.size == entries.sum(entry => entry.count)
  claim if entries.size > 0 {
    result.size > 0 and result[result.size - 1].key == entries[entries.size - 1].key
  }

  last = entries.last() else return []
  rows_in(entries[..entries.size - 1], disk) + rows_beneath(last, disk)
}

// A `disk` that contradicts a stored entry is given filler rows there, so that the claim always
// holds.
pub spec fn rows_beneath(entry: Entry, disk: StoredRows) -> [Row] {
  // An entry's count is the number of rows beneath it, and its key is the last one's.
  claim result.size == entry.count and result[result.size - 1].key == entry.key

  match entry.target {
    :value(value) => [Row { key: entry.key, value }]
    :loaded(child) => rows_in(child.entries, disk)
    :stored(number) => {
      if disk.get(number) is some(rows)
          and rows.size == entry.count
          and rows[rows.size - 1].key == entry.key {
        rows
      } else {
        range_list(0, entry.count).map(_ => Row { key: entry.key, value: [] })
      }
    }
  }
}

pub spec fn is_sorted(rows: [Row]) -> Bool {
  every later in 0..rows.size {
    every earlier in 0..later { rows[earlier].key <= rows[later].key }
  }
}

// The row before this position has a smaller key, and the row at it doesn't.
pub spec fn is_start_of(key: [u8], rows: [Row], position: Int) -> Bool {
  0 <= position <= rows.size
    and (position == 0 or rows[position - 1].key[..] < key)
    and (position == rows.size or rows[position].key[..] >= key)
}

// The row at this position has a greater key, and the row before it doesn't.
pub spec fn is_end_of(key: [u8], rows: [Row], position: Int) -> Bool {
  0 <= position <= rows.size
    and (position == 0 or rows[position - 1].key[..] <= key)
    and (position == rows.size or rows[position].key[..] > key)
}

// Each page that was read has the rows that `disk` says it has.
pub spec fn reads_agree_with(disk: StoredRows) -> Bool {
  every Pager.read_child(_, entry, _) returned child {
    rows_in(child.entries, disk) == rows_beneath(entry, disk)
  }
}

// The same, of each page that was read into a view.
pub spec fn views_agree_with(disk: StoredRows) -> Bool {
  every PageView.read_child(view, entry, _, _, _) returned _ {
    rows_in(view.entries, disk) == rows_beneath(entry, disk)
  }
}

// The page with this number has the rows that these bytes stand for.
pub spec fn has_page(disk: StoredRows, number: PageNumber, contents: [u8]) -> Bool {
  disk.get(number) is some(rows) and rows == rows_in(encoding.entries_in(contents), disk)
}

// Each page that was made for the commit has the rows that `disk` says it has.
pub spec fn saves_agree_with(disk: StoredRows) -> Bool {
  every Pager.save(_, contents, _) returned number { has_page(disk, number, contents) }
}

// The same, of each page that a large load has written straight to the file.
pub spec fn writes_agree_with(disk: StoredRows) -> Bool {
  every PageWriter.write(_, contents, _) returned number { has_page(disk, number, contents) }
}

// The entry has the page's number, the sum of the counts in its bytes, and its last key.
pub spec fn points_to(entry: Entry, number: PageNumber, contents: [u8]) -> Bool {
  entries = encoding.entries_in(contents)
  entry.target == :stored(number)
    and entry.count == entries.sum(each => each.count)
    and entries.last() is some(last)
    and entry.key == last.key
}

// The pages down a tree's right edge are given from the lowest up. These are the entries of the one
// at `index` and of all above it, from left to right.
pub spec fn edge_from(branches: [Page], index: Int) -> [Entry] {
  decreases branches.size - index

  if index < 0 or index >= branches.size { return [] }
  edge_from(branches, index + 1) + branches[index].entries
}

// The rest say how the rows beneath a page have changed.

pub spec fn keeps_rows(now: Page, was: Page) -> Bool {
  every disk: StoredRows {
    if reads_agree_with(disk) { rows_in(now.entries, disk) == rows_in(was.entries, disk) }
  }
}

pub spec fn removes_rows(now: Page, was: Page, start: Int, count: Int) -> Bool {
  0 <= start <= start + count <= was.count
    and now.count == was.count - count
    and every disk: StoredRows {
      rows = rows_in(was.entries, disk)
      if reads_agree_with(disk) {
        rows_in(now.entries, disk) == rows[..start] + rows[start + count..]
      }
    }
}

pub spec fn adds_row(now: Page, was: Page, position: Int, row: Row) -> Bool {
  every disk: StoredRows {
    if reads_agree_with(disk) {
      is_inserted(rows_in(now.entries, disk), rows_in(was.entries, disk), position, row)
    }
  }
}

pub spec fn is_inserted(now: [Row], was: [Row], position: Int, row: Row) -> Bool {
  0 <= position <= was.size
    and now == was[..position] + [row] + was[position..]
    and (not is_sorted(was) or is_end_of(row.key, was, position))
}

// One span of `count` rows is gone, which had all those with this key and no others.
pub spec fn is_deleted(now: [Row], was: [Row], key: [u8], count: Size) -> Bool {
  any start in 0..=was.size - count {
    now == was[..start] + was[start + count..]
      and every at, row in was { (start <= at < start + count) == (row.key == key) }
  }
}

// `whole` has the rows of `rest`, with those of `child` where the entry at `index` would begin.
pub spec fn fits_together(
  whole: Page,
  rest: Page,
  index: Int,
  child: Page,
  disk: StoredRows,
) -> Bool {
  0 <= index <= rest.entries.size and whole.count == rest.count + child.count and {
    rows = rows_in(rest.entries, disk)
    start = rest.entries[..index].sum(entry => entry.count)
    start <= rows.size
      and rows_in(whole.entries, disk)
        == rows[..start] + rows_in(child.entries, disk) + rows[start..]
  }
}
