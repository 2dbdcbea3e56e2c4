// The storage engine: rows in the order of their keys, at positions that count from 0.
//
// Open a store, ask it questions or change it, and commit. The changes are held in memory until
// then, and are dropped if there's no commit. The store's lock is held for as long as it's open.
import io
import ./bulk
import ./layout { Layout, PageSize }
import ./lookup { Rank }
import ./page { Page, Row }
import ./page_file { Access, Committed }
import ./pager { Pager }
import ./sightings { Sightings }
import ./sorted_rows { SortedRows }
import ./sorting { is_stable_sort }
import ./tree
import ./tree_rows { StoredRows, is_sorted, reads_agree_with, rows_in }

pub data RowTooLarge { size: Int, limit: Int }

pub RowTooLarge is Shown {
  fn text(self) -> LogLine {
    "a row of {@size} bytes is over this store's limit of {@limit}"
  }
}

// `is_whole` is false after a change that failed midway, and then the store can only be dropped.
pub unique type Store { root: Page, pages: Pager, sightings: Sightings, is_whole: Bool = true }

pub fn create(path: Path, page_size: PageSize) { pager.create(path, page_size) }

pub fn open(folder: io.Folder, access: Access) -> Store {
  claim if succeeds { result.pages_read() == 1 }
  claim every disk: StoredRows {
    if succeeds { result.has_true_sightings(disk) }
  }

  (pages, root) = pager.open(folder, access)
  Store { root, pages, sightings: Sightings.new([]) }
}

// Cuts off the pages that a failed load added, which may have filled the disk. The next writer
// would do so too.
pub fn tidy_up(folder: io.Folder) { _opened = open(folder, :writing) }

// The store's rows, in order, given the rows beneath each page that isn't in memory.
pub spec fn Store.rows(self, disk: StoredRows) -> [Row] { rows_in(@root.entries, disk) }

// Whatever it remembers from earlier searches is so.
pub spec fn Store.has_true_sightings(self, disk: StoredRows) -> Bool {
  @sightings.are_true_of(@rows(disk))
}

// What a search for a named row relies on: the pages that were read agree with `disk`, the rows
// are sorted, and its sightings are true.
pub spec fn Store.is_searchable(self, disk: StoredRows) -> Bool {
  reads_agree_with(disk) and is_sorted(@rows(disk)) and @has_true_sightings(disk)
}

pub spec fn Store.keeps_true_sightings(self, was: Store) -> Bool {
  every disk: StoredRows {
    if was.is_searchable(disk) { @has_true_sightings(disk) }
  }
}

pub fn Store.row_count(self) -> Size { @root.count }

pub fn Store.layout(self) -> Layout { @pages.layout() }

pub fn Store.levels(self) -> Int { @root.level + 1 }

// This counts every page since the store was opened, beginning with the root.
pub fn Store.pages_read(self) -> Int { @pages.file.pages_read }

pub fn Store.row_at(edit self, position: Size) -> Row? {
  require @is_whole

  // It returns the row that has `position` rows before it, if there is one.
  claim every disk: StoredRows {
    if succeeds and reads_agree_with(disk) { result == (old self).rows(disk).get(position) }
  }

  // The root is in memory, and at most one page is read at each level below it.
  claim @pages_read() - old @pages_read() <= old @levels() - 1

  if position >= @root.count { return none }
  lookup.row_at(@root, position, edit @pages)
}

// Returns the rows from position `start` on, but at most `limit`.
pub fn Store.rows_from(edit self, start: Size, limit: Size) -> List<Row> {
  require @is_whole, start <= @row_count()

  claim every disk: StoredRows {
    rows = (old self).rows(disk)
    if succeeds and reads_agree_with(disk) { result == rows[start..min(start + limit, rows.size)] }
  }

  var found = List<Row>()
  lookup.copy_rows(@root, start, min(limit, @root.count - start), edit @pages, edit found)
  found
}

pub fn Store.rank(edit self, key: [u8]) -> Rank {
  require @is_whole

  // The rows before the rank are exactly those with smaller keys.
  claim every disk: StoredRows {
    rows = (old self).rows(disk)
    if succeeds and reads_agree_with(disk) and is_sorted(rows) {
      result.position <= rows.size
        and (every at, row in rows { (at < result.position) == (row.key[..] < key) })
        and result.is_found == any row in rows { row.key == key }
    }
  }

  claim @pages_read() - old @pages_read() <= old @levels() - 1

  lookup.rank(@root, key, edit @pages)
}

// Returns the position after the last row whose key isn't greater.
pub fn Store.end_of(edit self, key: [u8]) -> Size {
  claim every disk: StoredRows {
    rows = (old self).rows(disk)
    if succeeds and reads_agree_with(disk) and is_sorted(rows) {
      result <= rows.size and every at, row in rows { (at < result) == (row.key[..] <= key) }
    }
  }

  // No key comes between this one and itself with a zero byte added.
  next = concat([key, [0]])
  proof tree_rows.is_next_key(key, next)
  @rank(next).position
}

// Says which rows will be searched for, once for each search, so that those can share their work.
// It changes no answer.
pub fn Store.expect_searches(edit self, take named: List<Row>) { @sightings = Sightings.new(named) }

// Returns the position of the first row that has this key and this value.
pub fn Store.find(edit self, row: Row) -> Size? {
  require @is_whole

  claim every disk: StoredRows {
    if succeeds and (old self).is_searchable(disk) { result == (old self).rows(disk).find(row) }
  }

  claim if succeeds { @keeps_true_sightings(old self) }

  if @sightings.first_place(row) is some(place) { return place }

  var search = @sightings.begin_search(row)
  found = lookup.find(@root, 0, edit search, edit @pages)
  @sightings.end_search(search, found else @root.count)
  found
}

pub fn Store.fail_if_too_large(self, row: Row) {
  if not @layout().fits(row) {
    fail RowTooLarge { size: row.key.size + row.value.size, limit: @layout().max_row_bytes() }
  }
}

// Adds the row after any others with its key, and returns its position.
pub fn Store.insert(edit self, take row: Row) -> Size {
  require @is_whole

  // The row goes after exactly those whose keys aren't greater, which includes every equal key that
  // arrived earlier. The other rows stay as they were, and so all are still sorted.
  claim every disk: StoredRows {
    was = (old self).rows(disk)
    if succeeds and reads_agree_with(disk) and is_sorted(was) {
      result <= was.size
        and (every at, other in was { (at < result) == (other.key <= (old row).key) })
        and @rows(disk) == was[..result] + [old row] + was[result..]
        and is_sorted(@rows(disk))
    }
  }

  claim if succeeds { @keeps_true_sightings(old self) }

  @fail_if_too_large(row)
  @is_whole = false
  position = tree.insert(edit @root, row, edit @pages)
  @sightings.note_insert(position, row)
  @is_whole = true
  position
}

// Removes `count` rows, from position `start` on.
pub fn Store.remove(edit self, start: Size, count: Size) {
  require @is_whole, start + count <= @row_count()

  // Just that span goes, and the rest stay in their order.
  claim every disk: StoredRows {
    was = (old self).rows(disk)
    if succeeds and reads_agree_with(disk) {
      @rows(disk) == was[..start] + was[start + count..]
        and (not is_sorted(was) or is_sorted(@rows(disk)))
    }
  }

  claim if succeeds { @keeps_true_sightings(old self) }

  @is_whole = false
  tree.remove(edit @root, start, count, edit @pages)
  @sightings.note_removal(start, count)
  @is_whole = true
}

// Removes every row with this key, and returns how many there were.
pub fn Store.delete(edit self, key: [u8]) -> Size {
  // It removes one span, which has all the rows with this key and no others.
  claim every disk: StoredRows {
    was = (old self).rows(disk)
    if succeeds and reads_agree_with(disk) and is_sorted(was) {
      tree_rows.is_deleted(@rows(disk), was, key, result)
    }
  }

  claim if succeeds { @keeps_true_sightings(old self) }

  first = @rank(key)
  if not first.is_found { return 0 }

  count = @end_of(key) - first.position
  @remove(first.position, count)
  count
}

// Where a row was, and where it is now.
pub data Move { from: Size, to: Size }

// Gives a new key to the first row that equals `named`, if there is one. It goes after any others
// with that key, unless that's the key that it has.
pub fn Store.move(edit self, named: Row, new_key: [u8]) -> Move? {
  claim every disk: StoredRows {
    was = (old self).rows(disk)
    if succeeds and (old self).is_searchable(disk) {
      is_sorted(@rows(disk)) and match result {
        none => was.find(named) is none and @rows(disk) == was
        some(move) => was.find(named) == move.from
          and if new_key == named.key {
            move.to == move.from and @rows(disk) == was
          } else {
            tree_rows.is_inserted(@rows(disk), was.without(move.from), move.to, Row {
              key: new_key,
              value: named.value,
            })
          }
      }
    }
  }

  claim if succeeds { @keeps_true_sightings(old self) }

  row = Row { key: new_key, value: named.value }
  @fail_if_too_large(row)

  from = try @find(named)
  if new_key == named.key { return Move { from, to: from } }

  @remove(from, 1)
  Move { from, to: @insert(row) }
}

pub fn Store.commit(take self) -> Committed {
  require @is_whole

  claim before Pager.commit(_, root) { root == @root }
  claim if succeeds { Pager.commit returned _ }

  Store { root, pages, .. } = take self
  pages.commit(root)
}

// Up to this many rows are quicker to insert one by one, which takes a single sync.
const max_single_inserts = 64

// Adds each row after any others with its key, and commits. The store has to be as it was opened,
// and the rows have to fit.
pub fn Store.load(take self, take rows: SortedRows, row_count: Size) -> Committed {
  // What's committed is the old rows and the new, sorted, and each key's in their order of arrival.
  claim before Pager.commit(_, root) {
    every disk: StoredRows {
      if bulk.agrees_with(disk)
          and rows.is_sound()
          and is_sorted(@rows(disk))
          and is_sorted(rows.left()) {
        is_stable_sort(rows_in(root.entries, disk), @rows(disk) + rows.left())
      }
    }
  }

  claim if succeeds { Pager.commit returned _ }

  if row_count > max_single_inserts { return @merge(rows, row_count) }

  var engine = self, left = rows
  spec was = engine
  spec added = left.left()
  while not left.is_done() {
    invariant every disk: StoredRows {
      if bulk.agrees_with(disk) and (old rows).is_sound() and is_sorted(was.rows(disk)) {
        left.is_sound()
          and is_sorted(engine.rows(disk))
          and engine.row_count() + left.left().size == was.row_count() + added.size
          and sorting.is_same_by_key(engine.rows(disk) + left.left(), was.rows(disk) + added)
      }
    }

    spec before = engine
    position = engine.insert(Row { key: left.key(), value: left.value() })
    prove every disk: StoredRows {
      if reads_agree_with(disk) and left.has_row() and is_sorted(before.rows(disk)) {
        sorting.is_same_by_key(
          engine.rows(disk) + left.left()[1..],
          before.rows(disk) + left.left(),
        )
      }
    } by {
      sorting.insert_keeps_arrival(before.rows(disk), position, left.left())
    }

    left.advance()
  }

  engine.commit()
}

fn Store.merge(take self, take rows: SortedRows, row_count: Size) -> Committed {
  require @is_whole

  Store { root, pages, .. } = take self
  (written, new_root) = bulk.merge(pages, root, rows, row_count)
  written.commit(new_root)
}
