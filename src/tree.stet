// Changes to the tree. A change takes a child out of its parent, edits it and puts it back, which
// is when the parent's count for it is made. If a read fails midway, the tree lacks that child and
// has to be dropped.
//
// While a change is under way, a page may be underfull if it's an only child, since it then has no
// neighbor. `refill_children` mends it once it has one, and `settle_root` if it never does.
import ./layout { Layout }
import ./page { Entry, Page, Row }
import ./pager { Pager }
import ./tree_rows {
  StoredRows, adds_row, edge_from, fits_together, keeps_rows, reads_agree_with, removes_rows,
  rows_in,
}

// Adds the row after all those whose keys aren't greater, and returns its position.
pub fn insert(edit root: Page, take row: Row, edit pages: Pager) -> Size {
  claim if succeeds { adds_row(root, old root, result, old row) }

  position = insert_beneath(edit root, row, edit pages)
  settle_root(edit root, edit pages)
  position
}

fn insert_beneath(edit parent: Page, take row: Row, edit pages: Pager) -> Size {
  require parent.level == 0 or not parent.entries.is_empty()

  claim if succeeds { adds_row(parent, old parent, result, old row) }

  first_greater = parent.entries.partition_point(entry => entry.key <= row.key)
  if parent.level == 0 {
    parent.insert(first_greater, Entry.of_row(row))
    proof tree_rows.inserted_in_leaf(parent, old parent, first_greater, old row)
    return first_greater
  }

  index = min(first_greater, parent.entries.size - 1)
  before = parent.count_before(index)
  var child = take_child(edit parent, index, edit pages)
  offset = insert_beneath(edit child, row, edit pages)
  prove every disk: StoredRows {
    if reads_agree_with(disk) and tree_rows.is_sorted(rows_in(old parent.entries, disk)) {
      tree_rows.is_end_of((old row).key, rows_in(old parent.entries, disk), before + offset)
    }
  } by {
    tree_rows.inserted_in_child(old parent, index, offset, (old row).key, disk)
  }

  // A branch can shrink here, if one of its children now ends with a shorter key.
  is_underfull = pages.layout().is_underfull(child)
  put_child(edit parent, index, child, pages.layout())
  prove adds_row(parent, old parent, before + offset, old row)
  if is_underfull { refill_children(edit parent, edit pages) }
  before + offset
}

// Removes `count` rows, from position `start` on.
pub fn remove(edit root: Page, start: Size, count: Size, edit pages: Pager) {
  require start + count <= root.count

  claim if succeeds { removes_rows(root, old root, start, count) }

  remove_beneath(edit root, start, count, edit pages)
  settle_root(edit root, edit pages)
}

// The span may cover the end of one child, then some whole ones, and then the start of another.
// Each pass removes one of those parts, and the whole children are never read.
fn remove_beneath(edit parent: Page, start: Size, count: Size, edit pages: Pager) {
  require start + count <= parent.count

  claim if succeeds { removes_rows(parent, old parent, start, count) }

  var left = count
  while left > 0 {
    invariant removes_rows(parent, old parent, start, count - left) and left >= 0

    left -= remove_part(edit parent, start, left, edit pages)
  }

  refill_children(edit parent, edit pages)
}

// Removes the first part of the span, and returns how many rows that was.
fn remove_part(edit parent: Page, start: Size, count: Size, edit pages: Pager) -> Size {
  require start + count <= parent.count

  claim if succeeds {
    result <= count and removes_rows(parent, old parent, start, result)
  }

  first = parent.locate(start)
  last = parent.locate(start + count)
  if first.offset == 0 and first.index < last.index {
    pages.release_beneath(parent.remove_range(first.index, last.index))
    prove every disk: StoredRows {
      rows_in(parent.entries, disk)
        == rows_in(old parent.entries, disk)[..start]
          + rows_in(old parent.entries, disk)[start + count - last.offset..]
    } by {
      tree_rows.rows_cut(old parent.entries, first.index, disk)
      tree_rows.rows_cut(old parent.entries, last.index, disk)
    }

    return count - last.offset
  }

  var child = take_child(edit parent, first.index, edit pages)
  part = min(count, child.count - first.offset)
  remove_beneath(edit child, first.offset, part, edit pages)
  put_child(edit parent, first.index, child, pages.layout())
  part
}

// Makes a tree from the pages down its right edge: a leaf, and a branch for each level above it
// that has all its children but the last. Any of them may be empty, underfull or overfull.
pub fn join_edge(take leaf: Page, take branches: List<Page>, edit pages: Pager) -> Page {
  claim every disk: StoredRows {
    if succeeds and reads_agree_with(disk) {
      rows_in(result.entries, disk)
        == rows_in(edge_from(branches, 0), disk) + rows_in(leaf.entries, disk)
    }
  }

  var top = leaf
  for done, branch in take branches {
    invariant every disk: StoredRows {
      if reads_agree_with(disk) {
        rows_in(edge_from(old branches, done), disk) + rows_in(top.entries, disk)
          == rows_in(edge_from(old branches, 0), disk) + rows_in((old leaf).entries, disk)
      }
    }

    child = replace(edit top, branch)
    if not child.entries.is_empty() { put_child(edit top, top.entries.size, child, pages.layout()) }
    refill_children(edit top, edit pages)
  }

  settle_root(edit top, edit pages)
  top
}

// Merges each underfull child with a neighbor. If they don't fit in one page, `put_child` splits
// them evenly again, and so the child has borrowed from its neighbor.
fn refill_children(edit parent: Page, edit pages: Pager) {
  claim if succeeds {
    keeps_rows(parent, old parent) and parent.count == old parent.count
  }

  while parent.entries.size >= 2 {
    invariant keeps_rows(parent, old parent) and parent.count == old parent.count

    underfull = find_underfull_child(parent, pages.layout()) else return
    index = max(underfull - 1, 0)
    var merged = take_child(edit parent, index, edit pages)
    merged.append(take_child(edit parent, index, edit pages))
    refill_children(edit merged, edit pages)
    put_child(edit parent, index, merged, pages.layout())
  }
}

// A stored child is never underfull.
fn find_underfull_child(parent: Page, limits: Layout) -> Int? {
  parent.entries.find_where(entry => entry.target is :loaded(child) and limits.is_underfull(child))
}

fn take_child(edit parent: Page, index: Size, edit pages: Pager) -> Page {
  claim if succeeds {
    index < old parent.entries.size and parent.entries[..index] == (old parent.entries)[..index]
  }

  claim if succeeds {
    parent.entries == (old parent.entries).without(index)
      and result.count == (old parent.entries)[index].count
  }

  claim every disk: StoredRows {
    if succeeds and reads_agree_with(disk) {
      fits_together(old parent, parent, index, result, disk)
    }
  } by {
    tree_rows.rows_after_insert(old parent.entries, parent.entries, index, disk)
  }

  claim every disk: StoredRows {
    if succeeds and reads_agree_with(disk) {
      rows_in(result.entries, disk) == tree_rows.rows_beneath((old parent.entries)[index], disk)
    }
  }

  entry = parent.remove(index)
  pages.load_child(entry, parent.level - 1)
}

// Puts the child at this index, in as many pieces as it needs.
fn put_child(edit parent: Page, index: Size, take child: Page, limits: Layout) {
  require index <= parent.entries.size

  claim index <= parent.entries.size and parent.entries[..index] == (old parent.entries)[..index]
  claim parent.count == old parent.count + old child.count
  claim every disk: StoredRows { fits_together(parent, old parent, index, old child, disk) }

  if not limits.is_overfull(child) {
    parent.insert(index, Entry.of_child(child))
    prove every disk: StoredRows { fits_together(parent, old parent, index, old child, disk) } by {
      tree_rows.rows_after_insert(parent.entries, old parent.entries, index, disk)
    }

    return
  }

  var left = child
  right = left.split_off(left.middle())
  prove left.entries + right.entries == old child.entries
  put_child(edit parent, index, right, limits)
  put_child(edit parent, index, left, limits)
}

// The tree grows and shrinks at the top, so all its leaves stay at one depth.
fn settle_root(edit root: Page, edit pages: Pager) {
  claim if succeeds { keeps_rows(root, old root) and root.count == old root.count }

  while pages.layout().is_overfull(root) {
    old_root = replace(edit root, Page.empty(root.level + 1))
    put_child(edit root, 0, old_root, pages.layout())
  }

  while root.level > 0 and root.entries.size == 1 { root = take_child(edit root, 0, edit pages) }

  if root.entries.is_empty() { root = Page.empty(0) }
}
