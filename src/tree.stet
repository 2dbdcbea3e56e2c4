// Changes to the tree. A change takes a child out of its parent, edits it and puts it back, which
// is when the parent's count for it is made. If a read fails midway, the tree lacks that child and
// has to be dropped.
//
// While a change is under way, a page may be underfull if it's an only child, since it then has no
// neighbor. `refill_children` mends it once it has one, and `settle_root` if it never does.
import ./layout { Layout }
import ./page { Entry, Page, Row }
import ./pager { Pager }

// Adds the row after all those whose keys aren't greater, and returns its position.
pub fn insert(edit root: Page, take row: Row, edit pages: Pager) -> Size {
  position = insert_beneath(edit root, row, edit pages)
  settle_root(edit root, edit pages)
  position
}

fn insert_beneath(edit parent: Page, take row: Row, edit pages: Pager) -> Size {
  first_greater = parent.entries.partition_point(entry => entry.key <= row.key)
  if parent.level == 0 {
    parent.insert(first_greater, Entry.of_row(row))
    return first_greater
  }

  index = min(first_greater, parent.entries.size - 1)
  before = parent.count_before(index)
  var child = take_child(edit parent, index, edit pages)
  offset = insert_beneath(edit child, row, edit pages)

  // A branch can shrink here, if one of its children now ends with a shorter key.
  is_underfull = pages.layout().is_underfull(child)
  put_child(edit parent, index, child, pages.layout())
  if is_underfull { refill_children(edit parent, edit pages) }
  before + offset
}

// Removes `count` rows, from position `start` on.
pub fn remove(edit root: Page, start: Size, count: Size, edit pages: Pager) {
  require start + count <= root.count

  remove_beneath(edit root, start, count, edit pages)
  settle_root(edit root, edit pages)
}

// The span may cover the end of one child, then some whole ones, and then the start of another.
// Each pass removes one of those parts, and the whole children are never read.
fn remove_beneath(edit parent: Page, start: Size, count: Size, edit pages: Pager) {
  require start + count <= parent.count

  var left = count
  while left > 0 {
    first = parent.locate(start)
    last = parent.locate(start + left)
    if first.offset == 0 and first.index < last.index {
      pages.release_beneath(parent.remove_range(first.index, last.index))
      left = last.offset
    } else {
      var child = take_child(edit parent, first.index, edit pages)
      part = min(left, child.count - first.offset)
      remove_beneath(edit child, first.offset, part, edit pages)
      put_child(edit parent, first.index, child, pages.layout())
      left -= part
    }
  }

  refill_children(edit parent, edit pages)
}

// Merges each underfull child with a neighbor. If they don't fit in one page, `put_child` splits
// them evenly again, and so the child has borrowed from its neighbor.
fn refill_children(edit parent: Page, edit pages: Pager) {
  while parent.entries.size >= 2 {
    underfull = find_underfull_child(parent, pages.layout()) else return
    index = max(underfull - 1, 0)
    var merged = take_child(edit parent, index, edit pages)
    merged.append(take_child(edit parent, index, edit pages))
    refill_children(edit merged, edit pages)
    put_child(edit parent, index, merged, pages.layout())
  }
}

// A stored child is never underfull.
fn find_underfull_child(parent: Page, limits: Layout) -> Int? {
  parent.entries.find_where(entry => entry.target is :loaded(child) and limits.is_underfull(child))
}

fn take_child(edit parent: Page, index: Size, edit pages: Pager) -> Page {
  entry = parent.remove(index)
  pages.load_child(entry, parent.level - 1)
}

// Puts the child at this index, in as many pieces as it needs.
fn put_child(edit parent: Page, index: Size, take child: Page, limits: Layout) {
  if not limits.is_overfull(child) { return parent.insert(index, Entry.of_child(child)) }

  var left = child
  right = left.split_off(left.middle())
  put_child(edit parent, index, right, limits)
  put_child(edit parent, index, left, limits)
}

// The tree grows and shrinks at the top, so all its leaves stay at one depth.
fn settle_root(edit root: Page, edit pages: Pager) {
  while pages.layout().is_overfull(root) {
    old_root = replace(edit root, Page.empty(root.level + 1))
    put_child(edit root, 0, old_root, pages.layout())
  }

  while root.level > 0 and root.entries.size == 1 { root = take_child(edit root, 0, edit pages) }
  if root.entries.is_empty() { root = Page.empty(0) }
}
