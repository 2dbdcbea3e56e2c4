// Changes to the tree. A change takes a child out of its parent, edits it and puts it back, which
// is when the parent's count for it is made. If a read fails midway, the tree lacks that child and
// has to be dropped.
import ./layout { Layout }
import ./page { Entry, Page, Row }
import ./pager { Pager }

// Adds the row after all those whose keys aren't greater, and returns its position.
pub fn insert(edit root: Page, take row: Row, edit pages: Pager) -> Size {
  position = insert_beneath(edit root, row, edit pages)
  settle_root(edit root, edit pages)
  position
}

fn insert_beneath(edit parent: Page, take row: Row, edit pages: Pager) -> Size {
  first_greater = parent.entries.partition_point(entry => entry.key <= row.key)
  if parent.level == 0 {
    parent.insert(first_greater, Entry.of_row(row))
    return first_greater
  }

  index = min(first_greater, parent.entries.size - 1)
  before = parent.count_before(index)
  var child = take_child(edit parent, index, edit pages)
  offset = insert_beneath(edit child, row, edit pages)
  put_child(edit parent, index, child, pages.layout())
  before + offset
}

fn take_child(edit parent: Page, index: Size, edit pages: Pager) -> Page {
  entry = parent.remove(index)
  pages.load_child(entry, parent.level - 1)
}

// Puts the child at this index, in as many pieces as it needs.
fn put_child(edit parent: Page, index: Size, take child: Page, limits: Layout) {
  if not limits.is_overfull(child) { return parent.insert(index, Entry.of_child(child)) }

  var left = child
  right = left.split_off(left.middle())
  put_child(edit parent, index, right, limits)
  put_child(edit parent, index, left, limits)
}

// The tree grows at the top, so all its leaves stay at one depth.
fn settle_root(edit root: Page, edit pages: Pager) {
  while pages.layout().is_overfull(root) {
    old_root = replace(edit root, Page.empty(root.level + 1))
    put_child(edit root, 0, old_root, pages.layout())
  }
}
