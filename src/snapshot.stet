// The quick way to ask a store a question. It gives the answers that a `Store` gives, from the same
// pages, but looks at them where they were read and doesn't decode them.
//
// Writers wait for a snapshot to be closed or pinned, and it never sees their changes.
import ./audit { Report }
import ./free_space { FreeSpace }
import ./lookup { Rank }
import ./page { Row }
import ./page_file { PageFile }
import ./page_view { PageView }
import ./pager

pub unique type Snapshot { file: PageFile, root: PageView, free: FreeSpace }

pub fn open(folder: Path) -> Snapshot {
  claim if succeeds { result.pages_read() == 1 }

  var file = page_file.open(folder, :reading), root = PageView.new()
  free = pager.read_header(root.read_root(pager.header_bytes, edit file), file)
  Snapshot { file, root, free }
}

pub fn Snapshot.pin(edit self) { @file.pin() }

pub fn Snapshot.row_count(self) -> Size { @root.count }

pub fn Snapshot.levels(self) -> Int { @root.level + 1 }

// This counts every page since the store was opened, beginning with the root.
pub fn Snapshot.pages_read(self) -> Int { @file.pages_read }

// Returns the row that has `position` rows before it, if there is one.
pub fn Snapshot.row_at(edit self, position: Size) -> Row? {
  // The root is in memory, and at most one page is read at each level below it.
  claim @pages_read() - old @pages_read() <= old @levels() - 1
  claim never uses files except [PageFile.read_run]

  if position >= @root.count { return none }

  var view = copy @root, offset = position
  while view.level > 0 {
    place = view.locate(offset)
    offset = place.offset
    view.read_child(view.child(place.index), view.level - 1, edit @file)
  }

  Row { key: view.key(offset), value: view.value(offset) }
}

pub fn Snapshot.rank(edit self, key: [u8]) -> Rank {
  claim @pages_read() - old @pages_read() <= old @levels() - 1
  claim never uses files except [PageFile.read_run]

  var view = copy @root, position = 0
  loop {
    invariant @pages_read() - old @pages_read() <= old @levels() - 1 - view.level

    index = view.start_of(key)
    position += view.count_before(index)
    if index == view.entry_count { return Rank { position, is_found: false } }
    if view.level == 0 { return Rank { position, is_found: view.key(index) == key } }
    view.read_child(view.child(index), view.level - 1, edit @file)
  }
}

// Reads the whole store, and fails at the first flaw.
pub fn Snapshot.check(edit self) -> Report { audit.audit(@root, @free, edit @file) }

// Passes `visit` the leaves that have `count` rows from position `start` on, each with the indexes
// at which those rows begin and end. It reads only the pages above those rows, and each just once.
pub fn Snapshot.each_leaf<E>(
  edit self,
  start: Size,
  count: Size,
  visit: fn(PageView, Size, Size) fails E,
) {
  require start + count <= @row_count()

  if count == 0 { return }

  var views = List.filled(@root.level, PageView.new())
  each_leaf_beneath(@root, start, count, edit views, edit @file, visit)
}

// `views` has one for each level below this page.
fn each_leaf_beneath<E>(
  parent: PageView,
  start: Size,
  count: Size,
  edit views: [PageView],
  edit file: PageFile,
  visit: fn(PageView, Size, Size) fails E,
) {
  if parent.level == 0 { return visit(parent, start, start + count) }

  first = parent.locate(start)
  end = parent.locate(start + count - 1).index + 1
  var offset = first.offset, left = count
  for index in first.index..end {
    parent.show_child(index, end, edit views[0], edit file)
    part = min(left, views[0].count - offset)
    each_leaf_beneath(views[0], offset, part, edit views[1..], edit file, visit)
    left -= part
    offset = 0
  }
}
