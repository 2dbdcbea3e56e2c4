// The quick way to ask a store a question. It gives the answers that a `Store` gives, from the same
// pages, but looks at them where they were read and doesn't decode them.
//
// Writers wait for a snapshot to be closed or pinned, and it never sees their changes.
import io
import ./audit { Report }
import ./free_space { FreeSpace }
import ./lookup { Rank }
import ./page { Row }
import ./page_file { PageFile }
import ./page_view { PageView }
import ./pager
import ./printout { Printout }
import ./tree_rows { StoredRows, is_sorted, is_start_of, rows_in, views_agree_with }

pub unique type Snapshot { file: PageFile, root: PageView, free: FreeSpace }
  claim @root.is_shown()

// The store's rows, in order, given the rows beneath each page but the root.
pub spec fn Snapshot.rows(self, disk: StoredRows) -> [Row] { rows_in(@root.entries, disk) }

pub fn open(folder: io.Folder) -> Snapshot {
  claim if succeeds { result.pages_read() == 1 }

  var file = page_file.open(folder, :reading), root = PageView.new()
  free = pager.read_header(root.read_root(pager.header_bytes, edit file), file)
  Snapshot { file, root, free }
}

pub fn Snapshot.pin(edit self) { @file.pin() }

pub fn Snapshot.row_count(self) -> Size {
  claim every disk: StoredRows { result == @rows(disk).size }

  @root.count
}

pub fn Snapshot.levels(self) -> Int { @root.level + 1 }

// This counts every page since the store was opened, beginning with the root.
pub fn Snapshot.pages_read(self) -> Int { @file.pages_read }

// Returns the row that has `position` rows before it, if there is one.
pub fn Snapshot.row_at(edit self, position: Size) -> Row? {
  claim every disk: StoredRows {
    if succeeds and views_agree_with(disk) { result == (old self).rows(disk).get(position) }
  }

  // The root is in memory, and at most one page is read at each level below it.
  claim @pages_read() - old @pages_read() <= old @levels() - 1
  claim never uses files except [PageFile.read_run]

  if position >= @root.count { return none }

  var view = copy @root, offset = position
  while view.level > 0 {
    invariant view.is_shown() and offset < view.count
    invariant every disk: StoredRows {
      if views_agree_with(disk) {
        rows_in(view.entries, disk)[offset] == (old self).rows(disk)[position]
      }
    }

    place = view.locate(offset)
    prove every disk: StoredRows {
      rows_in(view.entries, disk)[offset]
        == tree_rows.rows_beneath(view.entries[place.index], disk)[place.offset]
    } by {
      tree_rows.rows_around(view.entries, place.index, disk)
    }

    offset = place.offset
    view.read_child(view.child(place.index), view.level - 1, edit @file)
  }

  proof tree_rows.rows_of_leaf(view.entries)
  Row { key: view.key(offset), value: view.value(offset) }
}

pub fn Snapshot.rank(edit self, key: [u8]) -> Rank {
  // The rows before the rank are exactly those with smaller keys.
  claim every disk: StoredRows {
    rows = (old self).rows(disk)
    if succeeds and views_agree_with(disk) and is_sorted(rows) {
      result.position <= rows.size
        and (every at, row in rows { (at < result.position) == (row.key[..] < key) })
        and result.position == rows.count(row => row.key[..] < key)
        and result.is_found == any row in rows { row.key == key }
    }
  }

  claim @pages_read() - old @pages_read() <= old @levels() - 1
  claim never uses files except [PageFile.read_run]

  rank_beneath(@root, key, edit @file)
}

fn rank_beneath(root: PageView, key: [u8], edit file: PageFile) -> Rank {
  proved require root.is_shown()

  claim every disk: StoredRows {
    if succeeds and views_agree_with(disk) {
      rows = rows_in(root.entries, disk)
      is_start_of(key, rows, result.position)
        and result.is_found == (result.position < rows.size and rows[result.position].key == key)
    }
  }

  claim file.pages_read <= old file.pages_read + root.level

  var view = copy root, position = 0
  loop {
    invariant file.pages_read <= old file.pages_read + root.level - view.level
    invariant view.is_shown()
    invariant every disk: StoredRows {
      if views_agree_with(disk) {
        tree_rows.has_start_of(
          key,
          rows_in(root.entries, disk),
          position,
          rows_in(view.entries, disk),
        )
      }
    }

    index = view.start_of(key)
    prove every disk: StoredRows {
      if views_agree_with(disk) {
        tree_rows.leads_to_start_of(
          key,
          rows_in(root.entries, disk),
          position,
          view.entries,
          index,
          disk,
        )
      }
    } by {
      tree_rows.start_is_beneath(
        key,
        rows_in(root.entries, disk),
        position,
        view.entries,
        index,
        disk,
      )
    }

    position += view.count_before(index)
    if index == view.entry_count { return Rank { position, is_found: false } }
    if view.level == 0 { return Rank { position, is_found: view.key(index) == key } }
    view.read_child(view.child(index), view.level - 1, edit file)
  }
}

// Reads the whole store, and fails at the first flaw.
pub fn Snapshot.check(edit self) -> Report { audit.audit(@root, @free, edit @file) }

// Offers the printout `count` rows, from position `start` on. It reads only the pages above those
// rows, and each just once, even after the printout is full.
pub fn Snapshot.list<E>(
  edit self,
  start: Size,
  count: Size,
  edit out: Printout,
  print: fn([u8]) fails E,
) {
  require start + count <= @row_count()

  claim every disk: StoredRows {
    if succeeds and views_agree_with(disk) {
      out.has_taken(old out, (old self).rows(disk)[start..start + count])
    }
  }

  claim out.start == old out.start and out.is_printing == old out.is_printing
  claim every disk: StoredRows { @rows(disk) == (old self).rows(disk) }

  if count == 0 { return }

  var views = List.filled(@root.level, PageView.new())
  list_beneath(@root, start, count, edit views, edit @file, edit out, print)
}

// `views` has one for each level below this page.
fn list_beneath<E>(
  parent: PageView,
  start: Size,
  count: Size,
  edit views: [PageView],
  edit file: PageFile,
  edit out: Printout,
  print: fn([u8]) fails E,
) {
  proved require parent.is_shown() and count >= 1 and start + count <= parent.count

  claim every disk: StoredRows {
    if succeeds and views_agree_with(disk) {
      out.has_taken(old out, rows_in(parent.entries, disk)[start..start + count])
    }
  }

  claim out.start == old out.start and out.is_printing == old out.is_printing

  if parent.level == 0 {
    proof tree_rows.rows_of_leaf(parent.entries)
    return out.add(parent, start, start + count, print)
  }

  first = parent.locate(start)
  end = parent.locate(start + count - 1).index + 1
  var offset = first.offset, left = count
  for index in first.index..end {
    spec before = parent.entries[..index].sum(entry => entry.count)

    invariant out.start == old out.start and out.is_printing == old out.is_printing
    invariant 0 <= left <= count and (index == end) == (left == 0)
    invariant index == end
      or (before + offset == start + count - left and offset < parent.entries[index].count)
    invariant every disk: StoredRows {
      if views_agree_with(disk) {
        out.has_taken(old out, rows_in(parent.entries, disk)[start..start + count - left])
      }
    }

    parent.show_child(index, end, edit views[0], edit file)
    part = min(left, views[0].count - offset)
    prove every disk: StoredRows {
      if views_agree_with(disk) {
        rows_in(views[0].entries, disk)[offset..offset + part]
          == rows_in(parent.entries, disk)[start + count - left..start + count - left + part]
      }
    } by {
      tree_rows.rows_around(parent.entries, index, disk)
    }

    list_beneath(views[0], offset, part, edit views[1..], edit file, edit out, print)
    left -= part
    offset = 0
  }
}
