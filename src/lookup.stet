// Questions about the tree. None of these changes it.
import ./page { Page, Row }
import ./page_file { PageFile }
import ./pager { Pager }
import ./sightings { Search }
import ./tree_rows { AnyRows, StoredRows, reads_agree_with, rows_in, rows_around }

// Returns the row that has `position` rows before it in this page.
pub fn row_at(parent: Page, position: Size, edit pages: Pager) -> Row {
  require position < parent.count

  claim every disk: StoredRows {
    if succeeds and reads_agree_with(disk) { result == rows_in(parent.entries, disk)[position] }
  }

  // It reads at most one page for each level below this one, and reads in no other way.
  claim pages.file.pages_read <= old pages.file.pages_read + parent.level
  claim never uses files except [PageFile.read]

  place = parent.locate(position)
  entry = parent.entries[place.index]
  prove every disk: StoredRows {
    rows_in(parent.entries, disk)[position] == tree_rows.rows_beneath(entry, disk)[place.offset]
  } by {
    rows_around(parent.entries, place.index, disk)
  }

  match entry.target {
    :value(value) => Row { key: entry.key, value }
    :loaded(child) => row_at(child, place.offset, edit pages)
    :stored(_) => row_at(pages.read_child(entry, parent.level - 1), place.offset, edit pages)
  }
}

// `position` is the number of rows with smaller keys, so it's where the key's first row is, or
// would be.
pub data Rank { position: Size, is_found: Bool }

pub fn rank(parent: Page, key: [u8], edit pages: Pager) -> Rank {
  claim every disk: StoredRows {
    if succeeds and reads_agree_with(disk) {
      rows = rows_in(parent.entries, disk)
      tree_rows.is_start_of(key, rows, result.position)
        and result.is_found == (result.position < rows.size and rows[result.position].key == key)
    }
  }

  claim pages.file.pages_read <= old pages.file.pages_read + parent.level
  claim never uses files except [PageFile.read]

  index = parent.entries.partition_point(entry => entry.key[..] < key)
  entry = parent.entries.get(index) else return Rank { position: parent.count, is_found: false }
  prove every disk: StoredRows {
    rows_in(parent.entries, disk)
      == rows_in(parent.entries[..index], disk)
        + tree_rows.rows_beneath(entry, disk)
        + rows_in(parent.entries[index + 1..], disk)
  } by {
    rows_around(parent.entries, index, disk)
  }

  within = match entry.target {
    :value(_) => Rank { position: 0, is_found: entry.key == key }
    :loaded(child) => rank(child, key, edit pages)
    :stored(_) => rank(pages.read_child(entry, parent.level - 1), key, edit pages)
  }

  Rank { ..within, position: parent.count_before(index) + within.position }
}

// The page has the store's rows from `start` on, and the search has come as far as those.
spec fn begins_at(page: Page, start: Size, search: Search, all: [Row], disk: StoredRows) -> Bool {
  reads_agree_with(disk)
    and tree_rows.is_sorted(all)
    and start + page.count <= all.size
    and all[start..start + page.count] == rows_in(page.entries, disk)
    and search.has_reached(start, all)
}

// Returns the position of the row that's searched for, if it's beneath this page, whose rows begin
// at `start`. It goes through the entries that may have its key, and holds one page of each level
// at a time.
pub fn find(parent: Page, start: Size, edit search: Search, edit pages: Pager) -> Size? {
  claim search.row == old search.row and search.start == old search.start
  claim every disk: StoredRows {
    every all: AnyRows {
      if succeeds and begins_at(parent, start, old search, all, disk) {
        search.has_reached(result else start + parent.count, all)
          and (result is not some(position) or all.get(position) == search.row)
      }
    }
  }

  claim never uses files except [PageFile.read]

  first = parent.entries.partition_point(entry => entry.key < search.row.key)
  var position = start + parent.count_before(first)
  prove every disk: StoredRows {
    every all: AnyRows {
      if begins_at(parent, start, search, all, disk) {
        every at in start..position { all[at].key < search.row.key }
      }
    }
  } by {
    tree_rows.rows_cut(parent.entries, first, disk)
    prove first == 0 or all[position - 1].key == parent.entries[first - 1].key
  }

  for index in first..parent.entries.size {
    invariant search.row == old search.row and search.start == old search.start
    invariant position == start + parent.entries[..index].sum(entry => entry.count)
    invariant every disk: StoredRows {
      every all: AnyRows {
        if begins_at(parent, start, old search, all, disk) { search.has_reached(position, all) }
      }
    }

    entry = parent.entries[index]
    prove every disk: StoredRows {
      tree_rows.rows_beneath(entry, disk)
        == rows_in(parent.entries, disk)[position - start..position - start + entry.count]
    } by {
      rows_around(parent.entries, index, disk)
    }

    if position + entry.count > search.start {
      found: Size? = match entry.target {
        :value(value) => {
          if entry.key == search.row.key and search.meet(position, value) { position } else { none }
        }
        :loaded(child) => find(child, position, edit search, edit pages)
        :stored(_) => {
          find(pages.read_child(entry, parent.level - 1), position, edit search, edit pages)
        }
      }

      if found is not none { return found }
    }

    if entry.key > search.row.key { return none }
    position += entry.count
  }

  none
}

// Adds `count` rows to `out`, from position `start` on. It reads only the pages that have those
// rows beneath them, and each just once.
pub fn copy_rows(parent: Page, start: Size, count: Size, edit pages: Pager, edit out: List<Row>) {
  require start + count <= parent.count

  claim every disk: StoredRows {
    if succeeds and reads_agree_with(disk) {
      out == old out + rows_in(parent.entries, disk)[start..start + count]
    }
  }

  place = parent.locate(start)
  var offset = place.offset, left = count
  for index in place.index..parent.entries.size {
    spec before = parent.entries[..index].sum(entry => entry.count)

    invariant left == 0
      or (index < parent.entries.size
        and before + offset == start + count - left
        and offset < parent.entries[index].count)
    invariant every disk: StoredRows {
      if reads_agree_with(disk) {
        out == old out + rows_in(parent.entries, disk)[start..start + count - left]
      }
    }

    if left == 0 { return }
    entry = parent.entries[index]
    part = min(left, entry.count - offset)
    prove every disk: StoredRows {
      tree_rows.rows_beneath(entry, disk)[offset..offset + part]
        == rows_in(parent.entries, disk)[start + count - left..start + count - left + part]
    } by {
      rows_around(parent.entries, index, disk)
    }

    match entry.target {
      :value(value) => out.push(Row { key: entry.key, value })
      :loaded(child) => copy_rows(child, offset, part, edit pages, edit out)
      :stored(_) => {
        copy_rows(pages.read_child(entry, parent.level - 1), offset, part, edit pages, edit out)
      }
    }

    left -= part
    offset = 0
  }
}
