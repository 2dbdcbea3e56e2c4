// Questions about the tree. None of these changes it.
import ./listing { StoredRows, reads_agree_with, rows_in, rows_around }
import ./page { Page, Row }
import ./page_file { PageFile }
import ./pager { Pager }

// Returns the row that has `position` rows before it in this page.
pub fn row_at(parent: Page, position: Size, edit pages: Pager) -> Row {
  require position < parent.count

  claim every disk: StoredRows {
    if succeeds and reads_agree_with(disk) { result == rows_in(parent.entries, disk)[position] }
  }

  // It reads at most one page for each level below this one, and reads in no other way.
  claim pages.file.pages_read <= old pages.file.pages_read + parent.level
  claim never uses files except [PageFile.read]

  place = parent.locate(position)
  entry = parent.entries[place.index]
  prove every disk: StoredRows {
    rows_in(parent.entries, disk)[position] == listing.rows_beneath(entry, disk)[place.offset]
  } by {
    rows_around(parent.entries, place.index, disk)
  }

  match entry.target {
    :value(value) => Row { key: entry.key, value }
    :loaded(child) => row_at(child, place.offset, edit pages)
    :stored(_) => row_at(pages.read_child(entry, parent.level - 1), place.offset, edit pages)
  }
}

// `position` is the number of rows with smaller keys, so it's where the key's first row is, or
// would be.
pub data Rank { position: Size, is_found: Bool }

pub fn rank(parent: Page, key: [u8], edit pages: Pager) -> Rank {
  claim every disk: StoredRows {
    if succeeds and reads_agree_with(disk) {
      rows = rows_in(parent.entries, disk)
      listing.is_start_of(key, rows, result.position)
        and result.is_found == (result.position < rows.size and rows[result.position].key == key)
    }
  }

  claim pages.file.pages_read <= old pages.file.pages_read + parent.level
  claim never uses files except [PageFile.read]

  index = parent.entries.partition_point(entry => entry.key[..] < key)
  entry = parent.entries.get(index) else return Rank { position: parent.count, is_found: false }
  prove every disk: StoredRows {
    rows_in(parent.entries, disk)
      == rows_in(parent.entries[..index], disk)
        + listing.rows_beneath(entry, disk)
        + rows_in(parent.entries[index + 1..], disk)
  } by {
    rows_around(parent.entries, index, disk)
  }

  within = match entry.target {
    :value(_) => Rank { position: 0, is_found: entry.key == key }
    :loaded(child) => rank(child, key, edit pages)
    :stored(_) => rank(pages.read_child(entry, parent.level - 1), key, edit pages)
  }

  Rank { ..within, position: parent.count_before(index) + within.position }
}

// Returns the position in this page of the first row that equals `row`. It goes through the entries
// that may have its key, and holds one page of each level at a time.
pub fn find(parent: Page, row: Row, edit pages: Pager) -> Size? {
  claim every disk: StoredRows {
    rows = rows_in(parent.entries, disk)
    if succeeds and reads_agree_with(disk) and listing.is_sorted(rows) { result == rows.find(row) }
  }

  claim never uses files except [PageFile.read]

  first = parent.entries.partition_point(entry => entry.key < row.key)
  var before = parent.count_before(first)
  for index in first..parent.entries.size {
    entry = parent.entries[index]
    within: Size? = match entry.target {
      :value(value) => if entry.key == row.key and value == row.value { 0 } else { none }
      :loaded(child) => find(child, row, edit pages)
      :stored(_) => find(pages.read_child(entry, parent.level - 1), row, edit pages)
    }

    if within is some(offset) { return before + offset }
    if entry.key > row.key { return none }
    before += entry.count
  }

  none
}

// Adds `count` rows to `out`, from position `start` on. It reads only the pages that have those
// rows beneath them, and each just once.
pub fn copy_rows(parent: Page, start: Size, count: Size, edit pages: Pager, edit out: List<Row>) {
  require start + count <= parent.count

  claim every disk: StoredRows {
    if succeeds and reads_agree_with(disk) {
      out == old out + rows_in(parent.entries, disk)[start..start + count]
    }
  }

  place = parent.locate(start)
  var offset = place.offset, left = count
  for index in place.index..parent.entries.size {
    spec before = parent.entries[..index].sum(entry => entry.count)

    invariant left == 0
      or (index < parent.entries.size
        and before + offset == start + count - left
        and offset < parent.entries[index].count)
    invariant every disk: StoredRows {
      if reads_agree_with(disk) {
        out == old out + rows_in(parent.entries, disk)[start..start + count - left]
      }
    }

    if left == 0 { return }
    entry = parent.entries[index]
    part = min(left, entry.count - offset)
    prove every disk: StoredRows {
      listing.rows_beneath(entry, disk)[offset..offset + part]
        == rows_in(parent.entries, disk)[start + count - left..start + count - left + part]
    } by {
      rows_around(parent.entries, index, disk)
    }

    match entry.target {
      :value(value) => out.push(Row { key: entry.key, value })
      :loaded(child) => copy_rows(child, offset, part, edit pages, edit out)
      :stored(_) => {
        copy_rows(pages.read_child(entry, parent.level - 1), offset, part, edit pages, edit out)
      }
    }

    left -= part
    offset = 0
  }
}
