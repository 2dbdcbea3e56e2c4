// What several modules' tests need.
import io
import system { FakeDisk }
import ./frame
import ./page { Entry, Page, PageNumber, Row }
import ./scratch { Scratch }
import ./sorted_rows { SortedRows }
import ./store
import ./store_folder

with Fs, Disk, FileInfo, FileControl = FakeDisk.new()

pub fn test_folder() -> io.Folder { store_folder.open("store") }

// Makes the store in the test's folder, with the smallest pages. The rows arrive in this order.
pub fn save_store(rows: [Row]) {
  store.create("store", 256)
  var engine = store.open(test_folder(), :writing)
  for row in rows { _ = engine.insert(row) }
  _ = engine.commit()
}

// Sets a byte of a page's contents in such a store's file, and gives the page a checksum to match
// unless it's told not to.
pub fn forge(number: PageNumber, at: Size, byte: u8, mends_checksum: Bool = true) {
  var page = copy Fs.files["store/pages"].chunk(number, 256)
  page[frame.frame_bytes + at] = byte
  if mends_checksum { page = frame.wrap(number, page[frame.frame_bytes..], 256) }
  Fs.files["store/pages"].chunk(number, 256).copy_from(page)
}

pub fn page_of(level: Size, take entries: List<Entry>) -> Page {
  var made = Page.empty(level)
  for entry in take entries { made.insert(made.entries.size, entry) }
  made
}

pub fn row_of(key: Str, value: Str) -> Row { Row { key: key.bytes, value: value.bytes } }

// The plain way to read a line. The key ends at the first tab, and a line without one has an empty
// value.
pub fn parse_row(line: [u8]) -> Row {
  (key, value) = line.cut('\t')
  Row { key, value: value else [] }
}

// The plain way to write a row as it is in a leaf.
pub fn write_row(key: [u8], value: [u8], edit out: List<u8>) {
  for field in [key, value] {
    out.put_le16(u16(field.size))
    out.extend(field)
  }
}

// Each run has to be sorted, and its rows have to fit the smallest pages.
pub fn merge_of(runs: [List<Row>]) -> SortedRows {
  var written = Scratch.new(io.Folder.open_to_edit(".")), run_ends = List<Size>()
  for run in runs {
    for row in run { write_row(row.key, row.value, edit written.tail) }
    run_ends.push(written.size())
  }

  SortedRows.new(written, run_ends, 32, proof_only(runs))
}
