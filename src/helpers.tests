// What several modules' tests need.
import io
import ./page { Row }
import ./scratch { Scratch }
import ./sorted_rows { SortedRows }
import ./store_folder

pub fn test_folder() -> io.Folder { store_folder.open("store") }

pub fn row_of(key: Str, value: Str) -> Row { Row { key: key.bytes, value: value.bytes } }

// The plain way to read a line. The key ends at the first tab, and a line without one has an empty
// value.
pub fn parse_row(line: [u8]) -> Row {
  (key, value) = line.cut('\t')
  Row { key, value: value else [] }
}

// The plain way to write a row as it is in a leaf.
pub fn write_row(key: [u8], value: [u8], edit out: List<u8>) {
  for field in [key, value] {
    out.put_le16(u16(field.size))
    out.extend(field)
  }
}

// Each run has to be sorted, and its rows have to fit the smallest pages.
pub fn merge_of(runs: [List<Row>]) -> SortedRows {
  var written = Scratch.new(io.Folder.open_to_edit(".")), run_ends = List<Size>()
  for run in runs {
    for row in run { write_row(row.key, row.value, edit written.tail) }
    run_ends.push(written.size())
  }

  SortedRows.new(written, run_ends, 32, proof_only(runs))
}
