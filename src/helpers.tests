// What several modules' tests need.
import ./page { Row }

// The plain way to read a line. The key ends at the first tab, and a line without one has an empty
// value.
pub fn parse_row(line: [u8]) -> Row {
  (key, value) = line.cut('\t')
  Row { key, value: value else [] }
}

// The plain way to write a row as it is in a leaf.
pub fn write_row(key: [u8], value: [u8], edit out: List<u8>) {
  for field in [key, value] {
    out.put_le16(u16(field.size))
    out.extend(field)
  }
}
