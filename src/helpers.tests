// What several modules' tests need.
import ./page { Row }

// The plain way to read a line. The key ends at the first tab, and a line without one has an empty
// value.
pub fn parse_row(line: [u8]) -> Row {
  (key, value) = line.cut('\t')
  Row { key, value: value else [] }
}
