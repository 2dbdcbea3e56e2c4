// Rows as the command reads and prints them: one on each line, with tabs between the fields.
import ./page { Row }

pub table Unprintable | message: Literal {
  key                 | "a key can't contain a tab or a line feed"
  value               | "a value can't contain a line feed"
}

// Refuses a row that couldn't be told apart from others once it's printed.
pub fn printable_row(take key: List<u8>, take value: List<u8>) -> Row {
  if key.has('\t') or key.has('\n') { fail Unprintable.key }
  if value.has('\n') { fail Unprintable.value }
  Row { key, value }
}

// The key ends at the first tab. A line without one has an empty value.
pub fn parse_row(line: [u8]) -> Row {
  (key, value) = line.cut('\t')
  Row { key, value: value else [] }
}

pub fn write_row(position: Int, key: [u8], value: [u8], edit out: List<u8>) {
  out.extend("{position}\t")
  out.extend(key)
  out.push('\t')
  out.extend(value)
  out.push('\n')
}
