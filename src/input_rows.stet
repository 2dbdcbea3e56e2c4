// The rows that a load's input stands for. Only claims use this module.
import ./page { Row }

// Each line is a row, even a blank one. The last needn't end with a line feed.
pub spec fn rows_of_text(text: [u8]) -> [Row] {
  decreases text.size

  if text.is_empty() { return [] }
  end = text.find_where(byte => byte == '\n') else return [row_of_line(text)]
  [row_of_line(text[..end])] + rows_of_text(text[end + 1..])
}

// The key ends at the first tab, and a line without one has an empty value.
pub spec fn row_of_line(line: [u8]) -> Row {
  tab = line.find_where(byte => byte == '\t') else return Row { key: line, value: [] }
  Row { key: line[..tab], value: line[tab + 1..] }
}

pub spec fn is_between_lines(text: [u8], at: Int) -> Bool {
  at == 0 or at == text.size or (0 < at < text.size and text[at - 1] == '\n')
}

pub proof fn rows_of_cut(text: [u8], at: Int) {
  require is_between_lines(text, at)
  decreases text.size
  claim rows_of_text(text) == rows_of_text(text[..at]) + rows_of_text(text[at..])

  if 0 < at < text.size and text.find_where(byte => byte == '\n') is some(end) {
    rows_of_cut(text[end + 1..], at - end - 1)
  }
}
