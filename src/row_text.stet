// Rows as the command reads and prints them: one on each line, with tabs between the fields.
import ./page { Row }
import ./page_view { PageView }

pub table Unprintable | message: Literal {
  key                 | "a key can't contain a tab or a line feed"
  value               | "a value can't contain a line feed"
}

// Refuses a row that couldn't be told apart from others once it's printed.
pub fn printable_row(take key: List<u8>, take value: List<u8>) -> Row {
  if key.has('\t') or key.has('\n') { fail Unprintable.key }
  if value.has('\n') { fail Unprintable.value }
  Row { key, value }
}

pub fn write_row(position: Int, key: [u8], value: [u8], edit out: List<u8>) {
  out.extend("{position}\t")
  out.extend(key)
  out.push('\t')
  out.extend(value)
  out.push('\n')
}

// Writes what `write_row` would for one row after another. `label` has the next position's digits
// and a tab, which always fit, since no tree has 10^15 rows.
pub type RowPrinter { label: [u8; 16], digit_count: Size }

pub fn RowPrinter.new(position: Size) -> RowPrinter {
  digits = "{position}"
  var label = [u8('\t'); 16]
  label[..digits.size].copy_from(digits.bytes)
  RowPrinter { label, digit_count: digits.size }
}

// Adds a leaf's rows from index `first` up to `end`.
pub fn RowPrinter.print(edit self, leaf: PageView, first: Size, end: Size, edit out: List<u8>) {
  var at = out.size
  out.grow_by(leaf.entry_bytes(first, end).size + (end - first) * @label.size, 0)
  for index in first..end {
    // The whole label is quicker to copy than a part, and the row covers what isn't wanted.
    out[at..at + 16].copy_from(@label)
    at += @digit_count + 1
    at = put_field(leaf.key(index), '\t', at, edit out)
    at = put_field(leaf.value(index), '\n', at, edit out)
    @count_up()
  }

  out.truncate(at)
}

// Returns the place after the field and its ending.
fn put_field(field: [u8], ending: u8, at: Size, edit out: [u8]) -> Size {
  end = at + field.size
  out[at..end].copy_from(field)
  out[end] = ending
  end + 1
}

fn RowPrinter.count_up(edit self) {
  for at in reverse 0..@digit_count {
    if @label[at] < '9' {
      @label[at] += 1
      return
    }

    @label[at] = '0'
  }

  @label[0] = '1'
  @label[@digit_count] = '0'
  @digit_count += 1
}

test "a printer counts on from any position" {
  position = each(0, 9, 99, 1899, 99_999_999_999_999, 1 << 48)
  var printer = RowPrinter.new(position)
  printer.count_up()
  expect printer.label[..=printer.digit_count] == "{position + 1}\t".bytes
}
