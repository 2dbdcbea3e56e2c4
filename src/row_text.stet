// Rows as the command reads and prints them: one on each line, with tabs between the fields.
import ./page { Row }
import ./page_view { PageView }
import ./short_copy

pub table Unprintable | message: Literal {
  key                 | "a key can't contain a tab or a line feed"
  value               | "a value can't contain a line feed"
}

// Refuses a row that couldn't be told apart from others once it's printed.
pub fn printable_row(take key: List<u8>, take value: List<u8>) -> Row {
  if key.has('\t') or key.has('\n') { fail Unprintable.key }
  if value.has('\n') { fail Unprintable.value }
  Row { key, value }
}

// The line that's printed for a row.
pub spec fn line_of(position: Int, row: Row) -> [u8] {
  signed_decimal(position) + ['\t'] + row.key + ['\t'] + row.value + ['\n']
}

pub fn write_row(position: Int, key: [u8], value: [u8], edit out: List<u8>) {
  claim out == old out + line_of(position, Row { key, value })

  out.extend("{position}\t")
  out.extend(key)
  out.push('\t')
  out.extend(value)
  out.push('\n')
}

// Writes what `write_row` would for one row after another. `label` has the next position's digits
// and a tab, which always fit, since no tree has 10^15 rows. Its last digit is kept in `units`
// instead, because the label is slow to copy just after a byte of it has changed.
pub type RowPrinter { label: [u8; 16], digit_count: Size, units: u8 }

pub fn RowPrinter.new(position: Size) -> RowPrinter {
  digits = "{position}"
  var label = [u8('\t'); 16]
  label[..digits.size].copy_from(digits.bytes)
  RowPrinter { label, digit_count: digits.size, units: label[digits.size - 1] }
}

// Adds a leaf's rows from index `first` up to `end`.
pub simd fn RowPrinter.print(
  edit self,
  leaf: PageView,
  first: Size,
  end: Size,
  edit out: List<u8>,
) {
  for index in first..end {
    @print_position(edit out)
    leaf.copy_key(index, edit out)
    out.push('\t')
    leaf.copy_value(index, edit out)
    out.push('\n')
  }
}

inline fn RowPrinter.print_position(edit self, edit out: List<u8>) {
  short_copy.extend(edit out, @label, 0, @digit_count + 1, 16)
  out[out.size - 2] = @units
  if @units < '9' { @units += 1 } else { @carry() }
}

fn RowPrinter.carry(edit self) {
  @units = '0'
  for at in reverse 0..@digit_count - 1 {
    if @label[at] < '9' {
      @label[at] += 1
      return
    }

    @label[at] = '0'
  }

  @label[@digit_count - 1] = '0'
  @label[0] = '1'
  @label[@digit_count] = '0'
  @digit_count += 1
}

test "a printer counts on from any position" {
  start = each(0, 9, 95, 1899, 99_999_999_999_999, 1 << 48)
  var printer = RowPrinter.new(start)
  for position in start..start + 120 {
    var out = List<u8>()
    printer.print_position(edit out)
    expect out == "{position}\t".bytes
  }
}
