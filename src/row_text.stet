// Rows as the command reads and prints them: one on each line, with tabs between the fields.
import ./page { Row }
import ./page_view { PageView }
import ./short_copy

pub table Unprintable | message: Literal {
  key                 | "a key can't contain a tab or a line feed"
  value               | "a value can't contain a line feed"
}

// Refuses a row that couldn't be told apart from others once it's printed.
pub fn printable_row(take key: List<u8>, take value: List<u8>) -> Row {
  if key.has('\t') or key.has('\n') { fail Unprintable.key }
  if value.has('\n') { fail Unprintable.value }
  Row { key, value }
}

// The line that's printed for a row.
pub spec fn line_of(position: Int, row: Row) -> [u8] {
  signed_decimal(position) + ['\t'] + row.key + ['\t'] + row.value + ['\n']
}

// The lines for rows that follow each other, from this position on.
pub spec fn lines_of(start: Int, rows: [Row]) -> [u8] {
  last = rows.last() else return []
  lines_of(start, rows[..rows.size - 1]) + line_of(start + rows.size - 1, last)
}

pub proof fn lines_of_join(start: Int, left: [Row], right: [Row]) {
  claim lines_of(start, left + right) == lines_of(start, left) + lines_of(start + left.size, right)
}

pub fn write_row(position: Int, key: [u8], value: [u8], edit out: List<u8>) {
  claim out == old out + line_of(position, Row { key, value })

  out.extend("{position}\t")
  out.extend(key)
  out.push('\t')
  out.extend(value)
  out.push('\n')
}

// Writes what `write_row` would for one row after another. `label` has the next position's digits
// and a tab, which always fit, since no tree has 10^15 rows. Its last digit is kept in `units`
// instead, because the label is slow to copy just after a byte of it has changed.
pub type RowPrinter {
  label: [u8; 16],
  digit_count: Size,
  units: u8,
  pub readonly next: ProofOnly<Position>,
}
  claim @next.number >= 0 and @units == '0' + @next.number % 10
  claim is_label(@label, @digit_count, @next.number / 10)

pub spec data Position { number: Int }

// Zero has no digits here.
spec fn digits_of(number: Int) -> [u8] {
  if number <= 0 { [] } else { digits_of(number / 10) + [u8('0' + number % 10)] }
}

// The label has the digits of `tens`, a place for the units, and then tabs.
spec fn is_label(label: [u8], digit_count: Int, tens: Int) -> Bool {
  1 <= digit_count <= label.size
    and label[..digit_count - 1] == digits_of(tens)
    and every at in digit_count..label.size { label[at] == '\t' }
}

proof fn is_decimal(number: Int) {
  require number >= 0
  decreases number
  claim signed_decimal(number) == digits_of(number / 10) + [u8('0' + number % 10)]

  if number >= 10 { is_decimal(number / 10) }
}

// Adds one to the number that these digits spell.
spec fn counted_on(digits: [u8]) -> [u8] {
  last = digits.last() else return ['1']
  rest = digits[..digits.size - 1]
  if last < '9' { rest + [u8(last + 1)] } else { counted_on(rest) + ['0'] }
}

proof fn counts_on(number: Int) {
  require number >= 0
  decreases number
  claim digits_of(number + 1) == counted_on(digits_of(number))

  if number > 0 { counts_on(number / 10) }
}

pub fn RowPrinter.new(position: Size) -> RowPrinter {
  claim result.next.number == position

  proof is_decimal(position)
  digits = "{position}"
  var label = [u8('\t'); 16]
  label[..digits.size].copy_from(digits.bytes)
  RowPrinter {
    label,
    digit_count: digits.size,
    units: label[digits.size - 1],
    next: proof_only(Position { number: position }),
  }
}

// Adds a leaf's rows from index `first` up to `end`.
pub simd fn RowPrinter.print(
  edit self,
  leaf: PageView,
  first: Size,
  end: Size,
  edit out: List<u8>,
) {
  proved require leaf.is_shown() and leaf.level == 0 and first <= end <= leaf.entry_count

  claim out == old out + lines_of(old @next.number, leaf.entries[first..end].map(page.row_of))
  claim @next.number == old @next.number + end - first

  for index in first..end {
    invariant out
      == old out + lines_of(old @next.number, leaf.entries[first..index].map(page.row_of))
    invariant @next.number == old @next.number + index - first

    @print_position(edit out)
    leaf.copy_key(index, edit out)
    out.push('\t')
    leaf.copy_value(index, edit out)
    out.push('\n')
  }
}

inline fn RowPrinter.print_position(edit self, edit out: List<u8>) {
  claim out == old out + signed_decimal(old @next.number) + ['\t']
  claim @next.number == old @next.number + 1

  proof is_decimal(@next.number)
  short_copy.extend(edit out, @label, 0, @digit_count + 1, 16)
  out[out.size - 2] = @units
  if @units < '9' {
    @units += 1
  } else {
    @units = '0'
    carry(edit @label, edit @digit_count)
    proof counts_on(@next.number / 10)
  }

  @next = proof_only(Position { number: @next.number + 1 })
}

fn carry(edit label: [u8; 16], edit digit_count: Size) {
  proved require 1 <= digit_count <= 16

  claim old digit_count <= digit_count <= 16
  claim label[..digit_count - 1] == counted_on((old label)[..old digit_count - 1])
  claim label[digit_count..] == (old label)[digit_count..]

  for at in reverse 0..digit_count - 1 {
    invariant counted_on((old label)[..digit_count - 1])
      == counted_on(label[..at]) + label[at..digit_count - 1]

    if label[at] < '9' {
      label[at] += 1
      return
    }

    label[at] = '0'
  }

  label[digit_count - 1] = '0'
  label[0] = '1'
  label[digit_count] = '0'
  digit_count += 1
}

test "a printer counts on from any position" {
  start = each(0, 9, 95, 1899, 99_999_999_999_999, 1 << 48)
  var printer = RowPrinter.new(start)
  for position in start..start + 120 {
    var out = List<u8>()
    printer.print_position(edit out)
    expect out == "{position}\t".bytes
  }
}
