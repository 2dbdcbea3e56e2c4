// Sorts a batch of the input's lines. Each line is a row, whose key ends at its first tab.
import sorted/numbers
import ./keys { Head, head_bytes }

// A line's index has to fit in the low bits of the number that it's sorted by.
const index_bits = 16
const max_lines = 1 << index_bits
const index_mask: u64 = max_lines - 1

// The places in the text of a line's first byte, of its key's end, and of its own end.
pub data Line { start: Size, key_end: Size, end: Size }

pub fn Line.key(self, text: [u8]) -> [u8] {
  from text

  text[@start..@key_end]
}

pub fn Line.value(self, text: [u8]) -> [u8] {
  from text

  text[min(@key_end + 1, @end)..@end]
}

// The size of the key and the value together.
pub fn Line.row_size(self) -> Int { @end - @start - Int(@key_end < @end) }

// `lines` are in their order of arrival, and `order` is for sorting them.
pub type Batch { pub readonly lines: List<Line> = [], order: List<u64> = [] }

pub fn Batch.new() -> Batch { Batch {} }

// Takes as many of the text's lines as a batch can have, and returns how many bytes they cover. A
// line needs its line feed, unless it ends the input.
pub fn Batch.find_lines(edit self, text: [u8], ends_input: Bool) -> Size {
  @lines.clear()
  var start = 0
  while start < text.size and @lines.size < max_lines {
    end = start + text[start..].find_or_end('\n')
    if end == text.size and not ends_input { break }
    @lines.push(Line { start, key_end: start + text[start..end].find_or_end('\t'), end })
    start = min(end + 1, text.size)
  }

  start
}

// Sorts the lines by key. Those with equal keys stay in their order.
pub fn Batch.sort(edit self, text: [u8]) {
  if @lines.is_empty() { return @order.clear() }

  // Each line is sorted by the first bits of its key that aren't the same in all of them.
  shared_bits = @find_heads(text)
  for index, edit item in @order { item = ((item <<% shared_bits) & ~index_mask) | u64(index) }
  if not @order.is_sorted() { numbers.sort_u64s(edit @order) }

  // Those bits may not tell some lines apart.
  var at = 1
  while at < @order.size {
    first = at - 1
    while at < @order.size and @order[at] ^ @order[first] <= index_mask { at += 1 }
    if at - first > 1 { sort_by_key(edit @order[first..at], @lines, text) }
    at += 1
  }
}

fn sort_by_key(edit ties: [u64], lines: [Line], text: [u8]) {
  if ties.is_sorted_by(item => lines[Int(item & index_mask)].key(text)) { return }
  ties.sort_by(item => lines[Int(item & index_mask)].key(text))
}

// Fills `order` with the head of each key, after passing over bytes that all of them begin with.
// Returns the number of bits that all those heads begin with.
fn Batch.find_heads(edit self, text: [u8]) -> Int {
  var skipped = 0
  loop {
    var all_bits = Head.max_value(), any_bits: Head = 0, shortest = Int.max_value(), longest = 0
    @order.clear()
    for line in @lines {
      size = line.key_end - line.start - skipped
      head = keys.head_at(text, line.start + skipped, size)
      @order.push(head)
      all_bits &= head
      any_bits |= head
      shortest = min(shortest, size)
      longest = max(longest, size)
    }

    shared_bits = min((all_bits ^ any_bits).leading_zeros(), 8 * head_bytes)
    shared_bytes = min(shared_bits / 8, shortest)
    if shared_bytes == 0 or longest <= head_bytes { return shared_bits }
    skipped += shared_bytes
  }
}

// Returns the line that has `position` others before it, once they're sorted.
pub fn Batch.sorted_line(self, position: Size) -> Line {
  @lines[Int(@order[position] & index_mask)]
}
