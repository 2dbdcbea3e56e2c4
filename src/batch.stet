// Sorts a batch of the input's lines. Each line is a row, whose key ends at its first tab.
import masks
import sorted/numbers
import ./keys { Head, head_bytes }
import ./short_copy { key_block, value_block }

// A line's index has to fit in the low bits of the number that it's sorted by.
const index_bits = 16
const max_lines = 1 << index_bits
const index_mask: u64 = max_lines - 1

// The places in the text of a line's first byte, of its key's end, and of its own end.
pub data Line { start: Size, key_end: Size, end: Size }

pub fn Line.key(self, text: [u8]) -> [u8] {
  from text

  text[@start..@key_end]
}

// Adds the line's row, as it's written in a leaf.
pub inline fn Line.write(self, text: [u8], edit out: List<u8>) {
  value_start = min(@key_end + 1, @end)
  out.put_le16(u16(@key_end - @start))
  short_copy.extend(edit out, text, @start, @key_end, key_block)
  out.put_le16(u16(@end - value_start))
  short_copy.extend(edit out, text, value_start, @end, value_block)
}

// The size of the key and the value together.
pub fn Line.row_size(self) -> Int { @end - @start - Int(@key_end < @end) }

// `lines` are in their order of arrival, and `order` is for sorting them.
pub type Batch { pub readonly lines: List<Line> = [], order: List<u64> = [] }

pub fn Batch.new() -> Batch { Batch {} }

// Takes as many of the text's lines as a batch can have, and returns how many bytes they cover. A
// line needs its line feed, unless it ends the input.
pub simd fn Batch.find_lines(edit self, text: [u8], ends_input: Bool) -> Size {
  @lines.clear()
  var start = 0
  while start < text.size and @lines.size < max_lines {
    line = short_line_at(text, start) else line_at(text, start)
    if line.end == text.size and not ends_input { break }
    @lines.push(line)
    start = min(line.end + 1, text.size)
  }

  start
}

fn line_at(text: [u8], start: Size) -> Line {
  end = start + text[start..].find_or_end('\n')
  Line { start, key_end: start + text[start..end].find_or_end('\t'), end }
}

// Finds a line of under 96 bytes whose key has under 32, without a branch on their sizes.
inline fn short_line_at(text: [u8], start: Size) -> Line? {
  ahead = try text.slice(start, start + 96)
  near_feeds = masks.bitmask_x32(at => ahead[at] == '\n')
  far_feeds = masks.bitmask_x64(at => ahead[32 + at] == '\n')
  key_ends = near_feeds | masks.bitmask_x32(at => ahead[at] == '\t')
  size = near_feeds.trailing_zeros() + Int(near_feeds == 0) * far_feeds.trailing_zeros()
  if size == 96 or key_ends == 0 { return none }
  Line { start, key_end: start + key_ends.trailing_zeros(), end: start + size }
}

// Sorts the lines by key. Those with equal keys stay in their order.
pub fn Batch.sort(edit self, text: [u8]) {
  if @lines.is_empty() { return @order.clear() }

  // Each line is sorted by the first bits of its key that aren't the same in all of them.
  heads = @find_heads(text)
  shift = heads.varying.leading_zeros() % 64
  for index, edit item in @order { item = ((item <<% shift) & ~index_mask) | u64(index) }
  if not @order.is_sorted() { numbers.sort_u64s(edit @order) }

  is_exact = not heads.are_cut_short and (heads.varying <<% shift) & index_mask == 0
  if not is_exact { @settle_ties(text) }
}

// Sorts the lines that those bits didn't tell apart.
fn Batch.settle_ties(edit self, text: [u8]) {
  var at = 1
  while at < @order.size {
    first = at - 1
    while at < @order.size and @order[at] ^ @order[first] <= index_mask { at += 1 }
    if at - first > 1 { sort_by_key(edit @order[first..at], @lines, text) }
    at += 1
  }
}

fn sort_by_key(edit ties: [u64], lines: [Line], text: [u8]) {
  if ties.is_sorted_by(item => lines[Int(item & index_mask)].key(text)) { return }
  ties.sort_by(item => lines[Int(item & index_mask)].key(text))
}

// `varying` has the bits that aren't the same in all the heads.
data Heads { varying: u64, are_cut_short: Bool }

// Fills `order` with the head of each key, after passing over bytes that all of them begin with.
fn Batch.find_heads(edit self, text: [u8]) -> Heads {
  var skipped = 0
  @order.truncate(@lines.size)
  @order.grow_to(@lines.size, 0)
  loop {
    var all_bits = Head.max_value(), any_bits: Head = 0, shortest = Int.max_value()
    for index, line in @lines {
      size = line.key_end - line.start - skipped
      head = keys.head_at(text, line.start + skipped, size)
      @order[index] = head
      all_bits &= head
      any_bits |= head
      shortest = min(shortest, size)
    }

    heads = Heads { varying: all_bits ^ any_bits, are_cut_short: keys.any_is_cut_short(any_bits) }
    shared_bytes = min(min(heads.varying.leading_zeros() / 8, head_bytes), shortest)
    if shared_bytes == 0 or not heads.are_cut_short { return heads }
    skipped += shared_bytes
  }
}

// Returns the line that has `position` others before it, once they're sorted.
pub fn Batch.sorted_line(self, position: Size) -> Line {
  @lines[Int(@order[position] & index_mask)]
}

// Adds the rows from `first` up to `end` in their sorted order, as they're written in a leaf.
pub simd fn Batch.write(self, text: [u8], first: Size, end: Size, edit out: List<u8>) {
  for position in first..end {
    if position + 16 < @order.size {
      @lines.prefetch(Int(@order[position + 16] & index_mask))
      text.prefetch(@sorted_line(position + 8).start)
      text.prefetch(@sorted_line(position + 8).start + 64)
    }

    @sorted_line(position).write(text, edit out)
  }
}
