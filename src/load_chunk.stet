// Sorts a chunk of a load's lines. Each line is a row, whose key ends at its first tab.
part load_chunk_lemmas

import masks
import sorted/numbers
import ./encoding { row_bytes, rows_bytes }
import ./input_rows { rows_of_text }
import ./keys { Head, head_bytes, head_for }
import ./page { Row }
import ./short_copy { key_block, value_block }
import ./sorting { comes_before, is_stable_sort }

// A line's index has to fit in the low bits of the number that it's sorted by.
const index_bits = 16
const max_lines = 1 << index_bits
const index_mask: u64 = max_lines - 1

// The places in the text of a line's first byte, of its key's end, and of its own end.
pub data Line { start: Size, key_end: Size, end: Size }

pub spec fn Line.is_in(self, text: [u8]) -> Bool { @start <= @key_end <= @end <= text.size }

pub spec fn Line.row(self, text: [u8]) -> Row {
  if not @is_in(text) { return Row { key: [], value: [] } }
  Row { key: text[@start..@key_end], value: text[min(@key_end + 1, @end)..@end] }
}

// It ends at the first line feed after its start, and its key at the first tab before that.
spec fn Line.is_line_of(self, text: [u8]) -> Bool {
  @is_in(text)
    and (every at in @start..@end { text[at] != '\n' })
    and (every at in @start..@key_end { text[at] != '\t' })
    and (@end == text.size or text[@end] == '\n')
    and (@key_end == @end or text[@key_end] == '\t')
}

pub fn Line.key(self, text: [u8]) -> [u8] {
  from text

  text[@start..@key_end]
}

// Adds the line's row, as it's written in a leaf.
pub inline fn Line.write(self, text: [u8], edit out: List<u8>) {
  claim if @is_in(text) {
    out == old out + row_bytes(@row(text)) and encoding.fits_format(@row(text))
  }

  value_start = min(@key_end + 1, @end)
  out.put_le16(u16(@key_end - @start))
  short_copy.extend(edit out, text, @start, @key_end, key_block)
  out.put_le16(u16(@end - value_start))
  short_copy.extend(edit out, text, value_start, @end, value_block)
}

// The size of the key and the value together.
pub fn Line.row_size(self) -> Int { @end - @start - Int(@key_end < @end) }

// `lines` are in their order of arrival, and `order` is for sorting them.
pub type Chunk { pub readonly lines: List<Line> = [], order: List<u64> = [] }
  claim @lines.size <= max_lines

pub spec fn Chunk.is_of(self, text: [u8]) -> Bool {
  every line in @lines { line.is_in(text) }
}

pub spec fn Chunk.rows(self, text: [u8]) -> [Row] { rows_at(@lines, text) }

pub spec fn Chunk.sorted_rows(self, text: [u8]) -> [Row] {
  sorting.picked(@rows(text), indexes_in(@order))
}

spec fn rows_at(lines: [Line], text: [u8]) -> [Row] { lines.map(line => line.row(text)) }

pub fn Chunk.new() -> Chunk { Chunk {} }

// Takes as many of the text's lines as a chunk can have, and returns how many bytes they cover. A
// line needs its line feed, unless it ends the input.
pub simd fn Chunk.find_lines(edit self, text: [u8], ends_input: Bool) -> Size {
  claim result <= text.size and @is_of(text) and @rows(text) == rows_of_text(text[..result])
  claim result == 0 or text[result - 1] == '\n' or (ends_input and result == text.size)
  claim (result == 0) == @lines.is_empty()

  @lines.clear()
  var start = 0
  while start < text.size and @lines.size < max_lines {
    invariant start == 0 or text[start - 1] == '\n' or (ends_input and start == text.size)

    // The lines so far are the rows of the text so far.
    invariant (every line in @lines { line.is_in(text) })
      and rows_at(@lines, text) == rows_of_text(text[..start])

    line = short_line_at(text, start) else line_at(text, start)
    if line.end == text.size and not ends_input { break }
    proof line_is_next_row(text, line)
    @lines.push(line)
    start = min(line.end + 1, text.size)
  }

  start
}

fn line_at(text: [u8], start: Size) -> Line {
  claim result.start == start and result.is_line_of(text)

  end = start + text[start..].find_or_end('\n')
  Line { start, key_end: start + text[start..end].find_or_end('\t'), end }
}

// Finds a line of under 96 bytes whose key has under 32, without a branch on their sizes.
inline fn short_line_at(text: [u8], start: Size) -> Line? {
  claim if result is some(line) { line.start == start and line.is_line_of(text) }

  ahead = try text.slice(start, start + 96)
  near_feeds = masks.bitmask_x32(at => ahead[at] == '\n')
  far_feeds = masks.bitmask_x64(at => ahead[32 + at] == '\n')
  key_ends = near_feeds | masks.bitmask_x32(at => ahead[at] == '\t')
  size = near_feeds.trailing_zeros() + Int(near_feeds == 0) * far_feeds.trailing_zeros()
  if size == 96 or key_ends == 0 { return none }
  prove size < 96 and ahead[size] == '\n' and every at in 0..size { ahead[at] != '\n' }
  Line { start, key_end: start + key_ends.trailing_zeros(), end: start + size }
}

// Sorts the lines by key. Those with equal keys stay in their order.
pub fn Chunk.sort(edit self, text: [u8]) {
  proved require @is_of(text)

  claim @lines == old @lines and is_stable_sort(@sorted_rows(text), @rows(text))

  if @lines.is_empty() { return @order.clear() }

  // Each line is sorted by the first bits of its key that aren't the same in all of them.
  heads = @find_heads(text)
  shift = heads.varying.leading_zeros() % 64
  spec found = @order
  for index, edit item in @order { item = item_for(item, shift, u64(index)) }
  spec items = @order
  if not @order.is_sorted() { numbers.sort_u64s(edit @order) }

  is_exact = not heads.are_cut_short and (heads.varying <<% shift) & index_mask == 0
  proof {
    items_sort_as_keys(@rows(text), found, heads, items, is_exact)
    sorted_items(@rows(text), items, @order, is_exact)
  }

  spec roughly = @order
  if not is_exact { @settle_ties(text) }
  proof settled_items(@rows(text), roughly, @order, is_exact)
}

// The number that a line is sorted by.
inline fn item_for(head: Head, shift: Int, index: u64) -> u64 {
  require 0 <= shift < 64

  ((head <<% shift) & ~index_mask) | index
}

// Sorts the lines that those bits didn't tell apart.
fn Chunk.settle_ties(edit self, text: [u8]) {
  proved require @is_of(text) and is_ascending(@order) and are_lines(@order, @lines.size)

  claim @lines == old @lines
    and is_permutation(@order, old @order)
    and has_tops_of(@order, old @order)
  claim are_ties_settled(@rows(text), @order)

  var at = 1
  while at < @order.size {
    spec done = min(at - 1, @order.size)

    invariant is_permutation(@order, old @order) and @order[done..] == (old @order)[done..]
    invariant are_ties_settled(@rows(text), @order[..done])
    invariant done == 0 or done == @order.size or top_of(@order[done - 1]) != top_of(@order[done])

    first = at - 1
    while at < @order.size and is_tie(@order[at], @order[first]) {
      invariant every tied in first..at { top_of(@order[tied]) == top_of(@order[first]) }

      at += 1
    }

    if at - first > 1 { sort_by_key(edit @order[first..at], @lines, text) }
    at += 1
  }
}

inline fn is_tie(left: u64, right: u64) -> Bool {
  claim result == (top_of(left) == top_of(right))

  left ^ right <= index_mask
}

fn sort_by_key(edit ties: [u64], lines: [Line], text: [u8]) {
  proved require (every line in lines { line.is_in(text) }) and are_lines(ties, lines.size)
  proved require every later in 0..ties.size {
    every earlier in 0..later { index_of(ties[earlier]) < index_of(ties[later]) }
  }

  claim is_permutation(ties, old ties)
  claim every at in 1..ties.size {
    comes_before(rows_at(lines, text), index_of(ties[at - 1]), index_of(ties[at]))
  }

  if ties.is_sorted_by(item => lines[Int(item & index_mask)].key(text)) { return }
  ties.sort_by(item => lines[Int(item & index_mask)].key(text))
}

// `varying` has the bits that aren't the same in all the heads.
data Heads { varying: u64, are_cut_short: Bool }

// Fills `order` with the head of each key, after passing over bytes that all of them begin with.
fn Chunk.find_heads(edit self, text: [u8]) -> Heads {
  proved require @is_of(text) and not @lines.is_empty()

  claim @lines == old @lines and are_heads(@order, @rows(text), result)

  var skipped = 0
  @order.truncate(@lines.size)
  @order.grow_to(@lines.size, 0)
  loop {
    var all_bits = Head.max_value(), any_bits: Head = 0, shortest = Int.max_value()
    for index, line in @lines {
      invariant every at in 0..index {
        @order[at] == head_for(@rows(text)[at].key[skipped..])
          and skipped + shortest <= @rows(text)[at].key.size
      }

      invariant shortest >= 0
        and every at in 0..index { is_between(all_bits, @order[at], any_bits) }

      size = line.key_end - line.start - skipped
      head = keys.head_at(text, line.start + skipped, size)
      @order[index] = head
      all_bits &= head
      any_bits |= head
      shortest = min(shortest, size)
    }

    heads = Heads { varying: all_bits ^ any_bits, are_cut_short: keys.any_is_cut_short(any_bits) }
    proof heads_are_found(@order, @rows(text), skipped, all_bits, any_bits, heads)
    shared_bytes = min(min(heads.varying.leading_zeros() / 8, head_bytes), shortest)
    if shared_bytes == 0 or not heads.are_cut_short { return heads }
    proof more_is_shared(@order, @rows(text), skipped, heads, shared_bytes)
    skipped += shared_bytes
  }
}

// Returns the line that has `position` others before it, once they're sorted.
pub fn Chunk.sorted_line(self, position: Size) -> Line {
  claim position < @order.size and @lines.has(result)
  claim every text: List<u8> { result.row(text) == @sorted_rows(text)[position] }

  @lines[Int(@order[position] & index_mask)]
}

// Adds the rows from `first` up to `end` in their sorted order, as they're written in a leaf.
pub simd fn Chunk.write(self, text: [u8], first: Size, end: Size, edit out: List<u8>) {
  proved require @is_of(text) and first <= end <= @sorted_rows(text).size

  claim out == old out + rows_bytes(@sorted_rows(text)[first..end])
  claim every position in first..end { encoding.fits_format(@sorted_rows(text)[position]) }

  for position in first..end {
    invariant out == old out + rows_bytes(@sorted_rows(text)[first..position])
    invariant every done in first..position { encoding.fits_format(@sorted_rows(text)[done]) }

    if position + 16 < @order.size {
      @lines.prefetch(Int(@order[position + 16] & index_mask))
      text.prefetch(@sorted_line(position + 8).start)
      text.prefetch(@sorted_line(position + 8).start + 64)
    }

    @sorted_line(position).write(text, edit out)
  }
}
