// A leaf that's being filled, held as the bytes that will be written.
import cursor
import ./layout { Layout }
import ./page { Entry, Page, PageNumber }
import ./page_format
import ./sorted_rows { SortedRows }

// The level and the number of entries
const header_bytes = 3

// `last_start` is where the last row begins in `contents`.
pub type LeafBytes {
  pub readonly contents: List<u8> = [0, 0, 0],
  pub readonly count: Size = 0,
  last_start: Size = header_bytes,
}

pub fn LeafBytes.empty() -> LeafBytes { LeafBytes {} }

// The number of bytes that the rows take.
pub fn LeafBytes.size(self) -> Int { @contents.size - header_bytes }

pub fn LeafBytes.clear(edit self) {
  @contents.truncate(header_bytes)
  @set_count(0)
}

// Adds `count` rows, of which the last takes `last_size` bytes.
pub fn LeafBytes.add(edit self, rows: [u8], count: Size, last_size: Size) {
  @contents.extend(rows)
  @set_count(@count + count)
  @last_start = @contents.size - last_size
}

pub inline fn LeafBytes.add_next(edit self, rows: SortedRows) {
  @last_start = @contents.size
  rows.write(edit @contents)
  @set_count(@count + 1)
}

fn LeafBytes.set_count(edit self, count: Size) {
  @count = count
  @contents.store_le16(1, u16(count))
}

// Moves rows from the end of this leaf to the start of the next, which has too few, until this one
// has little more than half of their bytes.
pub fn LeafBytes.share_with(edit self, edit next: LeafBytes) {
  require 0 < next.size() <= @size()

  var kept = 0, end = header_bytes
  while 2 * (end - header_bytes) < @size() + next.size() {
    @last_start = end
    value_at = end + 2 + @contents.load_le16(end)
    end = value_at + 2 + @contents.load_le16(value_at)
    kept += 1
  }

  next.contents.replace_range(header_bytes, header_bytes, copy @contents[end..])
  next.last_start += @contents.size - end
  next.set_count(next.count + @count - kept)
  @contents.truncate(end)
  @set_count(kept)
}

// Its parent's entry for it, once it's stored as this page.
pub fn LeafBytes.entry(self, number: PageNumber) -> Entry {
  key = @contents[@last_start + 2..][..@contents.load_le16(@last_start)]
  Entry.of_stored(key, @count, number)
}

pub fn LeafBytes.decoded(self, limits: Layout) -> Page {
  var input = cursor.new(@contents)
  page_format.read_page(edit input, limits) catch _ { panic("only whole rows that fit are added") }
}
