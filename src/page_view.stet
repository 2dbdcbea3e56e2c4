// A page of the tree, looked at in the bytes that were read. It's checked just as a `Page` is, but
// nothing is copied out of it, and its memory is used again for the next page.
part page_view_lemmas

import ./damage { Damage }
import ./encoding { entries_bytes, entry_at, entry_end, has_entry_at, is_page }
import ./frame
import ./keys
import ./layout { Layout }
import ./page { Entry, Page, PageNumber, Place }
import ./page_file { PageFile }
import ./page_format { Malformed, max_count, max_level }
import ./short_copy { key_block, value_block }

// Neighbors in the file are read together, up to this many bytes.
const max_run_bytes = 1 << 16

// `bytes` has the pages that were read together, beginning with page `first`. `shown` of them have
// had their turn. `starts` has the place there where each entry begins, and then where the last one
// ends. `count` is the number of rows beneath the page. `entries` are what decoding would give.
pub type PageView {
  bytes: List<u8> = [],
  first: PageNumber = 0,
  shown: Size = 0,
  starts: List<u32> = [],
  pub readonly level: Size = 0,
  pub readonly entry_count: Size = 0,
  pub readonly count: Size = 0,
  pub readonly entries: ProofOnly<List<Entry>> = proof_only([]),
}

// This is false of a new view, and may be of one whose last read failed.
pub spec fn PageView.is_shown(self) -> Bool {
  @entries.size == @entry_count < @starts.size
    and @count == @entries.sum(entry => entry.count)
    and (@level == 0 or @entry_count > 0)
    and (@level > 0 or @count == @entry_count)
    and encoding.are_storable(@entries, @level)
    and are_entries(@bytes, @starts, @level, @entries)
}

// The entries follow each other in the bytes, from these places.
spec fn are_entries(bytes: [u8], starts: [u32], level: Int, entries: [Entry]) -> Bool {
  entries.size < starts.size
    and starts[0] <= bytes.size
    and are_starts(bytes, starts[..entries.size + 1], level)
    and every index in 0..entries.size { entries[index] == entry_at(bytes, starts[index], level) }
}

spec fn are_starts(bytes: [u8], starts: [u32], level: Int) -> Bool {
  every index in 0..starts.size - 1 {
    has_entry_at(bytes, starts[index], level)
      and starts[index + 1] == entry_end(bytes, starts[index], level)
  }
}

// The view has the page that passed its checksum as this one, after a header of this size.
spec fn PageView.is_checked(self, number: PageNumber, header_bytes: Size) -> Bool {
  @is_shown() and any frame.unwrap(checked, _) returned contents {
    checked == number
      and header_bytes <= contents.size
      and is_page(contents[header_bytes..], @level, @entries)
  }
}

pub fn PageView.new() -> PageView { PageView {} }

// The page has to fit, and its children have to be stored.
pub fn PageView.of(shown: Page, limits: Layout) -> PageView {
  claim result.is_shown() and result.level == shown.level and result.entries == shown.entries

  var view = PageView { bytes: page_format.bytes_of(shown) }
  view.bytes.grow_to(limits.page_size, 0)
  view.find_entries(0, limits) catch _ { panic("a page that fits can be read back") }
  proof {
    encoding.page_reads_back(view.bytes, shown.level, shown.entries)
    encoding.page_reads_back(view.bytes, view.level, view.entries)
  }

  view.shown = 1
  view
}

// Shows the root, and returns the header that comes before it.
pub fn PageView.read_root(edit self, header_bytes: Size, edit file: PageFile) -> List<u8> {
  claim if succeeds { file.pages_read == old file.pages_read + 1 }
  claim if succeeds { @is_checked(0, header_bytes) }

  @read_run(0, 1, edit file)
  @show_next(header_bytes, file.layout())
  copy @bytes[frame.frame_bytes..][..header_bytes]
}

// Shows the page that a branch's entry points to, and checks that it's as the entry says. The
// caller will be asking for `run_size` pages that follow each other in the file, beginning with
// this one.
pub fn PageView.read_child(
  edit self,
  entry: Entry,
  level: Size,
  edit file: PageFile,
  run_size: Size = 1,
) {
  require run_size >= 1

  claim if succeeds { @count == entry.count and @level == level }
  claim if succeeds { entry.target is :stored(number) and @is_checked(number, 0) }
  claim file.pages_read <= old file.pages_read + run_size

  :stored(number) = entry.target else panic("only a stored child has a page to read")
  is_next_in_run = number == @first + @shown and @shown * file.page_size < @bytes.size
  if not is_next_in_run { @read_run(number, run_size, edit file) }
  @show_next(0, file.layout())

  if @level != level { fail Damage { page: number, flaw: :wrong_level } }
  if @count != entry.count { fail Damage { page: number, flaw: :wrong_count } }
  if @key(@entry_count - 1) != entry.key { fail Damage { page: number, flaw: :wrong_key } }
}

// Returns how many of `wanted` pages can be read together with the first, given each one's number.
pub fn run_size(wanted: Size, limits: Layout, number_of: fn(Size) -> PageNumber) -> Size {
  claim result >= 1

  most = min(wanted, max_run_bytes / limits.page_size)
  var size = 1
  while size < most and number_of(size) == number_of(0) + size { size += 1 }
  size
}

fn PageView.read_run(edit self, first: PageNumber, most: Size, edit file: PageFile) {
  file.read_run(first, most, edit @bytes)
  @first = first
  @shown = 0
}

fn PageView.show_next(edit self, header_bytes: Size, limits: Layout) {
  require header_bytes + frame.frame_bytes + 3 + limits.capacity() <= limits.page_size

  claim if succeeds { @is_checked(old @first + old @shown, header_bytes) }

  number = @first + @shown
  _ = frame.unwrap(number, @bytes.chunk(@shown, limits.page_size))
  @find_entries(@shown * limits.page_size + frame.frame_bytes + header_bytes, limits) catch _ {
    fail Damage { page: number, flaw: :malformed }
  }

  @shown += 1
}

// Finds the entries of the page that begins at `start`. It refuses what `read_page` refuses.
fn PageView.find_entries(edit self, start: Size, limits: Layout) {
  require start + 3 + limits.capacity() <= min(@bytes.size, max_run_bytes)

  claim never panics
  claim @bytes == old @bytes
  claim if succeeds {
    @is_shown() and is_page(@bytes[start..start + 3 + limits.capacity()], @level, @entries)
  }

  @level = @bytes[start]
  @entry_count = @bytes.load_le16(start + 1)
  if @level > max_level or (@level > 0 and @entry_count == 0) { fail Malformed {} }

  first = start + 3
  room = @bytes[..first + limits.capacity()]
  @starts.grow_to(@entry_count + 1, 0)
  @starts[0] = u32(first)
  @count = if @level == 0 {
    find_rows(room, limits.quarter(), edit @starts[..@entry_count + 1])
  } else {
    find_children(room, limits.quarter(), edit @starts[..@entry_count + 1])
  }

  @entries = proof_only(entries_from(@bytes, @starts[..@entry_count + 1], @level))
  proof page_is_found(@bytes, start, room.size, @starts[..@entry_count + 1], @level)
}

// These two fill in each start after the first, and return the number of rows.

fn find_rows(room: [u8], largest: Size, edit starts: [u32]) -> Size {
  require starts.size >= 1, Int(starts[0]) + 2 <= room.size <= max_run_bytes

  claim if succeeds {
    result == starts.size - 1 and starts[0] == (old starts)[0] and are_starts(room, starts, 0)
  }

  var at = Int(starts[0]), index = 1

  // Each row has to wait for the sizes in the one before. Keys often have one size, and for as long
  // as they do, there's only the value's to wait for.
  key_size = room.load_le16(at)
  while index < starts.size and room.le16(at) == key_size {
    invariant 1 <= index <= starts.size and at == starts[index - 1] and starts[0] == (old starts)[0]

    at = row_end(room, at, key_size, largest)
    starts[index] = u32(at)
    index += 1
  }

  for later in index..starts.size {
    invariant at == starts[later - 1] and starts[0] == (old starts)[0]
    invariant are_row_starts(room, starts[..later])

    at = row_end(room, at, room.le16(at) else fail Malformed {}, largest)
    starts[later] = u32(at)
  }

  if at > room.size { fail Malformed {} }
  starts.size - 1
}

// Each row but the last is known to end within the room, since the next begins there.
spec fn are_row_starts(room: [u8], starts: [u32]) -> Bool {
  every index in 0..starts.size - 1 {
    starts[index + 1] == entry_end(room, starts[index], 0)
      and (index == 0 or starts[index] <= room.size)
  }
}

inline fn row_end(room: [u8], at: Int, key_size: Int, largest: Int) -> Int {
  claim if succeeds and room.le16(at) == key_size { result == entry_end(room, at, 0) }

  size = 4 + key_size + (room.le16(at + 2 + key_size) else fail Malformed {})
  if size > largest { fail Malformed {} }
  at + size
}

fn find_children(room: [u8], largest: Size, edit starts: [u32]) -> Size {
  require starts.size >= 1, room.size <= max_run_bytes

  claim if succeeds {
    starts[0] == (old starts)[0]
      and are_starts(room, starts, 1)
      and result == rows_from(room, starts)
  }

  var at = Int(starts[0]), rows = 0
  for index in 1..starts.size {
    invariant at == starts[index - 1] and starts[0] == (old starts)[0]
    invariant are_starts(room, starts[..index], 1) and rows == rows_from(room, starts[..index])

    next = at + 18 + (room.le16(at) else fail Malformed {})
    if next - at > largest or next > room.size { fail Malformed {} }
    count = Size.of(room.load_le64(next - 16)) else fail Malformed {}
    if count == 0 or count > max_count - rows { fail Malformed {} }
    if Size.of(room.load_le64(next - 8)) is none { fail Malformed {} }
    rows += count
    starts[index] = u32(next)
    at = next
  }

  rows
}

pub fn PageView.key(self, index: Size) -> [u8] {
  claim if @is_shown() and index < @entry_count { result == @entries[index].key }

  @key_at(@starts[index])
}

fn PageView.key_at(self, at: Size) -> [u8] { @bytes[at + 2..at + 2 + @bytes.load_le16(at)] }

// The value of a leaf's row.
pub fn PageView.value(self, index: Size) -> [u8] {
  claim if @is_shown() and @level == 0 and index < @entry_count {
    @entries[index].target is :value(value) and result == value
  }

  at = Int(@starts[index])
  @bytes[at + 4 + @bytes.load_le16(at)..@starts[index + 1]]
}

// These two add to `out` what `key` and `value` return.

pub inline fn PageView.copy_key(self, index: Size, edit out: List<u8>) {
  claim if @is_shown() and index < @entry_count { out == old out + @entries[index].key }

  at = Int(@starts[index])
  short_copy.extend(edit out, @bytes, at + 2, at + 2 + @bytes.load_le16(at), key_block)
}

pub inline fn PageView.copy_value(self, index: Size, edit out: List<u8>) {
  claim if @is_shown() and @level == 0 and index < @entry_count {
    out == old out + page.row_of(@entries[index]).value
  }

  at = Int(@starts[index])
  short_copy.extend(
    edit out,
    @bytes,
    at + 4 + @bytes.load_le16(at),
    @starts[index + 1],
    value_block,
  )
}

// The entries from index `first` up to `end`, as they're stored.
pub fn PageView.entry_bytes(self, first: Size, end: Size) -> [u8] {
  claim if @is_shown() and first <= end <= @entry_count {
    result == entries_bytes(@entries[first..end])
  } by {
    entries_are_their_bytes(@bytes, @starts, @level, @entries, first, end)
  }

  @bytes[@starts[first]..@starts[end]]
}

// A branch's entry for a child.
pub fn PageView.child(self, index: Size) -> Entry {
  claim if @is_shown() and @level > 0 and index < @entry_count { result == @entries[index] }

  Entry.of_stored(@key(index), @child_count(index), @child_number(index))
}

pub fn PageView.child_count(self, index: Size) -> Size {
  claim if @is_shown() and @level > 0 and index < @entry_count { result == @entries[index].count }

  Size(@bytes.load_le64(Int(@starts[index + 1]) - 16))
}

pub fn PageView.child_number(self, index: Size) -> PageNumber {
  Size(@bytes.load_le64(Int(@starts[index + 1]) - 8))
}

// Returns the number of rows beneath the entries before `index`.
pub fn PageView.count_before(self, index: Size) -> Size {
  claim if @is_shown() and index <= @entry_count {
    result == @entries[..index].sum(entry => entry.count)
  }

  if @level == 0 { return index }

  var rows = 0
  for earlier in 0..index {
    invariant if @is_shown() and index <= @entry_count {
      rows == @entries[..earlier].sum(entry => entry.count)
    }

    rows += @child_count(earlier)
  }

  rows
}

// The position after the last row is at the index after the last entry.
pub fn PageView.locate(self, position: Size) -> Place {
  claim if @is_shown() and position < @count {
    result.index < @entry_count
      and result.offset < @entries[result.index].count
      and @entries[..result.index].sum(entry => entry.count) + result.offset == position
  }

  if @level == 0 { return Place { index: position, offset: 0 } }

  var offset = position
  for index in 0..@entry_count {
    invariant if @is_shown() {
      @entries[..index].sum(entry => entry.count) + offset == position
    }

    if offset < @child_count(index) { return Place { index, offset } }
    offset -= @child_count(index)
  }

  Place { index: @entry_count, offset }
}

pub fn PageView.is_sorted(self) -> Bool {
  var before: u64 = 0
  for index in 0..@entry_count {
    at = Int(@starts[index])
    head = keys.head_at(@bytes, at + 2, @bytes.load_le16(at))
    if (head < before) | ((head == before) & keys.is_cut_short(head)) {
      if head < before or @key(index) < @key(index - 1) { return false }
    }

    before = head
  }

  true
}

// Returns the index of the first entry whose key isn't smaller.
pub fn PageView.start_of(self, key: [u8]) -> Size {
  claim if @is_shown() {
    result <= @entry_count
      and (result == 0 or @entries[result - 1].key[..] < key)
      and (result == @entry_count or @entries[result].key[..] >= key)
  }

  @starts[..@entry_count].partition_point(start => @key_at(start) < key)
}

// Returns the index of the first entry from `first` on whose key is greater.
pub fn PageView.end_of(self, key: [u8], first: Size) -> Size {
  claim if @is_shown() and first < @entry_count {
    first <= result <= @entry_count
      and (result == first or @entries[result - 1].key[..] <= key)
      and (result == @entry_count or @entries[result].key[..] > key)
  }

  if key < @key(first) { return first }
  if key >= @key(@entry_count - 1) { return @entry_count }
  first + @starts[first..@entry_count].partition_point(start => @key_at(start) <= key)
}

// Returns where the entries from index `first` on have to end to fit in `room` bytes, up to `end`.
pub fn PageView.end_within(self, first: Size, end: Size, room: Int) -> Size {
  claim if first < end { first <= result <= end }

  limit = @starts[first] + room
  if @starts[end] <= limit { return end }
  first + @starts[first + 1..end].partition_point(start => start <= limit)
}

// Shows a branch's child in `view`. The caller will be asking for those up to `end` as well.
pub fn PageView.show_child(self, index: Size, end: Size, edit view: PageView, edit file: PageFile) {
  size = run_size(end - index, file.layout(), later => @child_number(index + later))
  view.read_child(@child(index), @level - 1, edit file, size)
}
