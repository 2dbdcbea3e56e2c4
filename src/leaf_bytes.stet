// A leaf that's being filled, held as the bytes that will be written.
import cursor
import ./encoding { are_storable, entries_bytes, entry_bytes }
import ./layout { Layout }
import ./page { Entry, Page, PageNumber }
import ./page_format
import ./sorted_rows { SortedRows }
import ./tree_rows

// The level and the number of entries
const header_bytes = 3

// `last_start` is where the last row begins in `contents`.
pub type LeafBytes {
  pub readonly contents: List<u8> = [0, 0, 0],
  pub readonly count: Size = 0,
  last_start: Size = header_bytes,
  pub readonly entries: ProofOnly<List<Entry>> = proof_only([]),
}

// `contents` is the page that has `entries`.
pub spec fn LeafBytes.is_sound(self) -> Bool {
  @count == @entries.size < 65_536
    and are_storable(@entries, 0)
    and @contents == encoding.page_bytes(0, @entries)
    and (@entries.last() is not some(last)
      or @last_start == @contents.size - entry_bytes(last).size)
}

// It has gained these entries since it `was`.
pub spec fn LeafBytes.has_added(self, was: LeafBytes, added: [Entry]) -> Bool {
  @is_sound() and @entries == was.entries + added
}

pub fn LeafBytes.empty() -> LeafBytes {
  claim result.is_sound() and result.entries.is_empty()

  LeafBytes {}
}

// The number of bytes that the rows take.
pub fn LeafBytes.size(self) -> Int { @contents.size - header_bytes }

pub fn LeafBytes.clear(edit self) {
  claim if (old self).is_sound() { @is_sound() and @entries.is_empty() }

  @contents.truncate(header_bytes)
  @entries = proof_only([])
  @set_count(0)
}

// Adds `count` rows, of which the last takes `last_size` bytes.
pub fn LeafBytes.add(
  edit self,
  rows: [u8],
  count: Size,
  last_size: Size,
  added: ProofOnly<List<Entry>>,
) {
  claim if (old self).is_sound()
      and are_storable(added, 0)
      and rows == entries_bytes(added)
      and count == added.size
      and added.last() is some(last)
      and last_size == entry_bytes(last).size {
    @has_added(old self, added)
  }

  @entries = proof_only(@entries + added)
  @contents.extend(rows)
  @set_count(@count + count)
  @last_start = @contents.size - last_size
}

pub inline fn LeafBytes.add_next(edit self, rows: SortedRows) {
  spec added = rows.left().first_items(1).map(page.row_entry)
  claim if (old self).is_sound() and rows.has_row() {
    @has_added(old self, [page.row_entry(rows.left()[0])])
  }

  proof encoding.bytes_of_join(@entries, added)
  @entries = proof_only(@entries + added)
  @last_start = @contents.size
  rows.write(edit @contents)
  @set_count(@count + 1)
}

fn LeafBytes.set_count(edit self, count: Size) {
  claim @count == count and count < 65_536 and old @contents.size >= 3
  claim @contents == (old @contents)[..1] + encoding.short_bytes(count) + (old @contents)[3..]

  @count = count
  @contents.store_le16(1, u16(count))
}

// Moves rows from the end of this leaf to the start of the next, which has too few, until this one
// has little more than half of their bytes.
pub fn LeafBytes.share_with(edit self, edit next: LeafBytes) {
  require 0 < next.size() <= @size()

  spec are_sound = (old self).is_sound() and (old next).is_sound()
  claim if are_sound {
    @is_sound() and next.is_sound() and @entries + next.entries == old @entries + old next.entries
  }

  var kept = 0, end = header_bytes
  while 2 * (end - header_bytes) < @size() + next.size() {
    invariant if are_sound {
      0 <= kept <= @entries.size
        and end == header_bytes + entries_bytes(@entries[..kept]).size
        and (kept == 0 or @last_start == end - entry_bytes(@entries[kept - 1]).size)
    }

    proof if are_sound {
      cuts_at(@contents, @entries, kept)
      has_entry(@contents, @entries, kept)
    }

    @last_start = end
    value_at = end + 2 + @contents.load_le16(end)
    end = value_at + 2 + @contents.load_le16(value_at)
    kept += 1
  }

  spec moved = @entries[kept.clamp(0, @entries.size)..]
  proof if are_sound {
    cuts_at(@contents, @entries, kept)
    encoding.bytes_of_join(moved, next.entries)
  }

  next.entries = proof_only(moved + next.entries)
  @entries = proof_only(@entries[..kept.clamp(0, @entries.size)])
  next.contents.replace_range(header_bytes, header_bytes, copy @contents[end..])
  next.last_start += @contents.size - end
  next.set_count(next.count + @count - kept)
  @contents.truncate(end)
  @set_count(kept)
}

// Its parent's entry for it, once it's stored as this page.
pub fn LeafBytes.entry(self, number: PageNumber) -> Entry {
  claim if @is_sound() { tree_rows.points_to(result, number, @contents) }

  proof if @is_sound() and @count > 0 {
    encoding.page_reads_back(@contents, 0, @entries)
    cuts_at(@contents, @entries, @count - 1)
    has_entry(@contents, @entries, @count - 1)
  }

  key = @contents[@last_start + 2..][..@contents.load_le16(@last_start)]
  Entry.of_stored(key, @count, number)
}

pub fn LeafBytes.decoded(self, limits: Layout) -> Page {
  claim if @is_sound() { result.entries == @entries }

  var input = cursor.new(@contents)
  leaf = page_format.read_page(edit input, limits) catch _ {
    panic("only whole rows that fit are added")
  }

  proof if @is_sound() {
    encoding.page_reads_back(@contents, 0, @entries)
    encoding.page_reads_back(@contents, leaf.level, leaf.entries)
  }

  leaf
}

proof fn cuts_at(contents: [u8], entries: [Entry], index: Int) {
  spec at = header_bytes + entries_bytes(entries[..index]).size

  require 0 <= index <= entries.size, contents == encoding.page_bytes(0, entries)

  claim at <= contents.size and contents[header_bytes..at] == entries_bytes(entries[..index])
  claim contents[at..] == entries_bytes(entries[index..])
}

proof fn has_entry(contents: [u8], entries: [Entry], index: Int) {
  spec at = header_bytes + entries_bytes(entries[..index]).size

  require 0 <= index < entries.size,
    contents == encoding.page_bytes(0, entries),
    are_storable(entries, 0)

  claim encoding.has_entry_at(contents, at, 0)
    and encoding.entry_at(contents, at, 0) == entries[index]
  claim encoding.entry_end(contents, at, 0) == at + entry_bytes(entries[index]).size
  claim entries_bytes(entries[..index + 1])
    == entries_bytes(entries[..index]) + entry_bytes(entries[index])

  encoding.entry_reads_back(contents, at, 0, entries[index])
}
