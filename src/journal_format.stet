// The bytes of a journal. Each change adds a record, and numbers are little-endian.
//
//   journal   mark, page size: u32, seal, records, zeros
//   seal      start of the last confirmed record: u64, its end: u64, checksum: u32
//   record    index, pages, checksum of the whole record: u32
//   index     number of slots: u64, record's end: u64, page count: u64, stored count: u64, slots,
//             checksum: u32
//   slot      page number: u64, place of its latest version in the journal: u64
//
// An index covers the earlier records' pages too, so the seal leads a reader to all that it needs.
import crc
import cursor
import ./frame
import ./layout { PageSize }
import ./page { PageNumber }
import ./page_format { read_size }

const mark = "jmpj"
pub const seal_start = 8
pub const first_record = 28

// This many bytes at the start of a record are never all zeros.
pub const record_start_bytes = 16

const slot_bytes = 16
const index_bytes_without_slots = 36

// The places in the journal where a record begins and ends.
pub data Bounds { start: Size, end: Size }

pub data Slot { number: PageNumber, at: Size }

// What a journal says as of `record`. The store has `page_count` pages, and the file of pages can
// be relied on for the first `stored_count`, apart from those in `slots`. The slots are in the
// order of their numbers.
pub data Index {
  page_size: PageSize,
  page_count: Size,
  stored_count: Size,
  slots: List<Slot> = [],
  record: Bounds = Bounds { start: first_record, end: first_record },
}

// Returns the bytes before the first record. The seal is blank.
pub fn new_journal(page_size: PageSize) -> List<u8> {
  var out = copy mark.bytes
  out.put_le32(u32(page_size))
  out.grow_to(first_record, 0)
  out
}

pub fn stated_page_size(bytes: [u8]) -> PageSize? {
  if bytes.starts_with(mark) { PageSize.of(try bytes.le32(4)) } else { none }
}

// Returns the seal that confirms this record.
pub fn seal_of(record: Bounds) -> List<u8> {
  var out = List<u8>()
  out.put_le64(u64(record.start))
  out.put_le64(u64(record.end))
  out.put_le32(crc.crc32c(0, out))
  out
}

// Returns the record that the seal confirms, or none if it's blank or a power cut tore it.
pub fn read_seal(bytes: [u8]) -> Bounds? {
  stored = try bytes.slice(seal_start, first_record)
  record = Bounds { start: try Size.of(stored.load_le64(0)), end: try Size.of(stored.load_le64(8)) }
  if seal_of(record) == stored { record } else { none }
}

pub fn Index.slots_before(self, number: PageNumber) -> Size {
  @slots.partition_point(slot => slot.number < number)
}

// Returns the first slot whose page isn't before this one.
pub fn Index.next_slot(self, number: PageNumber) -> Slot? { @slots.get(@slots_before(number)) }

// Adds to `out` the record that gives these pages their new contents. Pages that are added have to
// follow the last without a gap.
pub fn Index.add_record(edit self, changed: Map<PageNumber, List<u8>>, edit out: List<u8>) {
  claim @record.start == old @record.end and out.size == old out.size + @record.end - @record.start

  // Each changed page has a slot, which leads to its new contents in this record.
  claim every number, _ in changed {
    any slot in @slots { slot.number == number }
  }

  claim every slot in @slots {
    if changed.get(slot.number) is some(contents) {
      has_page(out, old out.size + slot.at - @record.start, @page_size, slot.number, contents)
    } else {
      (old @slots).has(slot)
    }
  }

  // The other pages keep their slots.
  claim every slot in old @slots { changed.has(slot.number) or @slots.has(slot) }

  @slots.retain(slot => not changed.has(slot.number))
  numbers = changed.keys()
  first_page = @record.end + index_bytes_without_slots + (@slots.size + numbers.size) * slot_bytes
  spec kept = @slots
  var at = first_page
  for done, number in numbers {
    invariant at == first_page + done * @page_size
    invariant @slots.size == kept.size + done and @slots[..kept.size] == kept
    invariant every index in 0..done {
      @slots[kept.size + index].number == numbers[index]
        and @slots[kept.size + index].at == first_page + index * @page_size
    }

    @slots.push(Slot { number, at })
    @page_count = max(@page_count, number + 1)
    at += @page_size
  }

  spec unsorted = @slots
  @slots.sort_by(slot => slot.number)
  proof permutation_has_same_items(@slots, unsorted)
  @record = Bounds { start: @record.end, end: at + 4 }

  start = out.size
  out.reserve(@record.end - @record.start)
  @write(edit out)
  spec index_end = out.size
  for done, number in numbers {
    invariant out.size == index_end + done * @page_size
    invariant every index in 0..done {
      has_page(
        out,
        index_end + index * @page_size,
        @page_size,
        numbers[index],
        changed[numbers[index]],
      )
    }

    frame.put(number, changed[number], @page_size, edit out)
  }

  out.put_le32(checksum(out[start..], @page_size))

  prove every index in kept.size..unsorted.size {
    slot = unsorted[index]
    slot.number == numbers[index - kept.size]
      and has_page(
        out,
        start + slot.at - @record.start,
        @page_size,
        slot.number,
        changed[slot.number],
      )
  }
}

spec fn has_page(bytes: [u8], at: Int, size: Int, number: PageNumber, contents: [u8]) -> Bool {
  0 <= at <= at + size <= bytes.size and frame.is_framed(bytes[at..at + size], number, contents)
}

pub fn Index.write(self, edit out: List<u8>) {
  claim out.size == old out.size + index_bytes_without_slots + @slots.size * slot_bytes

  start = out.size
  for field in [@slots.size, @record.end, @page_count, @stored_count] { out.put_le64(u64(field)) }
  for done, slot in @slots {
    invariant out.size == start + 32 + done * slot_bytes

    out.put_le64(u64(slot.number))
    out.put_le64(u64(slot.at))
  }

  out.put_le32(checksum(out[start..], @page_size))
}

// Returns the index of a journal that has the same pages in one record, in the order of their
// slots.
pub fn Index.compacted(self) -> Index {
  claim result.slots.map(slot => slot.number) == @slots.map(slot => slot.number)
  claim result.record.end == @compacted_size()

  first_page = first_record + index_bytes_without_slots + @slots.size * slot_bytes
  slots = List.filled_by(@slots.size, index => {
    Slot { number: @slots[index].number, at: first_page + index * @page_size }
  })

  Index { ..self, slots, record: Bounds { start: first_record, end: @compacted_size() } }
}

pub fn Index.compacted_size(self) -> Size {
  first_record + index_bytes_without_slots + @slots.size * (slot_bytes + @page_size) + 4
}

pub fn checksum(bytes: [u8], page_size: PageSize) -> u32 { crc.crc32c(u32(page_size), bytes) }

pub fn ends_with_checksum(bytes: [u8], page_size: PageSize) -> Bool {
  bytes.size >= 4 and bytes.le32(bytes.size - 4) == checksum(bytes[..bytes.size - 4], page_size)
}

// Returns where a record says that it ends, from its first bytes.
pub fn stated_end(record: [u8]) -> Size? { Size.of(try record.le64(8)) }

// Returns the size of a record's index from its first eight bytes, if it fits in `room`.
pub fn index_size(record: [u8], room: Int) -> Size? {
  slot_count = try Size.of(try record.le64(0))
  size = index_bytes_without_slots + slot_count * slot_bytes
  if size <= room { size } else { none }
}

// `bytes` is the index of the record that begins at `start`.
pub fn read_index(bytes: [u8], start: Size, page_size: PageSize) -> Index? {
  if not ends_with_checksum(bytes, page_size) { return none }

  var input = cursor.new(bytes)
  index = read_fields(edit input, start, page_size) catch _ { return none }
  if index.is_well_formed() { index } else { none }
}

fn read_fields(edit input: cursor.Cursor, start: Size, page_size: PageSize) -> Index {
  slot_count = read_size(edit input)
  record = Bounds { start, end: read_size(edit input) }
  page_count = read_size(edit input)
  var index = Index { page_size, page_count, stored_count: read_size(edit input), record }
  for _ in 0..slot_count {
    number = read_size(edit input)
    index.slots.push(Slot { number, at: read_size(edit input) })
  }

  index
}

fn Index.is_well_formed(self) -> Bool {
  @stored_count <= @page_count <= (1 << 55) / @page_size
    and @record.start < @record.end
    and @slots.is_sorted_by(slot => slot.number)
    and @slots.all(slot => slot.number < @page_count and slot.at + @page_size <= @record.end)
}
