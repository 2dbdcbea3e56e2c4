// The journal, which has the latest changes to a store. Adding one takes a single sync.
//
// A record is confirmed by the seal, which is written once the record is durable. The seal itself
// needn't be durable: if anything has been written after the record that it names, the records are
// checked one by one.
import crc
import io
import ./frame
import ./journal { DamagedJournal, Journal }
import ./journal_format { Index, Seal, Slot, first_record, seal_start }
import ./layout { PageSize }
import ./page { PageNumber }

// The change may be in the journal but couldn't be synced, so a power cut may still undo it.
pub data Unconfirmed { cause: io.Error }

const room_bytes = 1 << 17

// A journal that a crash left unconfirmed is read whole, without any torn record at its end.
type Source = confirmed(io.File) | left(List<u8>)

pub unique type JournalFile { source: Source, pub readonly index: Index }

// Returns none if there's no journal.
pub fn open(path: Path, is_for_writing: Bool) -> JournalFile? {
  file = open_file(path, is_for_writing) catch io.Error { reason: :missing, .. } { return none }
  if confirmed_index(file) is some(index) { return JournalFile { source: :confirmed(file), index } }

  var bytes = file.read_all()
  if journal_format.stated_page_size(bytes) is none { bytes = upgraded(journal.decode(bytes)) }
  index = journal_format.scan(bytes)
  bytes.truncate(index.record.end)
  JournalFile { source: :left(bytes), index }
}

fn open_file(path: Path, is_for_writing: Bool) -> io.File {
  if is_for_writing { io.open_to_write(path, create: false, durable: false) } else { io.open(path) }
}

fn confirmed_index(file: io.File) -> Index? {
  start = try file.read_exact(0, first_record)
  page_size = try journal_format.stated_page_size(start)
  seal = try journal_format.read_seal(start)
  file_size = file.size()
  if seal.end > file_size { return none }

  after =
    try file.read_exact(seal.end, min(file_size - seal.end, journal_format.record_start_bytes))
  if after.any(byte => byte != 0) { return none }

  size = try journal_format.index_size(try file.read_exact(seal.start, 8), seal.end - seal.start)
  index =
    try journal_format.read_index(try file.read_exact(seal.start, size), seal.start, page_size)
  if index.record == seal { index } else { none }
}

fn upgraded(left: Journal) -> List<u8> {
  var contents = Map<PageNumber, List<u8>>()
  for number, page in left.pages { contents[number] = copy frame.unwrap(number, page) }
  first_record_of(left.page_size, left.old_page_count, contents).0
}

fn first_record_of(
  page_size: PageSize,
  page_count: Size,
  changed: Map<PageNumber, List<u8>>,
) -> (List<u8>, Index) {
  var bytes = journal_format.new_journal(page_size)
  var index = Index { page_size, page_count, stored_count: page_count }
  index.add_record(changed, edit bytes)
  (bytes, index)
}

// Begins a journal with its first change, for a file that has `page_count` pages.
pub fn create(
  path: Path,
  page_size: PageSize,
  page_count: Size,
  changed: Map<PageNumber, List<u8>>,
) -> JournalFile {
  claim if succeeds { io.save returned _ and result.is_confirmed() }

  (bytes, index) = first_record_of(page_size, page_count, changed)
  file = save(path, bytes, index) catch cause {
    may_be_there = io.exists(path) catch _ { true }
    if may_be_there { fail Unconfirmed { cause } }
    fail cause
  }

  JournalFile { source: :confirmed(file), index }
}

// After a crash the file is either whole or as it was. `bytes` has a blank seal.
fn save(path: Path, bytes: [u8], index: Index) -> io.File {
  claim if succeeds { io.save returned _ }
  claim before put_seal(_, _) { io.save returned _ }

  io.save(path, bytes)
  file = open_file(path, true)
  put_seal(file, index.record)
  file
}

// The record is durable whether or not this works.
fn put_seal(file: io.File, seal: Seal) {
  file.write_at(seal_start, seal.bytes()) catch _ {}
}

pub fn JournalFile.is_confirmed(self) -> Bool { @source is :confirmed(_) }

// Saves again a journal that a crash left, since whoever left it may not have synced it.
pub fn JournalFile.confirm(edit self, path: Path) {
  claim if succeeds { @is_confirmed() }
  claim if succeeds and not old @is_confirmed() { io.save returned _ }

  if edit @source is :left(bytes) {
    bytes[seal_start..first_record].fill(0)
    @source = :confirmed(save(path, bytes, @index))
  }
}

// Replaces the journal by one that has just the latest version of each page. After a crash it's
// either the old one or the new, and a reader that has the old one open keeps it.
pub fn JournalFile.rewrite(edit self, path: Path) {
  claim if succeeds { io.save_with returned _ and @is_confirmed() }
  claim before put_seal(_, _) { io.save_with returned _ }

  index = @index.compacted()
  io.save_with(path, add => {
    var bytes = journal_format.new_journal(index.page_size)
    index.write(edit bytes)
    add(bytes)

    var checksum = journal_format.checksum(bytes[first_record..], index.page_size)
    var page = List.filled(index.page_size, u8(0))
    for slot in @index.slots {
      @read(slot, edit page)
      add(page)
      checksum = crc.crc32c(checksum, page)
    }

    add(checksum.le_bytes())
  })

  file = open_file(path, true)
  put_seal(file, index.record)
  self = JournalFile { source: :confirmed(file), index }
}

// Notes for the next change that the pages from `first` up to `end` are in the file of pages, which
// now has `page_count`.
pub fn JournalFile.leave_to_file(edit self, first: PageNumber, end: PageNumber, page_count: Size) {
  @index.slots.remove_range(@index.slots_before(first), @index.slots_before(end))
  @index.page_count = page_count
  @index.stored_count = page_count
}

// Adds a change. If that fails with anything but `Unconfirmed`, the change isn't made. The journal
// isn't expected to grow much past `full_size`.
pub fn JournalFile.append(
  edit self,
  path: Path,
  changed: Map<PageNumber, List<u8>>,
  full_size: Size,
) {
  claim if succeeds { io.File.sync returned _ and @is_confirmed() }
  claim before put_seal(_, _) { io.File.sync returned _ }

  var record = List<u8>()
  sealed = @index.record
  @index.add_record(changed, edit record)
  :confirmed(file) = @source else panic("a writer confirms the journal first")
  {
    file.write_at(@index.record.start, record)
    leave_room(file, @index.record.end, full_size) catch _ {}
    file.sync()
  } catch cause {
    cut_back(path, sealed) catch _ { fail Unconfirmed { cause } }
    fail cause
  }

  put_seal(file, @index.record)
}

// A sync is quicker if the file hasn't grown. So when it does, it's given zeros for the next few
// records to replace, if the disk has room.
fn leave_room(file: io.File, end: Size, full_size: Size) {
  if end < full_size and end == file.size() {
    file.write_at(end, List.filled(min(room_bytes, full_size - end), u8(0)))
  }
}

// The seal is blank until the cut is durable, so that nobody builds on one that a power cut could
// undo. A handle can't be used after its sync has failed, so this opens another.
fn cut_back(path: Path, sealed: Seal) {
  claim before put_seal(_, _) { io.File.sync returned _ }

  file = open_file(path, true)
  file.write_at(seal_start, [u8(0); first_record - seal_start])
  file.resize(sealed.end)
  file.sync()
  put_seal(file, sealed)
}

// Reads a slot's page, with its frame.
pub fn JournalFile.read(self, slot: Slot, edit page: [u8]) {
  require page.size == @index.page_size

  claim io.File.read_at.calls.size <= 1
  claim before io.File.read_at(_, _, into) { into.size == @index.page_size }
  claim never uses files except [io.File.read_at]

  match @source {
    :confirmed(file) => if file.read_at(slot.at, edit page) < page.size { fail DamagedJournal {} }
    :left(bytes) => page.copy_from(bytes[slot.at..slot.at + page.size])
  }

  _ = frame.unwrap(slot.number, page) catch _ { fail DamagedJournal {} }
}

// Copies the journal's pages to the file of pages. This can be done any number of times.
pub fn JournalFile.apply(self, pages: io.File) {
  proved require @is_confirmed()

  claim if succeeds { io.File.sync returned _ }

  var page = List.filled(@index.page_size, u8(0))
  for slot in @index.slots {
    @read(slot, edit page)
    pages.write_at(slot.number * @index.page_size, page)
  }

  pages.sync()
}
