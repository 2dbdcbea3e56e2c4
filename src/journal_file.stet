// The journal, which has the latest changes to a store. Adding one takes a single sync.
//
// A record is confirmed by the seal, which is written once the record is durable. The seal itself
// needn't be durable: if it's lost, or anything has been written after the record that it names,
// the last record is checked.
import crc
import io
import ./damage { DamagedJournal }
import ./first_release_journal { Journal }
import ./frame
import ./journal_format { Bounds, Index, Slot, first_record, seal_start }
import ./layout { PageSize }
import ./page { PageNumber }
import ./permissions
import ./store_folder { open_journal, save_journal, save_journal_with }

// The change may be in the journal but couldn't be synced, so a power cut may still undo it.
pub data Unconfirmed { cause: io.Error }

const room_bytes = 1 << 17

// A journal that a crash left may have a torn record after the one that `index` is from. One that
// the first release left has a single change, and is held in this release's format.
type Source = confirmed(io.File) | left(io.File) | upgraded(List<u8>)

pub unique type JournalFile { source: Source, pub readonly index: Index }

pub spec fn was_synced(file: io.File) -> Bool {
  any io.File.sync(synced) returned _ { synced.name == file.name }
}

// Each write so far was followed by a sync of its file.
pub spec fn writes_are_synced() -> Bool {
  after io.File.write_at(file, _, _) returned _ { was_synced(file) }
}

// Returns none if there's no journal.
pub fn open(folder: io.Folder, is_for_writing: Bool) -> JournalFile? {
  // It's only read whole if it isn't in this release's format.
  claim before io.File.read_all(_, _) { last journal_format.stated_page_size returned none }

  // No page is read from the record that the seal confirms, or from any before it.
  claim before is_whole(_, record, _) {
    last journal_format.read_seal returned found
      and (found is not some(sealed) or record.start > sealed.start)
  }

  // If no change was cut short, it reads its start, an index and a few bytes after the last record.
  claim if succeeds and result is some(opened) and opened.is_confirmed() {
    is_whole never called and index_at.calls.size == 1 and bytes_at.calls.size <= 4
  }

  claim never uses files except [open_journal, io.File.size, io.File.read_all, bytes_at]

  file = open_journal(folder, is_for_writing) catch io.Error { reason: :missing, .. } {
    return none
  }

  file_size = file.size()
  start = bytes_at(file, 0, min(file_size, first_record))
  page_size = journal_format.stated_page_size(start) else {
    (bytes, index) = upgraded(first_release_journal.decode(file.read_all()))
    return JournalFile { source: :upgraded(bytes), index }
  }

  // A crash can't have torn the first record, nor one that the seal confirms.
  seal = journal_format.read_seal(start)
  sound = index_at(file, seal?.start else first_record, page_size, file_size)
    else fail DamagedJournal {}

  if seal is some(sealed) and sound.record != sealed { fail DamagedJournal {} }
  later = later_starts(file, sound.record.end, file_size)
  if seal is not none and later.is_empty() {
    return JournalFile { source: :confirmed(file), index: sound }
  }

  // A record is only begun once all before it are durable, so the last that's whole has them all.
  for _, at in reverse later {
    if index_at(file, at, page_size, file_size) is some(index)
        and is_whole(file, index.record, page_size) {
      return JournalFile { source: :left(file), index }
    }
  }

  JournalFile { source: :left(file), index: sound }
}

fn bytes_at(file: io.File, at: Size, size: Size) -> List<u8> {
  file.read_exact(at, size) else fail DamagedJournal {}
}

// Returns the index of the record that begins at `start`, unless it's torn or damaged.
fn index_at(file: io.File, start: Size, page_size: PageSize, file_size: Size) -> Index? {
  // It reads the number of slots, and then an index with that many.
  claim bytes_at.calls.size <= 2
  claim before bytes_at(_, at, size) {
    at == start
      and (size == 8 or (last journal_format.index_size returned stated and stated == size))
  }

  claim if succeeds and result is some(index) { index.record.start == start < index.record.end }

  if start > file_size - 8 { return none }
  size = try journal_format.index_size(bytes_at(file, start, 8), file_size - start)
  index = try journal_format.read_index(bytes_at(file, start, size), start, page_size)
  if index.record.end <= file_size { index } else { none }
}

// Returns the places from `first` on where a record seems to have been begun. It reads just the
// first few bytes of each, and doesn't trust them.
fn later_starts(file: io.File, first: Size, file_size: Size) -> List<Size> {
  claim if succeeds {
    every start in result { start >= first }
  }

  claim if succeeds { bytes_at.calls.size <= result.size + 1 }
  claim before bytes_at(_, _, size) { size <= 16 }

  var starts = List<Size>(), at = first
  while at < file_size {
    bytes = bytes_at(file, at, min(file_size - at, journal_format.record_start_bytes))
    if bytes.all(byte => byte == 0) { break }

    starts.push(at)
    end = journal_format.stated_end(bytes) else break
    if end <= at { break }
    at = end
  }

  starts
}

fn is_whole(file: io.File, record: Bounds, page_size: PageSize) -> Bool {
  bytes = bytes_at(file, record.start, record.end - record.start)
  journal_format.ends_with_checksum(bytes, page_size)
}

fn upgraded(left: Journal) -> (List<u8>, Index) {
  var contents = Map<PageNumber, List<u8>>()
  for number, page in left.pages { contents[number] = copy frame.unwrap(number, page) }
  first_record_of(left.page_size, left.old_page_count, contents)
}

fn first_record_of(
  page_size: PageSize,
  page_count: Size,
  changed: Map<PageNumber, List<u8>>,
) -> (List<u8>, Index) {
  var bytes = journal_format.new_journal(page_size)
  var index = Index { page_size, page_count, stored_count: page_count }
  index.add_record(changed, edit bytes)
  (bytes, index)
}

// Begins a journal with its first change, for a file that has `page_count` pages.
pub fn create(
  folder: io.Folder,
  page_size: PageSize,
  page_count: Size,
  changed: Map<PageNumber, List<u8>>,
) -> JournalFile {
  claim if succeeds { save_journal returned _ and result.is_confirmed() }
  claim before put_seal(_, _) { save_journal returned _ }
  claim before io.Folder.stage(_, _, saved, _, _, _, _) {
    any Index.add_record(_, recorded, bytes) returned _ {
      identical(recorded, changed) and saved == bytes
    }
  }

  (bytes, index) = first_record_of(page_size, page_count, changed)
  {
    save_journal(folder, bytes)
    seal_saved(folder, index)
  } catch cause {
    may_be_there = store_folder.has_journal(folder) catch _ { true }
    if may_be_there { fail Unconfirmed { cause } }
    fail cause
  }
}

// Opens the journal that was just saved with a blank seal, and confirms its one record.
fn seal_saved(folder: io.Folder, take index: Index) -> JournalFile {
  claim if succeeds { result.is_confirmed() and result.index == old index }

  file = open_journal(folder, true)
  put_seal(file, index.record)
  JournalFile { source: :confirmed(file), index }
}

// The record is durable whether or not this works.
fn put_seal(file: io.File, record: Bounds) {
  file.write_at(seal_start, journal_format.seal_of(record)) catch _ {}
}

pub fn JournalFile.is_confirmed(self) -> Bool { @source is :confirmed(_) }

// Saves again a journal that a crash left, since whoever left it may not have synced it.
pub fn JournalFile.confirm(edit self, folder: io.Folder) {
  claim if succeeds { @is_confirmed() }
  claim if succeeds and not old @is_confirmed() { save_journal_with returned _ }

  if not @is_confirmed() { @rewrite(folder) }
}

// Replaces a journal that's open to more users than the pages, since a change copies rows from
// those. One that isn't confirmed is left to `confirm`, which replaces it anyway.
pub fn JournalFile.narrow_permissions(edit self, folder: io.Folder, pages: io.File) {
  if @source is :confirmed(file) and permissions.are_wider(file, pages) { @rewrite(folder) }
}

// Replaces the journal by one that has just the latest version of each page. After a crash it's
// either the old one or the new, and a reader that has the old one open keeps it.
pub fn JournalFile.rewrite(edit self, folder: io.Folder) {
  claim if succeeds { save_journal_with returned _ and @is_confirmed() }
  claim before put_seal(_, _) { save_journal_with returned _ }

  // Each page takes 16 bytes more, and the journal has 68 of its own.
  claim if succeeds {
    @index.record.end == 68 + @index.slots.size * (16 + @index.page_size)
  }

  index = @index.compacted()
  save_journal_with(folder, add => {
    var bytes = journal_format.new_journal(index.page_size)
    index.write(edit bytes)
    add(bytes)

    var checksum = journal_format.checksum(bytes[first_record..], index.page_size)
    var page = List.filled(index.page_size, u8(0))
    for slot in @index.slots {
      @read(slot, edit page)
      add(page)
      checksum = crc.crc32c(checksum, page)
    }

    add(checksum.le_bytes())
  })

  self = seal_saved(folder, index)
}

// Notes for the next change that the pages from `first` up to `end` are in the file of pages, which
// now has `page_count`.
pub fn JournalFile.leave_to_file(edit self, first: PageNumber, end: PageNumber, page_count: Size) {
  @index.slots.remove_range(@index.slots_before(first), @index.slots_before(end))
  @index.page_count = page_count
  @index.stored_count = page_count
}

// Adds a change. If that fails with anything but `Unconfirmed`, the change isn't made. The journal
// isn't expected to grow much past `full_size`.
pub fn JournalFile.append(
  edit self,
  folder: io.Folder,
  changed: Map<PageNumber, List<u8>>,
  full_size: Size,
) {
  // It only succeeds if the new record was written at its place, and the file was then synced.
  claim if succeeds {
    @is_confirmed()
      and @index.record.start == (old self).index.record.end
      and (any io.File.write_at(_, at, record) returned _ {
        at == @index.record.start and at + record.size == @index.record.end
      })
      and (after io.File.write_at(file, at, _) returned _ { at == seal_start or was_synced(file) })
  }

  // What's written is the record of this change.
  claim if succeeds {
    any Index.add_record(_, recorded, record) returned _ {
      identical(recorded, changed) and any io.File.write_at(_, at, written) returned _ {
        at == @index.record.start and written == record
      }
    }
  }

  // The new record isn't sealed until all that was written has been synced.
  claim before put_seal(_, record) {
    io.File.sync returned _ and (record == (old self).index.record or writes_are_synced())
  }

  claim never uses files except [io.File.write_at, io.File.size, io.File.sync, cut_back]

  var record = List<u8>()
  sealed = @index.record
  @index.add_record(changed, edit record)
  :confirmed(file) = @source else panic("a writer confirms the journal first")
  {
    file.write_at(@index.record.start, record)
    leave_room(file, @index.record.end, full_size) catch _ {}
    file.sync()
  } catch cause {
    cut_back(folder, sealed) catch _ { fail Unconfirmed { cause } }
    fail cause
  }

  put_seal(file, @index.record)
}

// A sync is quicker if the file hasn't grown. So when it does, it's given zeros for the next few
// records to replace, if the disk has room.
fn leave_room(file: io.File, end: Size, full_size: Size) {
  if end < full_size and end == file.size() {
    file.write_at(end, List.filled(min(room_bytes, full_size - end), u8(0)))
  }
}

// The seal is blank until the cut is durable, so that nobody builds on one that a power cut could
// undo. A handle can't be used after its sync has failed, so this opens another.
fn cut_back(folder: io.Folder, sealed: Bounds) {
  claim before put_seal(_, _) {
    writes_are_synced()
      and io.File.resize returned _
      and after io.File.resize(file, _) returned _ { was_synced(file) }
  }

  file = open_journal(folder, true)
  file.write_at(seal_start, [u8(0); first_record - seal_start])
  file.resize(sealed.end)
  file.sync()
  put_seal(file, sealed)
}

// Reads a slot's page, with its frame.
pub fn JournalFile.read(self, slot: Slot, edit page: [u8]) {
  require page.size == @index.page_size

  // It's read from the slot's place, and has the checksum of the slot's page.
  claim if succeeds and @is_confirmed() {
    frame.has_checksum(page, slot.number)
      and any io.File.read_at(_, at, into) returned _ { at == slot.at and into == page }
  }

  claim io.File.read_at.calls.size <= 1
  claim before io.File.read_at(_, _, into) { into.size == @index.page_size }
  claim never uses files except [io.File.read_at]

  match @source {
    :confirmed(file) | :left(file) => {
      if file.read_at(slot.at, edit page) < page.size { fail DamagedJournal {} }
    }
    :upgraded(bytes) => page.copy_from(bytes[slot.at..slot.at + page.size])
  }

  _ = frame.unwrap(slot.number, page) catch _ { fail DamagedJournal {} }
}

// Copies the journal's pages to the file of pages. This can be done any number of times.
pub fn JournalFile.apply(self, pages: io.File) {
  proved require @is_confirmed()

  // Every page was written to its place just as it was read, and the file was synced after the
  // last.
  claim if succeeds {
    every slot in @index.slots {
      any io.File.write_at(file, at, page) returned _ {
        file.name == pages.name
          and at == slot.number * @index.page_size
          and page.size == @index.page_size
          and any JournalFile.read(_, asked, found) returned _ { asked == slot and found == page }
      }
    }
  }

  claim if succeeds { was_synced(pages) and writes_are_synced() }
  claim never uses files except [JournalFile.read, io.File.write_at, io.File.sync]

  var page = List.filled(@index.page_size, u8(0))
  for slot in @index.slots {
    @read(slot, edit page)
    pages.write_at(slot.number * @index.page_size, page)
  }

  pages.sync()
}
