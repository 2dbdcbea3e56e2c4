// A store's folder, seen as a row of numbered pages that change all together or not at all.
//
// The folder has the file `pages`, and usually the file `journal`. A change counts as made once
// it's in the journal, and readers take the journal's pages in place of the file's. When the
// journal has grown, a writer applies it to the file and removes it.
//
// A reader that may be slow pins the file, by a lock on it, and lets go of the folder's lock.
// Writers then carry on, but leave alone the pages that the file already has. They can't apply the
// journal, so they rewrite it whenever most of it is out of date.
import io
import ./damage { Damage, DamagedJournal }
import ./frame
import ./journal_file { JournalFile, Unconfirmed, was_synced, writes_are_synced }
import ./journal_format { Index }
import ./layout { Layout, PageSize }
import ./page { PageNumber }
import ./store_folder

// Any number of readers can have a store open together, but a writer has it alone.
pub type Access = reading | writing

// A journal is applied when it's larger than this many pages, or than the file of pages.
const max_journal_pages = 256

// Why the journal couldn't be applied or rewritten when that was due. The next writer tries again.
pub type Delay = failure(io.Error) | damage(DamagedJournal)

// The change is durable, whatever has delayed the journal.
pub data Committed { pages_read: Int, delayed_by: Delay? = none }

pub unique type PageFile {
  folder: io.Folder,
  access: Access,
  file: io.File,
  journal: JournalFile?,
  lock: io.Lock?,
  has_unsynced_pages: Bool = false,
  pub readonly page_size: PageSize,
  pub readonly page_count: Size,
  pub readonly pages_read: Int = 0,
}

// Makes a store that has just page 0, with these contents.
pub fn create(path: Path, page_size: PageSize, contents: [u8]) {
  store_folder.create(path, frame.wrap(0, contents, page_size))
}

pub fn open(home: io.Folder, access: Access) -> PageFile {
  claim if succeeds { result.pages_read == 0 }

  folder = store_folder.reopen(home)
  lock = folder.lock(shared: access is :reading)

  // The journal comes first. If the folder were removed between the two, the pages would otherwise
  // be taken for a store that has no journal.
  found = journal_file.open(folder, access is :writing)
  file = store_folder.open_pages(folder, access is :writing)
  if take found is some(journal) {
    Index { page_size, page_count, stored_count, .. } = journal.index
    if file.size() < stored_count * page_size { fail Damage { page: 0, flaw: :wrong_size } }

    var opened = PageFile { folder, access, file, journal, lock, page_size, page_count }
    if access is :writing { opened.prepare_for_changes() }
    return opened
  }

  page_size = read_page_size(file)
  page_count = file.size() / page_size
  PageFile { folder, access, file, journal: none, lock, page_size, page_count }
}

// Every writer that finds a journal does this first. There's usually nothing to do, unless the
// permissions of the pages have changed, or the last writer failed or was killed.
fn PageFile.prepare_for_changes(edit self) {
  edit journal = @journal else return
  journal.narrow_permissions(@folder, @file)
  journal.confirm(@folder)

  // A block that an earlier attempt added and failed to sync may never reach the disk, even if it's
  // written again. Cutting the file back gets rid of it.
  stored_size = journal.index.stored_count * @page_size
  if @file.size() > stored_size { @file.resize(stored_size) }

  @shrink_journal_if_due()
}

fn read_page_size(file: io.File) -> PageSize {
  first_frame = file.read_exact(0, frame.frame_bytes) else fail Damage { page: 0, flaw: :missing }
  frame.stated_page_size(first_frame) else fail Damage { page: 0, flaw: :not_a_store }
}

// From now on writers don't wait for this reader, which still sees the store as it was opened.
pub fn PageFile.pin(edit self) {
  require @access is :reading

  claim if succeeds {
    any io.File.lock(file, _, _) returned _ { file.name == @file.name }
  }

  // The folder's lock goes last, or a writer could get in and find the file unpinned.
  @file.lock(shared: true)
  @lock = none
}

// No reader can pin the file while a writer has it open, so once this is false it stays false.
pub fn PageFile.is_pinned(self) -> Bool {
  require @access is :writing

  // It only says no after taking a lock that any reader's would have kept from it.
  claim if succeeds and not result {
    any io.File.lock(file, _, shared) returned _ { file.name == @file.name and not shared }
  }

  @file.lock(wait: 0s) catch io.Error { reason: :busy, .. } { return true }
  @file.unlock()
  false
}

pub fn PageFile.layout(self) -> Layout { Layout { page_size: @page_size } }

pub fn PageFile.pages_in_journal(self) -> List<PageNumber> {
  journal = @journal else return []
  journal.index.slots.map(slot => slot.number)
}

// Returns a page's contents, with zeros after them.
pub fn PageFile.read(edit self, number: PageNumber) -> List<u8> {
  claim @pages_read <= old @pages_read + 1 and @page_size == old @page_size
  claim if succeeds { @pages_read == old @pages_read + 1 }
  claim never uses files except [PageFile.read_run]

  var page = List<u8>()
  @read_run(number, 1, edit page)
  copy frame.unwrap(number, page)
}

// Reads page `first`, and as many of the next as it can in one call, up to `most` in all. They come
// with their frames, which the caller has to check. There's no cache, so each one is counted.
pub fn PageFile.read_run(edit self, first: PageNumber, most: Size, edit run: List<u8>) {
  require most >= 1

  claim @page_size == old @page_size and @pages_read <= old @pages_read + most
  claim if succeeds { @pages_read > old @pages_read }
  claim io.File.read_at.calls.size <= 1
  claim before io.File.read_at(_, _, into) { into.size <= most * old @page_size }
  claim never uses files except [io.File.read_at]

  var count = most
  if @journal is some(journal) and journal.index.next_slot(first) is some(slot) {
    if slot.number == first {
      resize(edit run, @page_size)
      journal.read(slot, edit run)
      @pages_read += 1
      return
    }

    count = min(most, slot.number - first)
  }

  missing = Damage { page: first, flaw: :missing }
  if first >= @page_count { fail missing }

  resize(edit run, min(count, @page_count - first) * @page_size)
  found = @file.read_at(first * @page_size, edit run) / @page_size
  if found == 0 { fail missing }
  run.truncate(found * @page_size)
  @pages_read += found
}

fn resize(edit bytes: List<u8>, size: Size) {
  bytes.truncate(size)
  bytes.grow_to(size, 0)
}

// Writes pages, with their frames, straight to the file. Neither the committed store nor a pinned
// reader may need what was in them. Pages that are added have to follow the last without a gap.
pub fn PageFile.write_unused(edit self, first: PageNumber, run: [u8]) {
  require @access is :writing

  // It writes just these pages, apart from filling the file up past what the store relies on.
  claim never uses files except [io.File.write_at, journal_file.create]
  claim before io.File.write_at(_, at, bytes) {
    (at == first * old @page_size and bytes == run) or match (old self).journal {
      some(journal) => at >= journal.index.stored_count * old @page_size
      none => store_folder.save_journal returned _ and at == journal_format.seal_start
    }
  }

  claim if succeeds {
    @has_unsynced_pages and any io.File.write_at(file, at, bytes) returned _ {
      file.name == @file.name and at == first * @page_size and bytes == run
    }
  }

  if not @has_unsynced_pages { @prepare_for_unused() }
  @has_unsynced_pages = true
  @file.write_at(first * @page_size, run)

  end = first + run.size / @page_size
  @page_count = max(@page_count, end)
  edit journal = @journal else panic("it was just prepared")
  journal.leave_to_file(first, end, @page_count)
}

fn PageFile.prepare_for_unused(edit self) {
  if @journal is some(journal) {
    // The pages that are only in the journal would otherwise leave a hole in the file.
    zeros = List.filled(@page_size, u8(0))
    for number in journal.index.stored_count..@page_count {
      @file.write_at(number * @page_size, zeros)
    }

    return
  }

  // A journal says how long the file should be, if the change isn't finished. This one also takes
  // the place of any whose removal a power cut could undo.
  @journal = journal_file.create(@folder, @page_size, @page_count, Map()) catch failure {
    match failure {
      Unconfirmed(empty) => fail empty.cause
      io.Error(cause) => fail cause
    }
  }
}

// Adds a page to a change. Only damage to the list of free pages can offer one twice.
pub fn add_change(
  edit changed: Map<PageNumber, List<u8>>,
  number: PageNumber,
  take contents: List<u8>,
) {
  claim if succeeds {
    changed.get(number) == old contents and keeps_changes(changed, old changed)
  }

  if changed.has(number) { fail Damage { page: number, flaw: :used_twice } }
  changed[number] = contents
}

pub spec fn keeps_changes(now: Map<PageNumber, List<u8>>, was: Map<PageNumber, List<u8>>) -> Bool {
  every number: PageNumber { not was.has(number) or now.get(number) == was.get(number) }
}

// Gives these pages their new contents. Pages that are added have to follow the last without a gap.
pub fn PageFile.commit(take self, changed: Map<PageNumber, List<u8>>) -> Committed {
  require @access is :writing

  // No commit is confirmed, and no journal applied, until the change is durable in the journal.
  claim if succeeds {
    JournalFile.append returned _ or journal_file.create returned _
  }

  claim before JournalFile.append(_, _, recorded, _) { identical(recorded, changed) }
  claim before journal_file.create(_, _, _, recorded) { identical(recorded, changed) }
  claim before JournalFile.apply(_, _) {
    JournalFile.append returned _ or journal_file.create returned _
  }

  // Pages that were written straight to the file are durable before the journal leads to them.
  claim before JournalFile.append(_, _, _, _) {
    not (old self).has_unsynced_pages or was_synced((old self).file)
  }

  // No failure to apply or rewrite the journal goes unmentioned.
  claim if succeeds {
    result.delayed_by is not none or PageFile.shrink_journal_if_due returned _
  }

  var file = self
  if file.has_unsynced_pages { file.file.sync() }

  if edit file.journal is some(journal) {
    journal.append(file.folder, changed, full_size(journal.index))
  } else {
    file.journal = journal_file.create(file.folder, file.page_size, file.page_count, changed)
  }

  file.shrink_journal_if_due() catch failure {
    delay: Delay = match failure {
      io.Error(cause) => :failure(cause)
      DamagedJournal(flaw) => :damage(flaw)
    }

    return Committed { pages_read: file.pages_read, delayed_by: delay }
  }

  Committed { pages_read: file.pages_read }
}

fn full_size(journal: Index) -> Size {
  min(max_journal_pages, journal.stored_count) * journal.page_size
}

// A journal that has grown too large is applied, unless a reader has the file pinned.
fn PageFile.shrink_journal_if_due(edit self) {
  proved require @journal is some(unapplied) and unapplied.is_confirmed()

  claim before JournalFile.apply(_, _) { PageFile.is_pinned returned false }
  claim before store_folder.remove_journal(_) {
    JournalFile.apply returned _ and writes_are_synced()
  }

  // Even if it can't be applied, it's left with at most 256 pages, and two for each that it has to
  // keep. Each of those takes 16 bytes more, and the journal has 68 of its own.
  claim if succeeds and @journal is some(kept) {
    Index { page_size, slots, record, .. } = kept.index
    record.end <= 256 * page_size + 2 * (68 + slots.size * (16 + page_size))
  }

  if @journal is not some(due) or due.index.record.end <= full_size(due.index) { return }

  if @is_pinned() { @rewrite_journal_if_stale() } else { @apply_journal() }
}

// A rewrite copies every page that the journal has to keep, so it waits until it can drop more.
fn PageFile.rewrite_journal_if_stale(edit self) {
  edit journal = @journal else return
  largest = full_size(journal.index) + 2 * journal.index.compacted_size()
  if journal.index.record.end > largest { journal.rewrite(@folder) }
}

// The removal needn't be durable. If a power cut brings the journal back, it's still the latest,
// since the next one replaces it before any page is written.
fn PageFile.apply_journal(edit self) {
  proved require @journal is some(unapplied) and unapplied.is_confirmed()

  journal = @journal else return
  journal.apply(@file)
  store_folder.remove_journal(@folder)
  @journal = none
}
