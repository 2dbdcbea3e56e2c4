// A store's folder, seen as a row of numbered pages that change all together or not at all.
//
// The folder has the file `pages`, and during a commit the file `journal`. A change counts as made
// once its journal is saved. If a crash leaves one behind, readers take its pages in place of the
// file's, and the next writer applies it.
import io
import ./damage { Damage }
import ./frame
import ./journal { Journal }
import ./layout { Layout, PageSize }
import ./page { PageNumber }

// Any number of readers can have a store open together, but a writer has it alone.
pub type Access = reading | writing

pub type FolderError = no_store | has_store

// The journal has its name but couldn't be synced, so a power cut may still undo the change.
pub data Unconfirmed { cause: io.Error }

// The change is durable. If `delayed_by` has a reason, it's only in the journal so far, and the
// next writer finishes it.
pub data Committed { pages_read: Int, delayed_by: io.Error? = none }

pub unique type PageFile {
  folder: Path,
  access: Access,
  file: io.File,
  journaled: Map<PageNumber, List<u8>>,
  lock: io.Lock,
  pub readonly page_size: PageSize,
  pub readonly page_count: Size,
  pub readonly pages_read: Int = 0,
}

fn pages_path(folder: Path) -> Path { "{folder}/pages" }
fn journal_path(folder: Path) -> Path { "{folder}/journal" }

// Makes a store that has just page 0, with these contents.
pub fn create(folder: Path, page_size: PageSize, contents: [u8]) {
  io.make_folders(folder)
  _lock = io.lock("{folder}/")
  if io.exists(pages_path(folder)) or io.exists(journal_path(folder)) { fail FolderError.has_store }
  io.save(pages_path(folder), frame.wrap(0, contents, page_size))
}

pub fn open(folder: Path, access: Access) -> PageFile {
  claim if succeeds { result.pages_read == 0 }
  claim before Journal.apply(_, _) { io.save returned _ }

  if not io.exists(pages_path(folder)) { fail FolderError.no_store }
  lock = io.lock("{folder}/", shared: access is :reading)
  file = match access {
    :reading => io.open(pages_path(folder))
    :writing => io.open_to_write(pages_path(folder), create: false)
  }

  if journal.load(journal_path(folder)) is some(left) {
    if access is :reading {
      page_size = left.page_size
      page_count = left.new_page_count()
      return PageFile { folder, access, file, journaled: left.pages, lock, page_size, page_count }
    }

    // Whoever left the journal may not have synced it.
    left.save(journal_path(folder))
    finish(left, folder, file)
  }

  page_size = read_page_size(file)
  page_count = file.size() / page_size
  PageFile { folder, access, file, journaled: Map(), lock, page_size, page_count }
}

fn read_page_size(file: io.File) -> PageSize {
  first_frame = file.read_exact(0, frame.frame_bytes) else fail Damage { page: 0, flaw: :missing }
  frame.stated_page_size(first_frame) else fail Damage { page: 0, flaw: :not_a_store }
}

pub fn PageFile.layout(self) -> Layout { Layout { page_size: @page_size } }

// Returns a page's contents, with zeros after them.
pub fn PageFile.read(edit self, number: PageNumber) -> List<u8> {
  claim @pages_read <= old @pages_read + 1 and @page_size == old @page_size
  claim never uses files except [PageFile.read_run]

  var page = List<u8>()
  @read_run(number, 1, edit page)
  copy frame.unwrap(number, page)
}

// Reads page `first`, and as many of the next as it can in one call, up to `most` in all. They come
// with their frames, which the caller has to check. There's no cache, so each one is counted.
pub fn PageFile.read_run(edit self, first: PageNumber, most: Size, edit run: List<u8>) {
  require most >= 1

  claim @page_size == old @page_size and @pages_read <= old @pages_read + most
  claim if succeeds { @pages_read > old @pages_read }
  claim io.File.read_at.calls.size <= 1
  claim before io.File.read_at(_, _, into) { into.size <= most * old @page_size }
  claim never uses files except [io.File.read_at]

  if @journaled.get(first) is some(page) {
    run = copy page
    @pages_read += 1
    return
  }

  missing = Damage { page: first, flaw: :missing }
  if first >= @page_count { fail missing }

  var count = 1
  while count < most and not @journaled.has(first + count) { count += 1 }
  run.truncate(count * @page_size)
  run.grow_to(count * @page_size, 0)
  found = @file.read_at(first * @page_size, edit run) / @page_size
  if found == 0 { fail missing }
  run.truncate(found * @page_size)
  @pages_read += found
}

// Gives these pages their new contents. Pages that are added have to follow the last without a gap.
pub fn PageFile.commit(take self, take changed: Map<PageNumber, List<u8>>) -> Committed {
  require @access is :writing

  // No page is written, and no commit is confirmed, until the change's journal has been saved.
  claim before Journal.apply(change, _) { Journal.save(change, _) returned _ }
  claim if succeeds { io.save returned _ }

  for number, edit page in changed { page = frame.wrap(number, page, @page_size) }
  change = Journal { page_size: @page_size, old_page_count: @page_count, pages: changed }
  change.save(journal_path(@folder)) catch cause {
    may_be_there = io.exists(journal_path(@folder)) catch _ { true }
    if may_be_there { fail Unconfirmed { cause } }
    fail cause
  }

  finish(change, @folder, @file) catch cause {
    return Committed { pages_read: @pages_read, delayed_by: cause }
  }

  Committed { pages_read: @pages_read }
}

// The removal needn't be durable. If a power cut brings the journal back, it's still the latest,
// since the next one replaces it before any page is written.
fn finish(change: Journal, folder: Path, file: io.File) {
  claim before io.remove(_, _) { io.File.sync returned _ }

  change.apply(file)
  io.remove(journal_path(folder), durable: false)
}
