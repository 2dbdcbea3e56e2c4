// A store's folder, seen as a row of numbered pages. This module knows nothing about trees.
import io
import ./damage { Damage }
import ./frame
import ./layout { PageSize }
import ./page { PageNumber }

// Any number of readers can have a store open together, but a writer has it alone.
pub type Access = reading | writing

pub type FolderError = no_store | has_store

pub unique type PageFile {
  file: io.File,
  lock: io.Lock,
  pub readonly page_size: PageSize,
  pub readonly page_count: Size,
  pub readonly pages_read: Int = 0,
}

fn pages_path(folder: Path) -> Path { "{folder}/pages" }

// Makes a store that has just page 0, with these contents.
pub fn create(folder: Path, page_size: PageSize, contents: [u8]) {
  io.make_folders(folder)
  _lock = io.lock("{folder}/")
  if io.exists(pages_path(folder)) { fail FolderError.has_store }
  io.save(pages_path(folder), frame.wrap(0, contents, page_size))
}

pub fn open(folder: Path, access: Access) -> PageFile {
  if not io.exists(pages_path(folder)) { fail FolderError.no_store }
  lock = io.lock("{folder}/", shared: access is :reading)
  file = match access {
    :reading => io.open(pages_path(folder))
    :writing => io.open_to_write(pages_path(folder), create: false)
  }

  page_size = read_page_size(file)
  page_count = file.size() / page_size
  PageFile { file, lock, page_size, page_count }
}

fn read_page_size(file: io.File) -> PageSize {
  first_frame = file.read_exact(0, frame.frame_bytes) else fail Damage { page: 0, flaw: :missing }
  frame.stated_page_size(first_frame) else fail Damage { page: 0, flaw: :not_a_store }
}

// Returns a page's contents, with zeros after them. There's no cache, so each call is counted.
pub fn PageFile.read(edit self, number: PageNumber) -> List<u8> {
  @pages_read += 1
  missing = Damage { page: number, flaw: :missing }
  if number >= @page_count { fail missing }
  page = @file.read_exact(number * @page_size, @page_size) else fail missing
  copy frame.unwrap(number, page)
}
