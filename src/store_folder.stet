// A store's folder. A command opens it once, and reaches every file through that handle. So it
// keeps to one store, even if the folder is moved or another takes its name.
import file_details
import io
import system
import unix { FileControl }

pub type FolderError = no_store | has_store

const pages = "pages"
const journal = "journal"

// A journal while it's being written. The next takes the place of one that a crash left.
const draft = "journal.unfinished"

// The mode of a file that has no other to take its permissions from.
const private = 0o600

// Makes a store whose file of pages has these bytes.
pub fn create(path: Path, bytes: [u8]) {
  folder = io.Folder.open_or_create(path)
  _lock = folder.lock()
  if folder.exists(pages) or folder.exists(journal) { fail FolderError.has_store }
  folder.save(pages, bytes)
}

// A folder that's replaced just as it's opened can look empty, so this looks twice.
pub fn open(path: Path) -> io.Folder {
  for _ in 0..2 {
    folder = io.Folder.open_to_edit(path) catch io.Error { reason: :missing | :not_folder, .. } {
      continue
    }

    if folder.exists(pages) { return folder }
  }

  fail FolderError.no_store
}

// Returns another handle on the same folder, wherever that is by now.
pub fn reopen(folder: io.Folder) -> io.Folder {
  match FileControl.reopen(folder.handle) {
    :ok(handle) => file_details.folder_of(io.File.of(handle, folder.name))
    :failed(reason) => fail folder.error("", reason)
  }
}

// The file of pages may be a link to a file below the folder, and a handle follows no link itself.
fn pages_name(folder: io.Folder) -> Text {
  if folder.stat(pages)?.kind != :link { return pages }
  system.decode_file_name(file_details.link_target_in(folder, pages))
}

pub fn open_pages(folder: io.Folder, is_for_writing: Bool) -> io.File {
  open_file(folder, pages_name(folder), is_for_writing)
}

pub fn open_journal(folder: io.Folder, is_for_writing: Bool) -> io.File {
  open_file(folder, journal, is_for_writing)
}

fn open_file(folder: io.Folder, name: Str, is_for_writing: Bool) -> io.File {
  if not is_for_writing { return folder.open(name) }
  folder.open_to_write(name, create: false, durable: false)
}

pub fn has_journal(folder: io.Folder) -> Bool { folder.exists(journal) }

// Replaces any journal by these bytes, with the permissions that the pages have. After a crash it's
// either whole or as it was.
pub fn save_journal(folder: io.Folder, bytes: [u8]) {
  claim if succeeds { io.Folder.rename returned _ }
  claim before io.Folder.rename(_, _, _, _, _) { io.Folder.stage returned _ }

  replace_journal(folder, model => {
    folder.stage(model, bytes, at: draft, mode: private, durable: false)
  })
}

// The same, for a journal that may be too large to hold in memory. `fill` adds its bytes.
pub fn save_journal_with<E>(
  folder: io.Folder,
  fill: fn(fn([u8]) fails io.Error) fails E | io.Error,
) {
  claim if succeeds { io.Folder.rename returned _ }
  claim before io.Folder.rename(_, _, _, _, _) { io.Folder.stage_with returned _ }

  replace_journal(folder, model => {
    folder.stage_with(model, at: draft, mode: private, durable: false, fill: fill)
  })
}

// `write_draft` is given the name of the file whose permissions the draft is to have.
fn replace_journal<E>(folder: io.Folder, write_draft: fn(Str) fails E | io.Error) {
  folder.remove(draft, durable: false)
  write_draft(pages_name(folder))

  // The rename syncs the draft first, and the folder afterward.
  folder.rename(draft, journal) catch cause {
    folder.remove(draft, durable: false) catch _ {}
    fail cause
  }
}

// The removal isn't durable.
pub fn remove_journal(folder: io.Folder) { folder.remove(journal, durable: false) }

// Makes a private file that has no name, on the folder's disk.
pub fn create_unnamed(folder: io.Folder) -> io.File {
  name = "tmp-{Random.below(1 << 62).hex(16)}"
  file = folder.create_new(name, replacing: none, mode: private)
  folder.remove(name, durable: false)
  file
}
