// Moves the tree's pages between the file and memory.
//
// Page 0 has a header and then the root. Other pages are read when they're needed. A page that's
// changed gives up its number, and gets one again at the commit, so splits and merges don't have to
// allocate anything.
import cursor
import io
import ./damage { Damage }
import ./encoding
import ./free_space { FreeSpace }
import ./layout { Layout, PageSize }
import ./page { Entry, Page, PageNumber }
import ./page_file { Access, Committed, PageFile, keeps_changes }
import ./page_format
import ./page_view { PageView }
import ./tree_rows { StoredRows, rows_beneath, rows_in, saves_agree_with }

pub const header_bytes = 16

// `reclaimed` are the free pages that it has given out to be written before the commit.
pub unique type Pager {
  pub readonly file: PageFile,
  free: FreeSpace,
  reclaimed: ProofOnly<List<PageNumber>> = proof_only([]),
}
  // Each was free in the committed store, and was taken when no reader had the file pinned.
  claim every number in @reclaimed { @free.was_unused(number) }
  claim every method {
    @reclaimed == old @reclaimed or PageFile.is_pinned returned false
  }
  claim every method { @only_gains_unused(old self) }

pub spec fn Pager.only_gains_unused(self, was: Pager) -> Bool {
  @file.page_size == was.file.page_size
    and @free.committed_count == was.free.committed_count
    and was.reclaimed.is_prefix_of(@reclaimed)
}

pub fn create(path: Path, page_size: PageSize) {
  page_file.create(path, page_size, first_page(FreeSpace.in_new_store(), Page.empty(0)))
}

fn first_page(free: FreeSpace, root: Page) -> List<u8> {
  claim result.size >= header_bytes and encoding.entries_in(result[header_bytes..]) == root.entries

  var out = List<u8>()
  free.write_header(edit out)
  out.append(page_format.bytes_of(root))
  out
}

// Returns the root too.
pub fn open(folder: io.Folder, access: Access) -> (Pager, Page) {
  claim if succeeds {
    every number: PageNumber {
      result.0.is_unused(number) == (number >= result.0.file.page_count)
    }
  }

  claim if succeeds {
    any PageFile.read(_, number) returned first {
      number == 0
        and first.size >= header_bytes
        and encoding.is_page(first[header_bytes..], result.1.level, result.1.entries)
    }
  }

  var file = page_file.open(folder, access)
  contents = file.read(0)
  var input = cursor.new(contents[header_bytes..])
  root = page_format.read_page(edit input, file.layout()) catch _ {
    fail Damage { page: 0, flaw: :malformed }
  }

  free = read_header(contents[..header_bytes], file)
  (Pager { file, free }, root)
}

pub fn read_header(header: [u8], file: PageFile) -> FreeSpace {
  var input = cursor.new(header)
  free = FreeSpace.read_header(edit input) catch _ { fail Damage { page: 0, flaw: :malformed } }
  if free.page_count != file.page_count { fail Damage { page: 0, flaw: :wrong_size } }
  free
}

pub fn Pager.layout(self) -> Layout { @file.layout() }

// Reads the page that a branch's entry points to, and checks that it's as the entry says.
pub fn Pager.read_child(edit self, entry: Entry, level: Size) -> Page {
  claim if succeeds { result.count == entry.count and result.level == level }
  claim if succeeds {
    any PageFile.read(_, number) returned contents {
      entry.target == :stored(number) and encoding.is_page(contents, level, result.entries)
    }
  }

  :stored(number) = entry.target else panic("only a stored child has a page to read")
  child = page_format.read_at_level(edit @file, number, level)
  if child.count != entry.count { fail Damage { page: number, flaw: :wrong_count } }
  if child.last_key() != entry.key { fail Damage { page: number, flaw: :wrong_key } }
  child
}

// Returns an entry's child in order to change it.
pub fn Pager.load_child(edit self, take entry: Entry, level: Size) -> Page {
  if entry.target is :stored(number) {
    child = @read_child(entry, level)
    @free.release_page(number)
    return child
  }

  :loaded(child) = entry.into_target() else panic("a row has no child")
  child
}

// Frees every page beneath these entries, which have left the tree. None of them is read.
pub fn Pager.release_beneath(edit self, removed: Page) {
  for entry in removed.entries {
    match entry.target {
      :value(_) => {}
      :stored(number) => @free.release_subtree(number, removed.level - 1)
      :loaded(child) => @release_beneath(child)
    }
  }
}

pub fn Pager.view_leaf(edit self, entry: Entry, run_size: Size, edit view: PageView) {
  view.read_child(entry, 0, edit @file, run_size)
}

// A large change writes pages before its commit, but only those for which this is true.
pub spec fn Pager.is_unused(self, number: Int) -> Bool {
  number >= @free.committed_count or any page in @reclaimed { page == number }
}

pub fn Pager.take_unused(edit self, most: Size) -> List<PageNumber> {
  claim if succeeds {
    every number in result { @is_unused(number) }
  }

  // A page that's free now may be in the tree that a pinned reader sees.
  if @file.is_pinned() { return [] }

  unused = @free.take_unused(most, edit @file)
  @reclaimed = proof_only(@reclaimed + unused)
  unused
}

pub fn Pager.add_page(edit self) -> PageNumber {
  claim @is_unused(result)

  @free.add_page()
}

pub fn Pager.release_at_commit(edit self, number: PageNumber) { @free.release_page(number) }

pub fn Pager.write_unused(edit self, first: PageNumber, run: [u8], count: ProofOnly<Size>) {
  proved require run.size == count * @file.page_size
  proved require every number in first..first + count { @is_unused(number) }

  @file.write_unused(first, run)
}

// Saves the root and every loaded page beneath it, as one change.
pub fn Pager.commit(take self, take root: Page) -> Committed {
  // The bytes that are committed stand for the rows that were in memory, and for as many.
  claim before PageFile.commit(_, changed) {
    has_saves(changed) and changed.get(0) is some(first) and first.size >= header_bytes and {
      stands_for(encoding.entries_in(first[header_bytes..]), root.entries)
    }
  }

  claim if succeeds { PageFile.commit returned _ }

  var pager = self, changed = Map<PageNumber, List<u8>>()
  stored_root = pager.store_children(root, edit changed)
  pager.free.save_notes(edit pager.file, edit changed)
  page_file.add_change(edit changed, 0, first_page(pager.free, stored_root))
  (take pager.file).commit(changed)
}

// The change has each page that was made for it.
spec fn has_saves(changed: Map<PageNumber, List<u8>>) -> Bool {
  every Pager.save(_, contents, _) returned number { changed.get(number) == contents }
}

// Each stored entry has the count, the key and the rows of the one that was in memory.
spec fn stands_for(stored: [Entry], loaded: [Entry]) -> Bool {
  stored.size == loaded.size
    and (every at in 0..stored.size {
      stored[at].count == loaded[at].count and stored[at].key == loaded[at].key
    })
    and every disk: StoredRows {
      if saves_agree_with(disk) { rows_in(stored, disk) == rows_in(loaded, disk) }
    }
}

// Gives each loaded page beneath this one a number, and adds its bytes to `changed`.
fn Pager.store_children(
  edit self,
  take parent: Page,
  edit changed: Map<PageNumber, List<u8>>,
) -> Page {
  claim if succeeds {
    stands_for(result.entries, parent.entries) and result.count == parent.count
  }

  claim if succeeds { has_saves(changed) and keeps_changes(changed, old changed) }

  if parent.level == 0 { return parent }

  var stored = Page.empty(parent.level)
  for done, entry in take parent.into_entries() {
    invariant stands_for(stored.entries, (old parent).entries[..done])
    invariant stored.count == (old parent).entries[..done].sum(each => each.count)
    invariant has_saves(changed) and keeps_changes(changed, old changed)

    stored.insert(stored.entries.size, @store(entry, edit changed))
  }

  stored
}

fn Pager.store(edit self, take entry: Entry, edit changed: Map<PageNumber, List<u8>>) -> Entry {
  claim if succeeds {
    result.count == (old entry).count and result.key == (old entry).key
  }

  claim every disk: StoredRows {
    if succeeds and saves_agree_with(disk) {
      rows_beneath(result, disk) == rows_beneath(entry, disk)
    }
  }

  // The count that's stored for a page is the sum of the counts in that page's own bytes.
  claim if succeeds and entry.target is :loaded(_) {
    result.target is :stored(number)
      and changed.get(number) is some(contents)
      and result.count == encoding.entries_in(contents).sum(each => each.count)
  }

  claim if succeeds { has_saves(changed) and keeps_changes(changed, old changed) }

  if entry.target is not :loaded(_) { return entry }

  key = copy entry.key
  count = entry.count
  :loaded(child) = entry.into_target() else panic("it was just tested")
  contents = page_format.bytes_of(@store_children(child, edit changed))
  Entry.of_stored(key, count, @save(contents, edit changed))
}

// Returns the number of the page that's to have these contents.
fn Pager.save(edit self, contents: [u8], edit changed: Map<PageNumber, List<u8>>) -> PageNumber {
  claim if succeeds {
    changed.get(result) == contents and keeps_changes(changed, old changed)
  }

  number = @free.allocate(edit @file)
  page_file.add_change(edit changed, number, contents)
  number
}
