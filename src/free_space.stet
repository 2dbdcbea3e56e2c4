// The pages that the tree doesn't use.
//
// A whole subtree is freed by noting its top page, and is only taken apart as its pages are reused.
// So removing a long span doesn't have to read it. The notes are saved in a chain of list pages,
// which are themselves free:
//
//   list page   next list page or 0: u64, number of notes: u16, notes
//   note        page number: u64, level: u8
import cursor
import ./damage { Damage }
import ./page { PageNumber }
import ./page_file { PageFile }
import ./page_format { read_size }

// A page, and all the pages beneath it. At level 0 it's just the one page, whatever that holds.
data Subtree { top: PageNumber, level: Size }

// `page_count` is the size of the file once the change is committed, and `committed_count` what it
// was before. `saved_list` is the first list page that hasn't been read, or 0.
//
// The other notes are kept apart by whether the committed store still needs their pages. `listed`
// were free in it, and `freed` have only been freed by this change. `found` are all that have ever
// been in `listed`.
pub type FreeSpace {
  pub readonly page_count: Size,
  pub readonly committed_count: Size,
  saved_list: PageNumber,
  listed: List<Subtree> = [],
  freed: List<Subtree> = [],
  found: ProofOnly<List<Subtree>> = proof_only([]),
}
  claim @page_count >= @committed_count
  claim every note in @listed { @found.has(note) }
  claim every method { @committed_count == old @committed_count }

  // A note is only found by reading it from a list page, or from a branch that was found before.
  claim every method { was_read(@found, old @found) }

spec fn was_read(now: [Subtree], was: [Subtree]) -> Bool {
  was.is_prefix_of(now) and every at in was.size..now.size {
    (any read_list(_, _) returned list { list.notes.has(now[at]) })
      or any read_children(parent, _) returned children {
        children.has(now[at]) and now[..at].has(parent)
      }
  }
}

// The committed store has this page as free, and keeps nothing in it.
pub spec fn FreeSpace.was_unused(self, number: PageNumber) -> Bool {
  @found.has(Subtree { top: number, level: 0 })
}

pub fn FreeSpace.in_new_store() -> FreeSpace {
  FreeSpace { page_count: 1, committed_count: 1, saved_list: 0 }
}

pub fn FreeSpace.read_header(edit input: cursor.Cursor) -> FreeSpace {
  claim if succeeds { result.committed_count == result.page_count }
  claim if succeeds {
    every number: PageNumber { not result.was_unused(number) }
  }

  page_count = read_size(edit input)
  FreeSpace { page_count, committed_count: page_count, saved_list: read_size(edit input) }
}

pub fn FreeSpace.write_header(self, edit out: List<u8>) {
  require @listed.is_empty(), @freed.is_empty()

  out.put_le64(u64(@page_count))
  out.put_le64(u64(@saved_list))
}

pub fn FreeSpace.release_page(edit self, number: PageNumber) {
  // Only a damaged list or tree can lead to more pages than there are.
  if @freed.size >= @page_count { fail Damage { page: number, flaw: :used_twice } }
  @release_subtree(number, 0)
}

pub fn FreeSpace.release_subtree(edit self, top: PageNumber, level: Size) {
  @freed.push(Subtree { top, level })
}

// The file only grows if no page is free.
pub fn FreeSpace.allocate(edit self, edit file: PageFile) -> PageNumber {
  @reuse(edit file) else @add_page()
}

pub fn FreeSpace.add_page(edit self) -> PageNumber {
  claim result == old @page_count and @page_count == result + 1

  @page_count += 1
  @page_count - 1
}

// Takes up to `most` pages whose contents the committed store doesn't need, so that they can be
// written at once. It does need its list pages, and the branches of its freed subtrees.
pub fn FreeSpace.take_unused(edit self, most: Size, edit file: PageFile) -> List<PageNumber> {
  claim if succeeds {
    every number in result { @was_unused(number) }
  }

  var unused = List<PageNumber>()
  while unused.size < most {
    is_unused = @listed.last()?.level == 0
    number = @reuse_listed(edit file) else break
    if is_unused { unused.push(number) } else { @release_page(number) }
  }

  unused
}

// These two take a free page, after noting the pages that it leads to. They read the page's old
// contents, which are still there because they aren't written before the commit.

fn FreeSpace.reuse(edit self, edit file: PageFile) -> PageNumber? {
  subtree = @freed.pop() else return @reuse_listed(edit file)
  @freed.append(read_children(subtree, edit file))
  subtree.top
}

fn FreeSpace.reuse_listed(edit self, edit file: PageFile) -> PageNumber? {
  claim if succeeds and (old @listed).last() is some(subtree) { result == subtree.top }

  if @listed.pop() is some(subtree) {
    children = read_children(subtree, edit file)
    @found = proof_only(@found + children)
    @listed.append(children)
    return subtree.top
  }

  number = @saved_list
  if number == 0 { return none }
  list = read_list(number, edit file)
  @found = proof_only(@found + list.notes)
  @saved_list = list.next
  @listed = list.notes
  number
}

// If the list is damaged and loops, it's for `visit` to notice and fail.
pub fn FreeSpace.each_page<E>(self, edit file: PageFile, visit: fn(PageNumber) fails E) {
  var rest = copy self
  while rest.reuse(edit file) is some(number) { visit(number) }
}

fn read_children(subtree: Subtree, edit file: PageFile) -> List<Subtree> {
  if subtree.top == 0 { fail Damage { page: 0, flaw: :used_twice } }
  if subtree.top >= file.page_count { fail Damage { page: subtree.top, flaw: :missing } }

  var children = List<Subtree>()
  if subtree.level == 0 { return children }

  branch = page_format.read_at_level(edit file, subtree.top, subtree.level)
  for entry in branch.entries {
    if entry.target is :stored(top) { children.push(Subtree { top, level: subtree.level - 1 }) }
  }

  children
}

data ListPage { next: PageNumber, notes: List<Subtree> }

fn read_list(number: PageNumber, edit file: PageFile) -> ListPage {
  contents = file.read(number)
  decode_list(contents) catch _ { fail Damage { page: number, flaw: :malformed } }
}

fn decode_list(contents: [u8]) -> ListPage {
  var input = cursor.new(contents)
  var list = ListPage { next: read_size(edit input), notes: [] }
  for _ in 0..input.le16() {
    top = read_size(edit input)
    list.notes.push(Subtree { top, level: input.u8() })
  }

  list
}

// Moves the notes to new list pages, and adds those to `changed`.
pub fn FreeSpace.save_notes(
  edit self,
  edit file: PageFile,
  edit changed: Map<PageNumber, List<u8>>,
) {
  claim if succeeds { page_file.keeps_changes(changed, old changed) }

  notes_per_page = (file.layout().capacity() - 10) / 9
  @freed.append(@listed.take())
  while not @freed.is_empty() {
    number = @allocate(edit file)
    notes = @freed.split_off(max(@freed.size - notes_per_page, 0))
    var contents = List<u8>()
    contents.put_le64(u64(@saved_list))
    contents.put_le16(u16(notes.size))
    for note in notes {
      contents.put_le64(u64(note.top))
      contents.push(u8(note.level))
    }

    page_file.add_change(edit changed, number, contents)
    @saved_list = number
  }
}
