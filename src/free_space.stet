// The pages that the tree doesn't use.
//
// A whole subtree is freed by noting its top page, and is only taken apart as its pages are reused.
// So removing a long span doesn't have to read it. The notes are saved in a chain of list pages,
// which are themselves free:
//
//   list page   next list page or 0: u64, number of notes: u16, notes
//   note        page number: u64, level: u8
import cursor
import ./damage { Damage }
import ./page { PageNumber }
import ./page_file { PageFile }
import ./page_format { read_size }

// A page, and all the pages beneath it. At level 0 it's just the one page, whatever that holds.
data Subtree { top: PageNumber, level: Size }

// `page_count` is the size of the file once the change is committed. `saved_list` is the first list
// page, or 0, and `notes` are those that are in no list page. `held` are free pages that mustn't be
// written before the commit.
pub type FreeSpace {
  pub readonly page_count: Size,
  saved_list: PageNumber,
  notes: List<Subtree>,
  held: List<Subtree> = [],
}

pub fn FreeSpace.in_new_store() -> FreeSpace {
  FreeSpace { page_count: 1, saved_list: 0, notes: [] }
}

pub fn FreeSpace.read_header(edit input: cursor.Cursor) -> FreeSpace {
  FreeSpace { page_count: read_size(edit input), saved_list: read_size(edit input), notes: [] }
}

pub fn FreeSpace.write_header(self, edit out: List<u8>) {
  require @notes.is_empty(), @held.is_empty()

  out.put_le64(u64(@page_count))
  out.put_le64(u64(@saved_list))
}

pub fn FreeSpace.release_page(edit self, number: PageNumber) { @release_subtree(number, 0) }

pub fn FreeSpace.release_subtree(edit self, top: PageNumber, level: Size) {
  @notes.push(Subtree { top, level })
}

// The file only grows if no page is free.
pub fn FreeSpace.allocate(edit self, edit file: PageFile) -> PageNumber {
  @reuse(edit file) else @add_page()
}

pub fn FreeSpace.add_page(edit self) -> PageNumber {
  @page_count += 1
  @page_count - 1
}

// Takes up to `most` pages whose contents the committed store doesn't need, so that they can be
// written at once. It does need its list pages, and the branches of its freed subtrees. Since the
// store was opened, pages may only have been freed by `hold`.
pub fn FreeSpace.take_unused(edit self, most: Size, edit file: PageFile) -> List<PageNumber> {
  var unused = List<PageNumber>()
  while unused.size < most {
    is_unused = @notes.last()?.level == 0
    number = @reuse(edit file) else break
    if is_unused { unused.push(number) } else { @hold(number) }
  }

  unused
}

pub fn FreeSpace.hold(edit self, number: PageNumber) {
  // Only a damaged list or tree can lead to more pages than there are.
  if @held.size >= @page_count { fail Damage { page: number, flaw: :used_twice } }
  @held.push(Subtree { top: number, level: 0 })
}

// After this, pages are only written by the commit.
pub fn FreeSpace.release_held(edit self) {
  @held.append(@notes.take())
  @notes = @held.take()
}

// Takes a free page, after noting the pages that it leads to. This reads the page's old contents,
// which are still there because they aren't written before the commit.
fn FreeSpace.reuse(edit self, edit file: PageFile) -> PageNumber? {
  if @notes.pop() is some(subtree) {
    if subtree.top == 0 { fail Damage { page: 0, flaw: :used_twice } }
    if subtree.top >= file.page_count { fail Damage { page: subtree.top, flaw: :missing } }
    if subtree.level > 0 { @release_children(subtree, edit file) }
    return subtree.top
  }

  number = @saved_list
  if number == 0 { return none }
  contents = file.read(number)
  @read_list(contents) catch _ { fail Damage { page: number, flaw: :malformed } }
  number
}

// If the list is damaged and loops, it's for `visit` to notice and fail.
pub fn FreeSpace.each_page<E>(self, edit file: PageFile, visit: fn(PageNumber) fails E) {
  var rest = copy self
  while rest.reuse(edit file) is some(number) { visit(number) }
}

fn FreeSpace.release_children(edit self, subtree: Subtree, edit file: PageFile) {
  branch = page_format.read_at_level(edit file, subtree.top, subtree.level)
  for entry in branch.entries {
    if entry.target is :stored(child) { @release_subtree(child, subtree.level - 1) }
  }
}

fn FreeSpace.read_list(edit self, contents: [u8]) {
  var input = cursor.new(contents)
  @saved_list = read_size(edit input)
  for _ in 0..input.le16() {
    top = read_size(edit input)
    @release_subtree(top, input.u8())
  }
}

// Moves the notes to new list pages, and adds those to `changed`.
pub fn FreeSpace.save_notes(
  edit self,
  edit file: PageFile,
  edit changed: Map<PageNumber, List<u8>>,
) {
  claim if succeeds { page_file.keeps_changes(changed, old changed) }

  notes_per_page = (file.layout().capacity() - 10) / 9
  while not @notes.is_empty() {
    number = @allocate(edit file)
    notes = @notes.split_off(max(@notes.size - notes_per_page, 0))
    var contents = List<u8>()
    contents.put_le64(u64(@saved_list))
    contents.put_le16(u16(notes.size))
    for note in notes {
      contents.put_le64(u64(note.top))
      contents.push(u8(note.level))
    }

    page_file.add_change(edit changed, number, contents)
    @saved_list = number
  }
}
