// Reads a whole store and checks it, without trusting any count.
import ./damage { Damage }
import ./free_space { FreeSpace }
import ./page { PageNumber }
import ./page_file { PageFile }
import ./page_view { PageView }

// `tree_pages` includes the root.
pub data Report { rows: Int, levels: Int, tree_pages: Int, free_pages: Int }

// What the walk has met so far.
type Walk { is_seen: List<Bool>, last_key: List<u8> = [] }

pub fn audit(root: PageView, free: FreeSpace, edit file: PageFile) -> Report {
  var walk = Walk { is_seen: List.filled(file.page_count, false) }
  var views = List.filled(root.level, PageView.new())
  rows = walk.count_rows(0, root, edit views, edit file)
  tree_pages = walk.is_seen.count(is_seen => is_seen)

  // A free page's contents don't matter, but a journal can't be applied if it has a damaged one.
  for number in file.pages_in_journal() {
    if not walk.is_seen[number] { _ = file.read(number) }
  }

  free.each_page(edit file, number => walk.mark(number))
  if walk.is_seen.find(false) is some(number) { fail Damage { page: number, flaw: :lost } }

  Report { rows, levels: root.level + 1, tree_pages, free_pages: walk.is_seen.size - tree_pages }
}

// Counts the rows beneath a page, and compares each of its counts with them. `views` has one for
// each level below it.
fn Walk.count_rows(
  edit self,
  number: PageNumber,
  parent: PageView,
  edit views: [PageView],
  edit file: PageFile,
) -> Int {
  @mark(number)
  is_underfull = if number == 0 {
    parent.level > 0 and parent.entry_count < 2
  } else {
    parent.entry_bytes(0, parent.entry_count).size <= file.layout().quarter()
  }

  if is_underfull { fail Damage { page: number, flaw: :underfull } }
  if parent.level == 0 { return @count_leaf(number, parent) }

  var rows = 0
  for index in 0..parent.entry_count {
    child = parent.child_number(index)
    parent.show_child(index, parent.entry_count, edit views[0], edit file)
    beneath = @count_rows(child, views[0], edit views[1..], edit file)
    if beneath != parent.child_count(index) { fail Damage { page: child, flaw: :wrong_count } }
    rows += beneath
  }

  rows
}

fn Walk.count_leaf(edit self, number: PageNumber, leaf: PageView) -> Int {
  if leaf.entry_count == 0 { return 0 }

  if leaf.key(0) < @last_key or not leaf.is_sorted() {
    fail Damage { page: number, flaw: :out_of_order }
  }

  @last_key.clear()
  @last_key.extend(leaf.key(leaf.entry_count - 1))
  leaf.entry_count
}

fn Walk.mark(edit self, number: PageNumber) {
  if number >= @is_seen.size { fail Damage { page: number, flaw: :missing } }
  if @is_seen[number] { fail Damage { page: number, flaw: :used_twice } }
  @is_seen[number] = true
}
