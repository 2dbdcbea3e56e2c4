// Reads a whole store and checks it, without trusting any count.
import ./damage { Damage }
import ./page { Page, PageNumber }
import ./pager { Pager }

// `tree_pages` includes the root.
pub data Report { rows: Int, levels: Int, tree_pages: Int, free_pages: Int }

// What the walk has met so far.
type Walk { is_seen: List<Bool>, last_key: List<u8> = [] }

// The tree has to be as it was read, with no change waiting for a commit.
pub fn audit(root: Page, edit pages: Pager) -> Report {
  var walk = Walk { is_seen: List.filled(pages.file.page_count, false) }
  rows = walk.count_rows(0, root, edit pages)
  tree_pages = walk.is_seen.count(is_seen => is_seen)
  pages.each_free_page(number => walk.mark(number))
  if walk.is_seen.find(false) is some(number) { fail Damage { page: number, flaw: :lost } }

  Report { rows, levels: root.level + 1, tree_pages, free_pages: walk.is_seen.size - tree_pages }
}

// Counts the rows beneath a page one by one, and compares each of its counts with them.
fn Walk.count_rows(edit self, number: PageNumber, parent: Page, edit pages: Pager) -> Int {
  @mark(number)
  is_underfull = if number == 0 {
    parent.level > 0 and parent.entries.size < 2
  } else {
    pages.layout().is_underfull(parent)
  }

  if is_underfull { fail Damage { page: number, flaw: :underfull } }

  var rows = 0
  for entry in parent.entries {
    match entry.target {
      :value(_) => {
        if entry.key < @last_key { fail Damage { page: number, flaw: :out_of_order } }
        @last_key = entry.key
        rows += 1
      }
      :stored(child) => {
        beneath = @count_rows(child, pages.read_child(entry, parent.level - 1), edit pages)
        if beneath != entry.count { fail Damage { page: child, flaw: :wrong_count } }
        rows += beneath
      }
      :loaded(_) => panic("a store is audited before it's changed")
    }
  }

  rows
}

fn Walk.mark(edit self, number: PageNumber) {
  if number >= @is_seen.size { fail Damage { page: number, flaw: :missing } }
  if @is_seen[number] { fail Damage { page: number, flaw: :used_twice } }
  @is_seen[number] = true
}
