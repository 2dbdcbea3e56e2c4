// Merges many sorted rows into the tree, in one pass from left to right. The pages that they fall
// in are built anew, and the other subtrees are kept unread. A new row goes after the old ones with
// its key.
import ./builder { Builder }
import ./page { Entry, Page, PageNumber }
import ./page_file { PageFile }
import ./page_view { PageView }
import ./pager { Pager }
import ./sorted_rows { SortedRows }

// With a row for every few pages, few leaves would be kept, and those would scatter the others over
// the file. It's quicker then to rebuild all the leaves of each branch that has a new row.
const dense_pages_per_row = 4

unique type Merge { rows: SortedRows, built: Builder, view: PageView, is_dense: Bool }

// The tree has to be as it was read. Returns its new root, which is ready to be committed.
pub fn merge(
  take pages: Pager,
  root: Page,
  take rows: SortedRows,
  row_count: Size,
) -> (Pager, Page) {
  claim never uses files except [files.read, PageFile.is_pinned, Pager.write_unused]

  is_dense = row_count * dense_pages_per_row >= pages.file.page_count
  view = PageView.of(root, pages.layout())
  var work = Merge { rows, built: Builder.new(pages), view, is_dense }
  if root.level == 0 { work.merge_leaf(true) } else { work.merge_branch(root, true) }
  (take work.built).finish()
}

// `is_last` says that the page is at the tree's right edge, and so takes all the remaining rows.
fn Merge.merge_branch(edit self, branch: Page, is_last: Bool) {
  rebuilds_all = @is_dense and branch.level == 1
  for index, entry in branch.entries {
    is_last_child = is_last and index == branch.entries.size - 1
    has_new_rows = not @rows.is_done() and (is_last_child or @rows.key() < entry.key)
    if not (rebuilds_all or has_new_rows) and @built.try_add_subtree(branch.level, entry) {
      continue
    }

    if branch.level > 1 {
      @merge_branch(@built.read_branch(entry, branch.level - 1), is_last_child)
    } else {
      wanted = if rebuilds_all { branch.entries[index..] } else { branch.entries[index..=index] }
      size = page_view.run_size(wanted.size, @built.pages.layout(), at => number_of(wanted[at]))
      @built.view_leaf(entry, size, edit @view)
      @merge_leaf(is_last_child)
    }

    @built.release_at_commit(number_of(entry))
  }
}

fn number_of(entry: Entry) -> PageNumber {
  :stored(number) = entry.target else panic("the tree is as it was read")
  number
}

// Merges new rows with those of the leaf that's in view.
simd fn Merge.merge_leaf(edit self, is_last: Bool) {
  var next = 0
  while next < @view.entry_count and not @rows.is_done() {
    end = @view.end_of(@rows.key(), next)
    if end == @view.entry_count { break }

    @built.add_rows(@view, next, end)
    next = end
    @built.take_row(edit @rows)
  }

  @built.add_rows(@view, next, @view.entry_count)
  while is_last and not @rows.is_done() { @built.take_row(edit @rows) }
}
