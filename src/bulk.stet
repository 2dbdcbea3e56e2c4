// Merges many sorted rows into the tree, in one pass from left to right. The pages that they fall
// in are built anew, and the other subtrees are kept unread. A new row goes after the old ones with
// its key.
import ./builder { Builder }
import ./merging { Merging }
import ./page { Entry, Page, PageNumber }
import ./page_file { PageFile }
import ./page_view { PageView }
import ./pager { Pager }
import ./scratch
import ./sorted_rows { SortedRows }
import ./sorting
import ./tree_rows {
  StoredRows, is_sorted, reads_agree_with, rows_in, views_agree_with, writes_agree_with,
}

// With a row for every few pages, few leaves would be kept, and those would scatter the others over
// the file. It's quicker then to rebuild all the leaves of each branch that has a new row.
const dense_pages_per_row = 4

unique type Merge { rows: SortedRows, built: Builder, view: PageView, is_dense: Bool }

// The pages that were read and those that were written have the rows that `disk` says they have,
// and the scratch file gave back what was put in it.
pub spec fn agrees_with(disk: StoredRows) -> Bool {
  reads_agree_with(disk)
    and views_agree_with(disk)
    and writes_agree_with(disk)
    and scratch.is_kept()
}

// The tree has to be as it was read. Returns its new root, which is ready to be committed.
pub fn merge(
  take pages: Pager,
  root: Page,
  take rows: SortedRows,
  row_count: Size,
) -> (Pager, Page) {
  require root.level == 0 or not root.entries.is_empty()

  // The new tree has the old rows and the new, sorted, and each key's in their order of arrival.
  claim every disk: StoredRows {
    was = rows_in(root.entries, disk)
    if succeeds
        and agrees_with(disk)
        and rows.is_sound()
        and is_sorted(was)
        and is_sorted(rows.left()) {
      sorting.is_stable_sort(rows_in(result.1.entries, disk), was + rows.left())
    }
  } by {
    merging.merges_stably(
      Merging { done: [], waiting: (old rows).left() },
      rows_in(root.entries, disk),
    )
  }

  claim never uses files except [files.read, PageFile.is_pinned, Pager.write_unused]

  is_dense = row_count * dense_pages_per_row >= pages.file.page_count
  view = PageView.of(root, pages.layout())
  var work = Merge { rows, built: Builder.new(pages), view, is_dense }
  if root.level == 0 { work.merge_leaf(true) } else { work.merge_branch(root, true) }
  (take work.built).finish()
}

spec fn Merge.is_sound(self) -> Bool { @rows.is_sound() and @built.is_sound() }

spec fn Merge.state(self, disk: StoredRows) -> Merging {
  Merging { done: @built.rows(disk), waiting: @rows.left() }
}

// Since it `was`, it has gone past the rows of these entries, and then finished if they're the
// last.
spec fn Merge.has_passed(self, was: Merge, entries: [Entry], is_last: Bool) -> Bool {
  every disk: StoredRows {
    if agrees_with(disk) and was.is_sound() and is_sorted(rows_in(entries, disk)) {
      past = was.state(disk).past(rows_in(entries, disk))
      @is_sound() and @state(disk) == if is_last { past.finished() } else { past }
    }
  }
}

// `is_last` says that the page is at the tree's right edge, and so takes all the remaining rows.
fn Merge.merge_branch(edit self, branch: Page, is_last: Bool) {
  proved require branch.level >= 1 and not branch.entries.is_empty()

  claim if succeeds { @has_passed(old self, branch.entries, is_last) }

  for index in 0..branch.entries.size {
    invariant @has_passed(
      old self,
      branch.entries[..index],
      is_last and index == branch.entries.size,
    )

    @merge_child(branch, index, is_last and index == branch.entries.size - 1)
    prove @has_passed(
      old self,
      branch.entries[..index + 1],
      is_last and index == branch.entries.size - 1,
    ) by {
      passes_one_more(old self, branch.entries, index)
    }
  }
}

proof fn passes_one_more(was: Merge, entries: [Entry], index: Int) {
  require 0 <= index < entries.size
  claim every disk: StoredRows {
    (before, next) = (rows_in(entries[..index], disk), rows_in([entries[index]], disk))
    all = rows_in(entries[..index + 1], disk)
    was.state(disk).past(all) == was.state(disk).past(before).past(next)
      and (not is_sorted(all) or (is_sorted(before) and is_sorted(next)))
  } by {
    merging.past_both(
      was.state(disk),
      rows_in(entries[..index], disk),
      rows_in([entries[index]], disk),
    )
  }
}

fn Merge.merge_child(edit self, branch: Page, index: Size, is_last: Bool) {
  proved require branch.level >= 1 and index < branch.entries.size

  claim if succeeds { @has_passed(old self, [branch.entries[index]], is_last) }

  entry = branch.entries[index]
  prove every disk: StoredRows {
    rows_in([entry], disk) == tree_rows.rows_beneath(entry, disk)
  }

  rebuilds_all = @is_dense and branch.level == 1
  has_new_rows = not @rows.is_done() and (is_last or @rows.key() < entry.key)
  if not (rebuilds_all or has_new_rows) and @built.try_add_subtree(branch.level, entry) {
    prove @has_passed(old self, [entry], is_last) by { skips_subtree(old self, entry) }
    return
  }

  if branch.level > 1 {
    @merge_branch(@built.read_branch(entry, branch.level - 1), is_last)
  } else {
    wanted = if rebuilds_all { branch.entries[index..] } else { branch.entries[index..=index] }
    size = page_view.run_size(wanted.size, @built.pages.layout(), at => number_of(wanted[at]))
    @built.view_leaf(entry, size, edit @view)
    @merge_leaf(is_last)
  }

  prove @has_passed(old self, [entry], is_last)
  @built.release_at_commit(number_of(entry))
}

proof fn skips_subtree(was: Merge, entry: Entry) {
  spec waiting = was.rows.left()
  claim every disk: StoredRows {
    rows = tree_rows.rows_beneath(entry, disk)
    if is_sorted(rows) and (waiting.is_empty() or entry.key <= waiting[0].key) {
      was.state(disk).past(rows) == Merging { done: was.built.rows(disk) + rows, waiting }
    }
  } by {
    merging.past_smaller(was.state(disk), tree_rows.rows_beneath(entry, disk))
  }
}

fn number_of(entry: Entry) -> PageNumber {
  :stored(number) = entry.target else panic("the tree is as it was read")
  number
}

// Merges new rows with those of the leaf that's in view.
simd fn Merge.merge_leaf(edit self, is_last: Bool) {
  proved require @view.is_shown() and @view.level == 0

  claim if succeeds { @has_passed(old self, old @view.entries, is_last) }

  spec rows = @view.entries.map(page.row_of)
  spec is_ready = @is_sound() and is_sorted(rows)
  proof tree_rows.rows_of_leaf(@view.entries)
  var next = 0
  while next < @view.entry_count and not @rows.is_done() {
    invariant 0 <= next <= rows.size
    invariant every disk: StoredRows {
      if agrees_with(disk) and is_ready {
        @is_sound() and @state(disk).past(rows[next..]) == (old self).state(disk).past(rows)
      }
    }

    end = @view.end_of(@rows.key(), next)
    if end == @view.entry_count { break }

    spec before = self
    @built.add_rows(@view, next, end)
    @built.take_row(edit @rows)
    prove every disk: StoredRows {
      if agrees_with(disk) and is_ready {
        @is_sound() and @state(disk).past(rows[end..]) == before.state(disk).past(rows[next..])
      }
    } by {
      tree_rows.rows_of_span(@view.entries, next, end, disk)
      prove rows_in([page.row_entry(before.rows.left()[0])], disk) == [before.rows.left()[0]]
      merging.past_some_and_next(before.state(disk), rows, next, end)
    }

    next = end
  }

  spec before_rest = self
  @built.add_rows(@view, next, @view.entry_count)
  prove every disk: StoredRows {
    if agrees_with(disk) and is_ready {
      @is_sound() and @state(disk) == (old self).state(disk).past(rows)
    }
  } by {
    tree_rows.rows_of_span(@view.entries, next, rows.size, disk)
    merging.past_smaller(before_rest.state(disk), rows[next..])
  }

  if not is_last { return }

  while not @rows.is_done() {
    invariant every disk: StoredRows {
      if agrees_with(disk) and is_ready {
        @is_sound() and @state(disk).finished() == (old self).state(disk).past(rows).finished()
      }
    }

    @built.take_row(edit @rows)
  }
}
