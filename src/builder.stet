// Builds a tree from left to right, out of rows and whole subtrees, and writes each page as soon as
// it's settled. Pages are filled to the brim.
//
// Each level holds back up to two pages' worth, so that where it has to end early, for a subtree or
// at the end of the tree, the two can share and neither is underfull.
part builder_lemmas

import ./encoding
import ./leaf_bytes { LeafBytes }
import ./page { Entry, Page, PageNumber, Row }
import ./page_format
import ./page_view { PageView }
import ./page_writer { PageWriter }
import ./pager { Pager }
import ./scratch
import ./sorted_rows { SortedRows }
import ./tree
import ./tree_rows { StoredRows, edge_from, reads_agree_with, rows_in, writes_agree_with }

// `full` is the leaf before `leaf`, or else empty. `branches` has what's held back at each level
// from 1 up.
pub unique type Builder {
  pub readonly pages: Pager,
  writer: PageWriter = PageWriter.new(),
  full: LeafBytes = LeafBytes.empty(),
  leaf: LeafBytes = LeafBytes.empty(),
  branches: List<Page> = [],
}
  claim @writer.is_safe(@pages)

// The rows that have been added, in order.
pub spec fn Builder.rows(self, disk: StoredRows) -> [Row] {
  rows_in(edge_from(@branches, 0), disk)
    + rows_in(@full.entries, disk)
    + rows_in(@leaf.entries, disk)
}

pub spec fn Builder.is_sound(self) -> Bool { @full.is_sound() and @leaf.is_sound() }

// It has gained the rows of these entries since it `was`.
pub spec fn Builder.has_added(self, was: Builder, added: [Entry]) -> Bool {
  @is_sound() and every disk: StoredRows {
    if writes_agree_with(disk) { @rows(disk) == was.rows(disk) + rows_in(added, disk) }
  }
}

pub fn Builder.new(take pages: Pager) -> Builder {
  claim result.is_sound() and every disk: StoredRows { result.rows(disk).is_empty() }

  Builder { pages }
}

// These three are for the tree that's being replaced.

pub fn Builder.read_branch(edit self, entry: Entry, level: Size) -> Page {
  @pages.read_child(entry, level)
}

pub fn Builder.view_leaf(edit self, entry: Entry, run_size: Size, edit view: PageView) {
  @pages.view_leaf(entry, run_size, edit view)
}

pub fn Builder.release_at_commit(edit self, number: PageNumber) { @pages.release_at_commit(number) }

// Adds the next of the sorted rows, and moves them on.
pub inline fn Builder.take_row(edit self, edit rows: SortedRows) {
  claim if succeeds and scratch.is_kept() and (old self).is_sound() and (old rows).has_row() {
    @has_added(old self, [page.row_entry((old rows).left()[0])])
      and rows.is_sound()
      and rows.left() == (old rows).left()[1..]
  }

  if rows.entry_size() > @room() { @start_leaf() }
  @leaf.add_next(rows)
  rows.advance()
}

// Adds a leaf's rows from index `first` up to `end`.
pub fn Builder.add_rows(edit self, from: PageView, first: Size, end: Size) {
  spec is_ready = (old self).is_sound()
    and from.is_shown()
    and from.level == 0
    and first <= end <= from.entry_count
  claim if succeeds and is_ready { @has_added(old self, from.entries[first..end]) }

  var next = first
  while next < end {
    invariant if is_ready {
      first <= next <= end and @has_added(old self, from.entries[first..next])
    }

    last = from.end_within(next, end, @room())
    if last > next {
      last_size = from.entry_bytes(last - 1, last).size
      prove if is_ready { from.entries[last - 1..last] == [from.entries[last - 1]] }
      @leaf.add(
        from.entry_bytes(next, last),
        last - next,
        last_size,
        proof_only(if is_ready { from.entries[next..last] } else { [] }),
      )
    }

    prove if is_ready {
      from.entries[first..last] == from.entries[first..next] + from.entries[next..last]
    }

    prove if is_ready { @has_added(old self, from.entries[first..last]) }
    if last < end { @start_leaf() }
    next = last
  }
}

fn Builder.room(self) -> Int { @pages.layout().capacity() - @leaf.size() }

// Writes the full leaf, and holds back the other in its place.
fn Builder.start_leaf(edit self) {
  claim if succeeds and (old self).is_sound() {
    @has_added(old self, []) and @full.entries == old @leaf.entries and @leaf.entries.is_empty()
  }

  if @full.count > 0 { @add_child(1, @write_full()) }

  swap(edit @full, edit @leaf)
  @leaf.clear()
}

fn Builder.write_full(edit self) -> Entry {
  claim if succeeds and (old self).full.is_sound() { is_written(result, old @full.entries) }

  proof if @full.is_sound() { encoding.page_reads_back(@full.contents, 0, @full.entries) }
  @full.entry(@writer.write(@full.contents, edit @pages))
}

// A page with these entries was written, and this entry has its number, its count and its last key.
spec fn is_written(entry: Entry, entries: [Entry]) -> Bool {
  (any PageWriter.write(_, contents, _) returned number {
    encoding.entries_in(contents) == entries and tree_rows.points_to(entry, number, contents)
  })
    and every disk: StoredRows {
      if writes_agree_with(disk) {
        tree_rows.rows_beneath(entry, disk) == rows_in(entries, disk)
      }
    }
}

// Adds a stored subtree as it is, given its entry in a branch at this level. That ends the pages
// at all lower levels, so it's refused if one of them would be underfull.
pub fn Builder.try_add_subtree(edit self, level: Size, entry: Entry) -> Bool {
  require level >= 1

  claim if succeeds and (old self).is_sound() {
    @has_added(old self, if result { [entry] } else { [] })
  }

  if not @end_leaves() { return false }
  for lower in 1..level {
    invariant if (old self).is_sound() {
      @has_added(old self, []) and @full.entries.is_empty() and @leaf.entries.is_empty()
    }

    spec before = @branches
    is_ended = @end_branch(lower)
    proof whole_edge(@branches, before, lower - 1, [])
    if not is_ended { return false }
  }

  spec ended = @branches
  @add_child(level, entry)
  proof whole_edge(@branches, ended, level - 1, [entry])
  true
}

fn Builder.end_leaves(edit self) -> Bool {
  claim if succeeds and (old self).is_sound() {
    @has_added(old self, [])
      and (not result or (@full.entries.is_empty() and @leaf.entries.is_empty()))
  }

  if @leaf.size() <= @pages.layout().quarter() {
    if @full.count == 0 { return @leaf.count == 0 }
    @full.share_with(edit @leaf)
    prove every disk: StoredRows {
      if (old self).is_sound() { @rows(disk) == (old self).rows(disk) }
    } by {
      tree_rows.rows_of_join(old @full.entries, old @leaf.entries, disk)
    }
  }

  @start_leaf()
  @start_leaf()
  true
}

fn Builder.end_branch(edit self, level: Size) -> Bool {
  proved require level >= 1

  claim if succeeds {
    has_gained(@branches, old @branches, level - 1, [])
      and (not result or held_at(@branches, level - 1).is_empty())
  }

  limits = @pages.layout()
  edit branch = @branches.get(level - 1) else return true
  if limits.is_underfull(branch) { return branch.entries.is_empty() }

  if limits.is_overfull(branch) { @write_branch(level, branch.middle()) }
  @write_branch(level, @branches[level - 1].entries.size)
  true
}

fn Builder.add_child(edit self, level: Size, take entry: Entry) {
  proved require level >= 1

  claim if succeeds { has_gained(@branches, old @branches, level - 1, [entry]) }

  while @branches.size < level {
    invariant @branches.size >= old @branches.size
    invariant every index in 0..@branches.size {
      held_at(@branches, index) == held_at(old @branches, index)
    }

    @branches.push(Page.empty(@branches.size + 1))
  }

  limits = @pages.layout()
  edit branch = @branches[level - 1]
  branch.insert(branch.entries.size, entry)
  is_full = branch.size > limits.capacity() + limits.quarter()
  proof same_edge(@branches, old @branches, level)
  prove edge_from(@branches, level - 1) == edge_from(old @branches, level - 1) + [old entry]
  if is_full {
    @write_branch(level, @branches[level - 1].entries_within(limits.capacity()))
  }
}

// Writes the first `entry_count` of the entries that are held back at this level, as one page.
fn Builder.write_branch(edit self, level: Size, entry_count: Size) {
  claim if succeeds {
    1 <= level <= old @branches.size
      and has_gained(@branches, old @branches, level - 1, [])
      and held_at(@branches, level - 1).size == held_at(old @branches, level - 1).size - entry_count
  }

  branch = @branches[level - 1].remove_range(0, entry_count)
  proof same_edge(@branches, old @branches, level)
  prove held_at(old @branches, level - 1) == branch.entries + held_at(@branches, level - 1)
  @add_child(level + 1, @write_page(branch))
  prove edge_from(@branches, level - 1)
    == edge_from(@branches, level) + held_at(@branches, level - 1)
}

fn Builder.write_page(edit self, branch: Page) -> Entry {
  claim if succeeds { is_written(result, branch.entries) }

  number = @writer.write(page_format.bytes_of(branch), edit @pages)
  key = branch.last_key() else panic("no empty page is written")
  Entry.of_stored(key, branch.count, number)
}

// Returns the root. What was held back is loaded beneath it, and is saved by the commit.
pub fn Builder.finish(take self) -> (Pager, Page) {
  claim every disk: StoredRows {
    if succeeds and @is_sound() and reads_agree_with(disk) {
      rows_in(result.1.entries, disk) == @rows(disk)
    }
  }

  // Every page is in the file before any is read back.
  claim before tree.join_edge(_, _, _) { PageWriter.finish returned _ }

  var Builder { pages, writer, full, leaf, branches } = take self
  writer.finish(edit pages)

  var last_leaf = full.decoded(pages.layout())
  last_leaf.append(leaf.decoded(pages.layout()))
  root = tree.join_edge(last_leaf, branches, edit pages)
  (pages, root)
}
