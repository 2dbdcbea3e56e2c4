// Builds a tree from left to right, out of rows and whole subtrees, and writes each page as soon as
// it's settled. Pages are filled to the brim.
//
// Each level holds back up to two pages' worth, so that where it has to end early, for a subtree or
// at the end of the tree, the two can share and neither is underfull.
import ./leaf_bytes { LeafBytes }
import ./page { Entry, Page, PageNumber }
import ./page_format
import ./page_view { PageView }
import ./page_writer { PageWriter }
import ./pager { Pager }
import ./sorted_rows { SortedRows }
import ./tree

// `full` is the leaf before `leaf`, or else empty. `branches` has what's held back at each level
// from 1 up.
pub unique type Builder {
  pub readonly pages: Pager,
  writer: PageWriter = PageWriter.new(),
  full: LeafBytes = LeafBytes.empty(),
  leaf: LeafBytes = LeafBytes.empty(),
  branches: List<Page> = [],
}
  claim @writer.is_safe(@pages)

pub fn Builder.new(take pages: Pager) -> Builder { Builder { pages } }

// These three are for the tree that's being replaced.

pub fn Builder.read_branch(edit self, entry: Entry, level: Size) -> Page {
  @pages.read_child(entry, level)
}

pub fn Builder.view_leaf(edit self, entry: Entry, run_size: Size, edit view: PageView) {
  @pages.view_leaf(entry, run_size, edit view)
}

pub fn Builder.release_at_commit(edit self, number: PageNumber) { @pages.release_at_commit(number) }

// Adds the next of the sorted rows, and moves them on.
pub inline fn Builder.take_row(edit self, edit rows: SortedRows) {
  if rows.entry_size() > @room() { @start_leaf() }
  @leaf.add_next(rows)
  rows.advance()
}

// Adds a leaf's rows from index `first` up to `end`.
pub fn Builder.add_rows(edit self, from: PageView, first: Size, end: Size) {
  var next = first
  while next < end {
    last = from.end_within(next, end, @room())
    if last > next {
      @leaf.add(from.entry_bytes(next, last), last - next, from.entry_bytes(last - 1, last).size)
    }

    if last < end { @start_leaf() }
    next = last
  }
}

fn Builder.room(self) -> Int { @pages.layout().capacity() - @leaf.size() }

// Writes the full leaf, and holds back the other in its place.
fn Builder.start_leaf(edit self) {
  if @full.count > 0 {
    @add_child(1, @full.entry(@writer.write(@full.contents, edit @pages)))
  }

  swap(edit @full, edit @leaf)
  @leaf.clear()
}

// Adds a stored subtree as it is, given its entry in a branch at this level. That ends the pages
// at all lower levels, so it's refused if one of them would be underfull.
pub fn Builder.try_add_subtree(edit self, level: Size, entry: Entry) -> Bool {
  if not @end_leaves() { return false }
  for lower in 1..level {
    if not @end_branch(lower) { return false }
  }

  @add_child(level, entry)
  true
}

fn Builder.end_leaves(edit self) -> Bool {
  if @leaf.size() <= @pages.layout().quarter() {
    if @full.count == 0 { return @leaf.count == 0 }
    @full.share_with(edit @leaf)
  }

  @start_leaf()
  @start_leaf()
  true
}

fn Builder.end_branch(edit self, level: Size) -> Bool {
  limits = @pages.layout()
  edit branch = @branches.get(level - 1) else return true
  if limits.is_underfull(branch) { return branch.entries.is_empty() }

  if limits.is_overfull(branch) { @write_branch(level, branch.middle()) }
  @write_branch(level, @branches[level - 1].entries.size)
  true
}

fn Builder.add_child(edit self, level: Size, take entry: Entry) {
  while @branches.size < level { @branches.push(Page.empty(@branches.size + 1)) }

  limits = @pages.layout()
  edit branch = @branches[level - 1]
  branch.insert(branch.entries.size, entry)
  if branch.size > limits.capacity() + limits.quarter() {
    @write_branch(level, branch.entries_within(limits.capacity()))
  }
}

// Writes the first `entry_count` of the entries that are held back at this level, as one page.
fn Builder.write_branch(edit self, level: Size, entry_count: Size) {
  branch = @branches[level - 1].remove_range(0, entry_count)
  var contents = List<u8>()
  page_format.write_page(branch, edit contents)
  number = @writer.write(contents, edit @pages)
  key = branch.last_key() else panic("no empty page is written")
  @add_child(level + 1, Entry.of_stored(key, branch.count, number))
}

// Returns the root. What was held back is loaded beneath it, and is saved by the commit.
pub fn Builder.finish(take self) -> (Pager, Page) {
  var Builder { pages, writer, full, leaf, branches } = take self
  writer.finish(edit pages)

  var last_leaf = full.decoded(pages.layout())
  last_leaf.append(leaf.decoded(pages.layout()))
  root = tree.join_edge(last_leaf, branches, edit pages)
  (pages, root)
}
