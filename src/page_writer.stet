// Writes a large change's new pages straight to the file, so that they needn't pass through the
// journal. They go only where the committed tree has nothing, and so count for nothing until the
// commit.
import ./frame
import ./page { PageNumber }
import ./pager { Pager }

// Neighbors in the file are written together, up to this many bytes.
const max_run_bytes = 1 << 16

// Spare pages are taken from the free list many at a time and sorted, which brings neighbors
// together. It takes as many as it has written so far, within these bounds.
const min_spare = 16
const max_spare = 4096

// `run` has the `run_count` pages that are waiting, from page `first` on. `spare` is used from its
// end.
pub type PageWriter {
  run: List<u8> = [],
  first: PageNumber = 0,
  run_count: Size = 0,
  spare: List<PageNumber> = [],
  written: Size = 0,
  may_find_more: Bool = true,
}

pub fn PageWriter.new() -> PageWriter { PageWriter {} }

// Every page that it's going to write is unused.
pub spec fn PageWriter.is_safe(self, pages: Pager) -> Bool {
  @run.size == @run_count * pages.file.page_size
    and (every number in @first..@first + @run_count { pages.is_unused(number) })
    and every number in @spare { pages.is_unused(number) }
}

// Returns the page's number. It can't be read back before `finish`.
pub fn PageWriter.write(edit self, contents: [u8], edit pages: Pager) -> PageNumber {
  proved require @is_safe(pages)

  claim @is_safe(pages)

  // It's the last of those that are waiting, and those before it are kept or else written.
  claim if succeeds {
    last = @run.size - pages.file.page_size
    result == @first + @run_count - 1
      and last >= 0
      and frame.is_framed(@run[last..], result, contents)
      and (PageWriter.flush returned _ or (@first == old @first and @run[..last] == old @run))
  }

  number = @take_page(edit pages)
  if number != @first + @run_count or @run.size >= max_run_bytes {
    @flush(edit pages)
    @first = number
  }

  frame.put(number, contents, pages.layout().page_size, edit @run)
  @run_count += 1
  @written += 1
  number
}

fn PageWriter.take_page(edit self, edit pages: Pager) -> PageNumber {
  proved require @is_safe(pages)

  claim @is_safe(pages) and (fails or pages.is_unused(result))

  if @spare.is_empty() and @may_find_more {
    @spare = pages.take_unused(@written.clamp(min_spare, max_spare))
    @may_find_more = not @spare.is_empty()
    @spare.sort()
    @spare.reverse()
  }

  @spare.pop() else pages.add_page()
}

fn PageWriter.flush(edit self, edit pages: Pager) {
  proved require @is_safe(pages)

  claim @is_safe(pages) and pages.only_gains_unused(old pages)
  claim if succeeds { @run_count == 0 }

  // No page that was waiting is dropped.
  claim if succeeds and old @run_count > 0 {
    any Pager.write_unused(_, first, run, _) returned _ { first == old @first and run == old @run }
  }

  if @run_count > 0 { pages.write_unused(@first, @run, proof_only(@run_count)) }
  @run.clear()
  @run_count = 0
}

pub fn PageWriter.finish(take self, edit pages: Pager) {
  proved require @is_safe(pages)

  claim if succeeds { PageWriter.flush returned _ }

  var writer = self
  writer.flush(edit pages)
  for number in writer.spare { pages.release_at_commit(number) }
}
