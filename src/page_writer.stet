// Writes a large change's new pages straight to the file, so that they needn't pass through the
// journal. They go only where the committed tree has nothing, and so count for nothing until the
// commit.
import ./frame
import ./page { PageNumber }
import ./pager { Pager }

// Neighbors in the file are written together, up to this many bytes.
const max_run_bytes = 1 << 16

// Free pages are taken in batches and sorted, which brings neighbors together. A batch is as large
// as what has been written so far, within these bounds.
const min_batch = 16
const max_batch = 4096

// `run` has the pages that are waiting, from page `first` on. `spare` is used from its end.
pub type PageWriter {
  run: List<u8> = [],
  first: PageNumber = 0,
  spare: List<PageNumber> = [],
  written: Size = 0,
  may_find_more: Bool = true,
}

pub fn PageWriter.new() -> PageWriter { PageWriter {} }

// Returns the page's number. It can't be read back before `finish`.
pub fn PageWriter.write(edit self, contents: [u8], edit pages: Pager) -> PageNumber {
  if @spare.is_empty() and @may_find_more {
    @spare = pages.take_unused(@written.clamp(min_batch, max_batch))
    @may_find_more = not @spare.is_empty()
    @spare.sort()
    @spare.reverse()
  }

  number = @spare.pop() else pages.add_page()
  page_size = pages.layout().page_size
  if number != @first + @run.size / page_size or @run.size >= max_run_bytes {
    @flush(edit pages)
    @first = number
  }

  frame.put(number, contents, page_size, edit @run)
  @written += 1
  number
}

fn PageWriter.flush(edit self, edit pages: Pager) {
  if not @run.is_empty() { pages.write_unused(@first, @run) }
  @run.clear()
}

pub fn PageWriter.finish(take self, edit pages: Pager) {
  var writer = self
  writer.flush(edit pages)
  for number in writer.spare { pages.release_at_commit(number) }
  pages.end_writing_unused()
}
