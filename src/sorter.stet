// Sorts the rows of a load, in little memory. Each batch of lines is sorted and put aside as a run,
// and `SortedRows` merges the runs.
import io
import ./batch { Batch }
import ./layout { Layout, largest_layout }
import ./scratch { Scratch }
import ./sorted_rows { SortedRows }

// A line whose row is larger than all before it.
pub data LargeLine { number: Int, row_size: Int }

// `run_ends` has the place in `scratch` where each run ends, and `last_key` is the last run's last.
pub unique type Sorter {
  batch: Batch = Batch.new(),
  scratch: Scratch,
  run_ends: List<Size> = [],
  last_key: List<u8> = [],
  large_lines: List<LargeLine> = [],
  pub readonly row_count: Int = 0,
}

// Reads the whole input. Rows that don't fit in memory are put aside in `folder`.
pub fn read_all(take input: io.Reader, folder: Path) -> Sorter {
  var reader = input, sorter = Sorter { scratch: Scratch.new(folder) }, wanted = batch_bytes
  while reader.fill(wanted) > 0 {
    used = sorter.add_batch(reader.buffered(), ends_input: reader.buffered().size < wanted)
    reader.skip(used)
    wanted = if used == 0 { 2 * reader.buffered().size } else { batch_bytes }
  }

  sorter
}

// A batch this large is sorted within the processor's cache.
const batch_bytes = 1 << 20

// The scratch space gets a chance to empty after this many rows.
const rows_per_step = 32

// Takes lines from the start of the text, and returns how many bytes they cover.
fn Sorter.add_batch(edit self, text: [u8], ends_input: Bool) -> Size {
  used = @batch.find_lines(text, ends_input)
  @note_sizes()

  // Once a row is too large for any store, the load is sure to be refused.
  if used > 0 and @first_too_large(largest_layout) is none {
    @batch.sort(text)
    @add_run(text)
  }

  used
}

fn Sorter.largest_row(self) -> Int { @large_lines.last()?.row_size else 0 }

fn Sorter.note_sizes(edit self) {
  var largest = @largest_row()
  for index, line in @batch.lines {
    if line.row_size() > largest {
      largest = line.row_size()
      @large_lines.push(LargeLine { number: @row_count + index + 1, row_size: largest })
    }
  }

  @row_count += @batch.lines.size
}

// A batch that carries on from the last run is made part of it, so sorted input needs no merging.
fn Sorter.add_run(edit self, text: [u8]) {
  proved require @batch.is_of(text) and @batch.sorted_rows(text).size == @batch.lines.size

  count = @batch.lines.size
  if @batch.sorted_line(0).key(text) >= @last_key { @run_ends.pop() }
  for first in 0..count by rows_per_step {
    @batch.write(text, first, min(first + rows_per_step, count), edit @scratch.tail)
    @scratch.make_room()
  }

  @run_ends.push(@scratch.size())
  @last_key = copy @batch.sorted_line(count - 1).key(text)
}

pub fn Sorter.first_too_large(self, limits: Layout) -> LargeLine? {
  @large_lines.first_where(line => line.row_size > limits.max_row_bytes())
}

pub fn Sorter.into_rows(take self) -> SortedRows {
  require @first_too_large(largest_layout) is none

  largest_row = @largest_row()
  Sorter { scratch, run_ends, .. } = take self
  SortedRows.new(scratch, run_ends, largest_row, proof_only([]))
}
