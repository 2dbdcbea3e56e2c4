// Sorts the rows of a load, in little memory. Each chunk of lines is sorted and put aside as a run,
// and `SortedRows` merges the runs.
import io
import ./encoding { fits_format, rows_bytes }
import ./input_rows { rows_of_text }
import ./layout { Layout, largest_layout }
import ./load_chunk { Chunk }
import ./page { Row }
import ./scratch { Scratch }
import ./sorted_rows { SortedRows, are_runs }
import ./sorting { is_same_by_key, is_stable_sort }
import ./tournament { joined }
import ./tree_rows { is_sorted }

// A line whose row is larger than all before it.
pub data LargeLine { number: Int, row_size: Int }

// A line that fills a whole chunk. It may never end, so the rest of it isn't read.
pub data EndlessLine { number: Int }

pub EndlessLine is Shown {
  fn text(self) -> LogLine {
    "line {@number}: a row of over a million bytes is too large for any store"
  }
}

// `run_ends` has the place in `scratch` where each run ends, and `last_key` is the last run's last.
// `arrived` has the input's rows so far, and `runs` has them as they were put aside.
pub unique type Sorter {
  chunk: Chunk = Chunk.new(),
  scratch: Scratch,
  run_ends: List<Size> = [],
  last_key: List<u8> = [],
  large_lines: List<LargeLine> = [],
  pub readonly row_count: Int = 0,
  pub readonly arrived: ProofOnly<List<Row>> = proof_only([]),
  runs: ProofOnly<List<List<Row>>> = proof_only([]),
}

// Every row that has arrived is counted, and is in a run unless the load is sure to be refused.
pub spec fn Sorter.is_sound(self) -> Bool {
  @row_count == @arrived.size and (@is_refused() or @has_runs_of(@arrived))
}

spec fn Sorter.is_refused(self) -> Bool {
  any line in @large_lines { line.row_size > largest_layout.max_row_bytes() }
}

spec fn Sorter.has_runs_of(self, rows: [Row]) -> Bool {
  are_runs(@scratch.contents(), @run_ends, @runs)
    and @scratch.contents().size == (@run_ends.last() else 0)
    and (every run in @runs { is_sorted(run) and not run.is_empty() })
    and (@runs.last() is not some(run) or run[run.size - 1].key == @last_key)
    and joined(@runs).size == rows.size
    and is_same_by_key(joined(@runs), rows)
}

// The bytes that a new reader will give, if its file or pipe has `contents`.
pub spec fn text_of(contents: [u8], start: Int, end: Int) -> [u8] {
  last = min(contents.size, end)
  if 0 <= start <= last { contents[start..last] } else { [] }
}

// Reads the whole input. Rows that don't fit in memory are put aside in `folder`.
pub fn read_all(take input: io.Reader, take folder: io.Folder) -> Sorter {
  spec start = (old input).position()
  spec end = (old input).end
  claim if succeeds { result.is_sound() }
  claim every contents: List<u8> {
    if succeeds and io.holds(input.name, contents) and start <= min(contents.size, end) {
      result.arrived == rows_of_text(text_of(contents, start, end))
    }
  }

  // Whatever the input is, it only holds about a chunk of it at a time.
  claim before io.Reader.fill(_, size) { size <= chunk_bytes }

  var reader = input, sorter = Sorter { scratch: Scratch.new(folder) }
  while reader.fill(chunk_bytes) > 0 {
    invariant sorter.is_sound() and reader.name == (old input).name and reader.end == end
    invariant every contents: List<u8> {
      if io.holds(reader.name, contents) and start <= min(contents.size, end) {
        0 <= reader.position() <= min(contents.size, end)
          and sorter.arrived + rows_of_text(text_of(contents, reader.position(), end))
            == rows_of_text(text_of(contents, start, end))
      }
    }

    used = sorter.add_chunk(reader.buffered(), ends_input: reader.buffered().size < chunk_bytes)
    if used == 0 { fail EndlessLine { number: sorter.row_count + 1 } }

    prove every contents: List<u8> {
      if io.holds(reader.name, contents) and start <= min(contents.size, end) {
        rows_of_text(text_of(contents, reader.position(), end))
          == rows_of_text(reader.buffered()[..used])
            + rows_of_text(text_of(contents, reader.position() + used, end))
      }
    } by {
      rest = text_of(contents, reader.position(), end)
      prove used <= rest.size and rest[..used] == reader.buffered()[..used]
      prove rest[used..] == text_of(contents, reader.position() + used, end)
      input_rows.rows_of_cut(rest, used)
    }

    reader.skip(used)
  }

  sorter
}

// A chunk this large is sorted within the processor's cache.
pub const chunk_bytes = 1 << 20

// The scratch space gets a chance to empty after this many rows.
const rows_per_step = 32

// Takes lines from the start of the text, and returns how many bytes they cover.
fn Sorter.add_chunk(edit self, text: [u8], ends_input: Bool) -> Size {
  claim if succeeds {
    result <= text.size
      and (result == 0 or text[result - 1] == '\n' or (ends_input and result == text.size))
      and @arrived == old @arrived + rows_of_text(text[..result])
      and (@is_sound() or not (old self).is_sound())
  }

  used = @chunk.find_lines(text, ends_input)
  @note_sizes()

  // Once a row is too large for any store, the load is sure to be refused.
  if used > 0 and @first_too_large(largest_layout) is none {
    @chunk.sort(text)
    @add_run(text)
  }

  @arrived = proof_only(@arrived + @chunk.rows(text))
  used
}

fn Sorter.largest_row(self) -> Int { @large_lines.last()?.row_size else 0 }

fn Sorter.note_sizes(edit self) {
  claim @row_count == old @row_count + @chunk.lines.size
    and (old @large_lines).is_prefix_of(@large_lines)

  var largest = @largest_row()
  for index, line in @chunk.lines {
    if line.row_size() > largest {
      largest = line.row_size()
      @large_lines.push(LargeLine { number: @row_count + index + 1, row_size: largest })
    }
  }

  @row_count += @chunk.lines.size
}

// A chunk that carries on from the last run is made part of it, so sorted input needs no merging.
fn Sorter.add_run(edit self, text: [u8]) {
  spec added = (old @chunk).sorted_rows(text)
  proved require @chunk.is_of(text) and is_stable_sort(added, @chunk.rows(text))

  claim if succeeds and (old self).has_runs_of(old @arrived) {
    @has_runs_of(old @arrived + (old @chunk).rows(text))
  }

  count = @chunk.lines.size
  carries_on = not @run_ends.is_empty() and @chunk.sorted_line(0).key(text) >= @last_key
  put_aside(@chunk, text, edit @scratch)
  if carries_on { @run_ends.pop() }
  @run_ends.push(@scratch.size())
  @runs = proof_only(with_run(@runs, added, carries_on))
  @last_key = copy @chunk.sorted_line(count - 1).key(text)
  proof if (old self).has_runs_of(@arrived) {
    run_is_added((old @scratch).contents(), old @run_ends, old @runs, added, carries_on, @run_ends)
  }
}

fn put_aside(sorted: Chunk, text: [u8], edit out: Scratch) {
  spec rows = sorted.sorted_rows(text)
  proved require sorted.is_of(text) and rows.size == sorted.lines.size

  claim if succeeds {
    out.contents() == (old out).contents() + rows_bytes(rows)
      and every row in rows { fits_format(row) }
  }

  var done = 0
  while done < sorted.lines.size {
    end = min(done + rows_per_step, sorted.lines.size)
    sorted.write(text, done, end, edit out.tail)
    out.make_room()
    done = end
  }
}

spec fn with_run(runs: [List<Row>], added: [Row], carries_on: Bool) -> [List<Row>] {
  if carries_on and runs.last() is some(last) {
    runs[..runs.size - 1] + [last + added]
  } else {
    runs + [added]
  }
}

proof fn run_is_added(
  bytes: [u8],
  ends: [Size],
  runs: [List<Row>],
  added: [Row],
  carries_on: Bool,
  new_ends: [Size],
) {
  spec now = with_run(runs, added, carries_on)

  require are_runs(bytes, ends, runs), bytes.size == (ends.last() else 0)
  require every run in runs { is_sorted(run) and not run.is_empty() }
  require is_sorted(added), not added.is_empty(), every row in added { fits_format(row) }
  require not carries_on or (runs.last() is some(run) and run[run.size - 1].key <= added[0].key)
  require new_ends.size == now.size, new_ends[..now.size - 1] == ends[..now.size - 1]
  require new_ends[now.size - 1] == bytes.size + rows_bytes(added).size

  claim are_runs(bytes + rows_bytes(added), new_ends, now) and joined(now) == joined(runs) + added
  claim every run in now { is_sorted(run) and not run.is_empty() }
}

pub fn Sorter.first_too_large(self, limits: Layout) -> LargeLine? {
  @large_lines.first_where(line => line.row_size > limits.max_row_bytes())
}

pub fn Sorter.into_rows(take self) -> SortedRows {
  require @first_too_large(largest_layout) is none

  // Every row that arrived comes out once, by key, and those with equal keys as they arrived.
  claim if succeeds and scratch.is_kept() and @is_sound() {
    result.is_sound() and is_stable_sort(result.left(), @arrived)
  }

  largest_row = @largest_row()
  Sorter { scratch: written, run_ends, runs, .. } = take self
  SortedRows.new(written, run_ends, largest_row, runs)
}
