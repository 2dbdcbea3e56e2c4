import random
import system { FakeDisk }
import ./page { Row }
import ./helpers { parse_row }

with Fs, Disk, FileInfo, FileControl = FakeDisk.new()

// Cuts the text into chunks of up to `most` bytes, or more where a line needs it.
fn sorter_of(text: [u8], most: Size) -> Sorter {
  var sorter = Sorter { scratch: Scratch.new(io.Folder.open_to_edit(".")) }, at = 0, wanted = most
  while at < text.size {
    used = sorter.add_chunk(text[at..].first_items(wanted), ends_input: text.size - at < wanted)
    at += used
    wanted = if used == 0 { 2 * wanted } else { most }
  }

  sorter
}

fn drained(take sorter: Sorter) -> List<Row> {
  var sorted = sorter.into_rows(), rows = List<Row>()
  while not sorted.is_done() {
    rows.push(Row { key: sorted.key(), value: sorted.value() })
    sorted.advance()
  }

  rows
}

fn plainly_sorted(lines: [Text]) -> List<Row> {
  lines.map(line => parse_row(line)).sorted_by(row => row.key)
}

// The keys may all be short enough to be merged by their heads, or only the smaller ones.
fn random_lines(count: Size, longest_value: Size, edit rng: random.Rng) -> List<Text> {
  key_sizes = [0, 1, 6, 7, 12][..3 + rng.below(3)]
  List.filled_by(count, serial => {
    key = "k".repeat(rng.choice(key_sizes) else 0) + "{rng.below(4)}"
    "{key}\t{serial}{" ".repeat(rng.below(longest_value + 1))}"
  })
}

test "rows come out as a stable sort leaves them, however they're cut into chunks" (seed: u16) {
  var rng = random.new(seed)
  lines = random_lines(rng.below(200), 3, edit rng)
  sorter = sorter_of(lines.join("\n"), 1 + rng.below(rng.choice([10, 300, 5000]) else 1))
  expect sorter.row_count == lines.size
  expect drained(sorter) == plainly_sorted(lines)
}

test "long runs are read back in pieces, from a file that has no name" {
  var rng = random.new(1)
  lines = random_lines(60, 16_300, edit rng)
  sorter = sorter_of(lines.join("\n"), 100_000)
  expect sorter.run_ends.size > 2 and Fs.files.size == 1
  expect io.list_names(".").is_empty()
  expect drained(sorter) == plainly_sorted(lines)
}

test "sorted input makes one run" {
  lines = List.filled_by(100, number => "{(number / 3).zero_pad(2)}\t{99 - number}")
  sorter = sorter_of(lines.join("\n"), 20)
  expect sorter.run_ends.size == 1
  expect drained(sorter) == plainly_sorted(lines)
}

test "the first line that's too large is found, whatever the page size" {
  sizes = [32, 5, 40, 33, 993, 20_000, 70_000]
  sorter = sorter_of(sizes.map(size => "k\t{"v".repeat(size - 1)}\n").join(""), 50)
  expect sorter.first_too_large(Layout { page_size: 256 }) == LargeLine { number: 3, row_size: 40 }
  expect sorter.first_too_large(Layout { page_size: 4096 })
    == LargeLine { number: 5, row_size: 993 }
  expect sorter.first_too_large(largest_layout) == LargeLine { number: 6, row_size: 20_000 }
}
