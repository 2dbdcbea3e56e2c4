import random
import ./helpers { parse_row, write_row }

// Many keys are equal, or begin alike, or differ only by zeros at their ends.
fn random_text(edit rng: random.Rng) -> List<u8> {
  var text = List<u8>()
  start = List.filled(rng.choice([0, 1, 6, 7, 20, 30]) else 0, u8('k'))
  longest = rng.choice([0, 2, 8, 20]) else 0
  for serial in 0..rng.below(200) {
    text.extend(start)
    for _ in 0..rng.below(longest + 1) { text.push(rng.choice([u8(0), 0, 0, 1, 255]) else 0) }
    if rng.below(8) > 0 { text.extend("\t{serial}\t\r{" ".repeat(rng.below(100))}") }
    text.push('\n')
  }

  text
}

test "a chunk is in the order that a stable sort gives" (seed: u16) {
  var rng = random.new(seed), chunk = Chunk.new()
  for _ in 0..10 {
    text = random_text(edit rng)
    expect chunk.find_lines(text, false) == text.size
    chunk.sort(text)

    lines = text.split('\n').list()
    expected = lines[..lines.size - 1].map(line => parse_row(line)).sorted_by(row => row.key)
    expect chunk.lines.size == expected.size
    for position, row in expected {
      line = chunk.sorted_line(position)
      var written = List<u8>(), plainly_written = List<u8>()
      chunk.write(text, position, position + 1, edit written)
      write_row(row.key, row.value, edit plainly_written)
      expect line.key(text) == row.key and written == plainly_written
      expect line.row_size() == row.key.size + row.value.size
    }
  }
}

test "only the input's last line may lack a line feed" {
  var chunk = Chunk.new()
  expect chunk.find_lines("a\n\nb", false) == 3 and chunk.lines.size == 2
  expect chunk.find_lines("a\n\nb", true) == 4 and chunk.lines.size == 3
  expect chunk.find_lines("a\n\n", true) == 3 and chunk.lines.size == 2
}

test "a full chunk leaves the other lines for the next" {
  var chunk = Chunk.new()
  text = concat(["b\n".repeat(max_lines - 1), "a\na\n"])
  expect chunk.find_lines(text, true) == text.size - 2
  chunk.sort(text)
  expect chunk.sorted_line(0).start == text.size - 4 and chunk.sorted_line(1).start == 0
}
