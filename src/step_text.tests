import system { FakeDisk }
import ./helpers

with Fs, Disk, FileInfo, FileControl = FakeDisk.new()

fn request_of(text: [u8]) -> Request {
  Fs.files["input"] = copy text
  read_all(io.reader("input"))
}

test "a value is the rest of the line, and may be empty" {
  value = each("", "v", "\t", "-h\t'x'\t\r")
  row = helpers.row_of("k", value)
  expect parse("insert\tk\t{value}") == :insert(row)
  expect parse("delete\tk\t{value}") == :delete_row(row)
  expect parse("move\tk\tn\t{value}") == :move(row, ['n'])
  expect parse("find\tk\t{value}") == :find(row)
}

expect parse("insert\t") == :insert(Row { key: [], value: [] })
expect parse("delete\t--") == :delete_key(['-', '-'])
expect parse("remove\t7") == :remove(7, 1)
expect parse("remove\t+7\t00") == :remove(7, 0)
expect parse("at\t7") == :at(7)
expect parse(concat(["rank\t", [255]])) == :rank([255])

test "a line that isn't a step is refused" {
  expect parse("") fails :blank
  for line in [" ", "\t", "\r", "list", "top", "load\tk", "Insert\tk", "at 0", "\tat\t0"] {
    expect parse(line) fails :unknown_step
  }

  for line in ["insert", "delete", "remove", "at", "rank", "find\tk", "move\tk\tn"] {
    expect parse(line) fails :wrong_arguments
  }

  for line in ["remove\t1\t2\t3", "at\t1\t", "rank\tk\t"] {
    expect parse(line) fails :wrong_arguments
  }

  for field in ["", "-1", "x", "1 ", "1\r", "1,000", "72057594037927937", "9".repeat(30)] {
    for start in ["at", "remove", "remove\t0"] {
      expect parse("{start}\t{field}") fails :bad_number
    }
  }
}

test "lines end only at line feeds, and reading stops at the first mistake" {
  expect request_of("") == Request { steps: [] }
  expect request_of("rank\ta\r\nat\t0\n") == Request { steps: [:rank(['a', '\r']), :at(0)] }
  expect request_of("at\t0\n\nlist\n") == Request { steps: [:at(0)], mistake: :blank }
  expect request_of("\u{feff}at\t0\n") == Request { steps: [], mistake: :unknown_step }
}

test "a line can have 65,536 bytes, besides its line feed" {
  key = "k".repeat(65_531)
  expect request_of("rank\t{key}\n") == Request { steps: [:rank(key.bytes)] }
  expect request_of("rank\t{key}") == Request { steps: [], mistake: :no_line_feed }
  for end in ["k\n", "kk"] {
    expect request_of("at\t0\nrank\t{key}{end}") == Request { steps: [:at(0)], mistake: :too_long }
  }
}

test "a batch can have 10,000 steps" {
  text = "at\t0\n".repeat(10_000)
  steps = List.filled(10_000, Step.at(0))
  expect request_of(text) == Request { steps }
  expect request_of(text + "at\t0\n") == Request { steps, mistake: :too_many }
}

// Most of these lines begin with another step, which would do something else.
test "wherever a batch is cut, it has just the steps that were written in full" {
  lines = [
    "insert\t0700\tann\tb", "delete\t0700\tann", "remove\t12\t34", "move\t07\t09\tann",
    "find\t0700\tann", "at\t12", "rank\t0700\r",
  ]

  text = lines.join("\n") + "\n"
  for size in 0..=text.size {
    written = text.first_bytes(size)
    request = request_of(written)
    expect request.steps == lines[..written.count("\n")].map(line => parse(line))
    expect (request.mistake is none) == (size == 0 or written.ends_with("\n"))
  }
}
