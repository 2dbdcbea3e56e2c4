import ./helpers { page_of }

type Field = List<u8> where it.size <= 12
type Count = Int where 1 <= it <= 1 << 40
type Links = List<(Field, Count, Size)> where it.size > 0

const roomy = Layout { page_size: 65_536 }

fn encoded(page: Page) -> List<u8> {
  var out = List<u8>()
  write_page(page, edit out)
  out
}

fn decoded(bytes: [u8], layout: Layout = roomy) -> Page {
  var input = cursor.new(bytes)
  read_page(edit input, layout)
}

test "a leaf reads back, and takes as many bytes as it says" (rows: List<(Field, Field)>) {
  leaf = page_of(0, rows.map(((key, value)) => Entry.of_row(Row { key, value })))
  expect decoded(encoded(leaf)) == leaf
  expect encoded(leaf).size == 3 + leaf.size
}

test "a branch reads back, and takes as many bytes as it says" (links: Links) {
  var branch = page_of(2, links.map(((key, count, number)) => Entry.of_stored(key, count, number)))
  if each(false, true) {
    branch.insert(0, Entry.of_stored([], max_count - (1 << 40), 0))
  }

  expect encoded(branch).size == 3 + branch.size
  if branch.count <= max_count {
    expect decoded(encoded(branch)) == branch
  } else {
    expect decoded(encoded(branch)) fails Malformed {}
  }
}

test "a branch may have as many rows as the limit, and no more" {
  at_limit = List.filled(256, Entry.of_stored([], 1 << 40, 0))
  expect decoded(encoded(page_of(2, at_limit))).count == max_count
  expect decoded(encoded(page_of(2, at_limit + [Entry.of_stored([], 1, 0)]))) fails Malformed {}
}

test "the format stays as it is" {
  expect encoded(page_of(0, [Entry.of_row(Row { key: ['k'], value: ['v', 'w'] })]))
    == [0, 1, 0, 1, 0, 'k', 2, 0, 'v', 'w']
  expect encoded(page_of(1, [Entry.of_stored(['k'], 258, 3)]))
    == [1, 1, 0, 1, 0, 'k', 2, 1, 0, 0, 0, 0, 0, 0, 3, 0, 0, 0, 0, 0, 0, 0]
}

test "a page that no tree could have is refused" {
  expect decoded([0, 1, 0]) fails cursor.Error { kind: :truncated, .. }
  expect decoded([65, 0, 0]) fails Malformed {}
  expect decoded([1, 0, 0]) fails Malformed {}                         // A branch with no children
  expect decoded(concat([[1, 1, 0], [u8(0); 18]])) fails Malformed {}  // A child with no rows

  huge = Entry.of_stored([], max_count, 1)
  expect decoded(encoded(page_of(1, [huge, huge]))) fails Malformed {}

  small = Layout { page_size: 256 }
  long_row = Entry.of_row(Row { key: List.filled(53, u8(0)), value: [] })
  expect decoded(encoded(page_of(0, [long_row])), small) fails Malformed {}

  empty_row = Entry.of_row(Row { key: [], value: [] })
  expect decoded(encoded(page_of(0, List.filled(56, empty_row))), small).count == 56
  expect decoded(encoded(page_of(0, List.filled(57, empty_row))), small) fails Malformed {}
}
