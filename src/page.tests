fn leaf(keys: [Str]) -> Page {
  var page = Page.empty(0)
  for index, key in keys {
    page.insert(index, Entry.of_row(Row { key: copy key.bytes, value: [] }))
  }

  page
}

// A branch whose children have 2, 1 and 3 rows.
fn branch() -> Page {
  var page = Page.empty(1)
  page.insert(0, Entry.of_child(leaf(["a", "b"])))
  page.insert(1, Entry.of_stored(copy "f".bytes, 3, 7))
  page.insert(1, Entry.of_child(leaf(["c"])))
  page
}

test "a branch has the count and the last key of each child" {
  page = branch()
  expect page.entries.map(entry => entry.count) == [2, 1, 3]
  expect page.entries.map(entry => entry.key.utf8_lossy()) == ["b", "c", "f"]
  expect page.count == 6 and page.count_before(2) == 3
}

test "a position is beneath one entry" {
  page = branch()
  expect page.locate(0) == Place { index: 0, offset: 0 }
  expect page.locate(1) == Place { index: 0, offset: 1 }
  expect page.locate(2) == Place { index: 1, offset: 0 }
  expect page.locate(5) == Place { index: 2, offset: 2 }
  expect page.locate(6) == Place { index: 3, offset: 0 }
}

test "an entry's count leaves with it" {
  var page = branch()
  expect page.remove(0).count == 2
  expect page.count == 4
}

test "a merge undoes a split" {
  var left = branch()
  right = left.split_off(each(0..4))
  expect left.count + right.count == 6
  left.append(right)
  expect left == branch()
}

test "the middle of a page goes by bytes, and not by entries" {
  expect leaf(["a", "b", "c", "d"]).middle() == 2
  expect leaf(["a rather long key", "b", "c", "d"]).middle() == 1
}
