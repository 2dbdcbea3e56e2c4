import system { FakeDisk }
import ./page { Row }
import ./helpers { page_of, test_folder }

with Fs, Disk, FileInfo, FileControl = FakeDisk.new()

fn leaf(keys: Str) -> Page {
  page_of(0, keys.bytes.map(key => Entry.of_row(Row { key: [key], value: [] })))
}

// The root's children are pages 1 and 2.
fn save_two_leaves() {
  create("store", 256)
  (pager, _) = open(test_folder(), :writing)
  _ = pager.commit(page_of(1, [Entry.of_child(leaf("ab")), Entry.of_child(leaf("cde"))]))
}

test "loaded pages are stored, and read back one at a time" {
  save_two_leaves()
  var (pager, root) = open(test_folder(), :reading)
  expect root.count == 5 and pager.file.pages_read == 1
  expect pager.read_child(root.entries[1], 0) == leaf("cde")
  expect pager.file.pages_read == 2
}

test "a page that's changed doesn't make the file grow" {
  save_two_leaves()
  var (pager, root) = open(test_folder(), :writing)
  child = pager.load_child(root.remove(0), 0)
  root.insert(0, Entry.of_child(child))
  _ = pager.commit(root)
  expect Fs.files["store/pages"].size == 3 * 256
}

test "a child that isn't as its parent says is refused" {
  save_two_leaves()
  var (pager, _) = open(test_folder(), :reading)
  expect pager.read_child(Entry.of_stored(['b'], 3, 1), 0) fails Damage {
    page: 1,
    flaw: :wrong_count,
  }

  expect pager.read_child(Entry.of_stored(['c'], 2, 1), 0) fails Damage {
    page: 1,
    flaw: :wrong_key,
  }

  expect pager.read_child(Entry.of_stored(['b'], 2, 1), 1) fails Damage {
    page: 1,
    flaw: :wrong_level,
  }
}

test "a file that has lost its end is refused" {
  save_two_leaves()
  Fs.files["store/pages"].truncate(2 * 256)
  expect open(test_folder(), :reading) fails Damage { page: 0, flaw: :wrong_size }
}

// A tree in which every branch has `width` children, and every leaf has one row.
fn full_tree(level: Size, width: Size) -> Page {
  if level == 0 { return leaf("a") }
  page_of(level, List.filled_by(width, _ => Entry.of_child(full_tree(level - 1, width))))
}

// Returns the number of pages that it read.
fn replace_tree(take new_root: Page) -> Int {
  var (pager, root) = open(test_folder(), :writing)
  pager.release_beneath(root)
  pages_read = pager.file.pages_read
  _ = pager.commit(new_root)
  pages_read
}

test "subtrees are freed without being read, and all their pages are used again" {
  create("store", 256)
  _ = replace_tree(full_tree(3, 6))
  size = Fs.files["store/pages"].size
  expect size == (1 + 6 + 36 + 216) * 256

  for (level, width) in [(0, 0), (2, 9), (1, 3), (3, 5), (0, 0), (3, 6)] {
    expect replace_tree(full_tree(level, width)) == 1
    expect Fs.files["store/pages"].size == size
  }
}

test "a freed page that's the root, or outside the file, isn't used" {
  number = each(0, 1 << 55)
  create("store", 256)
  _ = replace_tree(page_of(1, [Entry.of_stored(['a'], 1, number)]))
  expect replace_tree(full_tree(1, 2)) fails Damage { .. }
}

test "a page that's free twice isn't given to two of a commit's pages" {
  save_two_leaves()
  _ = replace_tree(page_of(1, List.filled(3, Entry.of_stored(['b'], 2, 1))))
  expect replace_tree(full_tree(1, 6)) fails Damage { page: 1, flaw: :used_twice }
}
