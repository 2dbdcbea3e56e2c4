import system { FakeDisk }

with Fs, Disk, FileInfo, FileControl = FakeDisk.new()

// The contents of each page, without the zeros after them.
fn contents(access: Access = :reading) -> List<Text> {
  var file = open("store", access), pages = List<Text>()
  for number in 0..file.page_count { pages.push(file.read(number).cut(0).0.utf8_lossy()) }
  pages
}

test "a new store has one page" {
  create("store", 256, "first")
  expect contents(each(Access.all)) == ["first"]
}

test "a store is neither replaced nor made by accident" {
  expect open("store", each(Access.all)) fails FolderError.no_store
  create("store", 256, "first")
  expect create("store", 256, "again") fails FolderError.has_store
  expect contents() == ["first"]
}

test "each read is counted" {
  create("store", 256, "first")
  var file = open("store", :reading)
  for _ in 0..3 { _ = file.read(0) }
  expect file.pages_read == 3
  expect file.read(1) fails Damage { page: 1, flaw: :missing }
}

test "another kind of file isn't taken for a store" {
  Fs.files["store/pages"] = copy "These are somebody's notes.".bytes
  expect open("store", :reading) fails Damage { page: 0, flaw: :not_a_store }
}
