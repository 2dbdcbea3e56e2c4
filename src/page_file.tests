import system { FakeDisk }

with Fs, Disk, FileInfo, FileControl = FakeDisk.new()

// The contents of each page, without the zeros after them.
fn contents(access: Access = :reading) -> List<Text> {
  var file = open("store", access), pages = List<Text>()
  for number in 0..file.page_count { pages.push(file.read(number).cut(0).0.utf8_lossy()) }
  pages
}

test "a new store has one page" {
  create("store", 256, "first")
  expect contents(each(Access.all)) == ["first"]
}

test "a store is neither replaced nor made by accident" {
  expect open("store", each(Access.all)) fails FolderError.no_store
  create("store", 256, "first")
  expect create("store", 256, "again") fails FolderError.has_store
  expect contents() == ["first"]
}

test "each read is counted" {
  create("store", 256, "first")
  var file = open("store", :reading)
  for _ in 0..3 { _ = file.read(0) }
  expect file.pages_read == 3
  expect file.read(1) fails Damage { page: 1, flaw: :missing }
}

test "another kind of file isn't taken for a store" {
  Fs.files["store/pages"] = copy "These are somebody's notes.".bytes
  expect open("store", :reading) fails Damage { page: 0, flaw: :not_a_store }
}

// Replaces the first page and adds two.
fn change_three_pages() -> Committed {
  pages = Map.of([0, 2, 1], number => (Size(number), concat(["new {number}"])))
  open("store", :writing).commit(pages)
}

const changed: List<Text> = ["new 0", "new 1", "new 2"]

// Leaves the change in the journal alone.
fn change_on_a_full_disk() {
  create("store", 256, "first")
  Fs.free_bytes = 1000
  expect change_three_pages().delayed_by?.reason == :full
}

test "a commit changes and adds pages, and leaves no journal" {
  create("store", 256, "first")
  expect change_three_pages().delayed_by is none
  expect contents() == changed and not Fs.files.has("store/journal")
}

test "a power cut leaves all of a change or none, and all if it was committed" {
  create("store", 256, "first")
  Disk.garbles_torn_writes = true
  Disk.power_loss_after = each(0..16)
  is_committed = {
    _ = change_three_pages()
    true
  } catch _ {
    false
  }

  Disk.restart(each(0..10))
  after = contents()
  expect after == changed or (after == ["first"] and not is_committed)
  expect contents(:writing) == after and contents() == after
}

test "a reader sees a change that's only in the journal, and a writer finishes it" {
  change_on_a_full_disk()
  expect contents() == changed and Fs.files.has("store/journal")

  Fs.free_bytes = 10_000
  expect contents(:writing) == changed and not Fs.files.has("store/journal")
}

test "a damaged journal is reported, and not skipped" {
  change_on_a_full_disk()
  at = each(0, 300)
  Fs.files["store/journal"][at] ^= 1
  expect contents(each(Access.all)) fails journal.DamagedJournal {}
}

test "a change that doesn't fit in the journal isn't made" {
  create("store", 256, "first")
  Fs.free_bytes = 100
  expect change_three_pages() fails io.Error { reason: :full, .. }
  expect contents() == ["first"]
}
