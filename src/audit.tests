// Each of these stores has good checksums, so only the audit can find its flaw.
import system { FakeDisk }
import ./page { Entry, Row }

with Fs, Disk, FileInfo, FileControl = FakeDisk.new()

fn page_of(level: Size, take entries: List<Entry>) -> Page {
  var made = Page.empty(level)
  for entry in take entries { made.insert(made.entries.size, entry) }
  made
}

// Each byte is a key. Two rows are enough for a leaf not to be underfull.
fn leaf(keys: Str) -> Entry {
  rows = keys.bytes.map(key => Entry.of_row(Row { key: [key], value: List.filled(30, u8(0)) }))
  Entry.of_child(page_of(0, rows))
}

// Replaces the root, without freeing anything.
fn save_root(take root: Page) {
  (pages, _) = pager.open("store", :writing)
  _ = pages.commit(root)
}

fn audited(take children: List<Entry>) -> Report {
  pager.create("store", 256)
  save_root(page_of(1, children))
  audit_store()
}

fn audit_store() -> Report {
  var (pages, root) = pager.open("store", :reading)
  audit(root, edit pages)
}

test "a sound store passes" {
  expect audited([leaf("ab"), leaf("bcd")])
    == Report { rows: 5, levels: 2, tree_pages: 3, free_pages: 0 }
}

test "keys out of order are found" {
  expect audited([leaf("ac"), leaf("bd")]) fails Damage { page: 2, flaw: :out_of_order }
}

test "an underfull leaf is found" {
  expect audited([leaf("ab"), leaf("c")]) fails Damage { page: 2, flaw: :underfull }
}

test "a root with one child is found" {
  expect audited([leaf("ab")]) fails Damage { page: 0, flaw: :underfull }
}

test "a wrong count is found" {
  expect audited([leaf("ab"), Entry.of_stored(['b'], 3, 1)]) fails Damage {
    page: 1,
    flaw: :wrong_count,
  }
}

test "a page with two parents is found" {
  expect audited([leaf("aa"), Entry.of_stored(['a'], 2, 1)]) fails Damage {
    page: 1,
    flaw: :used_twice,
  }
}

test "a page that's neither used nor free is found" {
  _ = audited([leaf("ab"), leaf("cd")])
  save_root(Page.empty(0))
  expect audit_store() fails Damage { page: 1, flaw: :lost }
}
