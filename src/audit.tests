// Each of these stores has good checksums, so only the audit can find its flaw.
import random
import system { FakeDisk }
import ./page { Entry, Page, Row }
import ./pager { Pager }
import ./snapshot
import ./store
import ./helpers { forge, page_of, test_folder }

with Fs, Disk, FileInfo, FileControl = FakeDisk.new()

// Each byte is a key. Two rows are enough for a leaf not to be underfull.
fn leaf(keys: Str) -> Entry {
  rows = keys.bytes.map(key => Entry.of_row(Row { key: [key], value: List.filled(30, u8(0)) }))
  Entry.of_child(page_of(0, rows))
}

// Replaces the root, without freeing anything.
fn save_root(take root: Page) {
  (pages, _) = pager.open(test_folder(), :writing)
  _ = pages.commit(root)
}

fn audited(take children: List<Entry>) -> Report {
  pager.create("store", 256)
  save_root(page_of(1, children))
  audit_store()
}

fn audit_store() -> Report {
  var saved = snapshot.open(test_folder())
  saved.check()
}

test "a sound store passes" {
  expect audited([leaf("ab"), leaf("bcd")])
    == Report { rows: 5, levels: 2, tree_pages: 3, free_pages: 0 }
}

test "keys out of order are found" {
  expect audited([leaf("ac"), leaf("bd")]) fails Damage { page: 2, flaw: :out_of_order }
}

test "an underfull leaf is found" {
  expect audited([leaf("ab"), leaf("c")]) fails Damage { page: 2, flaw: :underfull }
}

test "a root with one child is found" {
  expect audited([leaf("ab")]) fails Damage { page: 0, flaw: :underfull }
}

test "a wrong count is found" {
  expect audited([leaf("ab"), Entry.of_stored(['b'], 3, 1)]) fails Damage {
    page: 1,
    flaw: :wrong_count,
  }
}

test "a page with two parents is found" {
  expect audited([leaf("aa"), Entry.of_stored(['a'], 2, 1)]) fails Damage {
    page: 1,
    flaw: :used_twice,
  }
}

test "a page that's neither used nor free is found" {
  _ = audited([leaf("ab"), leaf("cd")])
  save_root(Page.empty(0))
  expect audit_store() fails Damage { page: 1, flaw: :lost }
}

// The plain version, which decodes each page and compares keys byte by byte.
fn plain_audit() -> Report {
  var (pages, root) = pager.open(test_folder(), :reading)
  var walk = Walk { is_seen: List.filled(pages.file.page_count, false) }
  rows = walk.count_plainly(0, root, edit pages)
  tree_pages = walk.is_seen.count(is_seen => is_seen)
  var file = page_file.open(test_folder(), :reading)
  free = pager.read_header(file.read(0)[..pager.header_bytes], file)
  free.each_page(edit file, number => walk.mark(number))
  if walk.is_seen.find(false) is some(number) { fail Damage { page: number, flaw: :lost } }

  Report { rows, levels: root.level + 1, tree_pages, free_pages: walk.is_seen.size - tree_pages }
}

// Counts the rows beneath a page one by one, and compares each of its counts with them.
fn Walk.count_plainly(edit self, number: PageNumber, parent: Page, edit pages: Pager) -> Int {
  @mark(number)
  is_underfull = if number == 0 {
    parent.level > 0 and parent.entries.size < 2
  } else {
    pages.layout().is_underfull(parent)
  }

  if is_underfull { fail Damage { page: number, flaw: :underfull } }

  var rows = 0
  for entry in parent.entries {
    match entry.target {
      :value(_) => {
        if entry.key < @last_key { fail Damage { page: number, flaw: :out_of_order } }
        @last_key = entry.key
        rows += 1
      }
      :stored(child) => {
        beneath = @count_plainly(child, pages.read_child(entry, parent.level - 1), edit pages)
        if beneath != entry.count { fail Damage { page: child, flaw: :wrong_count } }
        rows += beneath
      }
      :loaded(_) => panic("a store is audited before it's changed")
    }
  }

  rows
}

test "the audit finds what the plain one does" (seed: u16) {
  var rng = random.new(seed)
  store.create("store", 256)
  var engine = store.open(test_folder(), :writing)
  for _ in 0..120 {
    key = List.filled(rng.choice([0, 1, 7, 8, 9, 27]) else 0, u8(rng.below(3)))
    _ = engine.insert(Row { key, value: [] })
  }

  engine.remove(20, 30)
  _ = engine.commit()
  sound = copy Fs.files["store/pages"]
  expect audit_store() == plain_audit()

  for _ in 0..30 {
    Fs.files["store/pages"] = copy sound
    forge(rng.below(sound.size / 256), rng.below(100), u8(rng.below(4)))
    expect ("{audit_store()}" catch e { "{e}" }) == ("{plain_audit()}" catch e { "{e}" })
  }
}
