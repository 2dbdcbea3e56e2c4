import crc
import system { FakeDisk }
import tasks
import ./helpers { test_folder }
import ./store_folder { FolderError }

with Fs, Disk, FileInfo, FileControl = FakeDisk.new()

// The contents of each page, without the zeros after them.
fn contents(access: Access = :reading) -> List<Text> {
  var file = open(test_folder(), access), pages = List<Text>()
  for number in 0..file.page_count { pages.push(file.read(number).cut(0).0.utf8_lossy()) }
  pages
}

test "a new store has one page" {
  create("store", 256, "first")
  expect contents(each(Access.all)) == ["first"]
}

test "a store is neither replaced nor made by accident" {
  expect test_folder() fails FolderError.no_store
  create("store", 256, "first")
  expect create("store", 256, "again") fails FolderError.has_store
  expect contents() == ["first"]
}

test "each read is counted" {
  create("store", 256, "first")
  var file = open(test_folder(), :reading)
  for _ in 0..3 { _ = file.read(0) }
  expect file.pages_read == 3
  expect file.read(1) fails Damage { page: 1, flaw: :missing }
}

test "another kind of file isn't taken for a store" {
  Fs.files["store/pages"] = copy "These are somebody's notes.".bytes
  expect open(test_folder(), :reading) fails Damage { page: 0, flaw: :not_a_store }
}

// Replaces the first page and adds two.
fn change_three_pages() -> Committed {
  pages = Map.of([0, 2, 1], number => (Size(number), concat(["new {number}"])))
  open(test_folder(), :writing).commit(pages)
}

const changed: List<Text> = ["new 0", "new 1", "new 2"]

// Leaves the change in the journal alone.
fn change_on_a_full_disk() {
  create("store", 256, "first")
  Fs.free_bytes = 1000
  expect change_three_pages().delayed_by is some(:failure(io.Error { reason: :full, .. }))
}

test "a commit changes and adds pages, and leaves no journal" {
  create("store", 256, "first")
  expect change_three_pages().delayed_by is none
  expect contents() == changed and not Fs.files.has("store/journal")
}

test "a power cut leaves all of a change or none, and all if it was committed" {
  create("store", 256, "first")
  Disk.garbles_torn_writes = true
  Disk.power_loss_after = each(0..16)
  is_committed = {
    _ = change_three_pages()
    true
  } catch _ {
    false
  }

  Disk.restart(each(0..10))
  after = contents()
  expect after == changed or (after == ["first"] and not is_committed)
  expect contents(:writing) == after and contents() == after
}

test "a reader sees a change that's only in the journal, and a writer finishes it" {
  change_on_a_full_disk()
  expect contents() == changed and Fs.files.has("store/journal")

  Fs.free_bytes = 10_000
  expect contents(:writing) == changed and not Fs.files.has("store/journal")
}

test "a damaged journal is reported, and not skipped" {
  change_on_a_full_disk()
  at = each(0, 300)
  Fs.files["store/journal"][at] ^= 1
  expect contents(each(Access.all)) fails DamagedJournal {}
}

test "a change that doesn't fit in the journal isn't made" {
  create("store", 256, "first")
  Fs.free_bytes = 100
  expect change_three_pages() fails io.Error { reason: :full, .. }
  expect contents() == ["first"]
}

test "a journal that the first release left is read, and then applied" {
  create("store", 256, "first")

  // The bytes are spelled out, so that no change to the type that reads them can change them too.
  var saved = concat([[0x83, 0x2f, 0x3e, 0x5b, 0xcd, 0x65, 0xe9, 0x66]])
  for number in [u8(0), 2, 1] {
    saved.extend(concat([[number, 0x59, 0, 1], frame.wrap(number, "new {number}", 256)]))
  }

  saved.extend([1, 0x19, 0, 1])
  saved.put_le32(crc.crc32c(0, saved))
  Fs.files["store/journal"] = saved

  expect contents() == changed and Fs.files.has("store/journal")
  expect contents(:writing) == changed and not Fs.files.has("store/journal")
  expect contents() == changed
}

fn set_pages(numbers: [Int], text: Str) -> Committed {
  open(test_folder(), :writing).commit(Map.of(numbers, number => (Size(number), copy text.bytes)))
}

// A store of 20 pages, with two changes in its journal. Returns its contents.
fn journal_two_changes() -> List<Text> {
  create("store", 256, "first")
  _ = set_pages(List.filled_by(20, number => number), "old")
  _ = set_pages([3, 4], "a")
  _ = set_pages([4, 20], "b")
  List.filled(3, "old") + ["a", "b"] + List.filled(15, "old") + ["b"]
}

test "small changes gather in the journal, until it's as large as the file" {
  var expected = journal_two_changes(), applied = 0
  expect contents(each(Access.all)) == expected
  expect Fs.files["store/pages"].size == 20 * 256

  for number in 0..30 {
    expect set_pages([number % 7], "c{number}").delayed_by is none
    expected[number % 7] = "c{number}"
    expect contents() == expected
    if not Fs.files.has("store/journal") { applied += 1 }
  }

  expect applied == 2
}

test "a power cut keeps a journal's changes, and all or none of the one being added" {
  before = journal_two_changes()
  after = ["c", "c"] + before[2..]
  Disk.garbles_torn_writes = true
  Disk.power_loss_after = each(0..6)
  is_committed = {
    _ = set_pages([0, 1], "c")
    true
  } catch _ {
    false
  }

  Disk.restart(each(0..20))
  found = contents()
  expect found == after or (found == before and not is_committed)

  _ = set_pages([20], "d")
  Disk.restart(0)
  expect contents() == found[..20] + ["d"]
}

test "a change that doesn't fit after the others leaves them as they were" {
  expected = journal_two_changes()
  Fs.free_bytes = 300
  expect set_pages(List.filled_by(20, number => number), "c") fails io.Error { reason: :full, .. }
  expect contents(each(Access.all)) == expected
}

test "no damage to a journal loses a change unnoticed" {
  expected = journal_two_changes()
  sound = copy Fs.files["store/journal"]
  seal = journal_format.read_seal(sound) else panic("the last change was confirmed")
  for at in 0..seal.end + 20 {
    var flipped = copy sound
    flipped[at] ^= 1
    Fs.files["store/journal"] = flipped
    expect (contents() catch DamagedJournal(_) { expected }) == expected

    Fs.files["store/journal"] = copy sound[..at]
    if at < seal.end {
      expect contents() fails DamagedJournal {}
    } else {
      expect contents() == expected
    }
  }
}

test "a file that has lost its end is refused, though it has a journal" {
  _ = journal_two_changes()
  Fs.files["store/pages"].truncate(19 * 256)
  expect open(test_folder(), each(Access.all)) fails Damage { page: 0, flaw: :wrong_size }
}

fn pinned_reader() -> PageFile {
  var reader = open(test_folder(), :reading)
  reader.pin()
  reader
}

test "a reader keeps writers out until it has pinned the file" {
  create("store", 256, "first")
  var reader = open(test_folder(), :reading)

  // This holds the reader up in the middle of pinning.
  _in_the_way = io.lock("store/pages")
  _ = tasks.within(1s, () => reader.pin() catch _ {})
  expect io.lock("store/", wait: 0s) fails io.Error { reason: :busy, .. }
}

test "a journal that can't be applied doesn't keep growing, and its readers keep their pages" {
  var expected = journal_two_changes(), reader = pinned_reader()
  for number in 0..300 {
    expect set_pages([number % 7], "c{number}").delayed_by is none
    expected[number % 7] = "c{number}"
    expect contents() == expected

    // It has to keep eight pages, and may have as many more as the file.
    expect Fs.files["store/journal"].size <= (20 + 2 * 9) * 256
  }

  expect reader.read(3).starts_with("a") and reader.read(4).starts_with("b")
  expect reader.read(5).starts_with("old")
}

type Fault = nothing | power_cut | failed_sync

test "whatever fails as a journal is rewritten, it keeps every change that was committed" {
  before = ["c"] + journal_two_changes()[1..]
  after = ["d"] + before[1..]
  reader = pinned_reader()
  for _ in 0..17 { _ = set_pages([0], "c") }
  expect Fs.files["store/journal"].size > 25 * 256

  Disk.garbles_torn_writes = true
  match each(Fault.all) {
    :nothing => {}
    :power_cut => Disk.power_loss_after = each(0..12)
    :failed_sync => Disk.syncs_before_failure = each(0..3)
  }

  outcome = some(set_pages([0], "d")) catch _ { none }
  if outcome is some(committed) and committed.delayed_by is none {
    expect Fs.files["store/journal"].size < 5 * 256
  }

  _ = take reader
  Disk.syncs_before_failure = none
  Disk.restart(each(0..8))
  found = contents()
  expect found == after or (found == before and outcome is none)
  expect contents(:writing) == found and contents() == found
}

// How a writer that was stopped can leave the journal.
type Leftover = stale_seal | no_seal | torn_record

fn bytes_read() -> Int {
  Disk.read_at.calls.sum(call => if call.result is some(:ok(size)) { size } else { 0 })
}

test "after a crash, a reader checks the journal's last record and passes over the others" {
  var expected = journal_two_changes()
  _reader = pinned_reader()
  for _ in 0..12 { _ = set_pages([0], "c") }
  earlier_seal = copy Fs.files["store/journal"][8..28]
  _ = set_pages([0], "d")

  var left = copy Fs.files["store/journal"]
  leftover = each(Leftover.all)
  left[8..28].copy_from(earlier_seal)
  if leftover is :no_seal { left[8..28].fill(0) }
  if leftover is :torn_record { left[left.size - 100] ^= 1 }
  Fs.files["store/journal"] = left

  before = bytes_read()
  _ = open(test_folder(), :reading)
  expect left.size > 22 * 256 and 256 < bytes_read() - before < 4 * 256

  expected[0] = if leftover is :torn_record { "c" } else { "d" }
  expect contents() == expected and contents(:writing) == expected and contents() == expected
}

// Older builds check the first record too.
test "a journal that was rewritten is one whole record" {
  expected = journal_two_changes()
  Fs.files["store/journal"][8..28].fill(0)
  expect contents(:writing) == expected

  saved = Fs.files["store/journal"]
  expect journal_format.read_seal(saved) == journal_format.Bounds { start: 28, end: saved.size }
  expect saved.size == 68 + 3 * (16 + 256) and journal_format.ends_with_checksum(saved[28..], 256)
}

test "a torn record that says it ends anywhere at all is passed over" {
  expected = journal_two_changes()
  sound = copy Fs.files["store/journal"]
  _ = set_pages([0], "torn")
  torn = sound[..28] + Fs.files["store/journal"][28..]
  start = (journal_format.read_seal(sound) else panic("the last change was confirmed")).end
  end = (journal_format.read_seal(Fs.files["store/journal"]) else panic("so was this one")).end
  for stated in 0..end {
    Fs.files["store/journal"] = copy torn
    Fs.files["store/journal"].store_le64(start + 8, u64(stated))
    expect contents() == expected
  }
}

test "a store that's swapped in during a change to another keeps its own changes" {
  expected = journal_two_changes()
  io.rename("store", "new")
  create("store", 256, "first")

  writer = open(test_folder(), :writing)
  io.rename("store", "old")
  io.rename("new", "store")
  _ = writer.commit(Map.of_pairs([(Size(0), concat(["late"]))]))
  expect contents() == expected
}
