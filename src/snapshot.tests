// A snapshot is compared with a `Store`, whose answers are proved.
import random
import system { FakeDisk }
import ./helpers { forge, merge_of, save_store, test_folder }
import ./row_text
import ./store

with Fs, Disk, FileInfo, FileControl = FakeDisk.new()

// Many keys are equal, and their lengths vary widely.
fn random_key(edit rng: random.Rng) -> List<u8> {
  List.filled(rng.choice([0, 1, 2, 8, 9, 27]) else 0, u8('a' + rng.below(8)))
}

// The value tells rows apart.
fn random_rows(count: Size, edit rng: random.Rng) -> List<Row> {
  List.filled_by(count, serial => Row { key: random_key(edit rng), value: concat(["{serial}"]) })
}

fn listed_by(edit reader: Snapshot, start: Size, count: Size) -> List<u8> {
  var out = Printout.new(start), printed = List<u8>()
  out.begin_printing()
  reader.list(start, count, edit out, piece => printed.extend(piece))
  printed + out.text
}

// Each of these gives an answer and the pages read for it, or says how the store is damaged.

fn quick_answers(position: Size, key: [u8], limit: Size) -> Text {
  {
    var reader = open(test_folder())
    found = (reader.row_at(position).map(row => "{row}") else "none", reader.rank(key))
    start = min(position, reader.row_count())
    listed = listed_by(edit reader, start, min(limit, reader.row_count() - start))
    "{reader.row_count()} {reader.levels()} {found} {listed.utf8_lossy()} {reader.pages_read()}"
  } catch failure {
    "{failure}"
  }
}

fn plain_answers(position: Size, key: [u8], limit: Size) -> Text {
  {
    var reader = store.open(test_folder(), :reading), listed = List<u8>()
    found = (reader.row_at(position).map(row => "{row}") else "none", reader.rank(key))
    start = min(position, reader.row_count())
    for index, row in reader.rows_from(start, limit) {
      row_text.write_row(start + index, row.key, row.value, edit listed)
    }

    "{reader.row_count()} {reader.levels()} {found} {listed.utf8_lossy()} {reader.pages_read()}"
  } catch failure {
    "{failure}"
  }
}

fn ask_both(row_count: Size, edit rng: random.Rng) {
  position = rng.below(row_count + 2)
  key = random_key(edit rng)
  limit = rng.choice([0, 1, 7, row_count]) else 0
  expect quick_answers(position, key, limit) == plain_answers(position, key, limit)
}

test "a snapshot gives a store's answers, from as many pages" (seed: u16) {
  var rng = random.new(seed)
  row_count = rng.choice([0, 1, 5, 40, 400]) else 0
  save_store(random_rows(row_count, edit rng))
  for _ in 0..40 { ask_both(row_count, edit rng) }
}

test "a snapshot finds the damage that a store finds" (seed: u16) {
  var rng = random.new(seed)
  save_store(random_rows(80, edit rng))
  sound = copy Fs.files["store/pages"]
  for _ in 0..20 {
    Fs.files["store/pages"] = copy sound
    number = rng.below(sound.size / 256)
    forge(number, rng.below(64), u8(rng.below(256)), mends_checksum: rng.below(8) > 0)
    for _ in 0..5 { ask_both(80, edit rng) }
  }
}

fn listing_of(edit reader: Snapshot) -> List<u8> { listed_by(edit reader, 0, reader.row_count()) }

// Removes a span, and then loads enough rows to be written straight to the file, or just a few.
fn change_store(edit rng: random.Rng) {
  var engine = store.open(test_folder(), :writing)
  start = rng.below(engine.row_count() + 1)
  engine.remove(start, rng.below(engine.row_count() - start + 1))
  expect engine.commit().delayed_by is none

  count = rng.choice([3, 200]) else 0
  rows =
    merge_of(List.filled_by(count, _ => [Row { key: random_key(edit rng), value: "new".bytes }]))
  expect store.open(test_folder(), :writing).load(rows, count).delayed_by is none
}

test "pinned snapshots hold up no writer, and see none of their changes" (seed: u16) {
  var rng = random.new(seed), pinned = List<(Snapshot, List<u8>)>()
  save_store(random_rows(200, edit rng))
  for _ in 0..10 {
    if rng.below(3) == 0 {
      var reader = open(test_folder())
      reader.pin()
      listed = listing_of(edit reader)
      pinned.push((reader, listed))
    } else if rng.below(3) == 0 and not pinned.is_empty() {
      _closed = pinned.remove(0)
    }

    change_store(edit rng)
    for edit pair in pinned { expect listing_of(edit pair.0) == pair.1 }

    var latest = open(test_folder())
    _ = latest.check()
  }
}
