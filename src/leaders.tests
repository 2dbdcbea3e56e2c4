import random
import system { FakeDisk }
import ./helpers { page_of, row_of, save_store, test_folder }
import ./page { Entry }
import ./pager

with Fs, Disk, FileInfo, FileControl = FakeDisk.new()

// The plain way: number the rows, and then take each key's in turn, from the highest key down.
fn plain_lines(arrived: [Row]) -> List<List<u8>> {
  rows = arrived.sorted_by(row => row.key[..])
  var keys = rows.map(row => copy row.key), all = List<List<u8>>()
  keys.dedup()
  for key in reverse keys {
    for position, row in rows {
      if row.key == key {
        all.push(concat(["{position}\t", key, "\t", row.value, "\n"]))
      }
    }
  }

  all
}

// Some of these keys begin with others, and some have no key between them.
const close_keys: List<Text> = ["", "\0", "a", "a\0", "a\0\0", "ab", "b"]

// The rows may all tie, or hardly ever, and their values are in no order.
fn random_rows(count: Size, edit rng: random.Rng) -> List<Row> {
  key_count = rng.choice([1, 2, 7, 30, 1000]) else 1
  List.filled_by(count, _ => {
    number = rng.below(key_count)
    row_of(close_keys.get(number) else "{number}", "{rng.below(1000)}".pad_start(rng.below(28)))
  })
}

test "every span of the leaders is as a plain list has it" (seed: u16) {
  var rng = random.new(seed)
  arrived = random_rows(rng.below(24), edit rng)
  expected = plain_lines(arrived)
  save_store(arrived)
  var engine = store.open(test_folder(), :reading)
  for skip in 0..=arrived.size {
    for count in 0..=arrived.size - skip {
      expect lines(edit engine, skip, count) == expected[skip..skip + count].join("")
    }
  }
}

test "paging through a deep store shows every row once, whatever the count" (seed: u16) {
  var rng = random.new(seed)
  arrived = random_rows(200, edit rng)
  expected = plain_lines(arrived).join("")
  save_store(arrived)
  var engine = store.open(test_folder(), :reading)
  for count in [1, 2, 10, 1 + rng.below(200), 200] {
    var shown = List<u8>()
    for skip in 0..200 by count {
      shown.extend(lines(edit engine, skip, min(count, 200 - skip)))
    }

    expect shown == expected
  }
}

test "keys that turn out not to be sorted are reported" {
  (keys, skip) = each(("bba", 0), ("cab", 2))
  store.create("store", 256)
  (pages, _) = pager.open(test_folder(), :writing)
  _ = pages.commit(page_of(0, keys.bytes.map(key => Entry.of_row(Row { key: [key], value: [] }))))

  var engine = store.open(test_folder(), :reading)
  expect lines(edit engine, skip, 1) fails OutOfOrder {}
}
