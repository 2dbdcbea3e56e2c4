import cursor
import random
import ./page { Page, Row }

const small = Layout { page_size: 256 }

// A page that may be overfull, or have an entry that's too large.
fn random_page(edit rng: random.Rng) -> Page {
  var made = Page.empty(rng.below(3))
  longest = rng.choice([1, 8, 30, 42]) else 0
  for _ in 0..rng.below(12) {
    key = List.filled(rng.below(longest), u8(rng.below(4)))
    entry = if made.level == 0 {
      Entry.of_row(Row { key, value: List.filled(rng.below(longest), u8('v')) })
    } else {
      Entry.of_stored(key, rng.choice([1, 2, 300, max_count / 2]) else 1, rng.below(1000))
    }

    made.insert(made.entries.size, entry)
  }

  made
}

fn PageView.listed(self) -> List<Entry> {
  List.filled_by(@entry_count, index => {
    if @level > 0 { return @child(index) }
    Entry.of_row(Row { key: @key(index), value: @value(index) })
  })
}

fn expect_same_page(bytes: [u8]) {
  var view = PageView { bytes }, input = cursor.new(bytes)
  decoded = page_format.read_page(edit input, small) catch _ {
    expect view.find_entries(0, small) fails Malformed {}
    return
  }

  view.find_entries(0, small)
  expect view.level == decoded.level and view.count == decoded.count
  expect view.listed() == decoded.entries
  for index in 0..=view.entry_count {
    position = decoded.count_before(index)
    expect view.count_before(index) == position
    expect view.locate(position) == decoded.locate(position)
    expect view.locate(position / 2) == decoded.locate(position / 2)
  }
}

test "a view shows what decoding gives, and refuses the same pages" (seed: u16) {
  var rng = random.new(seed)
  for _ in 0..50 {
    var bytes = List<u8>()
    page_format.write_page(random_page(edit rng), edit bytes)
    bytes.grow_to(256, 0)
    expect_same_page(bytes[..244])
    bytes[rng.below(rng.choice([3, 30, 244]) else 1)] = u8(rng.below(256))
    expect_same_page(bytes[..244])
  }
}

test "a page may be filled to its last byte, and no further" {
  var bytes = List.filled(244, u8(0))
  bytes[1] = each(55, 56, 57)
  bytes[3 + 55 * 4 + 2] = each(0, 1)
  expect_same_page(bytes)
}
