// Why a chunk has the lines of its text, and why sorting them by numbers sorts them by key.
part of load_chunk

proof fn line_is_next_row(text: [u8], line: Line) {
  spec next = min(line.end + 1, text.size)

  require line.is_line_of(text),
    line.start < text.size,
    line.start == 0 or text[line.start - 1] == '\n'

  claim rows_of_text(text[..next]) == rows_of_text(text[..line.start]) + [line.row(text)]

  input_rows.rows_of_cut(text[..next], line.start)
}

// The heads

spec fn share_start(rows: [Row], size: Int) -> Bool {
  size >= 0 and every row in rows {
    size <= row.key.size and size <= rows[0].key.size and row.key[..size] == rows[0].key[..size]
  }
}

// The head has all the bits of the first, and none that the last lacks.
spec fn is_between(all_bits: u64, head: u64, any_bits: u64) -> Bool {
  all_bits & head == all_bits and any_bits | head == any_bits
}

spec fn differ_within(left: u64, right: u64, varying: u64) -> Bool {
  (left ^ right) & ~varying == 0
}

spec fn are_heads(order: [u64], rows: [Row], heads: Heads) -> Bool {
  order.size == rows.size and every left in 0..rows.size {
    every right in 0..rows.size {
      differ_within(order[left], order[right], heads.varying)
        and (order[left] >= order[right] or rows[left].key < rows[right].key)
        and (order[left] != order[right]
          or heads.are_cut_short
          or rows[left].key == rows[right].key)
    }
  }
}

proof fn between_bits(all_bits: u64, left: u64, right: u64, any_bits: u64) {
  require is_between(all_bits, left, any_bits), is_between(all_bits, right, any_bits)
  claim differ_within(left, right, all_bits ^ any_bits) by bits
  claim any_bits & 8 != 0 or left % 256 != 8 by bits
}

proof fn heads_are_found(
  order: [u64],
  rows: [Row],
  skipped: Int,
  all_bits: u64,
  any_bits: u64,
  heads: Heads,
) {
  require order.size == rows.size, share_start(rows, skipped)
  require every at in 0..rows.size {
    order[at] == head_for(rows[at].key[skipped..]) and is_between(all_bits, order[at], any_bits)
  }

  require heads.varying == all_bits ^ any_bits, heads.are_cut_short == (any_bits & 8 != 0)
  claim are_heads(order, rows, heads)

  prove every left in 0..rows.size {
    every right in 0..rows.size {
      differ_within(order[left], order[right], heads.varying)
        and (order[left] >= order[right] or rows[left].key < rows[right].key)
        and (order[left] != order[right]
          or heads.are_cut_short
          or rows[left].key == rows[right].key)
    }
  } by {
    between_bits(all_bits, order[left], order[right], any_bits)
    keys.heads_sort_as_keys(rows[left].key[skipped..], rows[right].key[skipped..])
    less_past(rows[left].key, rows[right].key, skipped)
  }
}

proof fn shared_bits(left: u64, right: u64, varying: u64, count: Int) {
  require differ_within(left, right, varying), 1 <= count <= 7, 8 * count <= varying.leading_zeros()
  claim (left ^ right) >> (64 - 8 * count) == 0 by bits
}

proof fn more_is_shared(order: [u64], rows: [Row], skipped: Int, heads: Heads, count: Int) {
  require are_heads(order, rows, heads), share_start(rows, skipped)
  require 1 <= count <= 7, 8 * count <= heads.varying.leading_zeros()
  require every at in 0..rows.size {
    order[at] == head_for(rows[at].key[skipped..]) and skipped + count <= rows[at].key.size
  }

  claim share_start(rows, skipped + count)

  prove every at in 0..rows.size {
    rows[at].key[..skipped + count] == rows[0].key[..skipped + count]
  } by {
    shared_bits(order[at], order[0], heads.varying, count)
    keys.heads_share_bytes(rows[at].key[skipped..], rows[0].key[skipped..], count)
  }
}

// The items, each of which has some bits of a head on top of a line's index

spec fn top_of(item: u64) -> Int { item >> index_bits }

spec fn index_of(item: u64) -> Int { item & index_mask }

spec fn indexes_in(items: [u64]) -> [Int] { items.map(item => index_of(item)) }

spec fn are_lines(items: [u64], count: Int) -> Bool {
  every item in items { index_of(item) < count }
}

spec fn is_ascending(items: [u64]) -> Bool {
  every later in 0..items.size {
    every earlier in 0..later { items[earlier] < items[later] }
  }
}

spec fn sorts_as_keys(rows: [Row], left: u64, right: u64, is_exact: Bool) -> Bool {
  index_of(left) < rows.size and index_of(right) < rows.size and {
    (first, second) = (rows[index_of(left)].key, rows[index_of(right)].key)
    (top_of(left) >= top_of(right) or first < second)
      and (top_of(left) != top_of(right) or not is_exact or first == second)
  }
}

spec fn are_items(rows: [Row], items: [u64], is_exact: Bool) -> Bool {
  is_permutation(indexes_in(items), range_list(0, rows.size)) and every left in items {
    every right in items { sorts_as_keys(rows, left, right, is_exact) }
  }
}

// The shift drops only bits that are the same in both heads.
proof fn shifted_bits(left: u64, right: u64, varying: u64, shift: Int) {
  spec first = (left <<% shift) >> index_bits
  spec second = (right <<% shift) >> index_bits

  require differ_within(left, right, varying),
    0 <= shift < 64,
    (varying <<% shift) >> shift == varying

  claim if first < second { left < right }
}

proof fn shifted_difference(left: u64, right: u64, shift: Int) {
  require 0 <= shift < 64, (left <<% shift) >> index_bits == (right <<% shift) >> index_bits
  claim ((left ^ right) <<% shift) >> index_bits == 0 by bits
}

// If no varying bit is left out of the tops, heads with the same top are equal.
proof fn no_bits_are_left(difference: u64, varying: u64) {
  spec shift = varying.leading_zeros() % 64

  require difference & ~varying == 0
  require (difference <<% shift) >> index_bits == 0, (varying <<% shift) & index_mask == 0

  claim difference == 0 by bits
}

proof fn item_parts(head: u64, shift: Int, index: u64) {
  require 0 <= shift < 64, index < 65_536
  claim index_of(item_for(head, shift, index)) == index
  claim top_of(item_for(head, shift, index)) == (head <<% shift) >> index_bits
}

proof fn items_sort_as_keys(rows: [Row], found: [u64], heads: Heads, items: [u64], is_exact: Bool) {
  spec shift = heads.varying.leading_zeros() % 64

  require are_heads(found, rows, heads), items.size == rows.size <= max_lines
  require every at in 0..items.size { items[at] == item_for(found[at], shift, u64(at)) }
  require is_exact == (not heads.are_cut_short and (heads.varying <<% shift) & index_mask == 0)

  claim are_items(rows, items, is_exact) and indexes_in(items) == range_list(0, rows.size)

  prove every left in 0..items.size {
    every right in 0..items.size {
      index_of(items[left]) == left and sorts_as_keys(rows, items[left], items[right], is_exact)
    }
  } by {
    item_parts(found[left], shift, u64(left))
    item_parts(found[right], shift, u64(right))
    shifted_bits(found[left], found[right], heads.varying, shift)
    if is_exact and top_of(items[left]) == top_of(items[right]) {
      shifted_difference(found[left], found[right], shift)
      no_bits_are_left(found[left] ^ found[right], heads.varying)
      prove found[left] == found[right]
    }
  }

  prove indexes_in(items) == range_list(0, rows.size)
}

proof fn reordered_items(rows: [Row], was: [u64], now: [u64], is_exact: Bool) {
  require are_items(rows, was, is_exact), is_permutation(now, was)
  claim are_items(rows, now, is_exact)
}

proof fn sorted_items(rows: [Row], items: [u64], order: [u64], is_exact: Bool) {
  require are_items(rows, items, is_exact), indexes_in(items) == range_list(0, rows.size)
  require is_permutation(order, items), every at in 1..order.size { order[at - 1] <= order[at] }
  claim are_items(rows, order, is_exact) and is_ascending(order) and are_lines(order, rows.size)
}

spec fn has_tops_of(now: [u64], was: [u64]) -> Bool {
  now.size == was.size and every at in 0..now.size { top_of(now[at]) == top_of(was[at]) }
}

spec fn are_ties_settled(rows: [Row], items: [u64]) -> Bool {
  every at in 1..items.size {
    top_of(items[at - 1]) != top_of(items[at])
      or comes_before(rows, index_of(items[at - 1]), index_of(items[at]))
  }
}

proof fn settled_items(rows: [Row], was: [u64], now: [u64], is_exact: Bool) {
  require are_items(rows, was, is_exact),
    is_ascending(was),
    is_permutation(now, was),
    has_tops_of(now, was)
  require if is_exact { now == was } else { are_ties_settled(rows, now) }
  claim is_stable_sort(sorting.picked(rows, indexes_in(now)), rows)

  reordered_items(rows, was, now, is_exact)
  prove every at in 1..now.size { comes_before(rows, index_of(now[at - 1]), index_of(now[at])) }

  sorting.picks_stable_sort(rows, indexes_in(now))
}
