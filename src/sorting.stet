// What it means for rows to be sorted with equal keys in their order of arrival. Only claims use
// this module.
import ./page { Row }
import ./tree_rows { is_sorted }

pub spec fn with_key(rows: [Row], key: [u8]) -> [Row] { rows.filter(row => row.key[..] == key) }

// Each key has the same rows in both, in the same order. So none is lost, repeated or overtaken.
pub spec fn is_same_by_key(left: [Row], right: [Row]) -> Bool {
  every key: List<u8> { with_key(left, key) == with_key(right, key) }
}

pub spec fn is_stable_sort(sorted: [Row], arrived: [Row]) -> Bool {
  is_sorted(sorted) and sorted.size == arrived.size and is_same_by_key(sorted, arrived)
}

pub proof fn key_of_join(left: [Row], right: [Row], key: [u8]) {
  about with_key(left + right, key)
  claim with_key(left + right, key) == with_key(left, key) + with_key(right, key)
}

pub proof fn sorted_join(left: [Row], right: [Row]) {
  require is_sorted(left), is_sorted(right)
  require left.is_empty() or right.is_empty() or left[left.size - 1].key <= right[0].key
  claim is_sorted(left + right)
}

// Putting the first of the waiting rows ahead of only greater keys changes no key's order.
pub proof fn insert_keeps_arrival(rows: [Row], position: Int, waiting: [Row]) {
  require 0 <= position <= rows.size, not waiting.is_empty()
  require every at in position..rows.size { rows[at].key > waiting[0].key }
  claim is_same_by_key(
    rows[..position] + [waiting[0]] + rows[position..] + waiting[1..],
    rows + waiting,
  )

  prove with_key(rows[position..], waiting[0].key) == []
}

// The row at the first index has a smaller key, or has the same and arrived earlier.
pub spec fn comes_before(rows: [Row], first: Int, second: Int) -> Bool {
  0 <= first < rows.size
    and 0 <= second < rows.size
    and (rows[first].key < rows[second].key
      or (rows[first].key == rows[second].key and first < second))
}

pub spec fn row_at(rows: [Row], index: Int) -> Row {
  rows.get(index) else Row { key: [], value: [] }
}

pub spec fn picked(rows: [Row], indexes: [Int]) -> [Row] {
  indexes.map(index => row_at(rows, index))
}

spec fn indexes_with(rows: [Row], indexes: [Int], key: [u8]) -> [Int] {
  indexes.filter(index => row_at(rows, index).key[..] == key)
}

spec fn is_in_order(rows: [Row], indexes: [Int]) -> Bool {
  every later in 0..indexes.size {
    every earlier in 0..later { comes_before(rows, indexes[earlier], indexes[later]) }
  }
}

spec fn is_ascending(indexes: [Int]) -> Bool {
  every later in 0..indexes.size {
    every earlier in 0..later { indexes[earlier] < indexes[later] }
  }
}

proof fn neighbors_give_order(rows: [Row], indexes: [Int]) {
  require every at in 1..indexes.size { comes_before(rows, indexes[at - 1], indexes[at]) }
  decreases indexes.size
  claim is_in_order(rows, indexes)

  if indexes.size > 1 { neighbors_give_order(rows, indexes[..indexes.size - 1]) }
}

proof fn picked_with_key(rows: [Row], indexes: [Int], key: [u8]) {
  claim with_key(picked(rows, indexes), key) == picked(rows, indexes_with(rows, indexes, key))
}

proof fn equal_keys_ascend(rows: [Row], indexes: [Int], key: [u8]) {
  require is_in_order(rows, indexes) or is_ascending(indexes)
  claim is_ascending(indexes_with(rows, indexes, key))
}

// Taking every row once, by key and then by arrival, is a stable sort.
pub proof fn picks_stable_sort(rows: [Row], indexes: [Int]) {
  spec all = range_list(0, rows.size)

  require is_permutation(indexes, all)
  require every at in 1..indexes.size { comes_before(rows, indexes[at - 1], indexes[at]) }

  claim is_stable_sort(picked(rows, indexes), rows)

  neighbors_give_order(rows, indexes)
  prove picked(rows, all) == rows
  prove every key: List<u8> { with_key(picked(rows, indexes), key) == with_key(rows, key) } by {
    picked_with_key(rows, all, key)
    equal_keys_ascend(rows, indexes, key)
    equal_keys_ascend(rows, all, key)
    permutation_sorted(
      indexes_with(rows, indexes, key),
      indexes_with(rows, all, key),
      (a, b) => a < b,
    )
  }
}
