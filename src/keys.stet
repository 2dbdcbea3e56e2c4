// Compares keys by a number, their head, which is much quicker than comparing their bytes.
//
// A head has a key's first seven bytes, padded with zeros, and then its size, or 8 if that's more.
// Keys with different heads sort as their heads do. Keys with the same head are equal, unless it's
// cut short.
pub type Head = u64

pub const head_bytes = 7

pub fn head_of(key: [u8]) -> Head {
  var head: Head = 0
  for at, byte in key.first_items(head_bytes) { head |= u64(byte) << (56 - 8 * at) }
  head | u64(min(key.size, head_bytes + 1))
}

// Returns the head of the key that has `size` bytes from `at` on.
pub inline fn head_at(bytes: [u8], at: Size, size: Size) -> Head {
  if at + 8 > bytes.size { return head_of(bytes[at..at + size]) }

  unwanted = u64.max_value() >> (8 * min(size, head_bytes))
  (bytes.load_be64(at) & ~unwanted) | u64(min(size, head_bytes + 1))
}

pub fn is_cut_short(head: Head) -> Bool { head & 0xff == head_bytes + 1 }

// Takes the bitwise or of some heads.
pub fn any_is_cut_short(heads: u64) -> Bool { heads & (head_bytes + 1) != 0 }

type FewBytes = List<Bool> where it.size <= 10

test "heads sort as their keys do" (first: FewBytes, second: FewBytes, shared_bytes: u8) {
  start = List.filled(shared_bytes % 8, u8(0))
  left = start + first.map(is_set => if is_set { u8(255) } else { 0 })
  right = start + second.map(is_set => if is_set { u8(255) } else { 0 })
  expect head_at(concat([[1], left, right]), 1, left.size) == head_of(left)

  if head_of(left) != head_of(right) {
    expect (head_of(left) < head_of(right)) == (left < right)
  } else {
    expect left == right or is_cut_short(head_of(left))
  }
}
