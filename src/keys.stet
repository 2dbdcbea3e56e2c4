// Compares keys by a number, their head, which is much quicker than comparing their bytes.
//
// A head has a key's first seven bytes, padded with zeros, and then its size, or 8 if that's more.
// Keys with different heads sort as their heads do. Keys with the same head are equal, unless it's
// cut short.
pub type Head = u64

pub const head_bytes = 7

spec fn byte_of(key: [u8], at: Int) -> Int { key.get(at) else 0 }

pub spec fn head_for(key: [u8]) -> Int {
  claim 0 <= result < 0xffff_ffff_ffff_ff09 and result % 256 == min(key.size, 8)

  (byte_of(key, 0) << 56)
    + (byte_of(key, 1) << 48)
    + (byte_of(key, 2) << 40)
    + (byte_of(key, 3) << 32)
    + (byte_of(key, 4) << 24)
    + (byte_of(key, 5) << 16)
    + (byte_of(key, 6) << 8)
    + min(key.size, 8)
}

pub proof fn heads_sort_as_keys(left: [u8], right: [u8]) {
  claim if head_for(left) < head_for(right) { left < right }
  claim if head_for(left) == head_for(right) and left.size < 8 { left == right }

  shared = range_list(0, 7).find_where(at => byte_of(left, at) != byte_of(right, at)) else 7

  // The first byte that differs decides both orders, or else the sizes do.
  less_past(left, right, min(shared, min(left.size, right.size)))
}

// Keys begin with as many of the same bytes as their heads do.
pub proof fn heads_share_bytes(left: [u8], right: [u8], count: Int) {
  require 1 <= count <= min(head_bytes, min(left.size, right.size))
  require (u64(head_for(left)) ^ u64(head_for(right))) >> (64 - 8 * count) == 0
  claim left[..count] == right[..count]

  prove every at in 0..count {
    (u64(head_for(left)) >> (56 - 8 * at)) & 255 == (u64(head_for(right)) >> (56 - 8 * at)) & 255
  } by {
    same_byte(u64(head_for(left)), u64(head_for(right)), count, at)
  }
}

proof fn same_byte(left: u64, right: u64, count: Int, at: Int) {
  require 0 <= at < count <= 7, (left ^ right) >> (64 - 8 * count) == 0
  claim (left >> (56 - 8 * at)) & 255 == (right >> (56 - 8 * at)) & 255 by bits
}

pub fn head_of(key: [u8]) -> Head {
  claim result == head_for(key)

  var head: Head = 0
  for at, byte in key.first_items(head_bytes) { head |= u64(byte) << (56 - 8 * at) }
  head | u64(min(key.size, head_bytes + 1))
}

// Returns the head of the key that has `size` bytes from `at` on.
pub inline fn head_at(bytes: [u8], at: Size, size: Size) -> Head {
  claim if at + size <= bytes.size { result == head_for(bytes[at..at + size]) }

  if at + 8 > bytes.size { return head_of(bytes[at..at + size]) }

  unwanted = u64.max_value() >> (8 * min(size, head_bytes))
  (bytes.load_be64(at) & ~unwanted) | u64(min(size, head_bytes + 1))
}

pub fn is_cut_short(head: Head) -> Bool { head & 0xff == head_bytes + 1 }

// Takes the bitwise or of some heads.
pub fn any_is_cut_short(heads: u64) -> Bool { heads & (head_bytes + 1) != 0 }

type FewBytes = List<Bool> where it.size <= 10

test "heads sort as their keys do" (first: FewBytes, second: FewBytes, shared_bytes: u8) {
  start = List.filled(shared_bytes % 8, u8(0))
  left = start + first.map(is_set => if is_set { u8(255) } else { 0 })
  right = start + second.map(is_set => if is_set { u8(255) } else { 0 })
  expect head_at(concat([[1], left, right]), 1, left.size) == head_of(left)

  if head_of(left) != head_of(right) {
    expect (head_of(left) < head_of(right)) == (left < right)
  } else {
    expect left == right or is_cut_short(head_of(left))
  }
}
