// Copying a fixed number of bytes takes a few instructions, but copying a varying number takes a
// call and a branch that can't be predicted. So a short piece is copied with what follows it, and
// the excess is then dropped.

// Adds the bytes of `from` between `start` and `end`. It's quick if there are at most `block`,
// which should be a constant.
pub inline fn extend(edit out: List<u8>, from: [u8], start: Size, end: Size, block: Size) {
  require start <= end

  claim end <= from.size and out == old out + from[start..end]

  if end - start > block or start + block > from.size { return out.extend(from[start..end]) }

  size = out.size + end - start
  out.extend(from[start..start + block])
  out.truncate(size)
}

// Blocks that cover a typical key, value and row
pub const key_block = 16
pub const value_block = 64
pub const row_block = 96

test "only the bytes that were asked for are added" {
  from = "0123456789".bytes
  start = each(0..=10)
  end = each(start..=10)
  var out = copy "before".bytes
  extend(edit out, from, start, end, 4)
  expect out == concat(["before", from[start..end]])
}
