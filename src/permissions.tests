import system { FakeDisk }

with Fs, Disk, FileInfo, FileControl = FakeDisk.new()

// The limit belongs to user 1 and group 1.
fn is_within(mode: Int, user: Int, group: Int, limit: Int) -> Bool {
  Permissions { mode, user, group }.is_within(Permissions { mode: limit, user: 1, group: 1 })
}

expect is_within(0o600, 1, 1, 0o600) and is_within(0o600, 1, 2, 0o400)
expect is_within(0o640, 1, 1, 0o664) and not is_within(0o660, 1, 1, 0o644)
expect not is_within(0o644, 1, 1, 0o640) and not is_within(0o644, 1, 1, 0o604)
expect is_within(0o644, 1, 2, 0o644) and not is_within(0o640, 1, 2, 0o640)
expect not is_within(0o604, 1, 2, 0o604)
expect is_within(0o660, 2, 1, 0o660) and not is_within(0o600, 2, 1, 0o600)

// The fake disk has no access lists, so their bytes are made up.
test "a file that's shared by another access list than the limit's is wider" {
  (file, limit) = (io.open_to_write("file"), io.open_to_write("limit"))
  expect not are_wider(file, limit)

  FileInfo.get_attribute.answer_next(:ok([1]))
  other = each(none, some(u8(1)), some(u8(2)))
  if other is some(byte) { FileInfo.get_attribute.answer_next(:ok([byte])) }
  expect are_wider(file, limit) == (other != 1)
}
