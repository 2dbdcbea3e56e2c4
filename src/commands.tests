import system { FakeDisk }
import tasks
import ./journal_file
import ./helpers { test_folder }

with Fs, Disk, FileInfo, FileControl = FakeDisk.new()

fn row_count() -> Size { snapshot.open(test_folder()).row_count() }

// The input is too long to stay in memory, so the calls on the scratch file have their turn too.
test "whichever call on the disk fails, a long load ends, and is made whole or not at all" {
  _ = create("store", 8192)
  lines = List.filled_by(80, number => "{number * 7 % 80}\t{"v".repeat(900)}\n")
  Fs.files["input"] = copy lines.join("").bytes

  calls_before_failure = each(0..=100)
  Fs.failing_calls = [calls_before_failure]
  :whole(expected) = tasks.within(1m, () => {
    _ = load("store", io.reader("input")) catch failure {
      return if failure is journal_file.Unconfirmed(_) { [0, 80] } else { [0, 0] }
    }

    [80, 80]
  }) else panic("the load is waiting for its own lock")

  // The last turn is past the load's last call.
  if calls_before_failure == 100 { expect not Fs.failing_calls.is_empty() }
  Fs.failing_calls = []
  expect expected.has(row_count()) and check("store").is_found
}
