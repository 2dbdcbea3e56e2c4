import random
import system { FakeDisk }
import tasks
import ./journal_file
import ./helpers { test_folder }

with Fs, Disk, FileInfo, FileControl = FakeDisk.new()

fn row_count() -> Size { snapshot.open(test_folder()).row_count() }

// The input is too long to stay in memory, so the calls on the scratch file have their turn too.
test "whichever call on the disk fails, a long load ends, and is made whole or not at all" {
  _ = create("store", 8192)
  lines = List.filled_by(80, number => "{number * 7 % 80}\t{"v".repeat(900)}\n")
  Fs.files["input"] = copy lines.join("").bytes

  calls_before_failure = each(0..=100)
  Fs.failing_calls = [calls_before_failure]
  :whole(expected) = tasks.within(1m, () => {
    _ = load("store", io.reader("input")) catch failure {
      return if failure is journal_file.Unconfirmed(_) { [0, 80] } else { [0, 0] }
    }

    [80, 80]
  }) else panic("the load is waiting for its own lock")

  // The last turn is past the load's last call.
  if calls_before_failure == 100 { expect not Fs.failing_calls.is_empty() }
  Fs.failing_calls = []
  expect expected.has(row_count()) and check("store").is_found
}

// A step that names one of `names` values, most often with the key 1.
fn random_named_step(edit rng: random.Rng, names: Int) -> Step {
  key = rng.choice(["1", "1", "1", "2"]) else ""
  named = helpers.row_of(key, rng.below(names).zero_pad(900))
  steps: List<Step> = [
    :find(named),
    :find(named),
    :delete_row(named),
    :move(named, copy (rng.choice(["0", "1", "2"]) else "").bytes),
    :insert(named),
    :remove(rng.below(3000), rng.below(3)),
  ]

  steps[rng.below(steps.size)]
}

// Some rows are there once, some many times and some not at all.
test "among many ties, a batch reads each page just a few times, and does what its steps do singly" (
  seed: u8,
) {
  set_time_limit(120s)
  var rng = random.new(seed)
  names = rng.choice([20, 1000, 6000]) else 0
  rows = List.filled_by(3010, row => "{1 + row / 3000}\t{rng.below(names).zero_pad(900)}\n")
  Fs.files["input"] = copy rows.join("").bytes
  _ = create("store", 8192)
  _ = load("store", io.reader("input"))
  pages = Fs.files["store/pages"].size / 8192

  var singly = store.open(test_folder(), :reading), steps = List<Step>(), answers = List<u8>()
  for _ in 0..100 {
    step = random_named_step(edit rng, names)
    reply = step.run(edit singly)
    if reply.is_found or step.is_question() {
      steps.push(step)
      answers.extend(reply.text)
    }
  }

  var together = store.open(test_folder(), :reading)
  expect run_steps(steps, edit together) == Reply { text: answers, is_found: true }
  expect together.pages_read() <= 2 * pages + 2 * steps.size * together.levels()
  expect together.pages_read() <= singly.pages_read()
  expect together.rows_from(0, 6000) == singly.rows_from(0, 6000)
}
