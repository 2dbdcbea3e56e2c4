// Changes that meet a kill, a power cut or a failing disk.
import server/scenarios {
  CommandResult, check_all_or_nothing, power_loss, read_file_bytes, run_command,
}
import ../main { with_machine }
import ./helpers { insert_until, long_rows, mixed_batch, reads, with_deep_store }

// Between them these split, merge and free pages, reuse free ones, and make the file grow.
table Change | arguments: Str                               | input_rows: Int {
  insert     | "s insert 0 value"                           | 0
  load       | "s load"                                     | 30
  delete     | "s delete 000000000000000000000000000007"    | 0
  move       | "s move 000000000000000000000000000007 z ''" | 0
  remove     | "s remove 2 33"                              | 0
}

test "whatever fails, a store is created whole or not at all" with scenarios {
  with_machine(() => check_all_or_nothing("s create", reads: reads))
}

test "whatever fails, a change is made whole or not at all, and the counts are right"
    with scenarios {
  change = each(Change.all)
  with_deep_store(() => {
    check_all_or_nothing(change.arguments, input: long_rows(change.input_rows), reads: reads)
  })
}

test "whatever fails, a change that follows others in the journal is made whole or not at all"
    with scenarios {
  with_deep_store(() => {
    _ = run_command("s load", input: long_rows(60))
    _ = run_command("s insert first")
    expect read_file_bytes("s/journal") is not none
    check_all_or_nothing(each("s insert 0 value", "s remove 2 90"), reads: reads)
  })
}

// A large load writes its pages straight to the file.
test "whatever fails, a large load is made whole or not at all" with scenarios {
  with_deep_store(() => {
    insert_until(has_journal: each(false, true))
    check_all_or_nothing("s load", input: long_rows(70), reads: reads)
  })
}

test "whatever fails, a batch is made whole or not at all" with scenarios {
  with_deep_store(() => {
    insert_until(has_journal: each(false, true))
    check_all_or_nothing("s batch", input: mixed_batch(), reads: reads)
  })
}

// A change that was answered, even in part, has to outlast the cut. One that exited with 3 mustn't
// appear.
fn expect_truth_after_power_cut(result: CommandResult, is_made: fn() -> Bool) {
  power_loss()
  was_made = is_made()
  if result.exit_code == 0 or result.stdout != "" { expect was_made }
  if result.exit_code == 3 { expect not was_made }
}

// The store has to pass its check, with one of these numbers of rows.
fn has_rows(count: Int, or_else: Int) -> Bool {
  report = run_command("s check").stdout
  expect report.starts_with("ok: {count} rows") or report.starts_with("ok: {or_else} rows")
  report.starts_with("ok: {count} rows")
}

test "the exit code tells the truth, and later changes build on it" with scenarios {
  with_deep_store(() => {
    result = simulate(() => run_command("s load", input: long_rows(30)))
    expect run_command("s insert last").exit_code == 0
    expect_truth_after_power_cut(result, () => has_rows(69, or_else: 39))
  })
}

test "an exit code tells the truth when the change is added to a journal" with scenarios {
  with_deep_store(() => {
    _ = run_command("s load", input: long_rows(100))
    _ = run_command("s insert first")
    expect read_file_bytes("s/journal") is not none

    result = simulate(() => run_command("s insert second"))
    if each(false, true) { expect run_command("s delete first").exit_code == 0 }
    expect_truth_after_power_cut(result, () => run_command("s rank second").exit_code == 0)
    expect run_command("s check").exit_code == 0
  })
}

test "a large load's exit code tells the truth, and later loads build on it" with scenarios {
  with_deep_store(() => {
    insert_until(has_journal: each(false, true))
    _ = run_command("s delete k")
    result = simulate(() => run_command("s load", input: long_rows(70)))
    expect run_command("s load", input: long_rows(100)).exit_code == 0
    expect_truth_after_power_cut(result, () => has_rows(208, or_else: 138))
  })
}

test "a batch prints no step's answer unless its change is durable" with scenarios {
  with_deep_store(() => {
    result = simulate(() => run_command("s batch", input: mixed_batch()))
    expect_truth_after_power_cut(result, () => has_rows(30, or_else: 38))
  })
}
