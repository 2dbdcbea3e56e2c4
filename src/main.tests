// These tests run the real main on a simulated machine.
import file_details
import io
import random
import shlex
import sim
import tasks
import unix { Metadata }
import server/scenarios {
  CommandResult, HostProcess, check_all_or_nothing, check_concurrent, main_host, power_loss,
  read_file_bytes, run_command, start_command, write_file,
}

// Runs the scene with an empty store in the folder s.
fn with_store(scene: fn()) {
  scenarios.run(main, autostart: false, () => {
    expect run_command("s create --page-size 256")
      == answered("created, with pages of 256 bytes", 0)
    scene()
  })
}

fn answered(lines: Str, pages_read: Int, exit_code: Int = 0) -> CommandResult {
  CommandResult { exit_code, stdout: "{lines}\npages read: {pages_read}\n" }
}

fn refused(exit_code: Int, message: Str) -> CommandResult {
  CommandResult { exit_code, stderr: "jump: {message}\n" }
}

test "rows are inserted in order, and found by position" with scenarios {
  with_store(() => {
    expect run_command("s insert pear first") == answered("inserted at position 0", 1)
    expect run_command("s insert apple") == answered("inserted at position 0", 1)
    expect run_command("s insert pear 'a second'") == answered("inserted at position 2", 1)
    expect run_command("s at 0") == answered("0\tapple\t", 1)
    expect run_command("s at 2") == answered("2\tpear\ta second", 1)
    expect run_command("s at 3") == answered("past the end: the store has 3 rows", 1, exit_code: 1)
  })
}

test "rows are listed from an offset, and keys have ranks" with scenarios {
  with_store(() => {
    expect run_command("s list") == CommandResult { stdout: "pages read: 1\n" }
    for row in ["b 1", "d 2", "b 3"] { _ = run_command("s insert {row}") }
    expect run_command("s list") == answered("0\tb\t1\n1\tb\t3\n2\td\t2", 1)
    expect run_command("s list 1 1") == answered("1\tb\t3", 1)
    expect run_command("s list 2 100") == answered("2\td\t2", 1)
    expect run_command("s list 4")
      == answered("past the end: the store has 3 rows", 1, exit_code: 1)
    expect run_command("s rank b") == answered("rank 0", 1)
    expect run_command("s rank d") == answered("rank 2", 1)
    expect run_command("s rank c") == answered("no such key: it would have rank 2", 1, exit_code: 1)
  })
}

test "each line of the input is a row" with scenarios {
  with_store(() => {
    expect run_command("s load") == answered("inserted 0 rows", 1)
    expect run_command("s load", input: "b\t2\n") == answered("inserted 1 row", 1)
    expect run_command("s load", input: "b\t1\tx\n\na") == answered("inserted 3 rows", 1)
    expect run_command("s list") == answered("0\t\t\n1\ta\t\n2\tb\t2\n3\tb\t1\tx", 1)
  })
}

test "a load with a bad line adds nothing" with scenarios {
  with_store(() => {
    expect run_command("s load", input: "a\n{"b".repeat(40)}\nc\n")
      == refused(2, "line 2: a row of 40 bytes is over this store's limit of 32")
    expect run_command("s list") == CommandResult { stdout: "pages read: 1\n" }
  })
}

test "rows are removed by key and by position" with scenarios {
  with_store(() => {
    _ = run_command("s load", input: "a\nb\t1\nb\t2\nc\t1\nc\t2\nd\ne\nf\n")
    expect run_command("s delete b") == answered("deleted 2 rows", 1)
    expect run_command("s delete b") == answered("no such key", 1, exit_code: 1)
    expect run_command("s remove 1") == answered("removed 1 row", 1)
    expect run_command("s remove 2 2") == answered("removed 2 rows", 1)
    expect run_command("s remove 3 0") == answered("removed 0 rows", 1)
    expect run_command("s remove 1 3")
      == answered("past the end: the store has 3 rows", 1, exit_code: 1)
    expect run_command("s list") == answered("0\ta\t\n1\tc\t2\n2\tf\t", 1)
  })
}

test "a key and a value name the first row that has both" with scenarios {
  with_store(() => {
    _ = run_command("s load", input: "a\t2\nb\t1\nb\t2\nb\nb\t2\nc\t3\n")
    expect run_command("s find b 2") == answered("2\tb\t2", 1)
    expect run_command("s find b ''") == answered("3\tb\t", 1)
    expect run_command("s delete b 2") == answered("deleted 1 row", 1)
    expect run_command("s find b 2") == answered("3\tb\t2", 1)
    expect run_command("s delete b ''") == answered("deleted 1 row", 1)

    for name in ["b 3", "b ''", "d 1", "'b\t1' ''", "b {"v".repeat(40)}"] {
      for command in ["find", "delete"] {
        expect run_command("s {command} {name}") == answered("no such row", 1, exit_code: 1)
      }
    }

    expect run_command("s find b").exit_code == 2
    expect run_command("s list") == answered("0\ta\t2\n1\tb\t1\n2\tb\t2\n3\tc\t3", 1)
  })
}

test "a moved row goes after the others with its new key, or else stays put" with scenarios {
  with_store(() => {
    _ = run_command("s load", input: "a\t1\nb\t1\nb\t2\nb\t1\nc\n")
    expect run_command("s move b b 1") == answered("moved from position 1 to position 1", 1)
    expect run_command("s move b a 1") == answered("moved from position 1 to position 1", 1)
    expect run_command("s move a b 1") == answered("moved from position 0 to position 3", 1)
    expect run_command("s move c '' ''") == answered("moved from position 4 to position 0", 1)
    for name in ["a b 2", "c c ''", "'a\t' b 1", "{"k".repeat(40)} b 1"] {
      expect run_command("s move {name}") == answered("no such row", 1, exit_code: 1)
    }

    expect run_command("s list") == answered("0\t\t\n1\ta\t1\n2\tb\t2\n3\tb\t1\n4\tb\t1", 1)
  })
}

test "a move is a bad request if its insert would be, whether or not it names a row"
    with scenarios {
  key = each("k", "missing")
  with_store(() => {
    _ = run_command("s insert k v")
    for row in ["'a\tb' v", "'a\nb' v", "a 'v\n'", "{"k".repeat(32)} v", "{key} {"v".repeat(32)}"] {
      refusal = run_command("s insert {row}")
      expect refusal.exit_code == 2 and run_command("s move {key} {row}") == refusal
    }

    expect run_command("s move {key} a").exit_code == 2
    expect run_command("s list") == answered("0\tk\tv", 1)
  })
}

// The root has room for four of these rows' keys, and a leaf for six of the rows.
fn long_rows(count: Int) -> Text {
  List.filled_by(count, number => "{number.zero_pad(30)}\n").join("")
}

test "the pages that are read to reuse them are counted too" with scenarios {
  with_store(() => {
    _ = run_command("s load", input: long_rows(12))
    expect run_command("s at 11") == answered("11\t{11.zero_pad(30)}\t", 2)
    expect run_command("s remove 0 12") == answered("removed 12 rows", 1)
    expect run_command("s load", input: long_rows(12)) == answered("inserted 12 rows", 2)
  })
}

test "a store is counted from its root, and checked page by page" with scenarios {
  with_store(() => {
    expect run_command("s check") == answered("ok: 0 rows in 1 level, 1 page used, 0 free", 1)
    _ = run_command("s load", input: long_rows(12))
    expect run_command("s count") == answered("12 rows in 2 levels", 1)
    expect run_command("s check") == answered("ok: 12 rows in 2 levels, 4 pages used, 0 free", 4)
    _ = run_command("s remove 1 10")

    // The list of free pages is read once more, as a free page that's in the journal.
    expect run_command("s check") == answered("ok: 2 rows in 1 level, 1 page used, 3 free", 3)
  })
}

test "a bad request is refused" with scenarios {
  with_store(() => {
    expect run_command("t at 0") == refused(2, "there's no store in t")
    expect run_command("s create") == refused(2, "there's already a store in s")
    expect run_command("s insert 'a\tb'") == refused(2, "a key can't contain a tab or a line feed")
    expect run_command("s insert a 'b\nc'") == refused(2, "a value can't contain a line feed")
    expect run_command("s insert k {"v".repeat(32)}")
      == refused(2, "a row of 33 bytes is over this store's limit of 32")
    for command in ["s at -1", "s at x", "t create --page-size 1000", "s"] {
      expect run_command(command).exit_code == 2
    }
  })
}

const dashes_last =
  "the first -- is never a key or a value. For a value of --, write: jump STORE COMMAND -- KEY --"

test "a value of -- isn't taken for no value" with scenarios {
  with_store(() => {
    _ = run_command("s load", input: "k\t1\nk\t2\nk\t--\nk\t3\nk\t4\n")
    expect run_command("s delete k --") == refused(2, dashes_last.replace("COMMAND", "delete"))
    expect run_command("s insert j --") == refused(2, dashes_last.replace("COMMAND", "insert"))
    expect run_command("s delete -- k --") == answered("deleted 1 row", 1)
    expect run_command("s list") == answered("0\tk\t1\n1\tk\t2\n2\tk\t3\n3\tk\t4", 1)
  })
}

// Changes a bit where the file first has this text.
fn spoil(path: Str, text: Str) {
  var bytes = read_file_bytes(path) else panic("the store has that file")
  bytes[bytes.find_bytes(text) else panic("the text is in it")] ^= 1
  write_file(path, bytes)
}

test "a damaged page isn't given as an answer" with scenarios {
  with_store(() => {
    _ = run_command("s insert key value")
    spoil("s/pages", "value")
    expect run_command("s at 0") == refused(3, "the store is damaged: page 0 fails its checksum")
  })
}

// Runs the scene with a store of three levels that has some free pages.
fn with_deep_store(scene: fn()) {
  with_store(() => {
    _ = run_command("s load", input: long_rows(50))
    _ = run_command("s remove 38 12")
    expect run_command("s count") == answered("38 rows in 3 levels", 1)
    scene()
  })
}

// Between them these split, merge and free pages, reuse free ones, and make the file grow.
table Change | arguments: Str                               | input_rows: Int {
  insert     | "s insert 0 value"                           | 0
  load       | "s load"                                     | 30
  delete     | "s delete 000000000000000000000000000007"    | 0
  move       | "s move 000000000000000000000000000007 z ''" | 0
  remove     | "s remove 2 33"                              | 0
}

const reads: List<Text> = ["s list", "s check"]

test "whatever fails, a change is made whole or not at all, and the counts are right"
    with scenarios {
  change = each(Change.all)
  with_deep_store(() => {
    check_all_or_nothing(change.arguments, input: long_rows(change.input_rows), reads: reads)
  })
}

test "whatever fails, a store is created whole or not at all" with scenarios {
  scenarios.run(main, autostart: false, () => check_all_or_nothing("s create", reads: reads))
}

// A change that was answered, even in part, has to outlast the cut. One that exited with 3 mustn't
// appear.
fn expect_truth_after_power_cut(result: CommandResult, is_made: fn() -> Bool) {
  power_loss()
  was_made = is_made()
  if result.exit_code == 0 or result.stdout != "" { expect was_made }
  if result.exit_code == 3 { expect not was_made }
}

// The store has to pass its check, with one of these numbers of rows.
fn has_rows(count: Int, or_else: Int) -> Bool {
  report = run_command("s check").stdout
  expect report.starts_with("ok: {count} rows") or report.starts_with("ok: {or_else} rows")
  report.starts_with("ok: {count} rows")
}

test "the exit code tells the truth, and later changes build on it" with scenarios {
  with_deep_store(() => {
    result = simulate(() => run_command("s load", input: long_rows(30)))
    expect run_command("s insert last").exit_code == 0
    expect_truth_after_power_cut(result, () => has_rows(69, or_else: 39))
  })
}

test "two commands at once act as if one ran after the other" with scenarios {
  first = each("s insert k 1", "s remove 2 33", "s list")
  second = each("s insert k 2", "s at 30")
  with_deep_store(() => check_concurrent(first, second, reads: reads))
}

test "rows that arrive together are listed where their answers say" with scenarios {
  with_store(() => {
    results =
      simulate(only: [], () => tasks.map_index(3, value => run_command("s insert k {value}")))
    for position in 0..3 {
      value = results.find(answered("inserted at position {position}", 1))
      expect value is some(arrived)
        and run_command("s at {position}") == answered("{position}\tk\t{arrived}", 1)
    }
  })
}

test "moves that arrive together lose no row" with scenarios {
  with_store(() => {
    _ = run_command("s load", input: "a\t0\na\t1\na\t2\n")
    results =
      simulate(only: [], () => tasks.map_index(4, turn => run_command("s move a b {turn % 3}")))

    // Two of them name the same row, and only one finds it.
    expect results.map(result => result.exit_code).sorted() == [0, 0, 0, 1]
    for value in 0..3 { expect run_command("s find b {value}").exit_code == 0 }
    expect run_command("s count") == answered("3 rows in 1 level", 1)
  })
}

test "a change whose answer is lost says so" with scenarios {
  with_store(() => {
    process = start_command("s insert k")
    process.close_output()
    expect process.wait_for_exit(1m) == 4
    expect run_command("s count") == answered("1 row in 1 level", 1)
  })
}

test "a listing whose reader goes away ends as other tools do" with scenarios {
  with_store(() => {
    process = start_command("s list")
    process.close_output()
    expect process.wait_for_exit(1m) == 141
  })
}

test "whatever fails, a change that follows others in the journal is made whole or not at all"
    with scenarios {
  with_deep_store(() => {
    _ = run_command("s load", input: long_rows(60))
    _ = run_command("s insert first")
    expect read_file_bytes("s/journal") is not none
    check_all_or_nothing(each("s insert 0 value", "s remove 2 90"), reads: reads)
  })
}

// Inserts rows with the key k until the store has a journal, or has none.
fn insert_until(has_journal: Bool) {
  while (read_file_bytes("s/journal") is not none) != has_journal { _ = run_command("s insert k") }
}

// A large load writes its pages straight to the file.
test "whatever fails, a large load is made whole or not at all" with scenarios {
  with_deep_store(() => {
    insert_until(has_journal: each(false, true))
    check_all_or_nothing("s load", input: long_rows(70), reads: reads)
  })
}

test "a large load's exit code tells the truth, and later loads build on it" with scenarios {
  with_deep_store(() => {
    insert_until(has_journal: each(false, true))
    _ = run_command("s delete k")
    result = simulate(() => run_command("s load", input: long_rows(70)))
    expect run_command("s load", input: long_rows(100)).exit_code == 0
    expect_truth_after_power_cut(result, () => has_rows(208, or_else: 138))
  })
}

test "an exit code tells the truth when the change is added to a journal" with scenarios {
  with_deep_store(() => {
    _ = run_command("s load", input: long_rows(100))
    _ = run_command("s insert first")
    expect read_file_bytes("s/journal") is not none

    result = simulate(() => run_command("s insert second"))
    if each(false, true) { expect run_command("s delete first").exit_code == 0 }
    expect_truth_after_power_cut(result, () => run_command("s rank second").exit_code == 0)
    expect run_command("s check").exit_code == 0
  })
}

test "large loads that arrive together are all kept, each as one change" with scenarios {
  with_deep_store(() => {
    results = simulate(only: [], () => tasks.map_index(3, load => {
      run_command("s load", input: "k\t{load}\n".repeat(80))
    }))

    expect results.all(result => result.stdout.starts_with("inserted 80 rows"))
    expect run_command("s check").stdout.starts_with("ok: 278 rows")
    var values =
      run_command("s list 38").stdout.lines()[..240].map(line => Text(line.last_bytes(1)))
    values.dedup()
    expect values.sorted() == ["0", "1", "2"]
  })
}

// Starts a load with more input than it keeps in memory, and leaves that input open.
fn start_long_load(folder: Str) -> HostProcess {
  process = start_command("{folder} load")
  process.type_text("key\t{"v".repeat(995)}\n".repeat(1050))
  scenarios.wait(1s)
  process
}

// Changes a long load's scratch file while the load waits for more input, and then lets it go on.
fn load_with_scratch_changed(change: fn(edit List<u8>)) -> HostProcess {
  _ = run_command("s create --page-size 8192")
  process = start_long_load("s")
  main_host().edit_disk(disk => {
    for name, edit contents in disk.files {
      if name != "s/pages" { change(edit contents) }
    }
  })

  process.close_input()
  process
}

test "a load that can't read its scratch file back fails, and lets go of the store" with scenarios {
  scenarios.run(main, autostart: false, () => {
    expect load_with_scratch_changed((edit scratch) => scratch.clear()).wait_for_exit(1m) == 3
    expect run_command("s count") == answered("0 rows in 1 level", 1)
  })
}

// Linux drops a block that it fails to write in the background, and nothing syncs this file.
test "a load whose scratch file has lost a block adds nothing" with scenarios {
  scenarios.run(main, autostart: false, () => {
    process = load_with_scratch_changed((edit scratch) => scratch[4096..8192].fill(0))
    expect process.wait_for_exit(1m) == 3
    expect run_command("s count") == answered("0 rows in 1 level", 1)
  })
}

test "a long load into a store that isn't there is refused before its input ends" with scenarios {
  scenarios.run(main, autostart: false, () => {
    process = start_long_load("t")
    expect process.wait_for_exit(1m) == 2
    expect process.stderr() == "jump: there's no store in t\n"
  })
}

test "a line that doesn't end is refused without waiting for the rest of it" with scenarios {
  with_store(() => {
    process = start_command("s load")
    process.type_text("first\n" + "k\tv\r".repeat(300_000))
    expect process.wait_for_exit(1m) == 2
    expect process.stderr()
      == "jump: line 2: a row of over a million bytes is too large for any store\n"
    expect run_command("s count") == answered("0 rows in 1 level", 1)
  })
}

// The damaged page is a leaf that has since been freed, so no question leads to it.
fn with_damaged_journal(scene: fn()) {
  with_store(() => {
    _ = run_command("s load", input: long_rows(300))
    _ = run_command("s insert {100.zero_pad(30)} XX")
    _ = run_command("s remove 50 100")
    spoil("s/journal", "XX")
    scene()
  })
}

test "a check finds damage to a free page in the journal" with scenarios {
  with_damaged_journal(() => {
    expect run_command("s check") == refused(3, "the store is damaged: its journal can't be read")
  })
}

test "the change that comes upon a damaged journal says so" with scenarios {
  with_damaged_journal(() => {
    var results: List<CommandResult> = [run_command("s insert last")]
    while results[results.size - 1].exit_code == 0 { results.push(run_command("s insert last")) }

    damage = "the store is damaged: its journal can't be read"
    expect results.last_items(2).map(result => result.stderr)
      == ["jump: the change was made, but {damage}\n", "jump: {damage}\n"]
  })
}

// The steps are written with a space for each tab.
fn lines_of(steps: [Text]) -> Text { steps.map(step => step.replace(" ", "\t") + "\n").join("") }

fn run_batch(steps: [Text]) -> CommandResult { run_command("s batch", input: lines_of(steps)) }

const wrong_arguments = "the step has too few arguments, or too many"
const no_line_feed = "a line has to end with a line feed, so the input may have been cut short"

test "a leaderboard is kept by batches and by name" with scenarios {
  scenarios.run(main, autostart: false, () => {
    expect run_command("s create") == answered("created, with pages of 4096 bytes", 0)
    expect run_batch([
      "insert 0900 ann", "insert 0700 bob", "insert 0900 cy", "insert 0700 dee", "insert 0900 ann",
      "insert 0700", "insert 0800 -h x", "find 0900 ann", "find 0800 -h x", "find 0800 -h",
      "rank 0750", "at 7", "rank 0900",
    ])
      == answered(
        """
          inserted at position 0
          inserted at position 0
          inserted at position 2
          inserted at position 1
          inserted at position 4
          inserted at position 2
          inserted at position 3
          4\t0900\tann
          3\t0800\t-h\tx
          no such row
          no such key: it would have rank 3
          past the end: the store has 7 rows
          rank 4
          """,
        1,
      )

    expect run_command("s move 0700 0900 bob") == answered("moved from position 0 to position 6", 1)
    expect run_command("s delete 0700 ''") == answered("deleted 1 row", 1)
    expect run_batch(["move 0900 0100 cy", "delete 0700 dee", "move 0700 0950 dee", "remove 99"])
      == answered("line 3: no such row", 1, exit_code: 1)
    expect run_batch(["remove 0", "delete 0500", "move 0900 0100", "list"])
      == refused(2, "line 3: {wrong_arguments}")

    steps = lines_of([
      "at 0", "move 0900 0900 cy", "move 0900 0700 ann", "insert 0600 eve", "insert 0600 fay",
      "delete 0600", "at 0", "remove 2",
    ])
    expect run_command("s batch", input: steps.trim_end()) == refused(2, "line 8: {no_line_feed}")
    expect run_command("s list") == answered(
      "0\t0700\tdee\n1\t0800\t-h\tx\n2\t0900\tann\n3\t0900\tcy\n4\t0900\tann\n5\t0900\tbob",
      1,
    )

    expect run_command("s batch", input: steps) == answered(
      """
        0\t0700\tdee
        moved from position 3 to position 3
        moved from position 2 to position 1
        inserted at position 0
        inserted at position 1
        deleted 2 rows
        0\t0700\tdee
        removed 1 row
        """,
      1,
    )

    expect run_command("s list")
      == answered("0\t0700\tdee\n1\t0700\tann\n2\t0900\tcy\n3\t0900\tann\n4\t0900\tbob", 1)
  })
}

test "a league is kept through cut batches, dashes and ties" with scenarios {
  scenarios.run(main, autostart: false, () => {
    expect run_command("s create") == answered("created, with pages of 4096 bytes", 0)
    rows = lines_of(["0700 dee", "0800 --", "0900 ann", "0900 cy", "0900 ann", "0900 bob"])
    expect run_command("s load", input: rows + "0800\tgus") == answered("inserted 7 rows", 1)
    expect run_command("s batch", input: "insert\t0100\teve\ndelete\t0500\ndelete\t0900")
      == refused(2, "line 3: {no_line_feed}")
    for command in ["delete", "insert"] {
      expect run_command("s {command} 0800 --")
        == refused(2, dashes_last.replace("COMMAND", command))
    }

    expect run_command("s delete -- 0800 --") == answered("deleted 1 row", 1)
    expect run_batch([
      "at 0", "find 0900 dee", "move 0900 0900 cy", "move 0900 0700 ann", "find 0900 ann",
      "insert 0600 eve", "insert 0600 --", "move 0700 0900 dee", "find 0900 dee", "delete 0600",
      "remove 3", "find 0900 ann", "insert 0900 ann", "find 0900 ann",
    ])
      == answered(
        """
          0\t0700\tdee
          no such row
          moved from position 3 to position 3
          moved from position 2 to position 1
          4\t0900\tann
          inserted at position 0
          inserted at position 1
          moved from position 2 to position 7
          7\t0900\tdee
          deleted 2 rows
          removed 1 row
          no such row
          inserted at position 5
          5\t0900\tann
          """,
        1,
      )

    expect run_command("s top 4 1")
      == answered("3\t0900\tbob\n4\t0900\tdee\n5\t0900\tann\n1\t0800\tgus", 1)
  })
}

test "a batch stops at the first change that finds nothing, and changes nothing" with scenarios {
  (step, answer) = each(
    ("delete b", "no such key"),
    ("delete a ", "no such row"),
    ("move b b 1", "no such row"),
    ("remove 0 2", "past the end: the store has 1 row"),
  )

  with_store(() => {
    expect run_batch([]) == CommandResult { stdout: "pages read: 1\n" }
    expect run_batch(["insert a 1", "at 5", step, "delete c"])
      == answered("line 3: {answer}", 1, exit_code: 1)
    expect run_command("s count") == answered("0 rows in 1 level", 1)
  })
}

test "a batch that's cut short in a line is refused, and changes nothing" with scenarios {
  with_store(() => {
    _ = run_command("s load", input: "0700\tann\n0700\tbob\n0700\tcy\n")
    expect run_command("s batch", input: "delete\t0700") == refused(2, "line 1: {no_line_feed}")
    expect run_command("s batch", input: "at\t0\nat\t1") == refused(2, "line 2: {no_line_feed}")
    expect run_command("s count") == answered("3 rows in 1 level", 1)
  })
}

test "a batch names its first bad line, even after a step that finds nothing" with scenarios {
  large = "v".repeat(32)
  too_large = "a row of 33 bytes is over this store's limit of 32"
  bad_lines: List<(Text, Text)> = [
    ("", "a line can't be blank"),
    ("rank a b", wrong_arguments),
    ("insert k {large}", too_large),
    ("move missing k {large}", too_large),
  ]

  with_store(() => {
    for (first, message) in bad_lines {
      for (second, _) in bad_lines {
        expect run_batch(["insert a", "delete b", first, second]) == refused(2, "line 3: {message}")
      }
    }

    expect run_batch(["find k {large}"]) == answered("no such row", 1)
    expect run_command("s count") == answered("0 rows in 1 level", 1)
    expect run_command("t batch") == refused(2, "there's no store in t")
  })
}

// A step's words. There are few keys and values, so that rows tie and are usually found.
fn random_step(edit rng: random.Rng) -> List<Text> {
  (key, new_key) = (rng.below(4).zero_pad(28), rng.below(5).zero_pad(28))
  value = Text(rng.choice(["", "v", "\tv"]) else "")
  position = "{rng.below(70)}"
  steps: List<List<Text>> = [
    ["insert", key],
    ["insert", key, value],
    ["delete", key],
    ["delete", key, value],
    ["remove", position],
    ["remove", position, "{rng.below(20)}"],
    ["move", key, new_key, value],
    ["move", key, new_key, value],
    ["find", key, value],
    ["at", position],
    ["rank", new_key],
  ]

  steps[rng.below(steps.size)]
}

fn without_pages_read(result: CommandResult) -> Text { result.stdout.cut_text("pages read: ").0 }

test "a batch gives the answers and rows of its steps run singly, or else changes nothing" (
  seed: u16,
) with scenarios {
  with_store(() => {
    _ = run_command("singly create --page-size 256")
    rows = List.filled_by(90, row => "{(row % 4).zero_pad(28)}\t{["", "v", "\tv"][row % 3]}\n")
    for folder in ["s", "singly"] { _ = run_command("{folder} load", input: rows.join("")) }

    var rng = random.new(seed), lines = List<Text>(), answers = ""
    before = without_pages_read(run_command("s list"))
    for _ in 0..rng.below(24) {
      words = random_step(edit rng)
      line = words.join("\t") + "\n"
      alone = run_command("singly {shlex.join(words)}")
      if alone.exit_code == 0 or words[0] is "find" | "at" | "rank" {
        lines.push(line)
        answers.add(without_pages_read(alone))
        continue
      }

      stopped = run_command("s batch", input: (lines + [line]).join(""))
      expect stopped.exit_code == 1
      expect without_pages_read(stopped) == "line {lines.size + 1}: {without_pages_read(alone)}"
      expect without_pages_read(run_command("s list")) == before
    }

    together = run_command("s batch", input: lines.join(""))
    expect together.exit_code == 0 and without_pages_read(together) == answers
    expect without_pages_read(run_command("s list"))
      == without_pages_read(run_command("singly list"))
    expect run_command("s check").exit_code == 0
  })
}

// A batch has no options, so its steps say what each list of arguments means.
test "wherever -- stands, a command does just what its other arguments say, or is refused"
    with scenarios {
  command = each("insert", "delete", "find", "move")
  arguments = List.filled_by(each(1..=4), _ => Text(each("k", "--")))
  with_store(() => {
    _ = run_command("t create --page-size 256")
    for folder in ["s", "t"] {
      _ = run_command("{folder} load", input: "k\nk\tk\nk\t--\n--\n--\tk\n--\t--\n")
    }

    var operands = copy arguments
    if arguments.find("--") is some(first) { _ = operands.remove(first) }

    result = run_command("s {command} {arguments.join(" ")}")
    if command is "insert" | "delete" and arguments.find("--") == arguments.size - 1 {
      expect result == refused(2, dashes_last.replace("COMMAND", command))
    } else if operands.size > if command == "move" { 3 } else { 2 } {
      expect result.exit_code == 2
    } else {
      step = run_command("t batch", input: lines_of(["{command} {operands.join(" ")}"]))
      expect result.exit_code == step.exit_code and result.stdout == step.stdout
    }

    expect run_command("s list") == run_command("t list")
  })
}

// For the deep store. It frees pages, splits others, and moves rows from each end to the other.
fn mixed_batch() -> Text {
  moves = ["move {0.zero_pad(30)} z ", "move {37.zero_pad(30)} 0 ", "remove 5 20", "at 3"]
  lines_of(moves.map(step => Text(step)) + List.filled(12, "insert {"m".repeat(30)}"))
}

test "whatever fails, a batch is made whole or not at all" with scenarios {
  with_deep_store(() => {
    insert_until(has_journal: each(false, true))
    check_all_or_nothing("s batch", input: mixed_batch(), reads: reads)
  })
}

test "a batch prints no step's answer unless its change is durable" with scenarios {
  with_deep_store(() => {
    result = simulate(() => run_command("s batch", input: mixed_batch()))
    expect_truth_after_power_cut(result, () => has_rows(30, or_else: 38))
  })
}

test "nobody sees part of a batch or a move, or comes between its steps" with scenarios {
  first = each("s batch", "s move {0.zero_pad(30)} y ''")
  second = each("s list", "s batch", "s delete {0.zero_pad(30)} ''")
  with_deep_store(() => {
    check_concurrent(
      first,
      second,
      reads: reads,
      first_input: mixed_batch(),
      second_input: lines_of(["at 0", "at 30", "rank z"]),
    )
  })
}

test "a batch that meets damage prints no step's answer, and changes nothing" with scenarios {
  with_store(() => {
    _ = run_command("s load", input: long_rows(12) + "last\tXX\n")
    spoil("s/pages", "XX")

    result = run_batch([each("at 0", "insert 0"), "find last XX"])
    expect result.exit_code == 3 and result.stdout == ""
    expect run_command("s count") == answered("13 rows in 2 levels", 1)
  })
}

test "a batch that's waiting for its input holds up nobody" with scenarios {
  with_store(() => {
    process = start_command("s batch")
    process.type_text("insert\tk\tfirst\n")
    scenarios.wait(1s)
    expect run_command("s insert k second") == answered("inserted at position 0", 1)

    process.close_input()
    expect process.wait_for_exit(1m) == 0
    expect process.stdout() == answered("inserted at position 1", 1).stdout
  })
}

test "questions write nothing, and run beside another reader" with scenarios {
  with_store(() => {
    _ = run_command("s insert k v")
    changes = main_host().edit_disk(disk => disk.changes_tried)
    main_host().run_function(() => {
      _reader = io.lock("s/", shared: true) catch _ { panic("nobody has the store open") }
      expect run_command("s find k v") == answered("0\tk\tv", 1)
      expect run_command("s top") == answered("0\tk\tv", 1)
      expect run_batch(["at 0", "find k w", "rank k"])
        == answered("0\tk\tv\nno such row\nrank 0", 1)
      expect run_batch([]) == CommandResult { stdout: "pages read: 1\n" }
    })

    expect main_host().edit_disk(disk => disk.changes_tried) == changes
  })
}

test "a batch whose answer is lost says so only if it made a change" with scenarios {
  (step, exit_code) = each(("insert k", 4), ("at 0", 141), ("delete k", 141))
  with_store(() => {
    process = start_command("s batch")
    process.close_output()
    process.type_text(lines_of([step]))
    process.close_input()
    expect process.wait_for_exit(1m) == exit_code
  })
}

test "the leaders are listed from the highest key down" with scenarios {
  rows = lines_of([
    "0420 ann", "0975 bob", "0130 cy", "0860 dee", "0055 eve", "1200 fay", "0710 gus", "0300",
  ])

  scenarios.run(main, autostart: false, () => {
    expect run_command("race create") == answered("created, with pages of 4096 bytes", 0)
    expect run_command("race top") == CommandResult { stdout: "pages read: 1\n" }
    expect run_command(
      "race load",
      input: rows + "0640\tivy\tteam b\n99\tjo\n0505\tkit\n0215\tlou\n",
    ) == answered("inserted 12 rows", 1)
    expect run_command("race top") == answered(
      """
        11\t99\tjo
        10\t1200\tfay
        9\t0975\tbob
        8\t0860\tdee
        7\t0710\tgus
        6\t0640\tivy\tteam b
        5\t0505\tkit
        4\t0420\tann
        3\t0300\t
        2\t0215\tlou
        """,
      1,
    )

    expect run_command("race top 3 2") == answered("9\t0975\tbob\n8\t0860\tdee\n7\t0710\tgus", 1)
    expect run_command("race top 1000 10") == answered("1\t0130\tcy\n0\t0055\teve", 1)
    for arguments in ["5 12", "0", "0 12"] {
      expect run_command("race top {arguments}") == CommandResult { stdout: "pages read: 1\n" }
    }

    for arguments in ["5 13", "0 13", "1000 {1 << 56}"] {
      expect run_command("race top {arguments}")
        == answered("past the end: the store has 12 rows", 1, exit_code: 1)
    }

    for arguments in ["1001", "1001 13", "-1", "x", "1 -1", "1 ''", "1 2 3"] {
      result = run_command("race top {arguments}")
      expect result.exit_code == 2 and result.stdout == ""
    }
  })
}

test "leaders who tie keep their order of arrival, wherever a page of them ends" with scenarios {
  with_store(() => {
    _ = run_command("s load", input: lines_of(["9 cy", "7 dee", "9 ann", "7 bob", "9 eve"]))
    expect run_command("s top")
      == answered("2\t9\tcy\n3\t9\tann\n4\t9\teve\n0\t7\tdee\n1\t7\tbob", 1)
    expect run_command("s top 2") == answered("2\t9\tcy\n3\t9\tann", 1)
    expect run_command("s top +2 02") == answered("4\t9\teve\n0\t7\tdee", 1)
    expect run_command("s top 2 4") == answered("1\t7\tbob", 1)
  })
}

test "top shows the store as it was at one moment" with scenarios {
  change = each("s batch", "s move {0.zero_pad(30)} y ''", "s remove 2 33")
  with_deep_store(() => {
    check_concurrent(change, "s top 20 1", reads: reads, first_input: mixed_batch())
  })
}

test "top prints no row if a later one's page is damaged" with scenarios {
  with_store(() => {
    _ = run_command("s load", input: "\tXX\n" + long_rows(12))
    spoil("s/pages", "XX")

    result = run_command("s top 13")
    expect result.exit_code == 3 and result.stdout == ""
    expect run_command("s top 1") == answered("12\t{11.zero_pad(30)}\t", 3)
  })
}

// The ways to put the store in `new` at the name s, where the one in `old` was.
type Swap = move | remove | switch_link

fn Swap.prepare(self) {
  if self is :switch_link { file_details.make_symlink("old", "s") } else { io.rename("old", "s") }
}

fn Swap.carry_out(self) {
  match self {
    :move => io.rename("s", "old")
    :remove => io.remove_tree("s")
    :switch_link => io.remove("s")
  }

  if self is :switch_link { file_details.make_symlink("new", "s") } else { io.rename("new", "s") }
}

fn on_machine(work: fn() fails io.Error) {
  main_host().run_function(() => work() catch failure { panic("{failure}") })
}

data Files { pages: List<u8>?, journal: List<u8>? }

fn files_of(folder: Str) -> Files {
  Files { pages: read_file_bytes("{folder}/pages"), journal: read_file_bytes("{folder}/journal") }
}

fn put_files(folder: Str, files: Files) {
  if files.pages is some(bytes) { write_file("{folder}/pages", bytes) }
  if files.journal is some(bytes) { write_file("{folder}/journal", bytes) }
}

// What a command prints, and the rows that it leaves.
data Effect { result: CommandResult, rows: CommandResult }

// Makes a store whose last row is only in its journal, if it has one.
fn make_store(folder: Str, has_journal: Bool) -> Files {
  _ = run_command("{folder} create --page-size 256")
  _ = run_command("{folder} load", input: long_rows(65))
  loop {
    _ = run_command("{folder} insert z {folder}")
    files = files_of(folder)
    if (files.journal is not none) == has_journal { return files }
  }
}

// What the command does to a store that has these files, when nothing disturbs it.
fn effect_on(files: Files, command: Str, input: Str) -> Effect {
  on_machine(() => io.remove_tree("twin"))
  put_files("twin", files)
  result = run_command("twin {command}", input: input)
  Effect { result, rows: run_command("twin list") }
}

// Runs the command once for each of its file operations, and pauses it there for `meanwhile`.
// Returns the result of one more run, which isn't paused.
fn pause_at_each_file_operation(
  command: Str,
  input: Str,
  set_up: fn(),
  meanwhile: concurrent fn(),
  afterward: fn(CommandResult),
) -> CommandResult {
  var operation = 0
  loop {
    operation += 1
    set_up()
    (result, paused) = sim.pause_at_file_operation(
      operation,
      1m,
      () => run_command(command, input: input),
      _ => meanwhile(),
    )

    if paused is none {
      expect operation > 10
      return result
    }

    afterward(result)
  }
}

test "whenever a store is swapped, a command keeps to one, and leaves the other alone"
    with scenarios {
  swap = each(Swap.all)
  (command, input, has_journal) = each(
    ("list", "", true),
    ("top", "", true),
    ("insert k", "", false),
    ("insert k", "", true),
    ("batch", mixed_batch(), true),
    ("load", long_rows(70), false),
  )

  scenarios.run(main, autostart: false, () => {
    (old_files, new_files) = (make_store("old", has_journal), make_store("new", true))
    (on_old, on_new) = (effect_on(old_files, command, input), effect_on(new_files, command, input))
    unswapped = pause_at_each_file_operation(
      "s {command}",
      input,
      set_up: () => {
        on_machine(() => for name in ["s", "old", "new"] { io.remove_tree("./{name}") })
        put_files("old", old_files)
        put_files("new", new_files)
        on_machine(() => swap.prepare())
      },
      meanwhile: () => on_machine(() => swap.carry_out()),
      afterward: result => {
        is_new_changed = files_of(if swap is :switch_link { "new" } else { "s" }) != new_files
        if is_new_changed or (result == on_new.result and result != on_old.result) {
          expect Effect { result, rows: run_command("s list") } == on_new
          expect swap is :remove or files_of("old") == old_files
        } else if swap is :remove {
          expect result.exit_code is 3 | 4 or result.stdout == on_old.result.stdout
        } else {
          expect Effect { result, rows: run_command("old list") } == on_old
        }
      },
    )

    expect unswapped == on_old.result
  })
}

test "a long load keeps to the store whose folder has its rows" with scenarios {
  scenarios.run(main, autostart: false, () => {
    for folder in ["s", "new"] { _ = run_command("{folder} create --page-size 8192") }
    process = start_long_load("s")
    on_machine(() => Swap.move.carry_out())
    process.close_input()

    expect process.wait_for_exit(1m) == 0
    expect run_command("old count") == answered("1,050 rows in 2 levels", 1)
    expect run_command("s count") == answered("0 rows in 1 level", 1)
  })
}

test "a command that's still waiting for its input takes the store that's swapped in"
    with scenarios {
  (command, input) = each(("load", "k\n"), ("batch", "insert\tk\n"))
  with_store(() => {
    _ = run_command("new create")
    process = start_command("s {command}")
    process.type_text(input)
    scenarios.wait(1s)
    on_machine(() => Swap.remove.carry_out())
    process.close_input()

    expect process.wait_for_exit(1m) == 0
    expect run_command("s list") == answered("0\tk\t", 1)
  })
}

test "a store can be named by any path to its folder, and its pages by a link within that"
    with scenarios {
  with_store(() => {
    on_machine(() => {
      io.make_folders("s/below")
      io.rename("s/pages", "s/below/file")
      file_details.make_symlink_below(io.Folder.open_to_edit("s"), "pages", "below/file")
    })

    for path in ["s", "s/", "s/.", "s/below/.."] {
      expect run_command("{path} insert k").exit_code == 0
    }

    expect run_command("s count") == answered("4 rows in 1 level", 1)
  })
}

fn metadata(path: Path) -> Metadata? {
  main_host().run_function(() => file_details.metadata(path, false) catch e { panic("{e}") })
}

test "a journal that's made after a store was closed to others is closed too" with scenarios {
  with_store(() => {
    _ = run_command("s load", input: long_rows(1000))
    insert_until(has_journal: false)
    on_machine(() => for name in io.list_names("s") { file_details.chmod("s/{name}", 0o600) })
    for _ in 0..2 { _ = run_command("s insert k") }
    expect metadata("s/journal")?.mode == 0o600
  })
}

data Permissions { mode: Int, user: Int, group: Int }

fn permissions_of(path: Path) -> Permissions? {
  found = try metadata(path)
  Permissions { mode: found.mode, user: found.user, group: found.group }
}

// Whether the store's owner or someone else, in these groups, may read or write the file.
fn Permissions.rights_of(self, user: Int, groups: [Int]) -> Int {
  shift = if user == @user { 6 } else if groups.has(@group) { 3 } else { 0 }
  (@mode >> shift) & 6
}

fn Permissions.is_within(self, limit: Permissions) -> Bool {
  memberships: List<List<Int>> = [[], [0], [7], [0, 7]]
  memberships.all(groups => @rights_of(9, groups) & ~limit.rights_of(9, groups) == 0)
}

fn set_permissions(path: Path, wanted: Permissions) {
  file_details.chown(path, wanted.user, wanted.group)
  file_details.chmod(path, wanted.mode)
}

// What's beside the pages when their permissions are changed. The journal keeps its own.
type Beside = no_journal | journal | unsealed_journal

test "at no moment does a change write to a file that's open to more users than the pages"
    with scenarios {
  (pages, umask) = each(
    (Permissions { mode: 0o600, user: 0, group: 0 }, 0o022),
    (Permissions { mode: 0o660, user: 0, group: 7 }, 0o077),
    (Permissions { mode: 0o640, user: 5, group: 7 }, 0),
    (Permissions { mode: 0o604, user: 0, group: 0 }, 0),
  )

  beside = each(Beside.all)
  (command, input) = each(("s insert k", ""), ("s load", long_rows(70)))
  scenarios.run(main, autostart: false, () => {
    var files = make_store("s", has_journal: beside is not :no_journal)
    if beside is :unsealed_journal and edit files.journal is some(bytes) { bytes[8..28].fill(0) }
    main_host().edit_disk(disk => disk.default_umask = umask)

    unpaused = pause_at_each_file_operation(
      command,
      input,
      set_up: () => {
        on_machine(() => io.remove_tree("s"))
        put_files("s", files)
        on_machine(() => {
          set_permissions("s/pages", pages)
          if files.journal is not none {
            set_permissions("s/journal", Permissions { mode: 0o640, user: 0, group: 0 })
          }
        })
      },
      meanwhile: () => expect_nothing_exposed(pages, files),
      afterward: result => { expect result.exit_code == 0 },
    )

    expect unpaused.exit_code == 0 and permissions_of("s/pages") == pages
    expect permissions_of("s/journal") == pages
  })
}

fn expect_nothing_exposed(pages: Permissions, before: Files) {
  for name in main_host().run_function(() => io.list_names("s") catch e { panic("{e}") }) {
    is_untouched = name == "journal" and read_file_bytes("s/journal") == before.journal
    expect is_untouched or (permissions_of("s/{name}") is some(found) and found.is_within(pages))
  }
}
