// What the end-to-end tests share. They run the real main on a simulated machine.
import io
import sim
import server/scenarios {
  CommandResult, HostProcess, main_host, read_file_bytes, run_command, start_command, write_file,
}
import ../main { with_machine }

pub fn answered(lines: Str, pages_read: Int, exit_code: Int = 0) -> CommandResult {
  CommandResult { exit_code, stdout: "{lines}\npages read: {pages_read}\n" }
}

pub fn refused(exit_code: Int, message: Str) -> CommandResult {
  CommandResult { exit_code, stderr: "jump: {message}\n" }
}

pub const dashes_last =
  "the first -- is never a key or a value. For a value of --, write: jump STORE COMMAND -- KEY --"

pub const no_line_feed = "a line has to end with a line feed, so the input may have been cut short"

// The root has room for four of these rows' keys, and a leaf for six of the rows.
pub fn long_rows(count: Int) -> Text {
  List.filled_by(count, number => "{number.zero_pad(30)}\n").join("")
}

// The steps are written with a space for each tab.
pub fn lines_of(steps: [Text]) -> Text {
  steps.map(step => step.replace(" ", "\t") + "\n").join("")
}

pub fn run_batch(steps: [Text]) -> CommandResult { run_command("s batch", input: lines_of(steps)) }

// For the deep store. It frees pages, splits others, and moves rows from each end to the other.
pub fn mixed_batch() -> Text {
  moves = ["move {0.zero_pad(30)} z ", "move {37.zero_pad(30)} 0 ", "remove 5 20", "at 3"]
  lines_of(moves.map(step => Text(step)) + List.filled(12, "insert {"m".repeat(30)}"))
}

// Runs the scene with an empty store in the folder s.
pub fn with_store(scene: fn()) {
  with_machine(() => {
    expect run_command("s create --page-size 256")
      == answered("created, with pages of 256 bytes", 0)
    scene()
  })
}

// Runs the scene with a store of three levels that has some free pages.
pub fn with_deep_store(scene: fn()) {
  with_store(() => {
    _ = run_command("s load", input: long_rows(50))
    _ = run_command("s remove 38 12")
    expect run_command("s count") == answered("38 rows in 3 levels", 1)
    scene()
  })
}

// Inserts rows with the key k until the store has a journal, or has none.
pub fn insert_until(has_journal: Bool) {
  while (read_file_bytes("s/journal") is not none) != has_journal { _ = run_command("s insert k") }
}

// Starts a load with more input than it keeps in memory, and leaves that input open.
pub fn start_long_load(folder: Str) -> HostProcess {
  process = start_command("{folder} load")
  process.type_text("key\t{"v".repeat(995)}\n".repeat(1050))
  scenarios.wait(1s)
  process
}

pub const reads: List<Text> = ["s list", "s check"]

pub fn on_machine(work: fn() fails io.Error) {
  main_host().run_function(() => work() catch failure { panic("{failure}") })
}

pub data Files { pages: List<u8>?, journal: List<u8>? }

pub fn files_of(folder: Str) -> Files {
  Files { pages: read_file_bytes("{folder}/pages"), journal: read_file_bytes("{folder}/journal") }
}

pub fn put_files(folder: Str, files: Files) {
  if files.pages is some(bytes) { write_file("{folder}/pages", bytes) }
  if files.journal is some(bytes) { write_file("{folder}/journal", bytes) }
}

// Makes a store whose last row is only in its journal, if it has one.
pub fn make_store(folder: Str, has_journal: Bool) -> Files {
  _ = run_command("{folder} create --page-size 256")
  _ = run_command("{folder} load", input: long_rows(65))
  loop {
    _ = run_command("{folder} insert z {folder}")
    files = files_of(folder)
    if (files.journal is not none) == has_journal { return files }
  }
}

// Runs the command once for each of its file operations, and pauses it there for `meanwhile`.
// Returns the result of one more run, which isn't paused.
pub fn pause_at_each_file_operation(
  command: Str,
  input: Str,
  set_up: fn(),
  meanwhile: concurrent fn(),
  afterward: fn(CommandResult),
) -> CommandResult {
  var operation = 0
  loop {
    operation += 1
    set_up()
    (result, paused) = sim.pause_at_file_operation(
      operation,
      1m,
      () => run_command(command, input: input),
      _ => meanwhile(),
    )

    if paused is none {
      expect operation > 10
      return result
    }

    afterward(result)
  }
}
