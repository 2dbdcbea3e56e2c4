// jump STORE COMMAND
//
// Reads the command line, runs the command, and turns its answer or failure into an exit code.
import cli
import io
import system
import ./commands { Answer, BadLine, BadStep }
import ./damage { Damage, DamagedJournal }
import ./journal_file { Unconfirmed }
import ./layout { PageSize }
import ./leaders { OutOfOrder }
import ./page { Row }
import ./page_file
import ./pager
import ./permissions
import ./row_text { Unprintable }
import ./scratch { DamagedScratch }
import ./sorter { EndlessLine }
import ./store { RowTooLarge }
import ./store_folder { FolderError }

// The one way to write pages ahead of a commit is the one that has to prove that they're unused.
claim never uses page_file.PageFile.write_unused except [pager.Pager.write_unused]

// A command looks up its store's name once. After that it only uses that folder and its files.
claim before store_folder.open(_) {
  store_folder.open never called and store_folder.create never called
}

claim before store_folder.create(_, _) {
  store_folder.open never called and store_folder.create never called
}

claim never uses files except [
  store_folder.create,
  store_folder.open,
  store_folder.reopen,
  store_folder.open_pages,
  store_folder.open_journal,
  store_folder.has_journal,
  store_folder.save_journal,
  store_folder.save_journal_with,
  store_folder.remove_journal,
  store_folder.create_unnamed,
  permissions.are_wider,
  io.Folder.lock,
  io.File.size,
  io.File.read_at,
  io.File.read_exact,
  io.File.read_all,
  io.File.write_at,
  io.File.resize,
  io.File.sync,
  io.File.lock,
  io.File.unlock,
  io.stdin,
  io.Reader.fill,
  io.Reader.read_until,
]

// Whatever is saved has been synced by the time that the save returns.
claim before io.Folder.save(_, _, _, _, durable) { durable }
claim before io.Folder.rename(_, _, _, durable, _) { durable }

// Keeps rows sorted by key in the folder STORE, and jumps to any position. The first is 0.
data Options { store: cli.File, command: Command }

type Command =
  | create(CreateOptions)  // make an empty store
  | insert(key: Text, value: Text?)  // add a row, after any others with its key
  | load  // add a row for each line of standard input: a key, a tab and a value
  | delete(key: Text, value: Text?)  // remove every row with a key, or just the first with VALUE
  | remove(position: Size, count: Size?)  // remove one row or COUNT rows, from a position on
  | move(key: Text, newkey: Text, value: Text)  // give the first row with KEY and VALUE a new key
  | batch  // run a step for each line of standard input, all as one change
  | at(position: Size)  // print the row at a position
  | find(key: Text, value: Text)  // print the first row with a key and a value
  | list(position: Size?, count: Size?)  // print rows, from a position on
  | top(count: TopCount?, skip: Size?)  // print ten rows or COUNT, from the highest key down
  | rank(key: Text)  // print how many rows come before a key
  | count  // print the number of rows, and of levels in the tree
  | check  // read every page, and recount the rows beneath each stored count

type TopCount = Int where 0 <= it <= 1000

data CreateOptions {
  page_size: PageSize = 4096,  // a row can take a quarter of this, less 32 bytes
}

Options is cli.Cli { store as "STORE", command as "COMMAND" }
CreateOptions is cli.Cli { page_size as "--page-size BYTES" }

table Exit    | code: u8 {
  answered    | 0
  not_found   | 1
  bad_request | 2
  failed      | 3    // No row was changed.
  unconfirmed | 4    // A change may have been made.
  closed_pipe | 141  // As after `| head`
}

fn run(path: Path, command: Command) -> Answer {
  match command {
    :create(options) => commands.create(path, options.page_size)
    :insert(key, value) => {
      row = row_text.printable_row(bytes_of(key), bytes_of(value else ""))
      commands.run_step(path, :insert(row))
    }
    :load => commands.load(path, io.stdin())
    :delete(key, none) => commands.run_step(path, :delete_key(bytes_of(key)))
    :delete(key, some(value)) => commands.run_step(path, :delete_row(row_of(key, value)))
    :remove(position, count) => commands.run_step(path, :remove(position, count else 1))
    :move(key, new_key, value) => {
      moved = row_text.printable_row(bytes_of(new_key), bytes_of(value))
      commands.run_step(path, :move(row_of(key, value), moved.key))
    }
    :batch => commands.batch(path, io.stdin())
    :at(position) => commands.row_at(path, position)
    :find(key, value) => commands.run_step(path, :find(row_of(key, value)))
    :list(position, count) => commands.list(path, position else 0, count, print_piece)
    :top(count, skip) => commands.top(path, count else 10, skip else 0)
    :rank(key) => commands.rank(path, bytes_of(key))
    :count => commands.count_rows(path)
    :check => commands.check(path)
  }
}

// An argument needn't be UTF-8.
fn bytes_of(argument: Str) -> List<u8> { system.raw_name_bytes(argument) }

fn row_of(key: Str, value: Str) -> Row { Row { key: bytes_of(key), value: bytes_of(value) } }

fn print(take answer: Answer) -> u8 {
  match answer.delayed_by {
    none => {}
    some(:damage(flaw)) => Log.line("jump: the change was made, but {flaw}")
    some(:failure(cause)) => {
      Log.line("jump: the change is safe in the journal, and the next one will finish it: {cause}")
    }
  }

  var output = take answer.text
  output.extend("pages read: {answer.pages_read}\n")
  io.write_stdout(output) catch e {
    if answer.is_change {
      return stop(:unconfirmed, "the change was made, but its answer was lost: {e}")
    }

    return stop_for_lost_answer(e)
  }

  if answer.is_found { Exit.answered.code } else { Exit.not_found.code }
}

data LostAnswer { cause: io.Error }

fn print_piece(piece: [u8]) {
  io.write_stdout(piece) catch cause { fail LostAnswer { cause } }
}

fn stop_for_lost_answer(cause: io.Error) -> u8 {
  if cause.reason is :closed {
    Exit.closed_pipe.code
  } else {
    stop(:failed, "the answer was lost: {cause}")
  }
}

fn stop(exit: Exit, message: Str) -> u8 {
  io.report(exit.code, "jump: {system.unquoted_line(message)}")
}

// The parser drops the first `--`. If that was meant as the value of a command that can do without
// one, the command would do something else.
fn command_with_dropped_value() -> Text? {
  words = Env.args().map(argument => "{argument}")
  [_, command, ..] = words else return none
  if command is "insert" | "delete" and words.find("--") == words.size - 1 { command } else { none }
}

fn main() -> u8 {
  if command_with_dropped_value() is some(command) {
    advice = "For a value of --, write: jump STORE {command} -- KEY --"
    return stop(:bad_request, "the first -- is never a key or a value. {advice}")
  }

  options = cli.read<Options>("jump") catch e { return cli.report(e) }
  name = options.store.text()
  answer = run(options.store.path(), options.command) catch failure {
    return match failure {
      FolderError(:no_store) => stop(:bad_request, "there's no store in {name}")
      FolderError(:has_store) => stop(:bad_request, "there's already a store in {name}")
      Unprintable(field) => stop(:bad_request, field.message)
      RowTooLarge(row) => stop(:bad_request, "{row}")
      BadLine(line) => stop(:bad_request, "line {line.number}: {line.row}")
      BadStep(line) => stop(:bad_request, "line {line.number}: {line.mistake.message}")
      EndlessLine(line) => stop(:bad_request, "{line}")
      Damage(flaw) => stop(:failed, "{flaw}")
      DamagedJournal(flaw) => stop(:failed, "{flaw}")
      DamagedScratch(flaw) => stop(:failed, "{flaw}")
      OutOfOrder(_) => stop(:failed, "the store is damaged: its keys are out of order")
      io.Error(cause) => stop(:failed, "{cause}")
      LostAnswer(lost) => stop_for_lost_answer(lost.cause)
      Unconfirmed(change) => stop(:unconfirmed, "the change may not last: {change.cause}")
    }
  }

  print(answer)
}
