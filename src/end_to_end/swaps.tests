// Commands whose store is moved, removed or replaced as they run.
import file_details
import io
import server/scenarios { CommandResult, run_command, start_command }
import ../main { with_machine }
import ./helpers {
  Files, answered, files_of, long_rows, make_store, mixed_batch, on_machine,
  pause_at_each_file_operation, put_files, start_long_load, with_store,
}

// The ways to put the store in `new` at the name s, where the one in `old` was.
type Swap = move | remove | switch_link

fn Swap.prepare(self) {
  if self is :switch_link { file_details.make_symlink("old", "s") } else { io.rename("old", "s") }
}

fn Swap.carry_out(self) {
  match self {
    :move => io.rename("s", "old")
    :remove => io.remove_tree("s")
    :switch_link => io.remove("s")
  }

  if self is :switch_link { file_details.make_symlink("new", "s") } else { io.rename("new", "s") }
}

// What a command prints, and the rows that it leaves.
data Effect { result: CommandResult, rows: CommandResult }

// What the command does to a store that has these files, when nothing disturbs it.
fn effect_on(files: Files, command: Str, input: Str) -> Effect {
  on_machine(() => io.remove_tree("twin"))
  put_files("twin", files)
  result = run_command("twin {command}", input: input)
  Effect { result, rows: run_command("twin list") }
}

test "whenever a store is swapped, a command keeps to one, and leaves the other alone"
    with scenarios {
  swap = each(Swap.all)
  (command, input, has_journal) = each(
    ("list", "", true),
    ("top", "", true),
    ("insert k", "", false),
    ("insert k", "", true),
    ("batch", mixed_batch(), true),
    ("load", long_rows(70), false),
  )

  with_machine(() => {
    (old_files, new_files) = (make_store("old", has_journal), make_store("new", true))
    (on_old, on_new) = (effect_on(old_files, command, input), effect_on(new_files, command, input))
    unswapped = pause_at_each_file_operation(
      "s {command}",
      input,
      set_up: () => {
        on_machine(() => for name in ["s", "old", "new"] { io.remove_tree("./{name}") })
        put_files("old", old_files)
        put_files("new", new_files)
        on_machine(() => swap.prepare())
      },
      meanwhile: () => on_machine(() => swap.carry_out()),
      afterward: result => {
        is_new_changed = files_of(if swap is :switch_link { "new" } else { "s" }) != new_files
        if is_new_changed or (result == on_new.result and result != on_old.result) {
          expect Effect { result, rows: run_command("s list") } == on_new
          expect swap is :remove or files_of("old") == old_files
        } else if swap is :remove {
          expect result.exit_code is 3 | 4 or result.stdout == on_old.result.stdout
        } else {
          expect Effect { result, rows: run_command("old list") } == on_old
        }
      },
    )

    expect unswapped == on_old.result
  })
}

test "a long load keeps to the store whose folder has its rows" with scenarios {
  with_machine(() => {
    for folder in ["s", "new"] { _ = run_command("{folder} create --page-size 8192") }
    process = start_long_load("s")
    on_machine(() => Swap.move.carry_out())
    process.close_input()

    expect process.wait_for_exit(1m) == 0
    expect run_command("old count") == answered("1,050 rows in 2 levels", 1)
    expect run_command("s count") == answered("0 rows in 1 level", 1)
  })
}

test "a command that's still waiting for its input takes the store that's swapped in"
    with scenarios {
  (command, input) = each(("load", "k\n"), ("batch", "insert\tk\n"))
  with_store(() => {
    _ = run_command("new create")
    process = start_command("s {command}")
    process.type_text(input)
    scenarios.wait(1s)
    on_machine(() => Swap.remove.carry_out())
    process.close_input()

    expect process.wait_for_exit(1m) == 0
    expect run_command("s list") == answered("0\tk\t", 1)
  })
}
