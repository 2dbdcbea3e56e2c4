// The command line, and answers that can't be printed. The tests in end_to_end/ cover the rest of
// what the commands do.
import file_details
import server/scenarios { run_command, start_command }
import ./end_to_end/helpers { answered, dashes_last, lines_of, on_machine, refused, with_store }

// Runs the scene on a simulated machine that has the real main.
pub fn with_machine(scene: fn()) { scenarios.run(main, autostart: false, scene) }

test "a bad request is refused" with scenarios {
  with_store(() => {
    expect run_command("t at 0") == refused(2, "there's no store in t")
    expect run_command("s create") == refused(2, "there's already a store in s")
    expect run_command("s insert 'a\tb'") == refused(2, "a key can't contain a tab or a line feed")
    expect run_command("s insert a 'b\nc'") == refused(2, "a value can't contain a line feed")
    expect run_command("s insert k {"v".repeat(32)}")
      == refused(2, "a row of 33 bytes is over this store's limit of 32")
    for command in ["s at -1", "s at x", "t create --page-size 1000", "s"] {
      expect run_command(command).exit_code == 2
    }
  })
}

test "a store can be named by any path to its folder, and its pages by a link within that"
    with scenarios {
  with_store(() => {
    on_machine(() => {
      io.make_folders("s/below")
      io.rename("s/pages", "s/below/file")
      file_details.make_symlink_below(io.Folder.open_to_edit("s"), "pages", "below/file")
    })

    for path in ["s", "s/", "s/.", "s/below/.."] {
      expect run_command("{path} insert k").exit_code == 0
    }

    expect run_command("s count") == answered("4 rows in 1 level", 1)
  })
}

test "a value of -- isn't taken for no value" with scenarios {
  with_store(() => {
    _ = run_command("s load", input: "k\t1\nk\t2\nk\t--\nk\t3\nk\t4\n")
    expect run_command("s delete k --") == refused(2, dashes_last.replace("COMMAND", "delete"))
    expect run_command("s insert j --") == refused(2, dashes_last.replace("COMMAND", "insert"))
    expect run_command("s delete -- k --") == answered("deleted 1 row", 1)
    expect run_command("s list") == answered("0\tk\t1\n1\tk\t2\n2\tk\t3\n3\tk\t4", 1)
  })
}

// A batch has no options, so its steps say what each list of arguments means.
test "wherever -- stands, a command does just what its other arguments say, or is refused"
    with scenarios {
  command = each("insert", "delete", "find", "move")
  arguments = List.filled_by(each(1..=4), _ => Text(each("k", "--")))
  with_store(() => {
    _ = run_command("t create --page-size 256")
    for folder in ["s", "t"] {
      _ = run_command("{folder} load", input: "k\nk\tk\nk\t--\n--\n--\tk\n--\t--\n")
    }

    var operands = copy arguments
    if arguments.find("--") is some(first) { _ = operands.remove(first) }

    result = run_command("s {command} {arguments.join(" ")}")
    if command is "insert" | "delete" and arguments.find("--") == arguments.size - 1 {
      expect result == refused(2, dashes_last.replace("COMMAND", command))
    } else if operands.size > if command == "move" { 3 } else { 2 } {
      expect result.exit_code == 2
    } else {
      step = run_command("t batch", input: lines_of(["{command} {operands.join(" ")}"]))
      expect result.exit_code == step.exit_code and result.stdout == step.stdout
    }

    expect run_command("s list") == run_command("t list")
  })
}

test "a change whose answer is lost says so" with scenarios {
  with_store(() => {
    process = start_command("s insert k")
    process.close_output()
    expect process.wait_for_exit(1m) == 4
    expect run_command("s count") == answered("1 row in 1 level", 1)
  })
}

test "a batch whose answer is lost says so only if it made a change" with scenarios {
  (step, exit_code) = each(("insert k", 4), ("at 0", 141), ("delete k", 141))
  with_store(() => {
    process = start_command("s batch")
    process.close_output()
    process.type_text(lines_of([step]))
    process.close_input()
    expect process.wait_for_exit(1m) == exit_code
  })
}

test "a listing whose reader goes away ends as other tools do" with scenarios {
  with_store(() => {
    process = start_command("s list")
    process.close_output()
    expect process.wait_for_exit(1m) == 141
  })
}
