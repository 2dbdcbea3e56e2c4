// Commands that find a file damaged.
import server/scenarios {
  CommandResult, HostProcess, main_host, read_file_bytes, run_command, write_file,
}
import ../main { with_machine }
import ./helpers { answered, long_rows, refused, run_batch, start_long_load, with_store }

// Changes a bit where the file first has this text.
fn spoil(path: Str, text: Str) {
  var bytes = read_file_bytes(path) else panic("the store has that file")
  bytes[bytes.find_bytes(text) else panic("the text is in it")] ^= 1
  write_file(path, bytes)
}

test "a damaged page isn't given as an answer" with scenarios {
  with_store(() => {
    _ = run_command("s insert key value")
    spoil("s/pages", "value")
    expect run_command("s at 0") == refused(3, "the store is damaged: page 0 fails its checksum")
  })
}

test "a batch that meets damage prints no step's answer, and changes nothing" with scenarios {
  with_store(() => {
    _ = run_command("s load", input: long_rows(12) + "last\tXX\n")
    spoil("s/pages", "XX")

    result = run_batch([each("at 0", "insert 0"), "find last XX"])
    expect result.exit_code == 3 and result.stdout == ""
    expect run_command("s count") == answered("13 rows in 2 levels", 1)
  })
}

test "top prints no row if a later one's page is damaged" with scenarios {
  with_store(() => {
    _ = run_command("s load", input: "\tXX\n" + long_rows(12))
    spoil("s/pages", "XX")

    result = run_command("s top 13")
    expect result.exit_code == 3 and result.stdout == ""
    expect run_command("s top 1") == answered("12\t{11.zero_pad(30)}\t", 3)
  })
}

// The damaged page is a leaf that has since been freed, so no question leads to it.
fn with_damaged_journal(scene: fn()) {
  with_store(() => {
    _ = run_command("s load", input: long_rows(300))
    _ = run_command("s insert {100.zero_pad(30)} XX")
    _ = run_command("s remove 50 100")
    spoil("s/journal", "XX")
    scene()
  })
}

test "a check finds damage to a free page in the journal" with scenarios {
  with_damaged_journal(() => {
    expect run_command("s check") == refused(3, "the store is damaged: its journal can't be read")
  })
}

test "the change that comes upon a damaged journal says so" with scenarios {
  with_damaged_journal(() => {
    var results: List<CommandResult> = [run_command("s insert last")]
    while results[results.size - 1].exit_code == 0 { results.push(run_command("s insert last")) }

    damage = "the store is damaged: its journal can't be read"
    expect results.last_items(2).map(result => result.stderr)
      == ["jump: the change was made, but {damage}\n", "jump: {damage}\n"]
  })
}

// Changes a long load's scratch file while the load waits for more input, and then lets it go on.
fn load_with_scratch_changed(change: fn(edit List<u8>)) -> HostProcess {
  _ = run_command("s create --page-size 8192")
  process = start_long_load("s")
  main_host().edit_disk(disk => {
    for name, edit contents in disk.files {
      if name != "s/pages" { change(edit contents) }
    }
  })

  process.close_input()
  process
}

test "a load that can't read its scratch file back fails, and lets go of the store" with scenarios {
  with_machine(() => {
    expect load_with_scratch_changed((edit scratch) => scratch.clear()).wait_for_exit(1m) == 3
    expect run_command("s count") == answered("0 rows in 1 level", 1)
  })
}

// Linux drops a block that it fails to write in the background, and nothing syncs this file.
test "a load whose scratch file has lost a block adds nothing" with scenarios {
  with_machine(() => {
    process = load_with_scratch_changed((edit scratch) => scratch[4096..8192].fill(0))
    expect process.wait_for_exit(1m) == 3
    expect run_command("s count") == answered("0 rows in 1 level", 1)
  })
}
