// Commands that run at the same time.
import io
import tasks
import server/scenarios { CommandResult, check_concurrent, main_host, run_command, start_command }
import ./helpers { answered, lines_of, mixed_batch, reads, run_batch, with_deep_store, with_store }

test "two commands at once act as if one ran after the other" with scenarios {
  first = each("s insert k 1", "s remove 2 33", "s list")
  second = each("s insert k 2", "s at 30")
  with_deep_store(() => check_concurrent(first, second, reads: reads))
}

test "nobody sees part of a batch or a move, or comes between its steps" with scenarios {
  first = each("s batch", "s move {0.zero_pad(30)} y ''")
  second = each("s list", "s batch", "s delete {0.zero_pad(30)} ''")
  with_deep_store(() => {
    check_concurrent(
      first,
      second,
      reads: reads,
      first_input: mixed_batch(),
      second_input: lines_of(["at 0", "at 30", "rank z"]),
    )
  })
}

test "top shows the store as it was at one moment" with scenarios {
  change = each("s batch", "s move {0.zero_pad(30)} y ''", "s remove 2 33")
  with_deep_store(() => {
    check_concurrent(change, "s top 20 1", reads: reads, first_input: mixed_batch())
  })
}

test "rows that arrive together are listed where their answers say" with scenarios {
  with_store(() => {
    results =
      simulate(only: [], () => tasks.map_index(3, value => run_command("s insert k {value}")))
    for position in 0..3 {
      value = results.find(answered("inserted at position {position}", 1))
      expect value is some(arrived)
        and run_command("s at {position}") == answered("{position}\tk\t{arrived}", 1)
    }
  })
}

test "moves that arrive together lose no row" with scenarios {
  with_store(() => {
    _ = run_command("s load", input: "a\t0\na\t1\na\t2\n")
    results =
      simulate(only: [], () => tasks.map_index(4, turn => run_command("s move a b {turn % 3}")))

    // Two of them name the same row, and only one finds it.
    expect results.map(result => result.exit_code).sorted() == [0, 0, 0, 1]
    for value in 0..3 { expect run_command("s find b {value}").exit_code == 0 }
    expect run_command("s count") == answered("3 rows in 1 level", 1)
  })
}

test "large loads that arrive together are all kept, each as one change" with scenarios {
  with_deep_store(() => {
    results = simulate(only: [], () => tasks.map_index(3, load => {
      run_command("s load", input: "k\t{load}\n".repeat(80))
    }))

    expect results.all(result => result.stdout.starts_with("inserted 80 rows"))
    expect run_command("s check").stdout.starts_with("ok: 278 rows")
    var values =
      run_command("s list 38").stdout.lines()[..240].map(line => Text(line.last_bytes(1)))
    values.dedup()
    expect values.sorted() == ["0", "1", "2"]
  })
}

test "a batch that's waiting for its input holds up nobody" with scenarios {
  with_store(() => {
    process = start_command("s batch")
    process.type_text("insert\tk\tfirst\n")
    scenarios.wait(1s)
    expect run_command("s insert k second") == answered("inserted at position 0", 1)

    process.close_input()
    expect process.wait_for_exit(1m) == 0
    expect process.stdout() == answered("inserted at position 1", 1).stdout
  })
}

test "questions write nothing, and run beside another reader" with scenarios {
  with_store(() => {
    _ = run_command("s insert k v")
    changes = main_host().edit_disk(disk => disk.changes_tried)
    main_host().run_function(() => {
      _reader = io.lock("s/", shared: true) catch _ { panic("nobody has the store open") }
      expect run_command("s find k v") == answered("0\tk\tv", 1)
      expect run_command("s top") == answered("0\tk\tv", 1)
      expect run_batch(["at 0", "find k w", "rank k"])
        == answered("0\tk\tv\nno such row\nrank 0", 1)
      expect run_batch([]) == CommandResult { stdout: "pages read: 1\n" }
    })

    expect main_host().edit_disk(disk => disk.changes_tried) == changes
  })
}
