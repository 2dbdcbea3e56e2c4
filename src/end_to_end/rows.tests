// The commands that ask about a few rows, or change them.
import server/scenarios { CommandResult, run_command }
import ./helpers { answered, long_rows, with_store }

test "rows are inserted in order, and found by position" with scenarios {
  with_store(() => {
    expect run_command("s insert pear first") == answered("inserted at position 0", 1)
    expect run_command("s insert apple") == answered("inserted at position 0", 1)
    expect run_command("s insert pear 'a second'") == answered("inserted at position 2", 1)
    expect run_command("s at 0") == answered("0\tapple\t", 1)
    expect run_command("s at 2") == answered("2\tpear\ta second", 1)
    expect run_command("s at 3") == answered("past the end: the store has 3 rows", 1, exit_code: 1)
  })
}

test "rows are listed from an offset, and keys have ranks" with scenarios {
  with_store(() => {
    expect run_command("s list") == CommandResult { stdout: "pages read: 1\n" }
    for row in ["b 1", "d 2", "b 3"] { _ = run_command("s insert {row}") }
    expect run_command("s list") == answered("0\tb\t1\n1\tb\t3\n2\td\t2", 1)
    expect run_command("s list 1 1") == answered("1\tb\t3", 1)
    expect run_command("s list 2 100") == answered("2\td\t2", 1)
    expect run_command("s list 4")
      == answered("past the end: the store has 3 rows", 1, exit_code: 1)
    expect run_command("s rank b") == answered("rank 0", 1)
    expect run_command("s rank d") == answered("rank 2", 1)
    expect run_command("s rank c") == answered("no such key: it would have rank 2", 1, exit_code: 1)
  })
}

test "rows are removed by key and by position" with scenarios {
  with_store(() => {
    _ = run_command("s load", input: "a\nb\t1\nb\t2\nc\t1\nc\t2\nd\ne\nf\n")
    expect run_command("s delete b") == answered("deleted 2 rows", 1)
    expect run_command("s delete b") == answered("no such key", 1, exit_code: 1)
    expect run_command("s remove 1") == answered("removed 1 row", 1)
    expect run_command("s remove 2 2") == answered("removed 2 rows", 1)
    expect run_command("s remove 3 0") == answered("removed 0 rows", 1)
    expect run_command("s remove 1 3")
      == answered("past the end: the store has 3 rows", 1, exit_code: 1)
    expect run_command("s list") == answered("0\ta\t\n1\tc\t2\n2\tf\t", 1)
  })
}

test "a key and a value name the first row that has both" with scenarios {
  with_store(() => {
    _ = run_command("s load", input: "a\t2\nb\t1\nb\t2\nb\nb\t2\nc\t3\n")
    expect run_command("s find b 2") == answered("2\tb\t2", 1)
    expect run_command("s find b ''") == answered("3\tb\t", 1)
    expect run_command("s delete b 2") == answered("deleted 1 row", 1)
    expect run_command("s find b 2") == answered("3\tb\t2", 1)
    expect run_command("s delete b ''") == answered("deleted 1 row", 1)

    for name in ["b 3", "b ''", "d 1", "'b\t1' ''", "b {"v".repeat(40)}"] {
      for command in ["find", "delete"] {
        expect run_command("s {command} {name}") == answered("no such row", 1, exit_code: 1)
      }
    }

    expect run_command("s find b").exit_code == 2
    expect run_command("s list") == answered("0\ta\t2\n1\tb\t1\n2\tb\t2\n3\tc\t3", 1)
  })
}

test "a moved row goes after the others with its new key, or else stays put" with scenarios {
  with_store(() => {
    _ = run_command("s load", input: "a\t1\nb\t1\nb\t2\nb\t1\nc\n")
    expect run_command("s move b b 1") == answered("moved from position 1 to position 1", 1)
    expect run_command("s move b a 1") == answered("moved from position 1 to position 1", 1)
    expect run_command("s move a b 1") == answered("moved from position 0 to position 3", 1)
    expect run_command("s move c '' ''") == answered("moved from position 4 to position 0", 1)
    for name in ["a b 2", "c c ''", "'a\t' b 1", "{"k".repeat(40)} b 1"] {
      expect run_command("s move {name}") == answered("no such row", 1, exit_code: 1)
    }

    expect run_command("s list") == answered("0\t\t\n1\ta\t1\n2\tb\t2\n3\tb\t1\n4\tb\t1", 1)
  })
}

test "a move is a bad request if its insert would be, whether or not it names a row"
    with scenarios {
  key = each("k", "missing")
  with_store(() => {
    _ = run_command("s insert k v")
    for row in ["'a\tb' v", "'a\nb' v", "a 'v\n'", "{"k".repeat(32)} v", "{key} {"v".repeat(32)}"] {
      refusal = run_command("s insert {row}")
      expect refusal.exit_code == 2 and run_command("s move {key} {row}") == refusal
    }

    expect run_command("s move {key} a").exit_code == 2
    expect run_command("s list") == answered("0\tk\tv", 1)
  })
}

test "the pages that are read to reuse them are counted too" with scenarios {
  with_store(() => {
    _ = run_command("s load", input: long_rows(12))
    expect run_command("s at 11") == answered("11\t{11.zero_pad(30)}\t", 2)
    expect run_command("s remove 0 12") == answered("removed 12 rows", 1)
    expect run_command("s load", input: long_rows(12)) == answered("inserted 12 rows", 2)
  })
}

test "a store is counted from its root, and checked page by page" with scenarios {
  with_store(() => {
    expect run_command("s check") == answered("ok: 0 rows in 1 level, 1 page used, 0 free", 1)
    _ = run_command("s load", input: long_rows(12))
    expect run_command("s count") == answered("12 rows in 2 levels", 1)
    expect run_command("s check") == answered("ok: 12 rows in 2 levels, 4 pages used, 0 free", 4)
    _ = run_command("s remove 1 10")

    // The list of free pages is read once more, as a free page that's in the journal.
    expect run_command("s check") == answered("ok: 2 rows in 1 level, 1 page used, 3 free", 3)
  })
}
