// What `load` makes of its input.
import server/scenarios { CommandResult, run_command, start_command }
import ../main { with_machine }
import ./helpers { answered, refused, start_long_load, with_store }

test "each line of the input is a row" with scenarios {
  with_store(() => {
    expect run_command("s load") == answered("inserted 0 rows", 1)
    expect run_command("s load", input: "b\t2\n") == answered("inserted 1 row", 1)
    expect run_command("s load", input: "b\t1\tx\n\na") == answered("inserted 3 rows", 1)
    expect run_command("s list") == answered("0\t\t\n1\ta\t\n2\tb\t2\n3\tb\t1\tx", 1)
  })
}

test "a load with a bad line adds nothing" with scenarios {
  with_store(() => {
    expect run_command("s load", input: "a\n{"b".repeat(40)}\nc\n")
      == refused(2, "line 2: a row of 40 bytes is over this store's limit of 32")
    expect run_command("s list") == CommandResult { stdout: "pages read: 1\n" }
  })
}

test "a long load into a store that isn't there is refused before its input ends" with scenarios {
  with_machine(() => {
    process = start_long_load("t")
    expect process.wait_for_exit(1m) == 2
    expect process.stderr() == "jump: there's no store in t\n"
  })
}

test "a line that doesn't end is refused without waiting for the rest of it" with scenarios {
  with_store(() => {
    process = start_command("s load")
    process.type_text("first\n" + "k\tv\r".repeat(300_000))
    expect process.wait_for_exit(1m) == 2
    expect process.stderr()
      == "jump: line 2: a row of over a million bytes is too large for any store\n"
    expect run_command("s count") == answered("0 rows in 1 level", 1)
  })
}

test "a shelf is stocked by a load, once its rows fit" with scenarios {
  fruits = "pear fig plum apple lime fig date kiwi mango fig cherry quince".words().list()
  crates = List.filled_by(fruits.size, number => {
    "{fruits[number]}\tcrate {number.zero_pad(2)} ".pad_end(31, '.') + "\n"
  })

  with_store(() => {
    expect run_command("s load", input: "fig\t{"x".repeat(29)}\nfig\t{"x".repeat(30)}\nlime\n")
      == refused(2, "line 2: a row of 33 bytes is over this store's limit of 32")
    expect run_command("s load", input: crates.join("")) == answered("inserted 12 rows", 1)
    expect run_command("s insert fig late") == answered("inserted at position 6", 2)
    expect run_command("s at 12") == answered("12\tquince\tcrate 11 ...............", 2)
    expect run_command("s rank grape")
      == answered("no such key: it would have rank 7", 2, exit_code: 1)
    expect run_command("s remove 1 11") == answered("removed 11 rows", 3)
    expect run_command("s count") == answered("2 rows in 1 level", 1)
  })
}
