// What `top` prints.
import server/scenarios { CommandResult, run_command }
import ../main { with_machine }
import ./helpers { answered, lines_of, with_store }

test "the leaders are listed from the highest key down" with scenarios {
  rows = lines_of([
    "0420 ann", "0975 bob", "0130 cy", "0860 dee", "0055 eve", "1200 fay", "0710 gus", "0300",
  ])

  with_machine(() => {
    expect run_command("race create") == answered("created, with pages of 4096 bytes", 0)
    expect run_command("race top") == CommandResult { stdout: "pages read: 1\n" }
    expect run_command(
      "race load",
      input: rows + "0640\tivy\tteam b\n99\tjo\n0505\tkit\n0215\tlou\n",
    ) == answered("inserted 12 rows", 1)
    expect run_command("race top") == answered(
      """
        11\t99\tjo
        10\t1200\tfay
        9\t0975\tbob
        8\t0860\tdee
        7\t0710\tgus
        6\t0640\tivy\tteam b
        5\t0505\tkit
        4\t0420\tann
        3\t0300\t
        2\t0215\tlou
        """,
      1,
    )

    expect run_command("race top 3 2") == answered("9\t0975\tbob\n8\t0860\tdee\n7\t0710\tgus", 1)
    expect run_command("race top 1000 10") == answered("1\t0130\tcy\n0\t0055\teve", 1)
    for arguments in ["5 12", "0", "0 12"] {
      expect run_command("race top {arguments}") == CommandResult { stdout: "pages read: 1\n" }
    }

    for arguments in ["5 13", "0 13", "1000 {1 << 56}"] {
      expect run_command("race top {arguments}")
        == answered("past the end: the store has 12 rows", 1, exit_code: 1)
    }

    for arguments in ["1001", "1001 13", "-1", "x", "1 -1", "1 ''", "1 2 3"] {
      result = run_command("race top {arguments}")
      expect result.exit_code == 2 and result.stdout == ""
    }
  })
}

test "leaders who tie keep their order of arrival, wherever a page of them ends" with scenarios {
  with_store(() => {
    _ = run_command("s load", input: lines_of(["9 cy", "7 dee", "9 ann", "7 bob", "9 eve"]))
    expect run_command("s top")
      == answered("2\t9\tcy\n3\t9\tann\n4\t9\teve\n0\t7\tdee\n1\t7\tbob", 1)
    expect run_command("s top 2") == answered("2\t9\tcy\n3\t9\tann", 1)
    expect run_command("s top +2 02") == answered("4\t9\teve\n0\t7\tdee", 1)
    expect run_command("s top 2 4") == answered("1\t7\tbob", 1)
  })
}
