// What `batch` makes of its steps.
import random
import shlex
import server/scenarios { CommandResult, run_command }
import ../main { with_machine }
import ./helpers { answered, dashes_last, lines_of, no_line_feed, refused, run_batch, with_store }

const wrong_arguments = "the step has too few arguments, or too many"

test "a leaderboard is kept by batches and by name" with scenarios {
  with_machine(() => {
    expect run_command("s create") == answered("created, with pages of 4096 bytes", 0)
    expect run_batch([
      "insert 0900 ann", "insert 0700 bob", "insert 0900 cy", "insert 0700 dee", "insert 0900 ann",
      "insert 0700", "insert 0800 -h x", "find 0900 ann", "find 0800 -h x", "find 0800 -h",
      "rank 0750", "at 7", "rank 0900",
    ])
      == answered(
        """
          inserted at position 0
          inserted at position 0
          inserted at position 2
          inserted at position 1
          inserted at position 4
          inserted at position 2
          inserted at position 3
          4\t0900\tann
          3\t0800\t-h\tx
          no such row
          no such key: it would have rank 3
          past the end: the store has 7 rows
          rank 4
          """,
        1,
      )

    expect run_command("s move 0700 0900 bob") == answered("moved from position 0 to position 6", 1)
    expect run_command("s delete 0700 ''") == answered("deleted 1 row", 1)
    expect run_batch(["move 0900 0100 cy", "delete 0700 dee", "move 0700 0950 dee", "remove 99"])
      == answered("line 3: no such row", 1, exit_code: 1)
    expect run_batch(["remove 0", "delete 0500", "move 0900 0100", "list"])
      == refused(2, "line 3: {wrong_arguments}")

    steps = lines_of([
      "at 0", "move 0900 0900 cy", "move 0900 0700 ann", "insert 0600 eve", "insert 0600 fay",
      "delete 0600", "at 0", "remove 2",
    ])
    expect run_command("s batch", input: steps.trim_end()) == refused(2, "line 8: {no_line_feed}")
    expect run_command("s list") == answered(
      "0\t0700\tdee\n1\t0800\t-h\tx\n2\t0900\tann\n3\t0900\tcy\n4\t0900\tann\n5\t0900\tbob",
      1,
    )

    expect run_command("s batch", input: steps) == answered(
      """
        0\t0700\tdee
        moved from position 3 to position 3
        moved from position 2 to position 1
        inserted at position 0
        inserted at position 1
        deleted 2 rows
        0\t0700\tdee
        removed 1 row
        """,
      1,
    )

    expect run_command("s list")
      == answered("0\t0700\tdee\n1\t0700\tann\n2\t0900\tcy\n3\t0900\tann\n4\t0900\tbob", 1)
  })
}

test "a league is kept through cut batches, dashes and ties" with scenarios {
  with_machine(() => {
    expect run_command("s create") == answered("created, with pages of 4096 bytes", 0)
    rows = lines_of(["0700 dee", "0800 --", "0900 ann", "0900 cy", "0900 ann", "0900 bob"])
    expect run_command("s load", input: rows + "0800\tgus") == answered("inserted 7 rows", 1)
    expect run_command("s batch", input: "insert\t0100\teve\ndelete\t0500\ndelete\t0900")
      == refused(2, "line 3: {no_line_feed}")
    for command in ["delete", "insert"] {
      expect run_command("s {command} 0800 --")
        == refused(2, dashes_last.replace("COMMAND", command))
    }

    expect run_command("s delete -- 0800 --") == answered("deleted 1 row", 1)
    expect run_batch([
      "at 0", "find 0900 dee", "move 0900 0900 cy", "move 0900 0700 ann", "find 0900 ann",
      "insert 0600 eve", "insert 0600 --", "move 0700 0900 dee", "find 0900 dee", "delete 0600",
      "remove 3", "find 0900 ann", "insert 0900 ann", "find 0900 ann",
    ])
      == answered(
        """
          0\t0700\tdee
          no such row
          moved from position 3 to position 3
          moved from position 2 to position 1
          4\t0900\tann
          inserted at position 0
          inserted at position 1
          moved from position 2 to position 7
          7\t0900\tdee
          deleted 2 rows
          removed 1 row
          no such row
          inserted at position 5
          5\t0900\tann
          """,
        1,
      )

    expect run_command("s top 4 1")
      == answered("3\t0900\tbob\n4\t0900\tdee\n5\t0900\tann\n1\t0800\tgus", 1)
  })
}

test "a batch stops at the first change that finds nothing, and changes nothing" with scenarios {
  (step, answer) = each(
    ("delete b", "no such key"),
    ("delete a ", "no such row"),
    ("move b b 1", "no such row"),
    ("remove 0 2", "past the end: the store has 1 row"),
  )

  with_store(() => {
    expect run_batch([]) == CommandResult { stdout: "pages read: 1\n" }
    expect run_batch(["insert a 1", "at 5", step, "delete c"])
      == answered("line 3: {answer}", 1, exit_code: 1)
    expect run_command("s count") == answered("0 rows in 1 level", 1)
  })
}

test "a batch that's cut short in a line is refused, and changes nothing" with scenarios {
  with_store(() => {
    _ = run_command("s load", input: "0700\tann\n0700\tbob\n0700\tcy\n")
    expect run_command("s batch", input: "delete\t0700") == refused(2, "line 1: {no_line_feed}")
    expect run_command("s batch", input: "at\t0\nat\t1") == refused(2, "line 2: {no_line_feed}")
    expect run_command("s count") == answered("3 rows in 1 level", 1)
  })
}

test "a batch names its first bad line, even after a step that finds nothing" with scenarios {
  large = "v".repeat(32)
  too_large = "a row of 33 bytes is over this store's limit of 32"
  bad_lines: List<(Text, Text)> = [
    ("", "a line can't be blank"),
    ("rank a b", wrong_arguments),
    ("insert k {large}", too_large),
    ("move missing k {large}", too_large),
  ]

  with_store(() => {
    for (first, message) in bad_lines {
      for (second, _) in bad_lines {
        expect run_batch(["insert a", "delete b", first, second]) == refused(2, "line 3: {message}")
      }
    }

    expect run_batch(["find k {large}"]) == answered("no such row", 1)
    expect run_command("s count") == answered("0 rows in 1 level", 1)
    expect run_command("t batch") == refused(2, "there's no store in t")
  })
}

// A step's words. There are few keys and values, so that rows tie and are usually found.
fn random_step(edit rng: random.Rng) -> List<Text> {
  (key, new_key) = (rng.below(4).zero_pad(28), rng.below(5).zero_pad(28))
  value = Text(rng.choice(["", "v", "\tv"]) else "")
  position = "{rng.below(70)}"
  steps: List<List<Text>> = [
    ["insert", key],
    ["insert", key, value],
    ["delete", key],
    ["delete", key, value],
    ["remove", position],
    ["remove", position, "{rng.below(20)}"],
    ["move", key, new_key, value],
    ["move", key, new_key, value],
    ["find", key, value],
    ["at", position],
    ["rank", new_key],
  ]

  steps[rng.below(steps.size)]
}

fn without_pages_read(result: CommandResult) -> Text { result.stdout.cut_text("pages read: ").0 }

test "a batch gives the answers and rows of its steps run singly, or else changes nothing" (
  seed: u16,
) with scenarios {
  with_store(() => {
    _ = run_command("singly create --page-size 256")
    rows = List.filled_by(90, row => "{(row % 4).zero_pad(28)}\t{["", "v", "\tv"][row % 3]}\n")
    for folder in ["s", "singly"] { _ = run_command("{folder} load", input: rows.join("")) }

    var rng = random.new(seed), lines = List<Text>(), answers = ""
    before = without_pages_read(run_command("s list"))
    for _ in 0..rng.below(24) {
      words = random_step(edit rng)
      line = words.join("\t") + "\n"
      alone = run_command("singly {shlex.join(words)}")
      if alone.exit_code == 0 or words[0] is "find" | "at" | "rank" {
        lines.push(line)
        answers.add(without_pages_read(alone))
        continue
      }

      stopped = run_command("s batch", input: (lines + [line]).join(""))
      expect stopped.exit_code == 1
      expect without_pages_read(stopped) == "line {lines.size + 1}: {without_pages_read(alone)}"
      expect without_pages_read(run_command("s list")) == before
    }

    together = run_command("s batch", input: lines.join(""))
    expect together.exit_code == 0 and without_pages_read(together) == answers
    expect without_pages_read(run_command("s list"))
      == without_pages_read(run_command("singly list"))
    expect run_command("s check").exit_code == 0
  })
}
