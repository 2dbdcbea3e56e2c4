# jump

`jump` keeps a long list of rows on disk, sorted by key, and can go straight to any position in it. It suits a leaderboard, or any listing that people page through: the millionth row is as quick to reach as the first, and so is a key's rank. Each change is made whole or not at all, even if the program is killed or the power fails.

## Getting started
Build it with `stet build -o tmp/jump`, and put that on your PATH. This example keeps a million players in a *store*, which is a folder that it calls `board`. Each *row* has a score as its key, and a name as its value.

```console
$ jump board create
created, with pages of 4096 bytes
pages read: 0
$ seq 1000000 | awk '{ printf "%07d\tplayer%d\n", $1, $1 }' | jump board load
inserted 1,000,000 rows
pages read: 1
$ jump board at 499999
499999	0500000	player500000
pages read: 3
$ jump board insert 0500000 ann
inserted at position 500000
pages read: 3
$ jump board rank 0750000
rank 750000
pages read: 3
$ jump board move 0500000 1000000 ann
moved from position 500000 to position 1000000
pages read: 7
$ jump board top 3
999999	1000000	player1000000
1000000	1000000	ann
999998	0999999	player999999
pages read: 5
$ jump board remove 0 900000
removed 900,000 rows
pages read: 3
```

A row is printed as its position, its key and its value. Positions count from 0 at the lowest key. Keys sort as bytes, so pad numbers with zeros. Rows with equal keys keep their order of arrival, even in `top`, so whoever reached a score first leads. Every answer ends with the number of *pages*, or blocks of the store's files, that were read for it.

## Commands
| `jump STORE …` | What it does |
|-|-|
| `create [--page-size BYTES]` | Makes an empty store. Pages have 4,096 bytes, or a power of two from 256 to 65,536 |
| `insert KEY [VALUE]` | Adds a row, after any others with its key |
| `load` | Adds a row for each `KEY<tab>VALUE` line of standard input, as one change |
| `delete KEY` | Removes every row with that key |
| `delete KEY VALUE` | Removes just the first row with that key and that value, which may be empty |
| `remove POSITION [COUNT]` | Removes one row, or a span, without reading the pages inside the span |
| `move KEY NEWKEY VALUE` | Gives a new key to the first row with KEY and VALUE. It goes after any others with NEWKEY, or stays put if that's KEY |
| `batch` | Runs a step for each line of standard input, as one change |
| `at POSITION` | Prints the row at that position |
| `find KEY VALUE` | Prints the first row with that key and that value |
| `list [POSITION] [COUNT]` | Prints rows from a position on |
| `top [COUNT] [SKIP]` | Prints ten rows, or COUNT up to 1,000, from the highest key down, after passing over SKIP of them |
| `rank KEY` | Prints how many rows have smaller keys |
| `count` | Prints the number of rows, and of levels in the store's tree of pages |
| `check` | Looks for damage. It recounts every row, accounts for every page, and reads each one that's in the journal |

A key and its value together can take a quarter of a page less 32 bytes, which is 992 by default.

Put `--` before a key or a value that may begin with a dash, or `-h` would print the help and exit with 0. The first `--` is never a key or a value, and `insert` and `delete` refuse it as their last argument. To name a value of `--`, write `delete -- KEY --`.

| Exit code | Meaning |
|-|-|
| 0 | It answered, and any change is safely on the disk |
| 1 | There's no such key, row or position |
| 2 | The request was bad |
| 3 | A file failed or is damaged, and no row was changed |
| 4 | A change may have been made, but couldn't be confirmed. Look before you repeat it |

### Batches
A batch makes many changes as one, and is much quicker than a command for each. Each line is a *step*: `insert`, `delete`, `remove`, `move`, `find`, `at` or `rank`, and then that command's arguments, each after a tab. VALUE is the rest of the line, and there are no options or quotes. Each step sees what the earlier ones did, and their answers are printed once the whole change is on the disk.

```console
$ jump race create > /dev/null
$ printf 'insert\t0700\tann\ninsert\t0800\tbob\n' | jump race batch
inserted at position 0
inserted at position 1
pages read: 1
$ printf 'move\t0700\t0900\tann\nmove\t0800\t0600\tcy\n' | jump race batch
line 2: no such row
pages read: 1
$ jump race find 0700 ann
0	0700	ann
pages read: 1
```

- If a `delete`, `remove` or `move` finds nothing, the batch changes nothing and exits with 1. A `find`, `at` or `rank` that finds nothing says so, and the batch goes on.
- A blank line, an unknown step, wrong arguments, too large a row, a line of over 65,536 bytes, a 10,001st line or a last line with no line feed is a bad request. No step runs, and the first such line is named on standard error. An empty input is an empty batch.
- A batch holds up no other command while it waits for its input. One with only questions writes nothing, and runs beside other readers.

### Looking after a store
A store's folder has the file `pages`, and usually the file `journal`, where changes go first.

The permissions of `pages` decide who can use the store, and `create` gives it those of any new file. Each new `journal` gets its mode, group and access list, whatever the umask. A load's copy of its input is private.

You can move, remove or replace the folder, or switch a link to it, while commands are running. A change that's under way goes to the old store, and leaves the new one alone. It may fail with 3 or 4 if the old one is removed, or if the link is switched just as it starts.

## What's proved, and what's only tested
It's proved that `at`, `rank`, `find`, `list`, `top` and `count` give the right answers, and that a change touches just the rows that you asked for. It's also proved that equal keys keep their order of arrival, that a batch does what its steps would do one at a time, and that finding a position reads at most one page at each level of the tree.

It's only tested that the next command finds what was saved, that a change survives a kill or a power cut, and that commands can run at the same time. Damage is caught by checksums as the program runs.

### What the proofs suppose
- They say what a command does if it gives an answer, and not that it will give one.
- They can't see the disk. So they suppose that nothing else changes the files in a store's folder, and that the rows beneath a page stay the same while a command relies on it.
- All but those of `at`, `list`, `count` and `remove` suppose that the rows were sorted to begin with. It's proved that each change keeps them so.
- Those of `load` suppose that the file where it keeps a copy of its input gives back what was written. That's checked as it runs.

### Proved, in more detail
The proofs are about the code that the commands run. `stet prove --list-claims` has their exact words.
- **Answers.** A command says that there's no such key, row or position only if that's so. Paging with `top` through a store that isn't changing shows each row once.
- **Changes.** Each commits just its own change, and prints the right positions or number of rows. A load of any size loses and repeats no row. A batch commits at most once, and not at all if one of its changes finds nothing.
- **Counts.** Each count in a page in memory equals the number of rows beneath it, through every split, merge and borrow, and the pages that a commit makes have those rows and counts. A child that's still on disk is taken at its stored count, which is checked when that page is read.
- **The order of writes.** A change is answered only after it has been synced to the journal. The journal is removed only after its pages have been copied to `pages` and synced. Before its commit, a large load puts new pages only in places that the store lists as free, or past its end.
- **Costs.** `rank` also reads at most one page at each level. After a change that met no failure, the journal's records take at most 256 pages, plus twice the room of the pages that it has to keep.
- **One store.** A command opens its store's folder by name at most once.

### Checked as it runs
Each page, the journal's index and each block of a load's copy is checked against its checksum whenever it's used. A page's level, count and last key are checked against its parent's entry, and no page is given contents twice in one commit.

### Only tested
- **Finding what was saved.** That covers writing and reading the journal's index, choosing between the journal and `pages`, and rewriting the journal. The engine is compared with a plain list, and the built program with `sort` on a million rows.
- **Kills, power cuts and failing disks.** These are simulated at the commands' file operations, and there are real kills too. The disk has to keep what it has synced, and leave alone the bytes that aren't being written.
- **Free pages.** Every page is either in the tree or free, and just once, so no change reuses a page that's still needed. `check` audits that.
- **Refusals.** Damage is reported, a sound store isn't refused, and a row is refused just when it's too large.
- **Sharing.** Commands can run at the same time, and keep to their store when it's swapped. A long listing doesn't show changes that are made while it's printed.
- **Permissions.** No file that a change writes is open to more users than `pages`. The tests read modes, owners and groups, and don't run as a second user.
- **Input and output.** That covers the command line, reading a batch's steps from its lines, the exit codes and the other messages.
- **Other costs.** Pages stay over a quarter full, free ones are reused, and `top`, `remove` and a batch's searches read few of them. Time and memory are only measured.

## Known limits
- **Copy a store only while it's idle, and restore the whole folder.** The latest changes are usually only in `journal`. Nothing checks that `pages` and `journal` belong together, so a bad copy can pass `check`.
- **Swap the whole folder, and never the files in it.** Replacing those, as by `mv new/* store/`, isn't noticed, and a change that's under way can harm the files that were moved in.
- **Nothing repairs a store.** Damage to the journal or to the list of free pages can stop changes for good. After a power cut, damage to the last change can undo it unreported.
- **Removed rows can still be read from `pages`,** until their room is reused.
- **The file of pages never shrinks.** A listing that's left unread, such as a forgotten `jump store list | less`, keeps large loads from reusing its room. That can make the file many times larger, for good.
- **With large pages, a batch can take gigabytes,** since it keeps the pages that it changes in memory until it commits. With pages of 65,536 bytes, 10,000 moves among 20 million short rows took 2.8 GB.
- **After a killed batch, questions can be slow and take much memory** until the next change, since each one checks all that the batch wrote.
- **A batch that's cut off just after a line feed looks whole,** so the lines before the cut are run.
- **A batch can be slow among many identical rows.** Its searches share their work, but if `remove` steps take more than eight copies of a row, the next step that names that row may have to search on through its key's rows.
- **Very long keys elsewhere in a store make `top` read more pages,** since they make the tree deeper. Beside 200,000 keys of 992 bytes, ten short rows took up to 65 reads.

## How fast it is
These times are for five million rows, with seven-digit keys and values of 20 to 60 bytes. Most of a short command's time goes to starting the program, and to the sync if it's a change. `python3 bench/leaderboard.py tmp/jump FOLDER` times such work on your machine.

| Work | Time | Peak memory |
|-|-|-|
| Load the rows, in no order | 1.0 s | 3.7 MB |
| Load 100,000 more | 0.38 s | 3.4 MB |
| One `at`, `rank` or `top`, or a `list` of 50 rows | 1 ms | 1.5 MB |
| One `insert` or `delete`, or a `remove` of 1,000 rows | 1.5 ms | 1.5 MB |
| List every row | 0.26 s | 1.4 MB |
| `check` | 0.13 s | 1.0 MB |
| A batch of 10,000 `find` steps | 0.09 s | 4.0 MB |
| A batch of 10,000 moves, which take 9 s as commands | 0.46 s | 320 MB |
| The same among a million ties, which take 3 minutes as commands | 0.61 s | 123 MB |

## How it's built
The rows are in a tree of pages, and each branch records how many rows lie beneath each of its children. NOTES.md has the rules that must always hold. These modules are in src/.
- **Commands** are read by main.stet and run by commands.stet, and reply.stet words their answers. Each small change, each `find` and each line of a batch is a step, in step.stet. sightings.stet lets a batch's searches share their work.
- **Steps and `top`** use store.stet. tree.stet changes the tree and lookup.stet searches it, on pages that pager.stet decodes. leaders.stet puts rows in `top`'s order.
- **Other questions** use snapshot.stet, which looks at pages where they were read, by page_view.stet.
- **A load** is sorted by sorter.stet, a chunk at a time. If it has over 64 rows, bulk.stet merges it into the tree in one pass, and builder.stet writes the new pages straight to unused places.
- **A commit** goes through page_file.stet, and adds a record to the journal by journal_file.stet. Readers take the journal's pages in place of the file's, until a writer *applies* it by copying them over. Only store_folder.stet makes or removes a file.
- **The claims** take their words from modules that aren't built, such as tree_rows.stet, which says what rows a tree stands for, and outcome.stet, which says what steps do to them.

A module's tests are beside it. Those in src/end_to_end/ run whole commands on a simulated machine, and the scripts in test/ run the built program. `stet prove --thorough` and `stet test --thorough --scripts` check everything.

src/main.counts is a profile that makes the program a few percent quicker. After renaming or rewriting the busiest code, take it again with `stet build --profile -- python3 bench/leaderboard.py tmp/main FOLDER`.
