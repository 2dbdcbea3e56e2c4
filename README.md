# jump

A storage engine that keeps rows sorted by key in a tree of disk pages, and a command that drives it. Each branch records how many rows lie beneath each of its children, so the millionth row is as quick to reach as the first. Changes are journaled, and each answer says how many pages were read.

## Running it
Build it with `stet build -o tmp/jump`, and put that on your PATH. A store is a folder, and positions count from 0.

```console
$ jump fruit create
created, with pages of 4096 bytes
pages read: 0
$ seq 1000000 | awk '{ printf "apple %07d\tcrate %d\n", $1, $1 % 7 }' | jump fruit load
inserted 1,000,000 rows
pages read: 1
$ jump fruit at 999999
999999	apple 1000000	crate 1
pages read: 3
$ jump fruit insert 'apple 0500000' late
inserted at position 500000
pages read: 3
$ jump fruit list 499999 2
499999	apple 0500000	crate 4
500000	apple 0500000	late
pages read: 3
$ jump fruit remove 10 900000
removed 900,000 rows
pages read: 5
$ jump fruit rank 'apple 1000000'
rank 100000
pages read: 3
```

| `jump STORE …` | What it does |
|-|-|
| `create [--page-size BYTES]` | Makes an empty store. Pages have 4,096 bytes, or a power of two from 256 to 65,536 |
| `insert KEY [VALUE]` | Adds a row, after any others with its key |
| `load` | Adds a row for each `KEY<tab>VALUE` line of standard input, as one change |
| `delete KEY` | Removes every row with that key |
| `remove POSITION [COUNT]` | Removes one row, or a span, without reading the pages inside the span |
| `at POSITION` | Prints a row's position, key and value |
| `list [POSITION] [COUNT]` | Prints rows from a position on |
| `rank KEY` | Prints how many rows have smaller keys |
| `count` | Prints the number of rows and of levels |
| `check` | Recounts every row, and accounts for every page |

Keys sort as bytes. A key and its value together can take a quarter of a page less 32 bytes, which is 992 by default.

| Exit code | Meaning |
|-|-|
| 0 | Answered, and any change is durable |
| 1 | There's no such key or position |
| 2 | A bad request |
| 3 | A file failed or is damaged, and no row was changed |
| 4 | A change may have been made, but couldn't be confirmed. Look before you repeat it |

## How fast it is
`python3 bench/leaderboard.py tmp/jump FOLDER` times a leaderboard with seven-digit keys and values of 20 to 60 bytes. Most of a short command's time goes to starting the program, and to the sync if it's a change.

| Work | Time | Peak memory |
|-|-|-|
| Load five million rows in no order | 1.0 s | 3.6 MB |
| Load 100,000 more | 0.38 s | 3.4 MB |
| One `at`, `rank` or `list` of 50 rows | 0.8 ms | 1.5 MB |
| One `insert`, `delete` or `remove` of 1,000 rows | 1.5 ms | 1.5 MB |
| List every row | 0.26 s | 1.4 MB |
| `check` | 0.13 s | 1.0 MB |
| Load two million sorted rows into a new store | 0.36 s | 3.7 MB |

## How it's built
- **Small changes** go through src/store.stet. tree.stet changes the tree and lookup.stet searches it, both on the decoded pages of page.stet. pager.stet and free_space.stet move those to and from page_file.stet. listing.stet says, for the proofs, which rows a tree stands for.
- **Questions** go through snapshot.stet, which looks at pages where they were read, by page_view.stet.
- **A load** is sorted by sorter.stet, a batch at a time, and the batches are merged by sorted_rows.stet. If it has over 64 rows, bulk.stet merges it into the tree in one pass, and builder.stet writes the new pages straight to places that the committed tree doesn't use.
- **A commit** adds a record to the journal, by journal_file.stet, and syncs that. Readers take the journal's pages in place of the file's, until a writer applies it. journal.stet reads a journal that the first release left behind.

src/main.counts is a profile of the leaderboard, which makes the program a few percent quicker. Take it again, with `stet build --profile`, after rewriting the busiest code.

## What's proved
- In a decoded page, every count equals the number of rows beneath it, through every split, merge and borrow. A child that is still on disk is taken at its stored count, which is checked against that page each time that the tree reads it.
- Finding a row by position, or a key's rank, reads at most one page at each level.
- A commit succeeds only after its journal has been saved or synced. A journal is applied only after that, or once it's found sealed or has been saved again, and it's removed only after a sync has succeeded.
- Decoding a tree page, or finding its entries in place, never panics, whatever its bytes.

The next four are proved of the calls in store.stet that succeed, up to the commit. They suppose that the stored pages don't change while they're read, and the last three that the rows were sorted to begin with. The commands `insert`, `delete` and `remove` use these calls. `at`, `rank` and a load of over 64 rows use quicker code, whose answers are only tested.
- The row found at a position is the one with that many rows before it.
- A key's rank is the number of rows with smaller keys.
- An insert goes after exactly the rows whose keys aren't greater, so equal keys keep their order of arrival. The other rows stay as they were, and all are still sorted.
- Removing a span or deleting a key removes just those rows, and leaves the rest in their order.

## What's only tested
- That `at`, `rank`, `list` and `count` give the answers that store.stet gives, on sound stores and on damaged ones, and that `check` agrees with a plain audit.
- That a load is sorted with equal keys in their order of arrival, and that merging it leaves the right rows and counts.
- That what's committed reads back the same, with its counts. The engine is compared with a plain list and audited at each commit, and the built program is compared with `sort` on a million rows.
- That a change is whole or absent, with the right counts, after a kill, a power cut or a failing disk. These are simulated at the commands' file operations, and there are real kills too. The disk has to keep what it has synced, and leave alone the bytes that aren't being written.
- The command's input and output, commands that run at the same time, and that a long listing doesn't show changes made while it's printed.
- That pages stay over a quarter full, that free pages are reused, and that removing a span reads few pages.
- That damage is reported. Every page has a checksum, as does the journal's index, and each is checked whenever it's used.
