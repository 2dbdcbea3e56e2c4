# jump

A storage engine that keeps rows sorted by key in a tree of disk pages, and a command that drives it. Each branch records how many rows lie beneath each of its children, so the millionth row is as quick to reach as the first. Changes are journaled, and each answer says how many pages were read.

## Running it
Build it with `stet build -o tmp/jump`, and put that on your PATH. A store is a folder, and positions count from 0.

```console
$ jump fruit create
created, with pages of 4096 bytes
pages read: 0
$ seq 1000000 | awk '{ printf "apple %07d\tcrate %d\n", $1, $1 % 7 }' | jump fruit load
inserted 1,000,000 rows
pages read: 1
$ jump fruit at 999999
999999	apple 1000000	crate 1
pages read: 3
$ jump fruit insert 'apple 0500000' late
inserted at position 500000
pages read: 3
$ jump fruit list 499999 2
499999	apple 0500000	crate 4
500000	apple 0500000	late
pages read: 3
$ jump fruit remove 10 900000
removed 900,000 rows
pages read: 5
$ jump fruit rank 'apple 1000000'
rank 100000
pages read: 3
```

| `jump STORE …` | What it does |
|-|-|
| `create [--page-size BYTES]` | Makes an empty store. Pages have 4,096 bytes, or a power of two from 256 to 65,536 |
| `insert KEY [VALUE]` | Adds a row, after any others with its key |
| `load` | Adds a row for each `KEY<tab>VALUE` line of standard input, as one change |
| `delete KEY` | Removes every row with that key |
| `delete KEY VALUE` | Removes just the first row with that key and that value, which may be empty |
| `remove POSITION [COUNT]` | Removes one row, or a span, without reading the pages inside the span |
| `move KEY NEWKEY VALUE` | Gives a new key to the first row with KEY and VALUE, and prints where it was and now is. It goes after any others with NEWKEY, or stays put if that's KEY |
| `batch` | Runs a step for each line of standard input, as one change |
| `at POSITION` | Prints a row's position, key and value |
| `find KEY VALUE` | Prints the first row with that key and that value, as `at` does |
| `list [POSITION] [COUNT]` | Prints rows from a position on |
| `top [COUNT] [SKIP]` | Prints ten rows, or COUNT up to 1,000, from the highest key down, after passing over SKIP of them |
| `rank KEY` | Prints how many rows have smaller keys |
| `count` | Prints the number of rows and of levels |
| `check` | Recounts every row, accounts for every page, and reads each one that's in the journal |

Keys sort as bytes. A key and its value together can take a quarter of a page less 32 bytes, which is 992 by default. Put `--` before a key or a value that may begin with a dash, or `-h` would print the help and exit with 0. The first `--` is never a key or a value, so to name a value of `--`, write `delete -- KEY --`. For `insert` and `delete`, it's a bad request if the first `--` is the last argument.

| Exit code | Meaning |
|-|-|
| 0 | Answered, and any change is durable |
| 1 | There's no such key, row or position |
| 2 | A bad request |
| 3 | A file failed or is damaged, and no row was changed |
| 4 | A change may have been made, but couldn't be confirmed. Look before you repeat it |

### Swapping in a store
You can move, remove or replace a store's folder, or switch a link to it, while commands are running. Each keeps to the store that it opened, or fails with 3 or 4, as it may if that's removed or the link is switched just as it starts. So a change that's under way goes to the old store, and leaves the new one alone.

### Who can read a store
The permissions of the file `pages` decide. `create` gives it those of any new file. Each new `journal` gets its mode, group and access list, whatever the umask, so a private store stays private and a shared one stays shared. A load's copy of its input is private.

### Leaders
`top` prints each row as `at` does, with its usual position. Rows with equal keys keep their order of arrival here too, so whoever reached a score first leads.

```console
$ jump race create > /dev/null
$ printf '0900\tann\n0700\tbob\n0900\tcy\n' | jump race load > /dev/null
$ jump race top 2
1	0900	ann
2	0900	cy
pages read: 1
$ jump race top 2 2
0	0700	bob
pages read: 1
```

### Batches
A step is `insert`, `delete`, `remove`, `move`, `find`, `at` or `rank`, and then that command's arguments, each after a tab. VALUE is the rest of the line, and there are no options or quotes. Each step sees what the earlier ones did, and their answers are printed once the whole change is durable.

```console
$ jump board create > /dev/null
$ printf 'insert\t0700\tann\ninsert\t0800\tbob\n' | jump board batch
inserted at position 0
inserted at position 1
pages read: 1
$ printf 'move\t0700\t0900\tann\nmove\t0800\t0600\tcy\n' | jump board batch
line 2: no such row
pages read: 1
$ jump board find 0700 ann
0	0700	ann
pages read: 1
```

- A `find`, `at` or `rank` that finds nothing says so, and the batch goes on. If a `delete`, `remove` or `move` finds nothing, the batch changes nothing and exits with 1.
- A blank line, an unknown step, wrong arguments, too large a row, a line of over 65,536 bytes, a 10,001st line or a last line with no line feed is a bad request, whatever the other steps would find. The first is named on standard error.
- So input that's cut short inside a line changes nothing. An empty input is an empty batch.
- A batch holds up no other command while it waits for its input, or for its output to be read. One with only questions writes nothing, and runs beside other readers.

## Known limits
- **Copy a store only while it's idle, and restore the whole folder.** The latest changes are usually only in `journal`. Nothing checks that `pages` and `journal` belong together, so a bad copy can pass `check`.
- **Swap the whole folder, and never the files in it.** Replacing those, as by `mv new/* store/`, isn't noticed, and a change that's under way can harm the files that were moved in.
- **Nothing repairs a store.** Damage to the journal or to the list of free pages can stop changes for good. After a power cut, damage to the last change can undo it unreported.
- **Removed rows can still be read from `pages`,** until their room is reused.
- **The file of pages never shrinks.** A listing that's left unread, such as a forgotten `jump store list | less`, keeps large loads from reusing its room. That can make the file many times larger, for good.
- **With large pages, a batch can take gigabytes,** since it keeps the pages that it changes in memory until it commits. With pages of 65,536 bytes, 10,000 moves among 20 million short rows took 2.8 GB.
- **After a killed batch, questions can be slow and take much memory** until the next change, since each one checks all that the batch wrote.
- **A batch that's cut off just after a line feed looks whole,** so the lines before the cut are run.
- **A batch can be slow among many identical rows.** Its searches share their work, but if `remove` steps take more than eight copies of a row, the next step that names that row may have to search on through its key's rows.
- **Very long keys elsewhere in a store make `top` read more pages,** since they make the tree deeper. Beside 200,000 keys of 992 bytes, ten short rows took up to 65 reads.

## How fast it is
`python3 bench/leaderboard.py tmp/jump FOLDER` times a leaderboard with seven-digit keys and values of 20 to 60 bytes. Most of a short command's time goes to starting the program, and to the sync if it's a change.

| Work | Time | Peak memory |
|-|-|-|
| Load five million rows in no order | 1.0 s | 3.7 MB |
| Load 100,000 more | 0.38 s | 3.4 MB |
| One `at`, `rank` or `list` of 50 rows | 0.8 ms | 1.5 MB |
| One `insert`, `delete` or `remove` of 1,000 rows | 1.5 ms | 1.5 MB |
| List every row | 0.26 s | 1.4 MB |
| `check` | 0.13 s | 1.0 MB |
| Load two million sorted rows into a new store | 0.36 s | 3.7 MB |

These were timed by hand, with rows of the same size.

| Work | Time | Peak memory |
|-|-|-|
| 10,000 `move` commands, among five million rows | 9 s | |
| The same moves as one batch | 0.46 s | 320 MB |
| A batch of 10,000 `find` steps | 0.09 s | 4.0 MB |
| 10,000 `move` commands, among a million ties with short values | 180 s, going by 200 of them | |
| The same moves as one batch | 0.61 s | 123 MB |
| A batch of 10,000 `find` steps among those ties | 0.04 s | 4.5 MB |
| One `find` or `move` of the last of a million ties | 0.04 s | 0.6 MB |
| One `top` of ten rows among five million, which read 10 to 18 pages for 2,000 random SKIPs | 1 ms | 0.6 MB |
| `top 1000` of the largest rows, in the largest pages | 0.06 s | 57 MB |

Where a key has more than a few thousand rows, a batch's searches share their work, and go through those rows about twice in all.

## How it's built
- **Small changes** go through src/store.stet. tree.stet changes the tree and lookup.stet searches it, both on the decoded pages of page.stet. pager.stet and free_space.stet move those to and from page_file.stet.
- **Steps** are in step.stet. A batch, a `find` and each small change run them on an open store, and then commit once if they have to. reply.stet words their answers, and step_text.stet reads a batch's input. sightings.stet keeps what a batch's searches have seen, and trail.stet where the copies of one named row are.
- **`top`** asks an open store too, by leaders.stet. It reads one span of rows, and looks further only at the keys on that span's two ends.
- **Other questions** go through snapshot.stet, which looks at pages where they were read, by page_view.stet. printout.stet has a listing's text.
- **A load** is sorted by sorter.stet, a chunk at a time (load_chunk.stet), and the chunks are merged by sorted_rows.stet. If it has over 64 rows, bulk.stet merges it into the tree in one pass, and builder.stet writes the new pages straight to places that the committed tree doesn't use.
- **A commit** adds a record to the journal, by journal_file.stet, and syncs that. Readers take the journal's pages in place of the file's, until a writer applies it. While a long listing rules that out, writers rewrite it to keep it small. first_release_journal.stet reads a journal that the first release left behind.
- **The folder** is opened once, by store_folder.stet, which has every file's name and is the only module that makes or removes one. permissions.stet says whether a journal is open to more users than the pages.
- **The claims** take their words from modules that aren't built. tree_rows.stet says which rows a tree stands for, outcome.stet what steps do to them and print, standings.stet how `top` orders them, encoding.stet what a page's bytes mean, and input_rows.stet what a load's input does. sorting.stet, tournament.stet and merging.stet say what a stable sort and its merges give.

src/main.counts is a profile of the leaderboard, which makes the program a few percent quicker. Take it again, with `stet build --profile`, after rewriting the busiest code.

## What's proved
These are about the code that the commands run. `stet prove --list-claims` has their exact words.

They all suppose that nothing else changes the files inside a store's folder.

### One store
- A command opens its store's folder by name at most once, and reaches files only through the functions of store_folder.stet that take that open folder. That those keep to it when it's moved, removed or replaced is only tested, at each file operation.

### Answers and changes
These say what a command does if it gives an answer, and not that it will give one. A proof can't see the disk, so they suppose that the rows beneath a page stay the same while a command relies on it. All but `at`, `list`, `count` and `remove` also suppose that the rows were sorted to begin with.
- `at` answers with the row that has that many rows before it, and says that there's none only if that's so.
- `rank` answers with the number of rows with smaller keys, and says whether any row has the key.
- `list` gives one line for each row that was asked for, in order and with its position, however it's cut into pieces.
- `top` gives the line that `at` would for each row that was asked for. They come from one order, which has every row just once, with higher keys first and equal keys in their order of arrival. So if nothing changes between them, `top 10` and then `top 10 10` show the rows that `top 20` would. It says that SKIP is past the end only if that's so.
- `top` opens the store once, as a reader, and after that only reads. Its defaults and its limit on COUNT are only tested.
- An insert goes after exactly the rows whose keys aren't greater, so equal keys keep their order of arrival. The other rows stay as they were, and all are still sorted.
- Removing a span or deleting a key removes just those rows, and leaves the rest in their order. `remove` refuses only a span that runs past the end, and `delete` says that there's no such key only if that's so.
- `find`, `delete KEY VALUE` and `move` act on the first row with that key and that value, and say that there's no such row only if that's so. `find` prints it with its position, and `delete` removes it alone.
- A move puts the row, with its value, after exactly the other rows whose keys aren't greater than its new one, or leaves it in place if its key is the same. All the other rows stay, in their order.
- `insert`, `remove`, `delete` and `move` commit just that change, and print its positions or its number of rows. `count` prints the number of rows.
- A batch gives the answers and commits the rows that its steps would if they were run singly, however many rows are tied, and whatever its searches remember. If one of its changes finds nothing, it commits nothing, and gives just the first such answer, with its line number. Reading the steps from their lines, and refusing a line that's cut short, is only tested.
- A batch opens the store once, after it has read its input, and commits at most once. With only questions, it opens the store as a reader and doesn't commit, and so does `find`. No step runs if a row is too large or a line was found to be bad. Which line is named is only tested.
- A load of any size commits the old rows and one for each line of its input, sorted, with none lost or repeated. Each key has its old rows and then its new ones, in the order of their lines. This also supposes that the scratch file, where it keeps a copy of its input, gives back what was written to it, which is checked as it runs.
- A load asks for at most a megabyte of its input at a time, and each time that it moves rows to the scratch file, under 64 KB of them stay behind in memory. Its memory as a whole is only measured.
- A load opens the store again only after its merge has failed and closed it, so it doesn't wait for its own lock.

### Counts and bytes
- In a decoded page, every count equals the number of rows beneath it, through every split, merge and borrow. A child that is still on disk is taken at its stored count, which is checked against that page each time that it's read.
- The count that a commit or a large load (of over 64 rows) stores for a page is the sum of the counts in that page's own bytes.
- The pages that a commit makes have the rows and counts that were in memory, and each is in the record that it adds to the journal. That the record's index is written correctly, so that a later command finds those pages, is only tested.
- If a page's bytes are accepted, whether by decoding or in place, they give the entries that were written. Decoding a tree page, or finding its entries in place, never panics, whatever its bytes.

### Pages read
- Finding a row by position, or a key's rank, reads at most one page of the tree at each level.

### The journal
Each change adds a *record* to the journal, with its pages and an index. The record is *sealed* once it's known to be on the disk. The journal is *applied* by copying its pages to the file of pages.
- Opening a store also reads the journal's index, which isn't counted in `pages read`. With a sealed journal that's four reads at most: its start, one index and a few bytes more. After a crash, it checks only the pages of records after the sealed one. Only a journal that isn't in this release's format is read whole.
- After a change that met no failure, the journal's records take at most 256 pages, plus twice the room of one copy of each page that it has to keep.

### What's written, and when
A long listing *pins* the file of pages, by a lock, while it's being printed.
- Before its commit, a large load writes only pages past the end of the committed store, and pages that were read from that store's free list as holding nothing. It takes those only if no listing had the file pinned. It also fills the file with zeros past the part that the store relies on. The proof stops at the free list: that the list shares no page with the tree is only tested.
- The pages that a large load wrote are synced before its record is added.
- A change is answered only after its record has been saved durably in a new journal, or written and then synced. A record isn't sealed before that.
- A journal is applied only after that, or once it's found sealed or has been saved again, and only if no listing had the file pinned. It's removed only after each of its pages has been read, has passed its checksum and has been written to its place, and the file has been synced since.
- A commit whose journal is due, but can't be applied or rewritten, gives the cause. Printing that warning is only tested.

## What's checked as it runs
- Every page has a checksum, as does the journal's index, and each is checked whenever it's used. So are a page's level, count and last key, against its parent's entry.
- Each block of a load's scratch file is checked against its checksum as it's read back.
- No page is given contents twice in one commit.

## What's only tested
- That every page is either in the tree or free, and just once, so that no change reuses a page that's still needed. `check` audits that, the tests run it after each commit, and it's compared with a plain audit.
- That a later command finds what was committed: writing and reading the journal's index, choosing between the journal and the file, and rewriting the journal. The engine is compared with a plain list, and the built program with `sort` on a million rows.
- That a change, including a move or a batch, is whole or absent, with the right counts, after a kill, a power cut or a failing disk, and that a reader then checks only the journal's last record or two. These are simulated at the commands' file operations, and there are real kills too. The disk has to keep what it has synced, and leave alone the bytes that aren't being written.
- That a sound store is never refused as damaged, that damage is reported, that a store which passes `check` can be read and changed, and that a row is refused just when it's too large.
- That no file that a change writes is open to more users than `pages`, at any moment. The tests read modes, owners and groups, and don't run as a second user.
- The command line, the exit codes, the rest of the output, commands that run at the same time, and that a long listing doesn't show changes made while it's printed.
- That pages stay over a quarter full, that free pages are reused, that `top` and removing a span read few pages, that the search for a named row keeps to its key's pages, and that a batch's searches share their work. The memory that a search, a batch or `top` takes is only measured.
