# Reviews

## 2027-01-07, of 15379d1

### Bugs

**1. A store that's swapped in while a change to the old one is running loses committed rows, or is ruined.**

```sh
jump s create; seq 1000000 | awk '{ printf "%07d\told\n", $1 }' | jump s load
jump new create; seq 1000 | jump new load; jump new insert ann 1
seq 10000 | awk '{ printf "move\t%07d\t%07d\told\n", $1 * 99, $1 * 99 + 1 }' > moves
jump s batch < moves > /dev/null & sleep 0.1; mv s s.old; mv new s; wait
jump s find ann 1; jump s check
```

The right answer is `1000	ann	1`, and 1,001 rows. That insert was answered, and nothing asked for the row to go (NOTES.md, rules 4 and 5). The batch could fairly land in either store, or fail, but not harm the other. Nothing warns against swapping in a rebuilt store, and NOTES.md tells users to handle a store as a whole folder.

In five runs of five, the batch exited with 0, `find` printed `no such row`, and `check` said `ok: 1,000 rows`. The row is there if the swap comes after the `wait`. The same timing also gave these:
- With a million rows in `new`, `count`, `at`, `find` and `check` then all said `the store is damaged: page 0 doesn't match the size of the file`. So they did when `s` was a link, and was switched by `ln -sfn new s`.
- With `rm -rf s; mv new s`, the batch failed, and the new store still lost its last insert and passed `check`.
- With no file `journal` in the old store, and a batch of slow `find` steps and one `insert`, the insert was answered. But the old store didn't have the row, and the new one was reported as damaged.

**2. Among many ties, a batch takes minutes, and every other command waits for it.** A million players have yet to score, and 10,000 of them do:

```sh
jump t create; seq 1000000 | awk '{ printf "0000\tplayer%d\n", $1 }' | jump t load
seq 10000 | awk '{ printf "move\t0000\t0100\tplayer%d\n", $1 * 618033 % 1000000 }' > moves
time jump t batch < moves > /dev/null & sleep 1; time jump t top 1
```

It should take seconds: `list` piped to awk picks out 10,000 such players in 0.3 s. The ticket for batches (6092e17) expects a million ties, and says that 10,000 moves in a batch should be several times quicker than 10,000 commands.

The batch gave the right rows, but took 225 s, and `top` waited for 224 s. The 10,000 commands took 354 s, so it was just 1.6 times as quick. README.md says that a batch "gains less where there are many ties", but its only example is still five times as quick.

### Gaps for the owner to decide
README.md or NOTES.md names or implies each of these. I tried them, and each could hurt a user.
- **One bad bit in the journal can end all changes for good.** With a bit flipped in a leaf there, 72 inserts elsewhere succeeded, and only the last warned. After that, changes exited with 3, even a `remove` of the damaged rows. A full `list` printed nothing, and no command repairs a store or saves its sound rows.
- **Nothing checks that `pages` and `journal` belong together.** A copy without its journal lacked three answered inserts, and passed `check`. Restoring a backup that had no journal, by `cp backup/* s/`, left a state that never existed: an earlier move was undone, a later delete was kept, and `check` passed.
- **A batch that's cut short can delete more than was meant.** Its last line needs no line feed, so `delete<tab>0700<tab>ann`, cut after the key, deleted all three rows with that key and exited with 0.
- **A VALUE of `--` is dropped,** unless `--` came earlier. So `delete k --` deleted all five rows with that key, and not the one whose value was `--`.
- **Removed rows can still be read from the file.** After all 100,000 rows were removed, grep found 99,714 of their values in `pages`.
- **A batch's memory can be many times the store's size.** With pages of 65,536 bytes, 10,000 moves among 20 million short rows took 2.8 GB, for a store of 230 MB. The owner has accepted that a batch keeps its pages, but was shown figures only up to 320 MB.

### What I tried without finding a bug
- 544 random runs of 80 commands against a plain list, with `check` after each. They had pages of 256 to 65,536 bytes, ties, the largest rows, keys that aren't UTF-8, loads on both sides of 64 rows, batches, `top`, and listings left unread meanwhile.
- In 287 of those runs, kills, I/O errors and a full disk at real system calls. Each change was whole or absent, as its exit code said. I didn't try power cuts.
- A bit flipped in every byte of a small store's journal and every fifth of its pages, both files cut short at many places, and zeroed blocks. Each question gave the right answer or exited with 3.
- Four writers with loads and checks at once, `list` piped into `load`, `batch` and `delete` on the same store, a store reached through a link, one inside another, and one renamed during a batch.
- Odd and huge numbers, closed input and output, and `top` on a tree of ten levels, which read 19 to 28 pages.

## 2027-01-07, second review, of daec920
The code is the same as above, so those bugs and gaps are still open. This review looked elsewhere.

### Bugs

**3. After a store's files are made private, a change copies its rows to a file that anyone may read.**

```sh
umask 022
jump s create; seq 1000 | awk '{ printf "%04d\tsecret%d\n", $1, $1 }' | jump s load
chmod 600 s/*
jump s insert 0500 a; jump s insert 0500 b
ls -l s; grep -ao 'secret[0-9]*' s/journal | sort -u | wc -l
```

Both files should still be `-rw-------`. Their owner closed both to other users, and an insert shouldn't open one again. Nothing says that it's the folder that has to be protected.

`journal` was `-rw-r--r--`, with no warning, and had 120 of the rows from before the `chmod`. On a million rows with `chmod 660`, 150 inserts left 12,672 of the old rows in a journal of mode 644, which the group also may no longer write. I saw the modes and the contents, but didn't try as a second user.

**4. A store can't be named by a path that ends in `/.`.** This one is minor, and changes no row.

```sh
jump s create; jump s/. count
```

The right answer is `0 rows in 1 level`, since that's the same folder. `s/`, `s/./`, `s/sub/..` and `.` all work. A script gets such a path from `"$PWD/$dir"`, when `dir` is `.`.

It printed `"(an invalid path, such as one with a name that's empty, . or .., or contains a slash)": the path or the operation is invalid`, and exited with 3, which README.md gives for a file that failed or is damaged. So did `insert` and `check`. `jump n/. create` failed likewise, and left an empty folder `n`.

### Gaps for the owner to decide
- **A copy of a store that's in use is usually wrong, and often passes `check`.** NOTES.md says only to copy the whole folder, and there's no command for a backup. I took 30 copies of a 234 MB store by `cp -r`, while single `move` commands ran, and `cp` exited with 0 each time. One was right, 11 were reported as damaged, and 18 passed `check` with rows that the store had at no moment of the copy. On 300,000 short rows, all 299 copies that `cp` finished were right, so a trial on a small store won't show it.
- **A listing that's left unread can make the file many times larger, for good.** With `jump s list | sleep 25` running on a million rows (23 MB), 100 loads of 2,000 scattered rows grew the store to 853 MB. It stayed at 850 MB after the listing ended. Without the listing, it took 46 MB. A `list | less` that's forgotten could fill the disk.
- **After a killed batch, a question can read more than the whole store.** I killed a batch of 10,000 moves among five million rows (121 MB) at its sync. Each `at` then read 125 MB, took 120 MB of memory and 0.08 s, and said `pages read: 4`. That lasts until the next change. The ticket in 79847fd objected to much the same, after a killed insert.
- **One bad bit in a free page can stop a sound store from growing.** With a bit flipped in the first page of the free list, every row could be listed, but `check` and an insert that needed a new page exited with 3. A load worked again only once I'd removed more rows.
- **After a power cut, damage to the last change undoes it without a word.** The seal isn't synced, so a power cut can lose it. With the earlier seal put back and one bit flipped in the last record, an answered insert was gone, and `check` said `ok`. It takes both faults.
- **Long keys elsewhere in a store can take `top` past a few dozen reads** (NOTES.md, rule 9). 200,000 keys of 992 bytes, inserted in falling order, made 17 levels. Ten short tied rows above them then took 49 to 65 reads. In rising or random order, they took 31 to 41.

### What I tried without finding a bug
- Power cuts, by replaying the built program's system calls and dropping any unsynced sectors, sizes and names. That was 589 random runs of 50 changes, and about 126,000 states of the disk, with kills, I/O errors and a pinned file among them. Runs also went on from those states. Each passed `check`, had every answered change, and had the others whole or not at all. The replay did fail when I had it ignore the syncs of `pages`.
- Stores that the first release left when killed at five points of a commit, and changes by two later releases among those runs.
- An 8 GB store with the largest keys, a batch on it that was killed while saving a journal of over 3 GB, 100 million empty rows, and 20 million rows in pages of 256 bytes.
- Input from a terminal, a socket that's reset, a nonblocking pipe, a file that's partly read, a folder and /dev/zero. Signals while a load or a batch waits for input, and a broken standard error while a change waits for the lock.
- Every Unicode character that an argument can have, as a value. Keys and folders that look like commands or options, `pages` as a link out of the folder, and a folder with someone else's `pages` or `journal`.
- `pages read` against the real reads of nine commands, four `create` commands at once, and `top` beside 32 busy writers, where nothing waited for over 0.3 s.
