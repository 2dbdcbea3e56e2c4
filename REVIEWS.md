# Reviews

## 2027-01-07, of 15379d1

### Bugs

**1. A store that's swapped in while a change to the old one is running loses committed rows, or is ruined.**

```sh
jump s create; seq 1000000 | awk '{ printf "%07d\told\n", $1 }' | jump s load
jump new create; seq 1000 | jump new load; jump new insert ann 1
seq 10000 | awk '{ printf "move\t%07d\t%07d\told\n", $1 * 99, $1 * 99 + 1 }' > moves
jump s batch < moves > /dev/null & sleep 0.1; mv s s.old; mv new s; wait
jump s find ann 1; jump s check
```

The right answer is `1000	ann	1`, and 1,001 rows. That insert was answered, and nothing asked for the row to go (NOTES.md, rules 4 and 5). The batch could fairly land in either store, or fail, but not harm the other. Nothing warns against swapping in a rebuilt store, and NOTES.md tells users to handle a store as a whole folder.

In five runs of five, the batch exited with 0, `find` printed `no such row`, and `check` said `ok: 1,000 rows`. The row is there if the swap comes after the `wait`. The same timing also gave these:
- With a million rows in `new`, `count`, `at`, `find` and `check` then all said `the store is damaged: page 0 doesn't match the size of the file`. So they did when `s` was a link, and was switched by `ln -sfn new s`.
- With `rm -rf s; mv new s`, the batch failed, and the new store still lost its last insert and passed `check`.
- With no file `journal` in the old store, and a batch of slow `find` steps and one `insert`, the insert was answered. But the old store didn't have the row, and the new one was reported as damaged.

**2. Among many ties, a batch takes minutes, and every other command waits for it.** A million players have yet to score, and 10,000 of them do:

```sh
jump t create; seq 1000000 | awk '{ printf "0000\tplayer%d\n", $1 }' | jump t load
seq 10000 | awk '{ printf "move\t0000\t0100\tplayer%d\n", $1 * 618033 % 1000000 }' > moves
time jump t batch < moves > /dev/null & sleep 1; time jump t top 1
```

It should take seconds: `list` piped to awk picks out 10,000 such players in 0.3 s. The ticket for batches (6092e17) expects a million ties, and says that 10,000 moves in a batch should be several times quicker than 10,000 commands.

The batch gave the right rows, but took 225 s, and `top` waited for 224 s. The 10,000 commands took 354 s, so it was just 1.6 times as quick. README.md says that a batch "gains less where there are many ties", but its only example is still five times as quick.

### Gaps for the owner to decide
README.md or NOTES.md names or implies each of these. I tried them, and each could hurt a user.
- **One bad bit in the journal can end all changes for good.** With a bit flipped in a leaf there, 72 inserts elsewhere succeeded, and only the last warned. After that, changes exited with 3, even a `remove` of the damaged rows. A full `list` printed nothing, and no command repairs a store or saves its sound rows.
- **Nothing checks that `pages` and `journal` belong together.** A copy without its journal lacked three answered inserts, and passed `check`. Restoring a backup that had no journal, by `cp backup/* s/`, left a state that never existed: an earlier move was undone, a later delete was kept, and `check` passed.
- **A batch that's cut short can delete more than was meant.** Its last line needs no line feed, so `delete<tab>0700<tab>ann`, cut after the key, deleted all three rows with that key and exited with 0.
- **A VALUE of `--` is dropped,** unless `--` came earlier. So `delete k --` deleted all five rows with that key, and not the one whose value was `--`.
- **Removed rows can still be read from the file.** After all 100,000 rows were removed, grep found 99,714 of their values in `pages`.
- **A batch's memory can be many times the store's size.** With pages of 65,536 bytes, 10,000 moves among 20 million short rows took 2.8 GB, for a store of 230 MB. The owner has accepted that a batch keeps its pages, but was shown figures only up to 320 MB.

### What I tried without finding a bug
- 544 random runs of 80 commands against a plain list, with `check` after each. They had pages of 256 to 65,536 bytes, ties, the largest rows, keys that aren't UTF-8, loads on both sides of 64 rows, batches, `top`, and listings left unread meanwhile.
- In 287 of those runs, kills, I/O errors and a full disk at real system calls. Each change was whole or absent, as its exit code said. I didn't try power cuts.
- A bit flipped in every byte of a small store's journal and every fifth of its pages, both files cut short at many places, and zeroed blocks. Each question gave the right answer or exited with 3.
- Four writers with loads and checks at once, `list` piped into `load`, `batch` and `delete` on the same store, a store reached through a link, one inside another, and one renamed during a batch.
- Odd and huge numbers, closed input and output, and `top` on a tree of ten levels, which read 19 to 28 pages.
