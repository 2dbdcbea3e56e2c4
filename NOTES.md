# Notes

## Rules that must always hold
1. Every stored count equals the number of rows beneath it, even after a kill.
2. Rows are listed in the order of their keys, which for `top` is from the highest down, and rows with equal keys keep their order of arrival. If I page through a store that isn't changing, I see every row exactly once, in that order, whatever COUNT I use.
3. Finding a row by position reads only one page at each level of the tree.
4. With the default page size, ten short rows from `top` cost a few dozen page reads at most, even among millions of rows and with a large SKIP. Very long keys elsewhere are a known limit, which README.md gives.
5. A change adds, removes or moves just the rows that I asked for, and only in the store that it opened. No other row is lost, repeated or moved.
6. A change is made completely or not at all, even after a kill, and nobody sees part of it. One that was answered survives a kill or a power cut.
7. A move is one change, and so is a whole batch. A batch that succeeds gives the same answers and rows as its steps run singly, with nothing between them, however many rows are tied.
8. A damaged page is reported, and never given to me as an answer.
9. No change makes my rows readable by someone who can't read the store.

## Other rules that a user would notice

### Rows and requests
- A key can't contain a tab or a line feed, and a value can't contain a line feed. Either may be empty, and needn't be UTF-8.
- Only a row that would be stored can be a bad request. A KEY or VALUE that no row could have just gets `no such row` from `find` or `delete`, as does such a KEY in a `move`.
- A span that runs past the last row is refused, and removes nothing. A listing just stops at the last row.
- `list` and `top` print nothing if any of their pages is damaged. A COUNT of 0 prints no rows, and `top` refuses one over 1,000 before it opens the store.
- A `move` to the same key counts as a change, and so does a batch with any `insert`, `delete`, `remove` or `move`, even if the rows end up as they were.

### Loads and batches
- Only a line feed ends a line, so a carriage return stays in it. In a load, every line is a row, even a blank one or a last one with no line feed, and a line without a tab has an empty value.
- A load with rows that are too large names the first such line, unless it meets one of over a megabyte. It then stops reading, and names that one.
- A large load needs room in the store's folder for a copy of its input while it runs, and for new copies of the pages that it changes. So one that's spread over the whole store can double the file, and the next reuses that room. If the disk doesn't take or keep that copy, the load fails and adds nothing.
- In a batch, a line's 65,536 bytes don't include its line feed. Numbers are written as on the command line. A tab after a step's last argument begins another, so `delete<tab>KEY<tab>` names the row with an empty value, and `rank<tab>KEY<tab>` is a bad request.
- A batch reads no further than a line that's bad whatever the store, and only then looks for a row that's too large. A last line that lacks its line feed is reported as that, whatever else is wrong with it, unless it's too long. A store that's missing, or whose root or journal is damaged, is reported ahead of any bad line.

### Pages read
- `pages read` counts each read of a page since the store was opened, from the file or the journal, including the root and any free pages that a change reads to reuse them.
- No page is kept just for being read, so some are counted again. `delete` goes down the tree three times and `top` up to five, and a listing reads each page twice past its first 256 KB of text. A batch keeps the pages that it has changed, and doesn't count those again.
- The search for a named row reads that key's pages up to the first match. If there's none, it may also read down to the one leaf after them. In a batch, it may pass over pages that an earlier step searched, or read none.
- Reading the journal's index, checking its last record after a crash, rewriting it and applying it aren't counted. The index has 16 bytes for each page in the journal, which is about 4 KB at most unless a long listing has kept the journal from being applied.

### Commands that run at the same time
- Commands that only read can run together. One that changes the store waits for the others, and once it has begun they wait for it. Questions don't give way to a change that's waiting, so ones that keep overlapping keep it waiting.
- Nobody waits for an answer to be printed, and a listing shows the store as it was when it began. Until a long one ends, the journal can't be applied, and large loads add pages instead of reusing free ones.
- A command keeps to the folder that it opened, even if that's moved while it waits for its turn, and a change may be answered even if that folder has been removed. A batch opens the folder once it has its input, and a load once it has that or the first megabyte of it.

### A store's files
- The journal is applied to the file of pages once it's larger than 256 pages, or than that file. While it can't be applied, it's rewritten whenever it has that much plus twice the pages that it has to keep, so it stays within about twice the size of the store.
- The change that rewrites the journal takes longer, and needs room for a copy of its pages. The first change after a crash rewrites it too.
- If the journal is due to be applied or rewritten and can't be, as on a full disk, the change succeeds with a warning. Reads see it, and further changes fail until it can be finished.
- A change that finds `journal` open to more users than `pages` first replaces it by one with the permissions of `pages`, and fails if it can't. One that's open to fewer is left so until it's next made or rewritten.
- A new `journal` gets the owner of `pages` only if root makes it. If the user can't give it the group or the access list, it's open to fewer users instead.
- A kill can leave `journal.unfinished`, which a later change clears, or an empty file `tmp-…` from a load. Either may be removed.
- `pages` may be a link, if that's a plain relative path to a file below the store's folder, such as `big/pages`. No other link in the folder is followed.
- A journal in the first release's format can be read, but that release reports this one's journal as damaged.
