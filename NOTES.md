# Notes

## Open questions about the spec
- **Should a command notice if the files in a store's folder are replaced, as by `mv new/* s/`?** It doesn't. The ticket speaks of the folder, and two files can't be swapped in at one moment. A change that's under way then can still harm the files that were moved in, so README.md says to swap the whole folder.

## Rules that must always hold
1. Every stored count equals the number of rows beneath it, even after a kill.
2. Rows are listed in the order of their keys, which for `top` is from the highest down. Either way, rows with equal keys keep their order of arrival, with the earliest first.
3. Finding a row by position reads only one page at each level of the tree.
4. A change adds, removes or moves just the rows that I asked for. No other row is lost, repeated or moved.
5. A change is made completely or not at all, even after a kill, and nobody sees part of it. A move is one change, and so is a whole batch. One that was answered survives a kill or a power cut.
6. A damaged page is reported, and never given to me as an answer.
7. A batch that succeeds gives the same answers and rows as its steps run singly, with nothing between them, however many rows are tied.
8. If I page through a store with `top`, and nothing changes meanwhile, I see every row exactly once, in the same order whatever COUNT I use.
9. With the default page size, ten short rows from `top` cost a few dozen page reads at most, even among millions of rows and with a large SKIP.
10. A command never changes any store but the one that it opened.
11. No change makes my rows readable by someone who can't read the store.

## Other rules that a user would notice
- `top` prints nothing until it has read all its rows, and holds up no change while they're printed. A COUNT of 0 prints no rows, and one over 1,000 is refused before the store is opened.
- A row that's moved to another key arrives there anew. One that's moved to its own key keeps its place.
- Only a row that would be stored can be a bad request. A KEY or VALUE that no row could have just gets `no such row` from `find` or `delete`, as does such a KEY in a `move`.
- The search for a named row reads that key's pages up to the first match. If there's none, it may also read down to the one leaf after them. In a batch, it may pass over pages that an earlier step searched, or read none.
- In a batch, a line's 65,536 bytes don't include its line feed. Numbers are written as on the command line. A tab after a step's last argument begins another, so `delete<tab>KEY<tab>` names the row with an empty value, and `rank<tab>KEY<tab>` is a bad request.
- A batch's last line that lacks its line feed is reported as that, whatever else is wrong with it, unless it's too long.
- A batch reads no further than a line that's bad whatever the store. It finds a row that's too large only once it has stopped reading.
- A store that's missing, or whose root or journal is damaged, is reported ahead of a batch's bad line.
- A batch with any `insert`, `delete`, `remove` or `move` counts as a change, even if it leaves the rows as they were. So does a `move` to the same key.
- A batch keeps the pages that it has changed until it commits, and doesn't read or count those again. It counts any other page each time that a step reads it.
- A span that runs past the last row is refused, and removes nothing. A listing just stops at the last row.
- `load` and `batch` end a line only at a line feed, so a carriage return stays in the line. In a load, every line is a row, even a blank one, and a line without a tab has an empty value.
- A load with rows that are too large names the first such line, unless it meets one of over a megabyte. It then stops reading, and names that one.
- A key can't contain a tab or a line feed, and a value can't contain a line feed. Either may be empty, and needn't be UTF-8.
- "Pages read" counts each read of a page since the store was opened, from the file or the journal, including the root and any free pages that a change reads to reuse them. No page is kept just for being read, so `delete`, which goes down the tree three times, counts some pages again. So does `top`, which goes down it up to five times. Reading the journal's index, checking its last record after a crash, rewriting it and applying it aren't counted. The index has 16 bytes for each page in the journal, which is about 4 KB at most unless a long listing has kept the journal from being applied.
- A listing prints nothing if any of its pages is damaged. So past its first 256 KB of text, it reads each page twice, and counts both.
- Commands that only read can run together. One that changes the store waits for the others, and once it has begun they wait for it. Questions don't give way to a change that's waiting, so ones that keep overlapping keep it waiting. But nobody waits for a listing to be printed, and it shows the store as it was when it began. Until a long one ends, the journal can't be applied, and large loads add pages instead of reusing free ones.
- A journal that can't be applied is rewritten whenever it has more than 256 pages (or the size of the file, if that's less) plus twice the pages that it has to keep. So it stays within about twice the size of the store. The change that rewrites it takes longer, and needs room for a copy of those pages. So does the first change after a crash.
- The latest changes are usually only in the file `journal`, so a store has to be copied as a whole folder. The journal is applied to the file of pages once it's larger than 256 pages, or than that file.
- If the journal is due to be applied or rewritten and can't be, as on a full disk, the change succeeds with a warning. Reads see it, and further changes fail until it can be finished. If the cause is a damaged page in the journal, it never can be.
- A large load needs room in the store's folder for a copy of its input while it runs, and for new copies of the pages that it changes. So one that's spread over the whole store can double the file, and the next reuses that room. If it can't make that copy of its input, or the disk doesn't keep it, the load fails and adds nothing. A kill just as it's made can leave an empty file `tmp-…`, which may be removed.
- The file never gives back pages that were committed, and removed rows stay in it until their pages are reused.
- A command keeps to the folder that had the store's name when it opened it, even if that's moved while it waits for its turn. So a change that's under way during a swap goes to the old store, and may be answered even if that has been removed. A batch opens the folder once it has its input, and a load once it has that or the first megabyte of it.
- A change that finds `journal` open to more users than `pages` first replaces it by one with the permissions of `pages`, and fails if it can't. One that's open to fewer is left so until it's next made or rewritten.
- A new `journal` gets the owner of `pages` only if root makes it. If the user can't give it the group or the access list, it's open to fewer users instead.
- A journal is written as `journal.unfinished` and then renamed. A kill can leave that file until a later change, and it may be removed.
- `pages` may be a link, if that's a plain relative path to a file below the store's folder, such as `big/pages`. No other link in the folder is followed.
- A store that the first release wrote still opens. That release reports this one's journal as damaged.
