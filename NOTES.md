# Notes

## Open questions about the spec
- **How do keys sort?** The spec says only "sort values". Keys are compared byte by byte, so `10` comes before `9`, and numbers have to be padded with zeros.
- **Which rows does deleting a key remove, if several have it?** All of them. To remove just one, remove its position.
- **May a row be larger than a page?** No, since finding it would then read more than one page at the lowest level. A row has to fit in about a quarter of a page, and the page size is chosen when the store is created.
- **Does "one page at each level" cover the journal?** It covers the tree's pages, wherever they're kept. Each command also reads the journal's index, which has 16 bytes for each page in the journal. That's about 4 KB at most, unless a long listing has kept the journal from being applied. It can then reach 16 bytes for each page of the store, until the first change after the listing. With three million rows and 25,600 more added meanwhile, `at` read 497 KB of index and said "pages read: 4". The alternatives are to count the index in that number, or to change the journal's format so that the index can be searched in place.
- **Should questions give way to a change that's waiting?** They don't, so questions that keep overlapping keep a change waiting for as long as they go on. Eight loops of `check` held an insert up until it was stopped after 20 s, though eight of `at` or `list` didn't. The alternative is a queue, in which one long `check` and a change behind it would hold up every `at`.

## Rules that must always hold
1. Every stored count equals the number of rows beneath it, even after a kill.
2. Rows are listed in the order of their keys, and rows with equal keys keep their order of arrival.
3. Finding a row by position reads only one page at each level of the tree.
4. A change adds or removes just the rows that I asked for. No other row is lost, repeated or moved.
5. A change is made completely or not at all, and one that was answered survives a kill or a power cut.
6. A damaged page is reported, and never given to me as an answer.

## Other rules that a user would notice
- A span that runs past the last row is refused, and removes nothing. A listing just stops at the last row.
- `load` ends a line only at a line feed, so a carriage return stays in the row. Every line is a row, even a blank one, and a line without a tab has an empty value.
- A load with rows that are too large names the first such line, unless it meets one of over a megabyte. It then stops reading, and names that one.
- A key can't contain a tab or a line feed, and a value can't contain a line feed. Either may be empty, and needn't be UTF-8.
- "Pages read" counts each read of a page since the store was opened, from the file or the journal, including the root and any free pages that a change reads to reuse them. Nothing is cached, so `delete`, which goes down the tree three times, counts some pages again. Reading the journal's index, checking its last record after a crash, rewriting it and applying it aren't counted.
- A listing prints nothing if any of its pages is damaged. So past its first 256 KB of text, it reads each page twice, and counts both.
- Commands that only read can run together. One that changes the store waits for the others, and once it has begun they wait for it. But nobody waits for a listing to be printed, and it shows the store as it was when it began. Until a long one ends, the journal can't be applied, and large loads add pages instead of reusing free ones.
- A journal that can't be applied is rewritten whenever it has more than 256 pages (or the size of the file, if that's less) plus twice the pages that it has to keep. So it stays within about twice the size of the store. The change that rewrites it takes longer, and needs room for a copy of those pages. So does the first change after a crash.
- The latest changes are usually only in the file `journal`, so a store has to be copied as a whole folder. The journal is applied to the file of pages once it's larger than 256 pages, or than that file.
- If the journal is due to be applied or rewritten and can't be, as on a full disk, the change succeeds with a warning. Reads see it, and further changes fail until it can be finished. If the cause is a damaged page in the journal, it never can be.
- A large load needs room in the store's folder for a copy of its input while it runs, and for new copies of the pages that it changes. So one that's spread over the whole store can double the file, and the next reuses that room. If it can't make that copy of its input, or the disk doesn't keep it, the load fails and adds nothing. A kill just as it's made can leave an empty file `tmp-…`, which may be removed.
- The file never gives back pages that were committed, and removed rows stay in it until their pages are reused.
- A store that the first release wrote still opens. That release reports this one's journal as damaged.
