# Notes

## Open questions about the spec
- **How do keys sort?** The spec says only "sort values". Keys are compared byte by byte, so `10` comes before `9`, and numbers have to be padded with zeros.
- **Which rows does deleting a key remove, if several have it?** All of them. To remove just one, remove its position.
- **May a row be larger than a page?** No, since finding it would then read more than one page at the lowest level. A row has to fit in about a quarter of a page, and the page size is chosen when the store is created.

## Rules that must always hold
1. Every stored count equals the number of rows beneath it, even after a kill.
2. Rows are listed in the order of their keys, and rows with equal keys keep their order of arrival.
3. Finding a row by position reads only one page at each level of the tree.
4. A change adds or removes just the rows that I asked for. No other row is lost, repeated or moved.
5. A change is made completely or not at all, and one that was answered survives a kill or a power cut.
6. A damaged page is reported, and never given to me as an answer.
