#!/bin/sh
# Loads a million rows with many equal keys, and compares the answers with a stable sort.
set -eu
. "$(dirname "$0")/helpers.sh"
export LC_ALL=C

# Compares the whole listing with the rows in this file.
expect_rows() {
  listed_rows | cmp - "$1"
  jump check > /dev/null
}

awk 'BEGIN { for (i = 0; i < 1000000; i++) printf "%06d\trow %d\n", (i * 7919) % 100003, i }' > rows
sort -s -t "$tab" -k 1,1 rows > sorted
jump create > /dev/null
jump load < rows > /dev/null
expect "$(jump count)" "1,000,000 rows in 3 levels
pages read: 1"
expect_rows sorted

for position in 0 499999 999999; do
  row=$(sed -n "$((position + 1))p" sorted)
  expect "$(jump at $position)" "$position$tab$row
pages read: 3"
done

line=$(grep -n -m 1 "^077777$tab" sorted | cut -d : -f 1)
expect "$(jump rank 077777)" "rank $((line - 1))
pages read: 3"

# Nearly all the rows go, for a handful of reads.
size=$(page_count)
pages_read=$(jump remove 1000 998000 | sed -n 's/^pages read: //p')
[ "$pages_read" -le 16 ] || { echo "the removal read $pages_read pages"; exit 1; }
sed '1001,999000d' sorted > ends
expect_rows ends

# Their pages are used again.
head -n 500000 rows > half
jump load < half > /dev/null
expect "$(page_count)" "$size"
expect "$(wc -c < store/pages)" $((size * 4096))
cat ends half | sort -s -t "$tab" -k 1,1 > sorted
expect_rows sorted

# The largest rows that the largest pages take.
rm -r store
awk 'BEGIN { for (i = 0; i < 1000; i++) printf "%016352d\t\n", (i * 7) % 1000 }' > rows
jump create --page-size 65536 > /dev/null
jump load < rows > /dev/null
jump remove 100 700 > /dev/null
sort rows | sed '101,800d' > sorted
expect_rows sorted
