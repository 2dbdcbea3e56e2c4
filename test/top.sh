#!/bin/sh
# Asks for the leaders of two million rows, with few ties and with many, and of the largest rows.
# The answers are compared with a stable sort.
set -eu
. "$(dirname "$0")/helpers.sh"
export LC_ALL=C

# Loads standard input into a new store, and puts the whole of its leaders in the file `leaders`.
load() {
  rm -rf store
  jump create "$@" > /dev/null
  jump load > /dev/null
  jump list | sed '$d' | sort -s -r -t "$tab" -k 2,2 > leaders
}

# expect_top COUNT SKIP
expect_top() {
  jump top "$1" "$2" > answer
  tail -n "+$(($2 + 1))" leaders | head -n "$1" > expected
  sed '$d' answer | cmp - expected
}

for keys in 2000003 300007 1009 2; do
  awk -v keys=$keys 'BEGIN {
    for (i = 0; i < 2000000; i++) printf "%07d\tplayer%d\n", (i * 7919) % keys, i
  }' | load

  for skip in 0 3 1980 999995 1234567 1999993 2000000; do
    expect_top 1000 $skip
    expect_top 10 $skip
    pages_read=$(sed -n 's/^pages read: //p' answer)
    [ "$pages_read" -le 24 ] || { echo "top 10 $skip read $pages_read pages"; exit 1; }
  done
done

# The largest rows that the largest pages take
awk 'BEGIN { for (i = 0; i < 1500; i++) printf "%08176d\t%08176d\n", i % 4, i }' | load --page-size 65536
expect_top 1000 100

# Its answer is more than a pipe holds, and a change goes ahead while it's unread.
jump top 1000 100 | {
  dd bs=1 count=1 2> /dev/null
  jump remove 0 1500 > /dev/null
  cat
} | cmp - answer
