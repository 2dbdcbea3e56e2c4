#!/bin/sh
# A long listing is printed as it's read. It mustn't hold up writers, show their changes, or print
# anything from a store that's damaged further on.
set -eu
. "$(dirname "$0")/helpers.sh"

rows() { awk -v value="$1" 'BEGIN { for (i = 0; i < 100000; i++) printf "%06d\t%s\n", i, value }'; }

jump create > /dev/null
rows first | jump load > /dev/null
jump list > before

# The reader takes one byte, and the rest only after every page has been replaced twice.
jump list | {
  dd bs=1 count=1 2> /dev/null
  for value in second third; do
    jump remove 0 100000 > /dev/null
    rows "$value" | jump load > /dev/null
  done
  cat
} > during
cmp before during

jump check > /dev/null
listed_rows > after
rows third | cmp - after

# A reader that goes away
{ status=0; jump list || status=$?; echo "$status" > status; } | head -n 1 > /dev/null
[ "$(cat status)" = 141 ]

# Damage near the end
at=$(grep -a -b -o "090000..third" store/pages | cut -d : -f 1)
printf x | dd of=store/pages bs=1 seek="$at" conv=notrunc 2> /dev/null
status=0
jump list > damaged 2> /dev/null || status=$?
[ "$status" = 3 ] && [ ! -s damaged ]
