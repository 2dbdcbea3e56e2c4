#!/bin/sh
# Kills real loads at different moments. Each has to be there whole or not at all, with right counts.
set -eu
. "$(dirname "$0")/helpers.sh"

next_input() { echo rows; }
count_if_made() { echo $((count + 20000)); }
checked_count() { jump check > report && sed -n 's/^ok: \([0-9,]*\) rows.*/\1/p' report | tr -d ,; }

awk 'BEGIN { for (i = 0; i < 20000; i++) printf "%d\trow\n", (i * 7919) % 1009 }' > rows
jump create --page-size 256 > /dev/null

count=0
kill_repeatedly load
