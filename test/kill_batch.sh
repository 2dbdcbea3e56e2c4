#!/bin/sh
# Kills real batches at different moments. Each moves 5,000 players, and has to move all or none.
set -eu
. "$(dirname "$0")/helpers.sh"

# Prints how many players have scores that begin with "a".
low_count() { jump rank b | sed -n 's/.*rank //p'; }

next_input() { echo "from_$count"; }
count_if_made() { echo $((5000 - count)); }
checked_count() { jump check | grep -q '^ok: 5,000 rows' && low_count; }

moves() {
  awk -v from="$1" -v to="$2" \
    'BEGIN { for (i = 0; i < 5000; i++) printf "move\t%s%d\t%s%d\t%d\n", from, i % 1009, to, i % 1009, i }'
}

jump create --page-size 256 > /dev/null
awk 'BEGIN { for (i = 0; i < 5000; i++) printf "a%d\t%d\n", i % 1009, i }' | jump load > /dev/null
moves a b > from_5000
moves b a > from_0

count=5000
kill_repeatedly batch

jump batch < "$(next_input)" > /dev/null
expect "$(low_count)" "$(count_if_made)"
