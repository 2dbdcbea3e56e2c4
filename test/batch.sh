#!/bin/sh
# Changes a million rows by name: in the largest batch, from several commands at once, and among
# ties. The rows are compared with a stable sort.
set -eu
. "$(dirname "$0")/helpers.sh"
export LC_ALL=C

# Prints the rows that these moves leave, in order. Each moves a different player to another key.
after_moves() {
  awk -F "$tab" -v OFS="$tab" '
    NR == FNR { is_moved[$4] = 1; moved[++count] = $3 OFS $4; next }
    !($2 in is_moved)
    END { for (i = 1; i <= count; i++) print moved[i] }
  ' "$1" - | sort -s -t "$tab" -k 1,1
}

awk 'BEGIN { for (i = 0; i < 1000000; i++) printf "%06d\tplayer%d\n", (i * 7919) % 100003, i }' > rows
jump create > /dev/null
jump load < rows > /dev/null

awk -v OFS="$tab" 'NR % 100 == 0 { print "move", $1, sprintf("%06d", ($1 + 5000) % 100003), $2 }' rows > moves
after_moves moves < rows > sorted

status=0
{ cat moves; printf 'at\t0\n'; } | jump batch > answers 2> error || status=$?
expect "$status $(cat answers)$(cat error)" "2 jump: line 10001: a batch can have at most 10,000 steps"

# Its answers are more than a pipe holds, and other commands carry on while they're unread.
jump batch < moves | {
  dd bs=1 count=1 2> /dev/null
  jump insert 000000 passing > /dev/null
  jump delete 000000 passing > /dev/null
  cat
} > answers
expect "$(grep -c '^moved from position' answers)" 10000
listed_rows | cmp - sorted
jump check > /dev/null

# 800 moves, four at a time. Each has a new key of its own, so their order doesn't matter.
awk -v OFS="$tab" 'NR % 1250 == 1 { print "move", $1, sprintf("%06d", NR % 100003) "x", $2 }' rows > moves
for worker in 0 1 2 3; do
  awk -v worker=$worker 'NR % 4 == worker' moves | while read -r step; do jump $step; done > "worker$worker" &
done
wait
expect "$(cat worker? | grep -c '^moved from position')" 800
after_moves moves < sorted > expected
listed_rows | cmp - expected
jump check > /dev/null

# A million ties, and a few rows beside them
rm -r store
jump create > /dev/null
{ printf 'a\tfirst\nz\tlast\n'; awk '{ print "k\t" $2 }' rows; } | jump load > /dev/null
expect "$(jump find k player0)" "1${tab}k${tab}player0
pages read: 3"
expect "$(jump find a player0)" "no such row
pages read: 3"
expect "$(jump move k a player999999 | head -n 1)" "moved from position 1000000 to position 1"
expect "$(jump delete k player999998 | head -n 1)" "deleted 1 row"
expect "$(jump find k player999998 | head -n 1)" "no such row"
jump check | grep -q '^ok: 1,000,001 rows'
