#!/bin/sh
# The largest batches that name rows among a million ties. Each takes about a second, and a search
# for every step would take minutes.
set -eu
. "$(dirname "$0")/helpers.sh"
export LC_ALL=C
time_limit=30

# Prints the format for each of 10,000 players, picked from all over.
for_picked() {
  seq 10000 | awk -v format="$1" '{ player = $1 * 618033 % 1000000; printf format, player, player }'
}

jump create > /dev/null
seq 1000000 | awk '{ print "0000\tplayer" $1 }' > rows
jump load < rows > /dev/null

for_picked 'find\t0000\tplayer%d\n' | jump batch > answers
for_picked '%d\t0000\tplayer%d\n' | awk -v OFS='\t' '{ $1--; print }' > expected
sed '$d' answers | cmp - expected

for_picked 'find\t0000\tnobody%d\n' | jump batch > answers
[ "$(grep -c '^no such row' answers)" = 10000 ]

for_picked '0000\tplayer%d\n' | grep -vxFf - rows > unmoved
for_picked '0100\tplayer%d\n' | cat unmoved - > expected
for_picked 'move\t0000\t0100\tplayer%d\n' | jump batch > /dev/null
listed_rows | cmp - expected

# They go back behind all the others, where they're deleted.
for_picked 'move\t0100\t0000\tplayer%d\n' | jump batch > /dev/null
for_picked 'delete\t0000\tplayer%d\n' | jump batch > /dev/null
listed_rows | cmp - unmoved
jump check | grep -q '^ok: 990,000 rows'
