#!/bin/sh
# Kills real batches at different moments. Each moves 5,000 players, and has to move all or none.
set -eu

jump() { "$PROGRAM" store "$@"; }

# Prints how many players have scores that begin with "a".
low_count() { jump rank b | sed -n 's/.*rank //p'; }

moves() {
  awk -v from="$1" -v to="$2" \
    'BEGIN { for (i = 0; i < 5000; i++) printf "move\t%s%d\t%s%d\t%d\n", from, i % 1009, to, i % 1009, i }'
}

jump create --page-size 256 > /dev/null
awk 'BEGIN { for (i = 0; i < 5000; i++) printf "a%d\t%d\n", i % 1009, i }' | jump load > /dev/null
moves a b > from_5000
moves b a > from_0

count=5000
for milliseconds in $(seq 1 40); do
  : > answers
  "$PROGRAM" store batch < "from_$count" > answers &
  sleep "$(printf '0.%03d' "$milliseconds")"
  kill -9 $! 2> /dev/null || true
  wait $! 2> /dev/null || true

  jump check | grep -q '^ok: 5,000 rows'
  now=$(low_count)
  if [ "$now" != $((5000 - count)) ] && { [ "$now" != "$count" ] || [ -s answers ]; }; then
    echo "after a kill at $milliseconds ms, $count low scores became $now"
    exit 1
  fi

  count=$now
done

jump batch < "from_$count" > /dev/null
[ "$(low_count)" = $((5000 - count)) ]
