#!/bin/sh
# Kills real loads at different moments. Each has to be there whole or not at all, with right counts.
set -eu

awk 'BEGIN { for (i = 0; i < 20000; i++) printf "%d\trow\n", (i * 7919) % 1009 }' > rows
"$PROGRAM" store create --page-size 256 > /dev/null

count=0
for milliseconds in $(seq 1 40); do
  "$PROGRAM" store load < rows > answer &
  sleep "$(printf '0.%03d' "$milliseconds")"
  kill -9 $! 2> /dev/null || true
  wait $! 2> /dev/null || true

  "$PROGRAM" store check > report
  now=$(sed -n 's/^ok: \([0-9,]*\) rows.*/\1/p' report | tr -d ,)
  if [ "$now" != $((count + 20000)) ] && { [ "$now" != "$count" ] || [ -s answer ]; }; then
    echo "after a kill at $milliseconds ms, $count rows became $now"
    exit 1
  fi

  count=$now
  : > answer
done
