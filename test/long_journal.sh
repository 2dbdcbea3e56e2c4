#!/bin/sh
# A listing that nobody reads keeps the journal from being applied. The journal still mustn't grow
# out of bounds, and has to be read rightly after a writer was stopped.
set -eu
. "$(dirname "$0")/helpers.sh"

jump create > /dev/null
awk 'BEGIN { for (i = 0; i < 100000; i++) printf "%06d\trow\n", i }' | jump load > /dev/null
jump list > before

jump list | {
  dd bs=1 count=1 2> /dev/null
  for number in $(seq 1 1000); do
    jump insert "$(printf '%06d' $((number * 7919 % 100000)))" late > /dev/null
  done
  cat
} > during
cmp before during

pages=$(page_count)
size=$(wc -c < store/journal)
if [ "$size" -gt $((256 * 4096 + 2 * (68 + pages * 4112))) ]; then
  echo "the journal of $pages pages has $size bytes"
  exit 1
fi

# The seal is lost, so no record is known to be confirmed.
jump at 50000 > expected
dd if=/dev/zero of=store/journal bs=1 seek=8 count=20 conv=notrunc 2> /dev/null
jump at 50000 | cmp - expected
jump insert last > /dev/null
jump check | grep -q '^ok: 101,001 rows'
