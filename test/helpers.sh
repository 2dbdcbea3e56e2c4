# What several scripts need. It has no #! line, so it isn't run as a test.

tab=$(printf '\t')

# Runs the built program on the folder `store`, for at most $time_limit seconds if that's set.
jump() { ${time_limit:+timeout $time_limit} "$PROGRAM" store "$@"; }

# expect ACTUAL EXPECTED
expect() {
  [ "$1" = "$2" ] || { echo "expected '$2', but got '$1'"; exit 1; }
}

# Prints every row as `load` would read it.
listed_rows() { jump list | sed '$d' | cut -f 2-; }

# Prints the number of pages, whether in use or free. The last few may be only in the journal.
page_count() { jump check | tr -d , | awk '/^ok/ { print $(NF - 4) + $(NF - 1) }'; }

# kill_repeatedly COMMAND
#
# Runs a change 40 times, and kills it a millisecond later each time. It has to be made whole or
# not at all, and whole if it was answered. That's told by $count, which the script starts off and
# this keeps up to date. The script also defines these:
#   next_input      prints the name of the file that the change is to read
#   count_if_made   prints what the change would make of $count
#   checked_count   checks the store, and prints the count that it has
kill_repeatedly() {
  for milliseconds in $(seq 1 40); do
    input=$(next_input)
    : > answer

    # With `jump`, the kill would only reach a subshell.
    "$PROGRAM" store "$1" < "$input" > answer &
    sleep "$(printf '0.%03d' "$milliseconds")"
    kill -9 $! 2> /dev/null || true
    wait $! 2> /dev/null || true

    now=$(checked_count)
    if [ "$now" != "$(count_if_made)" ] && { [ "$now" != "$count" ] || [ -s answer ]; }; then
      echo "after a kill at $milliseconds ms, the count went from $count to $now"
      exit 1
    fi

    count=$now
  done
}
