#!/bin/sh
# Tries the built program, $PROGRAM, on what only a real shell can pass it.
set -eu

"$PROGRAM" --help | grep -q usage
"$PROGRAM" store create > /dev/null

# Keys and values are bytes, which may be empty, start with a dash or not be UTF-8.
"$PROGRAM" store insert "$(printf 'caf\351')" "$(printf 'a\tb')" > /dev/null
"$PROGRAM" store insert "" empty > /dev/null
"$PROGRAM" store insert -- --dash > /dev/null
for position in 0 1 2; do "$PROGRAM" store at $position | sed '$d'; done > rows
printf '0\t\tempty\n1\t--dash\t\n2\tcaf\351\ta\tb\n' | cmp - rows
