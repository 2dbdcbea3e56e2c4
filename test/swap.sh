#!/bin/sh
# Swaps two stores back and forth while commands change them, on a real disk with a real umask.
set -eu
umask 022

for store in a b; do
  "$PROGRAM" $store create > /dev/null
  seq 5000 | "$PROGRAM" $store load > /dev/null
done
chmod 600 a/*
chmod 660 b/*
ln -s a s

while [ ! -e finished ]; do
  for store in b a; do ln -s $store next && mv -T next s; done
done &
trap 'touch finished; wait' EXIT

# Runs a command that adds this many rows. If the link is switched just as the program starts, its
# limits deny it the other folder, and it adds none.
total=10000
add() {
  count=$1
  shift
  status=0
  "$PROGRAM" s "$@" > /dev/null 2> error || status=$?
  if [ $status = 0 ]; then
    total=$((total + count))
  else
    [ "$status $(tail -n 1 error)" = '3 jump: "s": access is denied' ] || { cat error; exit 1; }
  fi
}

printf 'insert\tk\n' > step
seq 70 > rows
for round in $(seq 100); do
  add 1 insert k
  add 1 batch < step
  add 70 load < rows
  [ -z "$(find a -type f ! -perm 600; find b -type f ! -perm 660)" ]
done

rows() { "$PROGRAM" "$1" check | tr -d , | awk '/^ok/ { print $2 }'; }
[ $(($(rows a) + $(rows b))) = $total ] && [ $total -gt 15000 ]
