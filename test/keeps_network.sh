#!/bin/sh
# However the network reaches the program, and whatever --out calls it, it's never overwritten.
set -eu

original=$(dirname "$0")/../examples/storm.txt

for feed in '"$PROGRAM" network' '"$PROGRAM" symbolic' '"$PROGRAM" /dev/stdin < network' \
  '"$PROGRAM" - < network' '"$PROGRAM" - <> network' 'cat network | "$PROGRAM" -' \
  'cat network | "$PROGRAM" /dev/stdin'
do
  for out in network ./network symbolic hard; do
    rm -f network symbolic hard
    cat "$original" > network
    ln -s network symbolic
    ln network hard

    code=0
    eval "$feed -o $out" 2> err || code=$?
    cmp -s "$original" "$out" || { echo "$feed -o $out: the network was overwritten"; exit 1; }
    test "$code" = 2 || { echo "$feed -o $out: exit code $code: $(cat err)"; exit 1; }
  done

  # Any other file is replaced, even one of the same size.
  tr a b < network > other
  eval "$feed -o other"
  grep -q '</svg>' other
done
