#!/bin/sh
# Sixteen pits make a quarter of a million paths. Only how many of them fail matters, so sharing
# leaves 17 choices about the road.
set -eu

{
  printf 'chance slab: weak, strong\n  1/4 weak, 3/4 strong\n'
  for pit in $(seq 16); do
    printf 'chance pit %s: fails, holds\n  given slab\n' "$pit"
    printf '  weak: 4/5 fails, 1/5 holds\n  strong: 1/10 fails, 9/10 holds\n'
  done
  printf 'choice road: closed, open\n  knows pit %s\n' "$(seq -s ', pit ' 16)"
  printf 'cost harm\n  given road, slab\n  closed, *: 40\n  open, weak: 400\n  open, strong: 0\n'
} > pits

"$PROGRAM" pits > pits.svg
test "$(grep -c '>closed</text>' pits.svg)" = 17
