#!/bin/sh
# A radio or a storm that influences every observation is listed after their other causes. Each run
# should take a second or two, as it does with that entry at the top.
set -eu

slopes() {
  levels='low moderate considerable high extreme'
  for slope in $(seq "$1"); do
    echo "chance danger $slope: low, moderate, considerable, high, extreme"
    echo '  1/5 low, 1/5 moderate, 1/5 considerable, 1/5 high, 1/5 extreme'
  done
  printf 'chance radio: works, down\n  9/10 works, 1/10 down\n'
  for slope in $(seq "$1"); do
    echo "chance report $slope: low, moderate, considerable, high, extreme, none"
    printf '  given radio, danger %s\n  down, *: none\n' "$slope"
    for level in $levels; do echo "  works, $level: $level"; done
    printf 'cost slide %s\n  given road, danger %s\n' "$slope" "$slope"
    printf '  open, extreme: 100\n  *, *: 0\n'
  done
  printf 'choice road: closed, open\n  knows report %s\n' "$(seq -s ', report ' "$1")"
  printf 'cost closure\n  given road\n  closed: 40\n  open: 0\n'
}

paths() {
  for path in $(seq "$1"); do
    printf 'chance slab %s: weak, strong\n  1/4 weak, 3/4 strong\n' "$path"
  done
  printf 'chance storm: comes, misses\n  1/2 comes, 1/2 misses\n'
  for path in $(seq "$1"); do
    printf 'chance path %s: slides, holds\n  given storm, slab %s\n' "$path" "$path"
    printf '  comes, weak: slides\n  *, *: holds\n'
  done
  printf 'choice road: closed, open\n  knows path %s\n' "$(seq -s ', path ' "$1")"
  printf 'cost risk\n  given road, storm\n  closed, *: 40\n  open, comes: 100\n  open, misses: 0\n'
}

# The outputs run to hundreds of lines, so each is known by its checksum, and by one part to read.
expect_output() {
  checksum=$1
  part=$2
  shift 2
  timeout 15 "$PROGRAM" "$@" > out || { echo "$*: exit code $? (124 is too slow)"; exit 1; }
  grep -qF -- "$part" out || { echo "$*: expected '$part'"; exit 1; }
  test "$(cksum < out)" = "$checksum" || { echo "$*: the output has changed"; exit 1; }
}

slopes 6 > six
slopes 7 > seven
paths 14 > fourteen

expect_output '2873312223 13851' 'cost: 477544/15625 ≈30.56' six --text
expect_output '1829646369 103246' '≈30.56' six
expect_output '4021526166 19218' 'cost: 2535176/78125 ≈32.45' seven --text
expect_output '3606366013 5830' 'cost: 2756099095/134217728 ≈20.53' fourteen --text
expect_output '2425200688 1643' 'Plan 2, from 19131876/10928737 ≈1.7506 to 30' \
  fourteen --vary 91 --from 0 --to 30 --text
