#!/bin/sh
# Ten pits of different worth make about a thousand flips, as the cost of a weak slab moves.
set -eu

pits() {
  printf 'chance slab: weak, strong\n  1/4 weak, 3/4 strong\n'
  for pit in $(seq 10); do
    printf 'chance pit %s: fails, holds\n  given slab\n' "$pit"
    printf '  weak: %s/101 fails, %s/101 holds\n' "$((60 + 3 * pit))" "$((41 - 3 * pit))"
    printf '  strong: %s/103 fails, %s/103 holds\n' "$((7 + 2 * pit))" "$((96 - 2 * pit))"
  done
  printf 'choice road: closed, open\n  knows pit %s\n' "$(seq -s ', pit ' 10)"
  printf 'cost harm\n  given road, slab\n  closed, *: 40\n  open, strong: 0\n  *, *: %s\n' "$1"
}

pits 400 > network
row=$(grep -c '' network)
"$PROGRAM" network --vary "$row" --from 0 --to 1000000000000 --text | grep '^Plan' > headings

# Each of the 1,024 ways that the pits can turn out closes the road at a cost of its own.
test "$(wc -l < headings)" -eq 1025

# With a flip written in, the tree costs what its range says.
for plan in 2 300 700 1025; do
  heading=$(grep "^Plan $plan," headings)
  flip=$(echo "$heading" | sed 's/.* from \([^ ]*\) .*/\1/')
  cost=$(echo "$heading" | sed 's/.* costs \([^ ]*\) .*/\1/')
  pits "$flip" | "$PROGRAM" - --text > outline
  grep -qE "^Lowest expected cost: $cost( |$)" outline || { echo "$heading"; exit 1; }
done

"$PROGRAM" network --vary "$row" --from 200 --to 400 -o chart.svg
grep -q '</svg>' chart.svg

# With no places the ranges are the same, and the chart still tells every flip apart.
"$PROGRAM" network --vary "$row" --from 0 --to 1000000000000 --text --places 0 | grep '^Plan' > whole
test "$(sed 's/ ≈[0-9]*//g' whole)" = "$(sed 's/ ≈[0-9.]*//g' headings)"

"$PROGRAM" network --vary "$row" --from 200 --to 400 --places 0 -o whole.svg
test "$(grep -o '>≈[0-9.]*<' whole.svg | sort -u | wc -l)" -eq "$(($(grep -c '>Plan ' whole.svg) - 1))"
