#!/bin/sh
# Sixteen slides make 65,536 endings, a millionth apart. That's too many to compare in pairs.
set -eu

for slide in $(seq 0 15); do
  printf 'chance slide %s: yes, no\n  1/2 yes, 1/2 no\n' "$slide"
  printf 'cost cleanup %s\n  given slide %s\n' "$slide" "$slide"
  printf '  yes: %s/1000000\n  no: 0\n' "$((1 << slide))"
done > slides

"$PROGRAM" slides --text > outline
test "$(grep -v : outline | grep -o '[0-9][0-9.]*$' | sort -u | wc -l)" -eq 65536

# Asking for fewer places doesn't make any of them look alike.
"$PROGRAM" slides --text --places 0 | cmp - outline
