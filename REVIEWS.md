# Reviews

## 2027-01-08, at 4d5ca5b

No bug was found.

### What was tried
- 6,000 random networks of up to six events, against a separate model in exact fractions, with
  `--places` from 0 to 6. The outline's forks, chances, ties and rounded costs all agreed. So did the
  ranges and plans of `--vary`, whose costs were checked at each range's ends and inside it.
- 1,536 trees and charts measured in Chromium, about half with wide Latin, Cyrillic or Japanese
  names. No text overlapped other text or left the picture. Five more were checked by eye.
- Odd numbers (`1_000`, `-.5`, `1 1/2`, `1/0`, 2,000 decimals), names with markup, emoji or `given`,
  tabs, CR LF, no-break spaces, and wrong values for `--places`, `--vary`, `--from` and `--to`.
- A network cut short at every byte, pasted twice, and the program's output piped back into it.
- `--out` aimed at the network by links and by standard input, at a folder, and at dangling and
  circular links. A full disk on standard output.
- Size: four million paths (6 s), 14 pits (2 s), 150 choices in a row (2 s), and a choice with 3,000
  options (0.3 s as a tree, 19 s with `--vary`).

### For the owner to decide
1. **A comment with no space after its `#` can add an option, without warning.** NOTES.md has the
   rule, but README.md just says that a `#` begins a comment. This network gets three options, and
   `open #TODO add escort` and `detour` are both marked as cheapest. Should it be refused?

       choice road: closed, open #TODO add escort, detour
       cost closure
         given road
         closed: 40
         *: 0

2. **The order of a wide table's rows can turn an instant run into minutes.** This network has only
   30 paths, and took 5 min 19 s. With `range(n)` in place of `reversed(range(n))`, the same outline
   came in under 0.1 s. With n = 24 it took 4.5 s, and with 20, 0.3 s. It isn't counted as a bug,
   since a table of 30 columns is hardly a small network, and NOTES.md warns about 30 chances.

       n = 30
       print("chance where:", ", ".join(f"p{i}" for i in range(n)))
       print(" ", ", ".join(f"1/{n} p{i}" for i in range(n)))
       for i in range(n): print(f"chance h{i}: y, n\n given where\n p{i}: y\n *: n")
       print("cost c\n given", ", ".join(f"h{i}" for i in range(n)))
       for i in reversed(range(n)):
           print(" ", ", ".join("y" if j == i else "*" for j in range(n)) + f": {i}")
       print(" ", ", ".join("*" * n) + ": 0")

3. **Nothing warns of a huge output.** Ten different pits, moved with `--vary`, gave a chart of
   137 MB in about a second. README.md only gives the size of the text, 35 MB.
4. **`--places N` can give more than N places,** which is NOTES.md's open question. With
   `--places 0`, endings of 10.3 and 10.4 give the whole tree one place, and nothing says why.
