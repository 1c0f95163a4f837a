# Reviews

## 2027-01-08, at 4d5ca5b

No bug was found.

### What was tried
- 6,000 random networks of up to six events, against a separate model in exact fractions, with
  `--places` from 0 to 6. The outline's forks, chances, ties and rounded costs all agreed. So did the
  ranges and plans of `--vary`, whose costs were checked at each range's ends and inside it.
- 1,536 trees and charts measured in Chromium, about half with wide Latin, Cyrillic or Japanese
  names. No text overlapped other text or left the picture. Five more were checked by eye.
- Odd numbers (`1_000`, `-.5`, `1 1/2`, `1/0`, 2,000 decimals), names with markup, emoji or `given`,
  tabs, CR LF, no-break spaces, and wrong values for `--places`, `--vary`, `--from` and `--to`.
- A network cut short at every byte, pasted twice, and the program's output piped back into it.
- `--out` aimed at the network by links and by standard input, at a folder, and at dangling and
  circular links. A full disk on standard output.
- Size: four million paths (6 s), 14 pits (2 s), 150 choices in a row (2 s), and a choice with 3,000
  options (0.3 s as a tree, 19 s with `--vary`).

### For the owner to decide
1. **A comment with no space after its `#` can add an option, without warning.** NOTES.md has the
   rule, but README.md just says that a `#` begins a comment. This network gets three options, and
   `open #TODO add escort` and `detour` are both marked as cheapest. Should it be refused?

       choice road: closed, open #TODO add escort, detour
       cost closure
         given road
         closed: 40
         *: 0

2. **The order of a wide table's rows can turn an instant run into minutes.** This network has only
   30 paths, and took 5 min 19 s. With `range(n)` in place of `reversed(range(n))`, the same outline
   came in under 0.1 s. With n = 24 it took 4.5 s, and with 20, 0.3 s. It isn't counted as a bug,
   since a table of 30 columns is hardly a small network, and NOTES.md warns about 30 chances.

       n = 30
       print("chance where:", ", ".join(f"p{i}" for i in range(n)))
       print(" ", ", ".join(f"1/{n} p{i}" for i in range(n)))
       for i in range(n): print(f"chance h{i}: y, n\n given where\n p{i}: y\n *: n")
       print("cost c\n given", ", ".join(f"h{i}" for i in range(n)))
       for i in reversed(range(n)):
           print(" ", ", ".join("y" if j == i else "*" for j in range(n)) + f": {i}")
       print(" ", ", ".join("*" * n) + ": 0")

3. **Nothing warns of a huge output.** Ten different pits, moved with `--vary`, gave a chart of
   137 MB in about a second. README.md only gives the size of the text, 35 MB.
4. **`--places N` can give more than N places,** which is NOTES.md's open question. With
   `--places 0`, endings of 10.3 and 10.4 give the whole tree one place, and nothing says why.

## 2027-01-08, at 471d2ee

One bug was found. It's about time, and no answer was wrong.

### Bug: a network of seven slopes takes 12 minutes, or 1.4 s with one entry moved
Seven slopes each have a danger rating, which is reported if the radio works. The input is the 106
lines that this prints, given to a release build with `--text`:

    n = 7
    levels = ["low", "moderate", "considerable", "high", "extreme"]
    for i in range(n):
        print(f"chance danger {i}:", ", ".join(levels))
        print(" ", ", ".join(f"1/5 {level}" for level in levels))
    print("chance radio: works, down\n  9/10 works, 1/10 down")
    for i in range(n):
        print(f"chance report {i}: {', '.join(levels)}, none")
        print(f"  given radio, danger {i}\n  down, *: none")
        for level in levels: print(f"  works, {level}: {level}")
        print(f"cost slide {i}\n  given road, danger {i}\n  open, extreme: 100\n  *, *: 0")
    print("choice road: closed, open\n  knows", ", ".join(f"report {i}" for i in range(n)))
    print("cost closure\n  given road\n  closed: 40\n  open: 0")

**The right answer** is the outline within seconds. README.md says that chances "can go anywhere",
and that four million paths take about 15 seconds if most of the tree is shared. This network has
312,500 possible paths, and its outline is 310 lines. No table has more than two columns, and it's
written in the natural order, with the truths first and then the reports.

**The program** printed nothing for 12 minutes, and then the right outline, with a lowest expected
cost of 2535176/78125 ≈32.45. With the two lines of `chance radio` moved to the top of the file, it
took 1.4 s, and the outline differed only in the order of its `Reversed` lines.

| n | As above | With `radio` at the top |
|-|-|-|
| 5 | 1.5 s | 0.07 s |
| 6 | 33 s | 0.4 s |
| 7 | 720 s | 1.4 s |

The picture and `--vary` are as slow: 37 s and 41 s with n = 6. It happens with two outcomes too.
Fourteen paths that each slide just when their own slab is weak and one storm comes took 53 s with
the storm listed after the slabs, and 0.5 s with it before them.

### What else was tried
- 10,000 copies of the examples with lines dropped or swapped, entries shuffled, `knows` rewired, and
  zero, tiny or huge numbers, each as a tree and a chart. The 4,096 that were accepted gave
  well-formed SVG, the rest were refused with a message, and none panicked. Their answers weren't
  compared with a model, as the last review did that.
- About 190 control, invisible, space and direction characters, and noncharacters, in names, titles
  and units. Each was refused, or gave well-formed SVG.
- By eye in Chromium: a tree with no fork, a chart with no choice or cost, spans of 2 × 10¹² and
  10⁻¹¹, and Hebrew names.
- Outcomes that look like chances (`1 2`, `1 slide`), circles of influence, a row indented with a
  no-break space, UTF-16, and a chain of 1,000 chances (1 s).
- `--out` to a named pipe, a private file, a hard link, `/dev/stdout` while appending, `-` and an
  empty name. Negative fractions and percentages for `--from`, and a repeated `--places`.
