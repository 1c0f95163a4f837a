# Notes

## Open questions about the spec
None.

## Rules that must always hold
1. No choice depends on something that hasn't been observed yet.
2. Chances are exact fractions, and total one at every fork.
3. The chance on a branch is the right one, given all that has been learned on the way to it.
4. A thickened choice has the lowest expected cost, and every option that ties with it is thickened too.
5. Identical endings are drawn once, and sharing them changes no chance and no cost.
6. A network with a mistake in it is refused, with the line at fault. Nothing is guessed or rescaled.
7. No two costs in an accepted network have the same name.
8. Two endings with different costs never show the same number, in the outline or the picture.
9. With `--vary`, the ranges cover A to B with no gap or overlap, and neighbors have different plans.
10. At every number in a range, ends included, its plan costs exactly the lowest expected cost of the network with that number written in.
11. No range's plan depends on something that hasn't been observed yet.
12. No two labels on the chart overlap.
13. `--places` changes only how costs are written. The forks, chances, chosen options, ties and ranges are the same with it as without.
14. A cost without ≈ is exact. One with ≈ is the exact cost, rounded once, to the places that it shows.
15. No accepted name has a # without a digit directly after it.
16. A table with a missing row, or with a row that can never match first, is refused.

## Other rules that a user would notice
- The forecaster never forgets. Choices are made in the order that they're listed, and each one knows the earlier choices and all that they knew.
- Any identical remainder of the tree is shared, from a final cost up to a whole run of forks with the same branches, chances and costs. Two forks that only cost the same stay apart.
- There's no limit on a network's size. Each chance with two possible outcomes doubles the time, even one that affects nothing, so about 30 of them run for many minutes without warning.
- A cause that many observations share takes about as long wherever it's listed. Its place still sets the order of the hidden forks and the `Reversed` lines.
- Every cost that's shown is a total, which includes what was spent on the way there.
- An outcome that can't happen has no branch. A chance whose outcomes all lead to the identical remainder has no fork, but a choice with one option is still shown.
- A fork's branches are in the order of its heading, however a row lists them.
- The cheapest option is thickened at every choice. Off the cheapest plan, it's thick and gray.
- The cheapest plan is in color from end to end: blue, or orange at a tie. Lines that skip a column toward the same node merge, and there color is drawn over gray, and orange over blue.
- A rounded number begins with ≈ and shows all of its places, and a half rounds to even. With no places it has no point, and one that rounds to zero has no sign. A node's tooltip has its exact cost.
- Costs are rounded to the fewest decimal places, two or more (N or more with `--places N`), at which no option that isn't cheapest rounds like its choice, and no two different endings round alike. That one count serves the whole tree and the lowest expected cost. A fork's cost may still round like another fork's or an ending's.
- Percentages have up to one decimal place, or more if they'd look like 0 or 100.
- A table needs a row even for a combination that can't happen. A missing row is reported before a useless one. The refusal names the first missing combination, in the order of the `given` line and the headings, or else the topmost useless row.
- A name that breaks rule 15 is refused at its heading, with how to write a comment. One in a `given` line, a `knows` line or a choice's list of options gets the same message, at that line. A title or a unit may have any #.
- Lines end with LF or CR LF. Any other line break, such as a lone CR, is refused, even in a comment.
- What a choice can't know is refused at its `knows` line, and what it's `given` without knowing at its `given` line. A circle of influences and a table with a missing row are refused at a heading.
- A second cost with the same name is refused at its heading, whatever its rows are.
- Names are case-sensitive, and a run of spaces counts as one.
- `--out` refuses to overwrite a file that holds exactly the network that was read, even by a pipe. A run that fails leaves the old picture alone.
- With `--vary`, a faulty network is refused before LINE, `--outcome`, A or B is compared with it or read as a fraction. An option that comes without `--vary`, or a LINE that isn't an integer, is refused before the network is read.
- A `--places` that isn't a whole number from 0 to 6 is refused with exit 2, before the network is read.
- A range's plan leaves out a choice that it never reaches, so a flip there splits no range. A network with no choice has one range, whose plan has no lines.
- The numbers that `--vary` writes have four places, whatever the tree would use. With `--places N` its costs have N, and so does a moving amount, but a moving chance keeps four.
- The chart's cost axis fits the lowest expected cost, with a margin, so it needn't begin at zero. Colors repeat after ten plans, and the chart grows when its labels need more room.
- On the chart, flips are labeled with the moving number's places, or more if two would look alike. The list of plans has them exactly.
