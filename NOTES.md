# Notes

## Open questions about the spec
None.

## Rules that must always hold
1. No choice depends on something that hasn't been observed yet, in the tree or in a range's plan.
2. Chances are exact fractions, and total one at every fork. Each is the right one, given all that has been learned on the way to it.
3. A thickened choice has the lowest expected cost, and every option that ties with it is thickened too.
4. Identical endings are drawn once, and sharing them changes no chance and no cost.
5. A network with a mistake in it is refused, with the line at fault. Nothing is guessed or rescaled. Mistakes include two costs with the same name, a name whose # has no digit directly after it, and a table with a missing row or a row that can never match first.
6. With `--vary`, the ranges cover A to B with no gap or overlap, and neighbors have different plans. At every number in a range, ends included, its plan costs exactly the lowest expected cost of the network with that number written in.
7. No two labels on the chart overlap.
8. Decimal places, with or without `--places`, change only how costs are written, and never a fork, chance, chosen option, tie or range. A cost without ≈ is exact, and one with ≈ is the exact cost, rounded once, to the places that it shows. Two endings with different costs never show the same number, in the outline or the picture.

## Other rules that a user would notice

### Reading a network
- Names are case-sensitive, and a run of spaces counts as one. A title or a unit may have any #.
- Lines end with LF or CR LF. Any other line break, such as a lone CR, is refused, even in a comment.
- A table needs a row even for a combination that can't happen. A missing row is reported before a useless one. The refusal names the first missing combination, in the order of the `given` line and the headings, or else the topmost useless row.
- A circle of influences, a table with a missing row, and a second cost with the same name, whatever its rows are, are refused at a heading. What a choice can't know is refused at its `knows` line, and what it's `given` without knowing at its `given` line.
- A name whose # has no digit after it is refused with how to write a comment, at the heading, `given` line, `knows` line or choice's list of options where it's written.
- There's no limit on a network's size. Each chance with two possible outcomes doubles the time, even one that affects nothing, so about 30 of them run for many minutes without warning.

### The tree
- Any identical remainder of the tree is shared, from a final cost up to a whole run of forks with the same branches, chances and costs. Two forks that only cost the same stay apart.
- An outcome that can't happen has no branch. A chance whose outcomes all lead to the identical remainder has no fork, but a choice with one option is still shown.
- A fork's branches are in the order of its heading, however a row lists them. Where chances are listed sets the order of the hidden forks and the `Reversed` lines.
- The cheapest plan is in color from end to end: blue, or orange at a tie. Off that plan, a choice's cheapest option is thick and gray. Lines that skip a column toward the same node merge, and there color is drawn over gray, and orange over blue.

### Numbers
- A rounded number shows all of its places. With no places it has no point, and one that rounds to zero has no sign.
- One count of places serves the whole tree and the lowest expected cost. A fork's cost may still round like another fork's or an ending's. With `--vary`, places are added only to the labels of the chart's flips, and the list of plans has each flip exactly.
- Percentages have up to one decimal place, or more if they'd look like 0 or 100.

### Moving one number
- A range's plan leaves out a choice that it never reaches, so a flip there splits no range. A network with no choice has one range, whose plan has no lines.
- The chart's cost axis fits the lowest expected cost, with a margin, so it needn't begin at zero. Colors repeat after ten plans, and the chart grows when its labels need more room.

### Options
- `--out` refuses to overwrite a file that holds exactly the network that was read, even by a pipe.
- A wrong `--places`, a LINE that isn't an integer, and `--outcome`, `--from` or `--to` without `--vary` are refused before the network is read. A faulty network is refused before LINE, `--outcome`, A or B is compared with it or read as a fraction.
