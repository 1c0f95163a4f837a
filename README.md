# Road Closure Decision Fans

`fans` is for instructors who train avalanche forecasters to decide whether to close a road, wait,
or dig a test pit first. You write a small network of choices, uncertain events and costs, and say
what is known at each choice. `fans` puts the events in the order that a forecaster would learn
them, and works backward to the plan with the lowest expected cost. It draws the result as a
decision tree, or prints it as an outline.

## A first network

This is examples/tie.txt. A forecaster can close the road now, or pay for a pit and then decide. The
pit is only a clue to whether the slab is weak.

    # A pit that's worth exactly what it costs. All of the numbers are invented.
    title Is the pit worth digging?
    unit thousands of dollars

    choice first move: close now, dig a pit

    chance slab: weak, strong
      1/3 weak, 2/3 strong

    chance test pit: collapses, cracks, holds, not dug
      given first move, slab
      dig a pit, weak:   1/2 collapses, 1/4 cracks, 1/4 holds
      dig a pit, strong: 1/6 collapses, 1/12 cracks, 3/4 holds
      close now, *:      not dug

    choice road: closed, open
      knows test pit
      given first move
      close now: closed
      dig a pit: closed, open

    cost fieldwork
      given first move
      close now: 0
      dig a pit: 6

    cost consequences
      given road, slab
      closed, *:    36
      open, weak:   180
      open, strong: 0

From the project's folder, build the program and print the tree:

    stet release -o out/fans
    out/fans examples/tie.txt --text

The second command prints this:

    Is the pit worth digging?
    Lowest expected cost: 36 (thousands of dollars)
    Reversed: slab, given test pit

    first move: 36
    ├━ close now (tie) → road: 36
    │  └━ closed (best) → 36
    └━ dig a pit (tie) → test pit: 36
       ├─ 5/18 collapses → road: 42 [1]
       │  ├━ closed (best) → 42
       │  └─ open → slab: 114
       │     ├─ 3/5 weak → 186
       │     └─ 2/5 strong → 6
       ├─ 5/36 cracks → road: 42, same as [1]
       └─ 7/12 holds → road: ≈31.71
          ├─ closed → 42
          └━ open (best) → slab: ≈31.71
             ├─ 1/7 weak → 186
             └─ 6/7 strong → 6

Each line of the tree is a branch: an option, or an outcome with its chance. After the arrow comes
the next choice or chance with its expected cost, or just a cost if the path ends there. Every cost
is a total, which includes what was spent on the way. One that begins with ≈ has been rounded.

- `(best)` marks the option with the lowest expected cost at its choice. If the pit holds, it's best
  to open the road.
- `(tie)` marks each of several options that share the lowest cost exactly. Closing now and digging
  both cost 36, so this pit is worth just what it costs.
- `Reversed: slab, given test pit` says that the pit is seen before the slab that causes it. The
  network gives the pit's chances for each slab, and the tree turns that around. The chance of a
  weak slab starts at 1/3, but is 3/5 once the pit collapses, and 1/7 if it holds.
- `same as [1]` says that the tree goes on just as it does under the line that ends with `[1]`. A
  crack leaves the same chances and costs as a collapse, so they're written once.

Without `--text`, it draws the same tree as an SVG picture, which a browser or a slide can show:

    out/fans examples/tie.txt -o out/tie.svg

The picture shares identical endings, thickens the cheapest options and has a key. Each node's
tooltip has its exact cost.

`-o` or `--out` saves any output to a file, and without it the output is printed. A run that fails
leaves the old file alone. A network named `-` is read from standard input. The exit code is 1 for a
mistake in the network, 2 for a wrong option or unreadable input, and 3 if the output can't be
written.

## Writing a network

A network is a list of entries like those above. Each has a heading, and may have indented lines.

- `choice NAME: ...` lists a choice's options. Its `knows` line names what has been observed by
  then. The forecaster never forgets, so a choice also knows the earlier choices and all that they
  knew.
- `chance NAME: ...` lists an uncertain event's outcomes, and its rows give their chances.
- `cost NAME` has rows that each give an amount.
- A `given` line names what the rows depend on: what influences a chance or a cost, or what limits a
  choice's options.

These are the rest of the rules:

- List choices in the order that they're made. Chances and costs can go anywhere.
- Write chances from cause to effect, as in `4/5`, `0.8` or `80%`. Each row has to total exactly
  one. An outcome on its own is certain, and one that's left out can't happen.
- An indented line with no colon that begins with the word `given` or `knows` is read as a list of
  names, unless it's a chance's only indented line, comments aside, and exactly one of its outcomes.
  Then that outcome is certain, even if it's called `given up`.
- After `given`, each row begins with a value for each name, or `*` for any. The first row that
  matches wins, and every combination needs one.
- A choice offers all of its options, unless it has rows. It can only be `given` what it knows.
- There can be any number of costs, which are added up. A negative cost is a gain. Each needs a name
  that no other cost has, though a choice or a chance may have it.
- `title` and `unit` are optional. Names can have spaces, but no commas or colons.
- A `#` begins a comment if it starts a line, or stands alone, as in `open # add an escort`.
- In the name of a choice, chance, cost, option or outcome, each `#` needs a digit from 0 to 9 right
  after it, as in `path #3`. So `open #TODO` and `open# later` are refused. A comment that begins
  with a digit isn't caught: `#2 more ideas` is still part of a name.
- An option or outcome can't begin with `#`, since its row would be a comment. Write `path #3`, not
  `#3`.

## How large a network can be

`fans` is meant for small networks, as it walks every possible path. Four million take about 15
seconds if most of the tree is shared. Half a million with little to share take 2 to 4 GB of memory.

A network with few paths can still be slow in these ways:
- **Tangled evidence.** Before it takes a branch, it searches for hidden causes that could explain
  what's been seen. A few shared causes, such as a radio or a storm, are quick wherever they're
  listed. But if many observations each rule out mixes of several overlapping causes, the time can
  grow with the square of the number of paths, and depends on how the chances are listed. Seventeen
  slabs take about 15 seconds, if 17 reports each tell whether an odd number of some four are weak.
- **Tangled tables.** Each table is checked for a missing or useless row. A wide one is quick, in
  any order, if each column has a value that only `*` covers. But each column whose values are all
  named, in rows that are mostly `*`, can double the time, or worse. A table with 26 such columns
  of two values can take half a minute, even if few of its combinations can happen.

## Moving one number

How likely must a weak slab be before we close? `--vary LINE` moves one number in that line's row,
from `--from A` to `--to B`, and finds exactly where the cheapest plan flips. Line 7 of
examples/pit.txt is `1/4 weak, 3/4 strong`.

    out/fans examples/pit.txt --vary 7 --outcome weak --text

    Is the road safe?
    Varying line 7, chance slab: weak, written as 0.25

    Plan 1, from 0 to 3/44 ≈0.0682, costs 0 to 150/11 ≈13.6364 (thousands of dollars)
      first move: carry on
        road: open

    Plan 2, from 3/44 ≈0.0682 to 31/68 ≈0.4559, costs 150/11 ≈13.6364 to 40 (thousands of dollars)
      first move: dig a pit
        if test pit: fails
          road: closed
        if test pit: holds
          road: open

    Plan 3, from 31/68 ≈0.4559 to 1, costs 40 to 40 (thousands of dollars)
      first move: close now
        road: closed

Without `--text` it draws a chart, with each plan's line thick and in color where it's cheapest, the
flips and the written number marked, and the plans listed beside it. This one moves a closure's
cost:

    out/fans examples/pit.txt --vary 29 --from -10 --to 200 -o out/closure.svg

- A and B are written as the network's numbers are, and A has to be below B.
- In a cost's row the amount moves. A and B are required, and may be negative.
- In a chance's row, `--outcome NAME` says whose chance moves. The row may leave it out, but it
  can't be certain. The other outcomes share the rest in their written proportions. A and B are from
  0 to 1, which are also their defaults.
- A row with `*` moves wherever it's the first match.
- A plan says what to do strictly inside its range, as far as the last choice. Tied options each get
  a line, and an observation that changes nothing isn't mentioned. A plan that's cheapest at only
  one number gets no range.

It takes about three times as long as the tree. Every plan is written out in full, so many
observations make a lot of output: ten different pits give a thousand plans and 35 MB of text, or
a chart of about 140 MB.

## Choosing the decimal places

Costs usually have two decimal places in the tree, and four with `--vary`. `--places N` stands in
for those, where N is a whole number from 0 to 6. Here ≈150.45 becomes ≈150:

    out/fans examples/pit.txt --places 0 --text

    ...
    ├━ dig a pit (best) → test pit: 26
    │  ├─ 11/40 fails → road: 45
    │  │  ├━ closed (best) → 45
    │  │  └─ open → slab: ≈150
    ...

- It works for the picture and the chart too. With `--vary` it's for each plan's costs, and for the
  moving number if that's a cost's amount.
- Chances, the axes' ticks and the exact costs in tooltips stay as they are.
- A cost without ≈ is exact. One with ≈ is rounded once, and a half goes to even, so 2.5 is ≈2.
- As usual, places are added where too few would mislead. The whole tree gets more than N if two
  different endings would look alike, or an option that isn't cheapest would look tied. So do the
  labels of the chart's flips, if two would look alike.

## What's proved and what's tested

The proofs show that no choice peeks, and that the tree is solved correctly for the chances and
endings that it has. Two larger jobs are only tested: giving the tree the right branches, chances
and endings for your network, and putting the flips of `--vary` in the right places. So are reading
the network and the options, and writing every outline, report and picture.

These rules are proved for every network that's accepted:
- No two costs have the same name.
- In the name of a choice, chance, cost, option or outcome, each `#` has a digit right after it.
- Adding, subtracting, multiplying, dividing and comparing fractions is exact.
- Every choice and chance comes once in the order of events. Before a choice come just the earlier
  choices, and what it or they are listed as knowing. That includes all that limits its options.
- On every route through the tree, a choice knows each fork before it, and none after it.
- At every chance fork, the chances are above zero and total exactly one. The fork costs the sum of
  each branch's chance times its cost.
- At every choice, the options that are marked as cheapest are exactly those with the lowest
  expected cost, ties included. The choice costs what they do.
- A plan that keeps to those options costs just what the tree says, and no plan through the tree
  costs less.
- Identical endings and forks are stored once. This relies on the program putting every fraction in
  its lowest terms, which is only tested.
- The tree's count of decimal places is the fewest, from two or from the N of `--places`, at which
  no two different endings round alike, and no dearer option rounds like the cheapest.
- Rounding goes to the nearest, and a half to even. A number only goes without ≈ if its places hold
  it exactly. The digits that are then written are only tested.

These are proved for `--vary`:
- The ranges run from A to B with no gap or overlap, and none is empty. Neighbors have different
  plans.
- In a plan, a choice knows every observation and choice that it's listed under.
- Given how each option's cost changes with the moving number, the options that are picked for a
  stretch cost the least all along it, ends included. Between its ends, the others cost more.
  Working out those costs, and building the plans from the picks, is only tested.
- The flips' labels get just enough extra places that no flip rounds like the next.
- The labels in each row of the chart stay in order, apart and within the row, going by their
  guessed sizes.

These are checked on every run, which stops if a check fails:
- Cancelling a fraction leaves no remainder.
- In the tree, every choice has a cheapest option, no option changes the chance of what was observed
  before it, and no path that can't happen is followed.
- On the chart, each row has room for its labels.

The rest is only tested:
- Tests check that the tree has the right forks, branches, conditional chances and endings for its
  network, and leaves out no possible option or outcome. Every node is compared with a model, on
  random networks with up to eight events, four choices, observations with two or three outcomes,
  fractional costs and overlapping `*` rows. Networks with up to 2,500 plans are also compared with
  every plan.
- They check that looking ahead rules out just the branches that can't happen, and is quick for
  causes that many observations share, in random orders.
- They check that a sound network is accepted, and that a faulty one is refused at the line at
  fault, such as a table with a gap or a choice that knows its own consequences. Small random tables
  are compared with trying every combination, and wide ones are checked with their rows shuffled.
- They check that `--out` never overwrites the network, and that a failed run leaves the old picture
  alone.
- They read the outline and the picture back, and compare them with the tree. They see that each
  line reaches the right node, that chances total one, that just the cheapest options are thick,
  that just the cheapest plan is in color, and that different endings never show the same number.
- They check that `--places` reaches every cost and changes nothing else, and that a wrong N is
  refused. Trees and charts are read back with it, and random reports are compared with ones rounded
  another way.
- With `--vary`, they check how A and B are read, which number moves, how the other outcomes share
  the rest, and that a wrong option is refused.
- They check that each range's plan costs exactly the lowest expected cost, ends included, and is
  written out correctly and differently from its neighbors. A model writes numbers into the same
  random networks, at the ends of each range and inside it, solves them and follows the plan.
- They read the chart back by its ticks, and see that its lines, marks and plan numbers are in the
  right places, that its list has the words of `--text`, and that no labels overlap, with up to 40
  plans. A label's width is a generous guess for Helvetica.
- One whole tree and one whole chart are compared, byte for byte, with those in test/pictures.

## Finding your way in the code

src/main.stet reads the options and the network. It then solves the network or varies one number,
and writes or draws the answer. Each module in src/ begins with a comment on its job.

| Job | Modules |
|-|-|
| Read | `reader` builds a `network` from the entries that `syntax` finds. `comments` has the rules for `#`, and `lookup` checks tables and looks up their rows. |
| Walk | `timeline` puts the events in order. `walk` steps along the paths, and `lookahead` tells it which can happen. Solving and varying both use these. |
| Solve | `fan` unfolds the network into a `tree`. `optimality` proves that no plan through a tree is cheaper than the thickened one. |
| Vary | `dial` finds the number that moves, and `sweep` finds its ranges. Their costs are in `linear`, and their plans in `playbook`. |
| Write | `outline` writes the tree, and `report` the ranges. The pictures borrow phrases from `wording` and `report`. |
| Draw the tree | `drawing` draws it, where `layout` puts the nodes, above a `legend`. |
| Draw the chart | `chart` draws the ranges in a `frame`, each side of which is an `axis`, beside a `roster` of plans. |
| Draw either | `canvas` makes the SVG, with colors from `palette`, and `titles` draws the top two lines. |
| Calculate | `fraction` does exact arithmetic, and claims about it are stated in terms of `ratio`. |

A module's tests are in the .tests file of the same name. The command's are in main.tests and
main_*.tests, and the scripts in test/ try the built program. The other .tests files are helpers:
`model` solves random networks in a slow, separate way, `moves` varies them, `tree_viewer` and
`chart_viewer` read pictures back with `svg_text`, and `numbers` makes fractions.

NOTES.md has the rules that a change must keep. To check one, run `stet prove --thorough` and then
`stet test --thorough --scripts`.
