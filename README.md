# Road Closure Decision Fans

`fans` unfolds a small network of choices, observations and chances into a decision tree. It puts
events in the order that a forecaster would learn them, reverses chances where evidence arrives
before the truth, and works backward to the cheapest expected plan. It draws the tree as an SVG,
with identical endings shared, the cheapest branches thickened and ties marked.

    stet release -o out/fans                      # builds it
    out/fans examples/storm.txt -o out/storm.svg  # saves the picture. Without -o, it's printed
    out/fans examples/tie.txt --text              # prints the tree as an outline

A network named `-` is read from standard input. The exit code is 1 for a mistake in the network,
2 for a wrong option or unreadable input, and 3 if the output can't be written.

## Writing a network

    title Is the road safe?
    unit thousands of dollars

    choice first move: close now, dig a pit

    chance slab: weak, strong
      1/4 weak, 3/4 strong

    chance test pit: fails, holds, not dug
      given first move, slab  # what influences it
      dig a pit, weak:   80% fails, 20% holds
      dig a pit, strong: 0.1 fails, 0.9 holds
      close now, *:      not dug

    choice road: closed, open
      knows test pit    # what has been observed by now
      given first move  # what limits the options
      close now: closed
      dig a pit: closed, open

    cost consequences
      given road, slab
      closed, *:    40
      open, weak:   200
      open, strong: 0

- List choices in the order that they're made. Chances and costs can go anywhere.
- Write chances from cause to effect, as fractions, decimals or percentages. Each row has to total
  exactly one. An outcome on its own is certain, and one that's left out can't happen.
- An indented line with no colon that begins with the word `given` or `knows` is read as a list of
  names, unless it's a chance's only indented line, comments aside, and exactly one of its outcomes.
  Then that outcome is certain, even if it's called `given up`.
- After `given`, each row begins with a value for each name, or `*` for any. The first row that
  matches wins, and every combination needs one.
- A choice offers all of its options, unless it has rows. It can only be `given` what it knows.
- There can be any number of costs, which are added up. A negative cost is a gain. Each needs a name
  that no other cost has, though a choice or a chance may have it.
- `title` and `unit` are optional. Names can have spaces, but no commas or colons.
- A `#` begins a comment if it starts a line, or stands alone, as in `open # add an escort`.
- In the name of a choice, chance, cost, option or outcome, each `#` needs a digit from 0 to 9 right
  after it, as in `path #3`. So `open #TODO` and `open# later` are refused. A note that begins with
  a digit isn't caught: `#2 more ideas` is still part of a name.
- An option or outcome can't begin with `#`, since its row would be a comment. Write `path #3`, not
  `#3`.

It's meant for small networks, as it walks every possible path. Four million take about 15 seconds
if most of the tree is shared. Half a million with little to share take 2 to 4 GB of memory.

A network with few paths can still be slow in these ways:
- **Tangled evidence.** Before it takes a branch, it searches for hidden causes that could explain
  what's been seen. A few shared causes, such as a radio or a storm, are quick wherever they're
  listed. But if many observations each rule out mixes of several overlapping causes, the time can
  grow with the square of the number of paths, and depends on how the chances are listed. Seventeen
  slabs take about 15 seconds, if 17 reports each tell whether an odd number of some four are weak.
- **Tangled tables.** Each table is checked for a missing or useless row. A wide one is quick, in
  any order, if each column has a value that only `*` covers. But each column whose values are all
  named, in rows that are mostly `*`, can double the time, or worse. A table with 26 such columns
  of two values can take half a minute, even if few of its combinations can happen.

## Moving one number

How likely must a weak slab be before we close? `--vary LINE` moves one number in that line's row,
from `--from A` to `--to B`, and finds exactly where the cheapest plan flips. Line 7 of
examples/pit.txt is `1/4 weak, 3/4 strong`.

    out/fans examples/pit.txt --vary 7 --outcome weak --text

    Is the road safe?
    Varying line 7, chance slab: weak, written as 0.25

    Plan 1, from 0 to 3/44 ≈0.0682, costs 0 to 150/11 ≈13.6364 (thousands of dollars)
      first move: carry on
        road: open

    Plan 2, from 3/44 ≈0.0682 to 31/68 ≈0.4559, costs 150/11 ≈13.6364 to 40 (thousands of dollars)
      first move: dig a pit
        if test pit: fails
          road: closed
        if test pit: holds
          road: open

    Plan 3, from 31/68 ≈0.4559 to 1, costs 40 to 40 (thousands of dollars)
      first move: close now
        road: closed

Without `--text` it draws a chart, with each plan's line thick and in color where it's cheapest, the
flips and the written number marked, and the plans listed beside it. This one moves a closure's
cost:

    out/fans examples/pit.txt --vary 29 --from -10 --to 200 -o out/closure.svg

- A and B are written as the network's numbers are, and A has to be below B.
- In a cost's row the amount moves. A and B are required, and may be negative.
- In a chance's row, `--outcome NAME` says whose chance moves. The row may leave it out, but it
  can't be certain. The other outcomes share the rest in their written proportions. A and B are from
  0 to 1, which are also their defaults.
- A row with `*` moves wherever it's the first match.
- A plan says what to do strictly inside its range, as far as the last choice. Tied options each get
  a line, and an observation that changes nothing isn't mentioned. A plan that's cheapest at only
  one number gets no range.

It takes about three times as long as the tree. Every plan is written out in full, so many
observations make a lot of output: ten different pits give a thousand plans and 35 MB of text, or
a chart of about 140 MB.

## Choosing the decimal places

Costs usually have two decimal places in the tree, and four with `--vary`. `--places N` stands in
for those, where N is a whole number from 0 to 6. Here ≈150.45 becomes ≈150:

    out/fans examples/pit.txt --places 0 --text

    ...
    ├━ dig a pit (best) → test pit: 26
    │  ├─ 11/40 fails → road: 45
    │  │  ├━ closed (best) → 45
    │  │  └─ open → slab: ≈150
    ...

- It works for the picture and the chart too. With `--vary` it's for each plan's costs, and for the
  moving number if that's a cost's amount.
- Chances, the axes' ticks and the exact costs in tooltips stay as they are.
- A cost without ≈ is exact. One with ≈ is rounded once, and a half goes to even, so 2.5 is ≈2.
- As usual, places are added where too few would mislead. The whole tree gets more than N if two
  different endings would look alike, or an option that isn't cheapest would look tied. So do the
  labels of the chart's flips, if two would look alike.

## What's proved and what's tested

The proofs show that no choice peeks, and that the tree is solved correctly for the chances and
endings that it has. Two larger jobs are only tested: giving the tree the right branches, chances
and endings for your network, and putting the flips of `--vary` in the right places. So are reading
the network and the options, and writing every outline, report and picture.

Proved, for every network that's accepted:
- No two costs have the same name.
- In the name of a choice, chance, cost, option or outcome, each `#` has a digit right after it.
- Adding, subtracting, multiplying, dividing and comparing fractions is exact.
- Every choice and chance comes once in the order of events. Before a choice come just the earlier
  choices, and what it or they are listed as knowing. That includes all that limits its options.
- On every route through the tree, a choice knows each fork before it, and none after it.
- At every chance fork, the chances are above zero and total exactly one. The fork costs the sum of
  each branch's chance times its cost.
- At every choice, the options that are marked as cheapest are exactly those with the lowest
  expected cost, ties included. The choice costs what they do.
- A plan that keeps to those options costs just what the tree says, and no plan through the tree
  costs less.
- Identical endings and forks are stored once. This relies on the program putting every fraction in
  its lowest terms, which is only tested.
- The tree's count of decimal places is the fewest, from two or from the N of `--places`, at which
  no two different endings round alike, and no dearer option rounds like the cheapest.
- Rounding goes to the nearest, and a half to even. A number only goes without ≈ if its places hold
  it exactly. The digits that are then written are only tested.

Proved with `--vary`:
- The ranges run from A to B with no gap or overlap, and none is empty. Neighbors have different
  plans.
- In a plan, a choice knows every observation and choice that it's listed under.
- Given how each option's cost changes with the moving number, the options that are picked for a
  stretch cost the least all along it, ends included. Between its ends, the others cost more.
  Working out those costs, and building the plans from the picks, is only tested.
- The flips' labels get just enough extra places that no flip rounds like the next.
- The labels in each row of the chart stay in order, apart and within the row, going by their
  guessed sizes.

Checked on every run, which stops if a check fails:
- Cancelling a fraction leaves no remainder.
- In the tree, every choice has a cheapest option, no option changes the chance of what was observed
  before it, and no path that can't happen is followed.
- On the chart, each row has room for its labels.

Only tested:
- That the tree has the right forks, branches, conditional chances and endings for its network, and
  leaves out no possible option or outcome. Every node is compared with a model, on random networks
  with up to eight events, four choices, observations with two or three outcomes, fractional costs
  and overlapping `*` rows. Networks with up to 2,500 plans are also compared with every plan.
- That looking ahead rules out just the branches that can't happen, and is quick for causes that
  many observations share, in random orders.
- Reading a network, accepting a sound one, and refusing a faulty one at the line at fault, such as
  a table with a gap or a choice that knows its own consequences. Small random tables are compared
  with trying every combination, and wide ones are checked with their rows shuffled.
- That `--out` never overwrites the network, and that a failed run leaves the old picture alone.
- The outline and the picture, which tests read back and compare with the tree. They see that each
  line reaches the right node, that chances total one, that just the cheapest options are thick,
  that just the cheapest plan is in color, and that different endings never show the same number.
- That `--places` reaches every cost and changes nothing else, and that a wrong N is refused. Trees
  and charts are read back with it, and random reports are compared with ones rounded another way.
- With `--vary`, reading A and B, which number moves, how the other outcomes share the rest, and
  refusing a wrong option.
- That each range's plan costs exactly the lowest expected cost, ends included, and is written out
  correctly and differently from its neighbors. A model writes numbers into the same random
  networks, at the ends of each range and inside it, solves them and follows the plan.
- The text and the chart of `--vary`. Tests read the chart back by its ticks, and see that its
  lines, marks and plan numbers are in the right places, that its list has the text's words, and
  that no labels overlap, with up to 40 plans. A label's width is a generous guess for Helvetica.
