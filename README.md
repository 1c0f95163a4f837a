# Road Closure Decision Fans

`fans` unfolds a small network of choices, observations and chances into a decision tree. It puts
events in the order that a forecaster would learn them, reverses chances where evidence arrives
before the truth, and works backward to the cheapest expected plan. It draws the tree as an SVG,
with identical endings shared, the cheapest branches thickened and ties marked.

    stet release -o out/fans                      # builds it
    out/fans examples/storm.txt -o out/storm.svg  # saves the picture. Without -o, it's printed
    out/fans examples/tie.txt --text              # prints the tree as an outline

A network named `-` is read from standard input. The exit code is 1 for a mistake in the network,
2 for a wrong option or unreadable input, and 3 if the output can't be written.

## Writing a network

    title Is the road safe?
    unit thousands of dollars

    choice first move: close now, dig a pit

    chance slab: weak, strong
      1/4 weak, 3/4 strong

    chance test pit: fails, holds, not dug
      given first move, slab  # what influences it
      dig a pit, weak:   80% fails, 20% holds
      dig a pit, strong: 0.1 fails, 0.9 holds
      close now, *:      not dug

    choice road: closed, open
      knows test pit    # what has been observed by now
      given first move  # what limits the options
      close now: closed
      dig a pit: closed, open

    cost consequences
      given road, slab
      closed, *:    40
      open, weak:   200
      open, strong: 0

- List choices in the order that they're made. Chances and costs can go anywhere.
- Write chances from cause to effect, as fractions, decimals or percentages. Each row has to total
  exactly one. An outcome on its own is certain, and one that's left out can't happen.
- An indented line with no colon that begins with the word `given` or `knows` is read as a list of
  names, unless it's a chance's only indented line, comments aside, and exactly one of its outcomes.
  Then that outcome is certain, even if it's called `given up`.
- After `given`, each row begins with a value for each name, or `*` for any. The first row that
  matches wins, and every combination needs one.
- A choice offers all of its options, unless it has rows. It can only be `given` what it knows.
- There can be any number of costs, which are added up. A negative cost is a gain. Each needs a name
  that no other cost has, though a choice or a chance may have it.
- `title` and `unit` are optional. Names can have spaces, but no commas or colons.
- A `#` begins a comment, so an option or outcome can't begin with one. Write `path #3`, not `#3`.

It's meant for small networks, as it walks every possible path. Four million take about 15 seconds
if most of the tree is shared. Half a million with little to share take 2 to 4 GB of memory.

## What's proved and what's tested

The proofs start from the network as it was read, and end at the solved tree and the rounding of its
costs. They hold for every network that's accepted.

Proved:
- No two costs have the same name.
- The order of events has every choice and chance exactly once. What comes before a choice is exactly
  the earlier choices, and what it or they are listed as knowing. That includes all that limits its
  options.
- On every route through the tree, a choice knows each fork before it, and none after it. A choice's
  fork is always a choice, and a chance's is always a chance.
- Adding, multiplying, dividing and comparing fractions is exact.
- At every chance fork, the chances are all above zero, total exactly one, and are in proportion to
  the weights that were worked out for its branches. The fork costs the sum of each branch's chance
  times its cost.
- At every choice, the chosen options are exactly those with the lowest expected cost, so ties are
  all chosen, and the choice costs what they do.
- Going by the tree's chances and endings, a plan that keeps to chosen options costs just what the
  tree says, and no plan through the tree costs less.
- The tree never holds the same ending or fork twice, as long as equal fractions are written alike.
- The count of decimal places that's picked for costs is the fewest, two or more, at which no two
  different endings round alike, and no option that isn't cheapest rounds like its choice. Rounding
  goes to the nearest, and a half to even.

Checked on every run: cancelling a fraction leaves no remainder, every choice has a cheapest option,
the options at a choice all leave the same chance of what was observed before it, and no path that
can't happen is walked.

Only tested:
- That the tree has the right root, forks, branches, weights and endings for its network, and so that
  its chances are the right conditional ones and no possible outcome is left out. Every node is
  compared with a model, on random networks with up to eight events, four choices, observations with
  two or three outcomes, fractional costs and overlapping `*` rows. Networks with up to 2,500 plans
  are also compared with every plan.
- Reading a network, accepting a sound one, and refusing a faulty one at the line at fault, such as
  a table with a gap or a choice that knows its own consequences.
- That `--out` never overwrites the network, and that a failed run leaves the old picture alone.
- That fractions end up in their lowest terms, so that equal ones are written alike, and how a
  rounded one is written out.
- That the outline and the picture use the places that were picked, and so never show two different
  endings as the same number.
- The outline and the picture. Tests read both back and compare them with the tree. They follow each
  line of the SVG to the node that it reaches, and see that its chances total one, that just the
  cheapest options are thick, and that just the cheapest plan is in color.
