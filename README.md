# Road Closure Decision Fans

`fans` unfolds a small network of choices, observations and chances into a decision tree. It puts
events in the order that a forecaster would learn them, reverses chances where evidence arrives
before the truth, and works backward to the cheapest expected plan. It draws the tree as an SVG,
with identical endings shared, the cheapest branches thickened and ties marked.

    stet release -o out/fans                      # builds it
    out/fans examples/storm.txt -o out/storm.svg  # saves the picture. Without -o, it's printed
    out/fans examples/tie.txt --text              # prints the tree as an outline

A network named `-` is read from standard input. The exit code is 1 for a mistake in the network,
2 for a wrong option or unreadable input, and 3 if the output can't be written.

## Writing a network

    title Is the road safe?
    unit thousands of dollars

    choice first move: close now, dig a pit

    chance slab: weak, strong
      1/4 weak, 3/4 strong

    chance test pit: fails, holds, not dug
      given first move, slab  # what influences it
      dig a pit, weak:   80% fails, 20% holds
      dig a pit, strong: 0.1 fails, 0.9 holds
      close now, *:      not dug

    choice road: closed, open
      knows test pit    # what has been observed by now
      given first move  # what limits the options
      close now: closed
      dig a pit: closed, open

    cost consequences
      given road, slab
      closed, *:    40
      open, weak:   200
      open, strong: 0

- List choices in the order that they're made. Chances and costs can go anywhere.
- Write chances from cause to effect, as fractions, decimals or percentages. Each row has to total
  exactly one. An outcome on its own is certain, and one that's left out can't happen.
- After `given`, each row begins with a value for each name, or `*` for any. The first row that
  matches wins, and every combination needs one.
- A choice offers all of its options, unless it has rows. It can only be `given` what it knows.
- There can be any number of costs, which are added up. A negative cost is a gain.
- `title` and `unit` are optional. Names can have spaces, but no commas or colons.

It's meant for small networks, as it walks every possible path. Four million take about 15 seconds
if most of the tree is shared. Half a million with little to share take 2 GB of memory.

## What's proved and what's tested

Proved:
- In the order of events, nothing comes before a choice except earlier choices and what it or they
  are listed as knowing. All that limits its options comes before it.
- Adding, multiplying, dividing and comparing fractions is exact.
- At every chance fork in the tree, the chances total exactly one.
- At every choice in the tree, the chosen options are exactly those with the lowest computed cost,
  so ties are all chosen, and the choice costs what they do.
- The tree never holds the same ending or fork twice.

Checked on every run: cancelling a fraction leaves no remainder, every choice has a cheapest option,
and no choice changes the chance of what was observed before it.

Only tested:
- That the tree follows the order of events, and that its conditional chances and expected costs are
  the right ones. Random networks are compared with a model that tries every possible plan.
- Reading a network, and refusing a faulty one, such as a choice that knows its own consequences.
- That fractions end up in their lowest terms, which sharing relies on.
- The outline and the picture. Tests read the SVG back, to see that its chances total one and that
  just the cheapest options are thick.
