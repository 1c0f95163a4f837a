title Is the road safe?
unit thousands of dollars

choice first move: close now, dig a pit, carry on

chance slab: weak, strong
  1/4 weak, 3/4 strong  # my guess

chance test pit: fails, holds, not dug
  given first move, slab
  dig a pit, weak:   80% fails, 20% holds
  dig a pit, strong: 10% fails, 90% holds
  *, *:              not dug

choice road: closed, open
  knows test pit
  given first move
  close now: closed
  dig a pit: closed, open
  carry on:  open

cost digging
  given first move
  dig a pit: 5
  *:         0

cost consequences
  given road, slab
  closed, *:    40
  open, weak:   200
  open, strong: 0
