# A pit that's worth exactly what it costs. All of the numbers are invented.
title Is the pit worth digging?
unit thousands of dollars

choice first move: close now, dig a pit

chance slab: weak, strong
  1/3 weak, 2/3 strong

chance test pit: collapses, cracks, holds, not dug
  given first move, slab
  dig a pit, weak:   1/2 collapses, 1/4 cracks, 1/4 holds
  dig a pit, strong: 1/6 collapses, 1/12 cracks, 3/4 holds
  close now, *:      not dug

choice road: closed, open
  knows test pit
  given first move
  close now: closed
  dig a pit: closed, open

cost fieldwork
  given first move
  close now: 0
  dig a pit: 6

cost consequences
  given road, slab
  closed, *:    36
  open, weak:   180
  open, strong: 0
