# All of these chances and costs are invented, for training.
title Storm morning on Larch Pass
unit thousands of dollars

choice first move: close now, wait, dig a pit

# The truth, which nobody sees directly.
chance slab: weak, strong
  1/4 weak, 3/4 strong

chance test pit: propagates, holds, not dug
  given first move, slab
  dig a pit, weak:   4/5 propagates, 1/5 holds
  dig a pit, strong: 1/10 propagates, 9/10 holds
  *, *:              not dug

chance nearby slopes: sliding, quiet, not watched
  given first move, slab
  wait, weak:   60% sliding, 40% quiet
  wait, strong: 20% sliding, 80% quiet
  *, *:         not watched

choice road: closed, open
  knows test pit, nearby slopes
  given first move
  close now: closed
  *:         closed, open

chance avalanche: hits the road, none
  given slab
  weak:   1/2 hits the road, 1/2 none
  strong: 1/50 hits the road, 49/50 none

cost fieldwork
  given first move
  close now: 0
  wait:      2
  dig a pit: 5

cost consequences
  given road, avalanche
  closed, *:           40
  open, hits the road: 400
  open, none:          0
