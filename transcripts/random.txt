--blocks 4 random --seed 238 --steps 10
> cut b a
  b: loses its peer
  a: loses its peer
> crash a
  a: crashes
> cut a t
> promote b
  t: backs b in generation g1a
  b: carries on alone, in generation g2b
  b: becomes the primary
  t: backs b in generation g2b
> write b 0 w1
  b: acknowledges write 1 (block 0 = w1) alone, and keeps the block marked
> write b 1 w2
  b: acknowledges write 2 (block 1 = w2) alone, and keeps the block marked
> write b 3 w3
  b: acknowledges write 3 (block 3 = w3) alone, and keeps the block marked
> restart a
  a: restarts
> demote b
  b: steps down
> heal a t
  t: tells a that generation g1a is outdated
  a: records its disk as outdated
> heal a b
  b: chooses b as the source: its history continues the other's
  a: chooses b as the source: its history continues the other's
  b: copies blocks 0-1, 3
  a: receives block 0 = w1
  a: receives block 1 = w2
  a: receives block 3 = w3
  b: is in sync, in generation g3b
  a: is in sync, in generation g3b

a: secondary, in sync; history g1a g2b g3b
b: secondary, in sync; history g1a g2b g3b
t: last voted for b, in generation number 1
block  0   1   2  3
a      w1  w2  .  w3
b      w1  w2  .  w3
audit: every rule held; 3 acknowledged writes, none lost; the disks match
