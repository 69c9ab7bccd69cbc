--blocks 8
> promote a
  a: becomes the primary
> write a 0 x
  a: adds region 0 to its journal
  a: acknowledges write 1 (block 0 = x), which is on both disks
> crash b
  b: crashes
  a: loses its peer
  t: backs a in generation g1a
  a: carries on alone, in generation g2a
  t: backs a in generation g2a
> write a 1 y
  a: acknowledges write 2 (block 1 = y) alone, and keeps the block marked
> write a 5 z
  a: acknowledges write 3 (block 5 = z) alone, and keeps the block marked
> flush a
  a: drops blocks 0-3 from its journal
> show
a: primary, apart, backed; history g0a g1a g2a; marked blocks 1, 5
b: down; history g0a g1a
t: last voted for a, in generation number 1
block  0  1  2  3  4  5  6  7
a      x  y  .  .  .  z  .  .
b      x  .  .  .  .  .  .  .
          ^           ^
> crash a
  a: crashes
> restart a
  a: restarts
> restart b
  b: restarts
  b: chooses a as the source: its history continues the other's
  b: records its disk as outdated
  a: chooses a as the source: its history continues the other's
  a: copies blocks 1, 5
  b: receives block 1 = y
  b: receives block 5 = z
  a: is in sync, in generation g3a
  b: is in sync, in generation g3a

a: secondary, in sync; history g1a g2a g3a
b: secondary, in sync; history g1a g2a g3a
t: last voted for a, in generation number 1
block  0  1  2  3  4  5  6  7
a      x  y  .  .  .  z  .  .
b      x  y  .  .  .  z  .  .
audit: every rule held; 3 acknowledged writes, none lost; the disks match
