--blocks 8
> promote a
  a: becomes the primary
> write a 0 x
  a: adds region 0 to its journal
  a: acknowledges write 1 (block 0 = x), which is on both disks
> write a 5 y
  a: adds region 1 to its journal
  a: acknowledges write 2 (block 5 = y), which is on both disks
> flush a
  a: drops blocks 0-7 from its journal
> show
a: primary, in sync; history g0a g1a
b: secondary, in sync; history g0a g1a
t: no vote given
block  0  1  2  3  4  5  6  7
a      x  .  .  .  .  y  .  .
b      x  .  .  .  .  y  .  .
> crash a
  a: crashes
  b: loses its peer
> restart a
  a: restarts
  b: chooses a as the source: same generation, and nothing to choose between them
  b: records its disk as outdated
  a: chooses a as the source: same generation, and nothing to choose between them
  a: copies no blocks
  a: is in sync, in generation g2a
  b: is in sync, in generation g2a

a: secondary, in sync; history g1a g2a
b: secondary, in sync; history g1a g2a
t: no vote given
block  0  1  2  3  4  5  6  7
a      x  .  .  .  .  y  .  .
b      x  .  .  .  .  y  .  .
audit: every rule held; 2 acknowledged writes, none lost; the disks match
