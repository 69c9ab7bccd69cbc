--blocks 18
> promote a
  a: becomes the primary
> hold
> write a 17 kitchen
  a: adds region 4 to its journal
> timeout b a
> release
  b: loses its peer
  a: loses its peer
  a: marks block 17, for the writes in flight
  t: backs a in generation g1a
  a: carries on alone, in generation g2a
  a: acknowledges write 1 (block 17 = kitchen) alone, and keeps the block marked
  t: backs a in generation g2a
  t: tells b that generation g1a is outdated
  b: chooses a as the source: its history continues the other's
  b: records its disk as outdated
  a: chooses a as the source: its history continues the other's
  a: copies block 17
  b: receives block 17 = kitchen
  a: is in sync, in generation g3a
  b: is in sync, in generation g3a

a: primary, in sync; history g1a g2a g3a; journal blocks 16-17
b: secondary, in sync; history g1a g2a g3a
t: last voted for a, in generation number 1
block  0  1  2  3  4  5  6  7  8  9  10  11  12  13  14  15
a      .  .  .  .  .  .  .  .  .  .  .   .   .   .   .   .
b      .  .  .  .  .  .  .  .  .  .  .   .   .   .   .   .
block  16  17
a      .   kitchen
b      .   kitchen
audit: every rule held; 1 acknowledged write, none lost; the disks match
