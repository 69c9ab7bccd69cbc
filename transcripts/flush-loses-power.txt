> promote a
  a: becomes the primary
> crash a after 3
> flush a
  a: has nothing to drop from its journal, so nothing happens
> write a 1 x
  a: adds region 0 to its journal
  a: acknowledges write 1 (block 1 = x), which is on both disks
> flush a
  a: drops blocks 0-3 from its journal
  a: loses power just after a disk update
  b: loses its peer
> restart a
  a: restarts
  b: chooses a as the source: same generation, and nothing to choose between them
  b: records its disk as outdated
  a: chooses a as the source: same generation, and nothing to choose between them
  a: copies no blocks
  a: is in sync, in generation g2a
  b: is in sync, in generation g2a

a: secondary, in sync; history g1a g2a
b: secondary, in sync; history g1a g2a
t: no vote given
block  0  1  2  3
a      .  x  .  .
b      .  x  .  .
audit: every rule held; 1 acknowledged write, none lost; the disks match
