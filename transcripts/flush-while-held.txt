--blocks 4 --region-size 1
> failover on
  a: becomes the primary by itself
> write 2 x
  client: sends block 2 = x to a
  a: adds region 2 to its journal
  a: acknowledges write 1 (block 2 = x), which is on both disks
> hold
> flush a
  a: drops block 2 from its journal
> release
> crash a
  a: crashes
  b: loses its peer
  t: backs b in generation g1a
  b: carries on alone, in generation g2b
  b: becomes the primary by itself
  t: backs b in generation g2b
> write 3 y
  client: sends block 3 = y to b
  b: acknowledges write 2 (block 3 = y) alone, and keeps the block marked
> restart a
  a: restarts
  b: chooses b as the source: its history continues the other's
  a: chooses b as the source: its history continues the other's
  a: records its disk as outdated
  b: copies block 3
  a: receives block 3 = y
  b: is in sync, in generation g3b
  a: is in sync, in generation g3b

a: secondary, in sync; history g1a g2b g3b
b: primary, in sync; history g1a g2b g3b
t: last voted for b, in generation number 1
failover: on
block  0  1  2  3
a      .  .  x  y
b      .  .  x  y
audit: every rule held; 2 acknowledged writes, none lost; the disks match
