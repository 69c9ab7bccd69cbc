> failover on
  a: becomes the primary by itself
> write 0 x
  client: sends block 0 = x to a
  a: adds region 0 to its journal
  a: acknowledges write 1 (block 0 = x), which is on both disks
> demote a
  a: steps down
  b: becomes the primary by itself
> write 1 y
  client: sends block 1 = y to b
  b: adds region 0 to its journal
  b: acknowledges write 2 (block 1 = y), which is on both disks
> crash b
  b: crashes
  a: loses its peer
> write 2 z
> failover on
  t: backs a in generation g1a
  a: carries on alone, in generation g2a
  a: becomes the primary by itself
  t: backs a in generation g2a
  client: sends block 2 = z to a
  a: acknowledges write 3 (block 2 = z) alone, and keeps the block marked

a: primary, apart, backed; history g0a g1a g2a; marked block 2
b: down; history g0a g1a; journal blocks 0-3
t: last voted for a, in generation number 1
failover: on
block  0  1  2  3
a      x  y  z  .
b      x  y  .  .
             ^
audit: every rule held; 3 acknowledged writes, none lost; the disks differ
