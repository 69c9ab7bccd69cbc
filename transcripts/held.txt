> failover on
  a: becomes the primary by itself
> hold
> write 0 x
  client: sends block 0 = x to a
  a: adds region 0 to its journal
> write 0 y
> crash a
  a: crashes
  a: never acknowledges write 1 (block 0 = x)
> deliver a b 2
  b: loses its peer
> release
  t: backs b in generation g1a
  b: carries on alone, in generation g2b
  b: becomes the primary by itself
  t: backs b in generation g2b
  client: sends block 0 = x to b
  b: acknowledges write 2 (block 0 = x) alone, and keeps the block marked
  client: sends block 0 = y to b
  b: acknowledges write 3 (block 0 = y) alone, and keeps the block marked

a: down; history g0a g1a; journal blocks 0-3
b: primary, apart, backed; history g0a g1a g2b; marked block 0
t: last voted for b, in generation number 1
failover: on
block  0  1  2  3
a      x  .  .  .
b      y  .  .  .
       ^
audit: every rule held; 2 acknowledged writes, none lost; the disks differ
