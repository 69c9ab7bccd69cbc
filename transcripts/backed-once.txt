> promote b
  b: becomes the primary
> crash a
  a: crashes
  b: loses its peer
  t: backs b in generation g1a
  b: carries on alone, in generation g2b
  t: backs b in generation g2b
> demote b
  b: steps down
> cut a b
> hold
> failover on
> deliver b t
  t: backs b in generation g2b
> restart a
  a: restarts
> deliver a t
> crash a
  a: crashes
> deliver a t
> release
  b: becomes the primary by itself
> write 0 x
  client: sends block 0 = x to b
  b: acknowledges write 1 (block 0 = x) alone, and keeps the block marked

a: down; history g0a g1a
b: primary, apart, backed; history g0a g1a g2b; marked block 0
t: last voted for b, in generation number 1
network: a-b is cut
failover: on
block  0  1  2  3
a      .  .  .  .
b      x  .  .  .
       ^
audit: every rule held; 1 acknowledged write, none lost; the disks differ
