> failover on
  a: becomes the primary by itself
> cut a b
  b: loses its peer
  a: loses its peer
  t: backs a in generation g1a
  a: carries on alone, in generation g2a
  t: backs a in generation g2a
  t: tells b that generation g1a is outdated
  b: records its disk as outdated
> write 0 x
  client: sends block 0 = x to a
  a: acknowledges write 1 (block 0 = x) alone, and keeps the block marked
> crash a
  a: crashes
> write 1 y
> promote b
  b: refuses promotion: its disk is outdated

a: down; history g0a g1a g2a; marked block 0
b: secondary, apart; history g0a g1a; outdated
t: last voted for a, in generation number 1
network: a-b is cut
failover: on
client: 1 write waiting
block  0  1  2  3
a      x  .  .  .
b      .  .  .  .
       ^
audit: every rule held; 1 acknowledged write, none lost; the disks differ
