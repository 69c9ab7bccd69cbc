> failover on
  a: becomes the primary by itself
> cut a t
  a: loses the tiebreaker
> cut a b
  b: loses its peer
  a: loses its peer
  t: backs b in generation g1a
  b: carries on alone, in generation g2b
  b: becomes the primary by itself
  t: backs b in generation g2b
> write a 0 stale
  a: holds back write 1 (block 0 = stale): it has neither its peer nor the tiebreaker's backing
> write 0 x
  client: sends block 0 = x to b
  b: acknowledges write 2 (block 0 = x) alone, and keeps the block marked
> crash b
  b: crashes
> write 1 y
  client: sends block 1 = y to a
  a: holds back write 3 (block 1 = y): it has neither its peer nor the tiebreaker's backing
> show
a: primary, apart, 2 writes pending; history g0a g1a
b: down; history g0a g1a g2b; marked block 0
t: last voted for b, in generation number 1
network: a-b is cut, a-t is cut
failover: on
client: 1 write waiting
block  0  1  2  3
a      .  .  .  .
b      x  .  .  .
       ^
> restart b
  b: restarts
  t: backs b in generation g2b
  b: becomes the primary by itself
  client: sends block 1 = y to b
  b: acknowledges write 4 (block 1 = y) alone, and keeps the block marked
> heal a b
  b: chooses b as the source: its history continues the other's
  a: chooses b as the source: its history continues the other's
  a: steps down
  a: never acknowledges write 1 (block 0 = stale)
  a: never acknowledges write 3 (block 1 = y)
  a: records its disk as outdated
  b: copies blocks 0-1
  a: receives block 0 = x
  a: receives block 1 = y
  b: is in sync, in generation g3b
  a: is in sync, in generation g3b

a: secondary, in sync; history g1a g2b g3b
b: primary, in sync; history g1a g2b g3b
t: last voted for b, in generation number 1
network: a-t is cut
failover: on
block  0  1  2  3
a      x  y  .  .
b      x  y  .  .
audit: every rule held; 2 acknowledged writes, none lost; the disks match
