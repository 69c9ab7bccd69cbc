--blocks 4 random --failover --seed 50 --steps 10
> failover on
  a: becomes the primary by itself
> cut a b
  b: loses its peer
  a: loses its peer
  t: backs a in generation g1a
  a: carries on alone, in generation g2a
  t: backs a in generation g2a
  t: tells b that generation g1a is outdated
  b: records its disk as outdated
> write 3 w1
  client: sends block 3 = w1 to a
  a: acknowledges write 1 (block 3 = w1) alone, and keeps the block marked
> cut b t
  b: loses the tiebreaker
> crash b
  b: crashes
> heal a b
> cut a b
> write 3 w2
  client: sends block 3 = w2 to a
  a: acknowledges write 2 (block 3 = w2) alone, and keeps the block marked
> restart b
  b: restarts
> write 2 w3
  client: sends block 2 = w3 to a
  a: acknowledges write 3 (block 2 = w3) alone, and keeps the block marked
> write 1 w4
  client: sends block 1 = w4 to a
  a: acknowledges write 4 (block 1 = w4) alone, and keeps the block marked
> heal a b
  b: chooses a as the source: its history continues the other's
  a: chooses a as the source: its history continues the other's
  a: copies blocks 1-3
  b: receives block 1 = w4
  b: receives block 2 = w3
  b: receives block 3 = w2
  a: is in sync, in generation g3a
  b: is in sync, in generation g3a
> heal b t

a: primary, in sync; history g1a g2a g3a
b: secondary, in sync; history g1a g2a g3a
t: last voted for a, in generation number 1
failover: on
block  0  1   2   3
a      .  w4  w3  w2
b      .  w4  w3  w2
audit: every rule held; 4 acknowledged writes, none lost; the disks match
