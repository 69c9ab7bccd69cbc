> failover on
  a: becomes the primary by itself
> failover off
> crash a after 2
> write 0 x
  client: sends block 0 = x to a
  a: adds region 0 to its journal
  a: loses power just after a disk update
  a: never acknowledges write 1 (block 0 = x)
  b: loses its peer
> write 0 y
> show
a: down; history g0a g1a; journal blocks 0-3
b: secondary, apart; history g0a g1a
t: no vote given
client: 2 writes waiting
block  0  1  2  3
a      x  .  .  .
b      .  .  .  .
       ^
> promote b
  t: backs b in generation g1a
  b: carries on alone, in generation g2b
  b: becomes the primary
  t: backs b in generation g2b
  client: sends block 0 = x to b
  b: acknowledges write 2 (block 0 = x) alone, and keeps the block marked
  client: sends block 0 = y to b
  b: acknowledges write 3 (block 0 = y) alone, and keeps the block marked
> restart a
  a: restarts
  a: marks blocks 0-3, from its journal
  b: chooses b as the source: its history continues the other's
  a: chooses b as the source: its history continues the other's
  a: records its disk as outdated
  b: copies blocks 0-3
  a: receives block 0 = y
  a: receives block 1 = .
  a: receives block 2 = .
  a: receives block 3 = .
  b: is in sync, in generation g3b
  a: is in sync, in generation g3b

a: secondary, in sync; history g1a g2b g3b
b: primary, in sync; history g1a g2b g3b
t: last voted for b, in generation number 1
block  0  1  2  3
a      y  .  .  .
b      y  .  .  .
audit: every rule held; 2 acknowledged writes, none lost; the disks match
