> failover on
  a: becomes the primary by itself
> write 0 x
  client: sends block 0 = x to a
  a: adds region 0 to its journal
  a: acknowledges write 1 (block 0 = x), which is on both disks
> crash a
  a: crashes
  b: loses its peer
  t: backs b in generation g1a
  b: carries on alone, in generation g2b
  b: becomes the primary by itself
  t: backs b in generation g2b
> write 1 y
  client: sends block 1 = y to b
  b: acknowledges write 2 (block 1 = y) alone, and keeps the block marked
> restart a
  a: restarts
  a: marks blocks 0-3, from its journal
  b: chooses b as the source: its history continues the other's
  a: chooses b as the source: its history continues the other's
  a: records its disk as outdated
  b: copies blocks 0-3
  a: receives block 0 = x
  a: receives block 1 = y
  a: receives block 2 = .
  a: receives block 3 = .
  b: is in sync, in generation g3b
  a: is in sync, in generation g3b
> write 2 z
  client: sends block 2 = z to b
  b: adds region 0 to its journal
  b: acknowledges write 3 (block 2 = z), which is on both disks
> cut a b
  b: loses its peer
  a: loses its peer
  t: backs b in generation g3b
  b: carries on alone, in generation g4b
  t: backs b in generation g4b
  t: tells a that generation g3b is outdated
  a: records its disk as outdated
> write 3 w
  client: sends block 3 = w to b
  b: acknowledges write 4 (block 3 = w) alone, and keeps the block marked

a: secondary, apart; history g1a g2b g3b; outdated
b: primary, apart, backed; history g1a g2b g3b g4b; marked block 3; journal blocks 0-3
t: last voted for b, in generation number 3
network: a-b is cut
failover: on
block  0  1  2  3
a      x  y  z  .
b      x  y  z  w
                ^
audit: every rule held; 4 acknowledged writes, none lost; the disks differ
