> failover on
  a: becomes the primary by itself
> write 0 x
  client: sends block 0 = x to a
  a: adds region 0 to its journal
  a: acknowledges write 1 (block 0 = x), which is on both disks
> crash t
  t: crashes
  a: loses the tiebreaker
  b: loses the tiebreaker
> crash a
  a: crashes
  b: loses its peer
> crash b
  b: crashes
> write 1 y
> write 1 z
> restart t
  t: restarts
> restart a
  a: restarts
  a: marks blocks 0-3, from its journal
> promote a
  t: won't back a yet: it hasn't heard from b since it restarted
  a: refuses promotion: the tiebreaker can't tell whether its disk is outdated
> show
a: secondary, apart; history g0a g1a; marked blocks 0-3
b: down; history g0a g1a
t: no vote given
failover: on
client: 2 writes waiting
block  0  1  2  3
a      x  .  .  .
b      x  .  .  .
> restart b
  b: restarts
  b: chooses a as the source: same generation, and it has interrupted writes
  b: records its disk as outdated
  a: chooses a as the source: same generation, and it has interrupted writes
  a: copies blocks 0-3
  b: receives block 0 = x
  b: receives block 1 = .
  b: receives block 2 = .
  b: receives block 3 = .
  a: is in sync, in generation g2a
  b: is in sync, in generation g2a
  a: becomes the primary by itself
  client: sends block 1 = y to a
  a: adds region 0 to its journal
  a: acknowledges write 2 (block 1 = y), which is on both disks
  client: sends block 1 = z to a
  a: acknowledges write 3 (block 1 = z), which is on both disks

a: primary, in sync; history g1a g2a; journal blocks 0-3
b: secondary, in sync; history g1a g2a
t: no vote given
failover: on
block  0  1  2  3
a      x  z  .  .
b      x  z  .  .
audit: every rule held; 3 acknowledged writes, none lost; the disks match
