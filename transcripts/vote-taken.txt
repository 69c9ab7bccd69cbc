> promote a
  a: becomes the primary
> hold
> write a 1 x
  a: adds region 0 to its journal
> cut a b
> deliver a b
  b: loses its peer
> deliver b a
  a: loses its peer
  a: marks block 1, for the writes in flight
> promote b
> deliver b t 2
  t: backs b in generation g1a
> deliver a t
  t: won't back a: its vote in generation g1a went to b
> release
  a: steps down
  a: never acknowledges write 1 (block 1 = x)
  b: carries on alone, in generation g2b
  b: becomes the primary
  t: backs b in generation g2b
  t: tells a that generation g1a is outdated
  a: records its disk as outdated
> heal a b
  b: chooses b as the source: its history continues the other's
  a: chooses b as the source: its history continues the other's
  b: copies block 1
  a: receives block 1 = .
  b: is in sync, in generation g3b
  a: is in sync, in generation g3b

a: secondary, in sync; history g1a g2b g3b
b: primary, in sync; history g1a g2b g3b
t: last voted for b, in generation number 1
block  0  1  2  3
a      .  .  .  .
b      .  .  .  .
audit: every rule held; 0 acknowledged writes, none lost; the disks match
