> promote a
  a: becomes the primary
> failover on
> hold
> cut a b
> deliver a b
  b: loses its peer
> deliver b t
> deliver b a
  a: loses its peer
> deliver a t
  t: backs a in generation g1a
> deliver t a
  a: carries on alone, in generation g2a
> deliver a t
  t: backs a in generation g2a
  t: tells b that generation g1a is outdated
> failover off
> deliver b t
> release
  b: records its disk as outdated

a: primary, apart, backed; history g0a g1a g2a
b: secondary, apart; history g0a g1a; outdated
t: last voted for a, in generation number 1
network: a-b is cut
block  0  1  2  3
a      .  .  .  .
b      .  .  .  .
audit: every rule held; 0 acknowledged writes, none lost; the disks match
