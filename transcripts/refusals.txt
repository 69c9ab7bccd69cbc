> hold
> failover on
> promote a
> promote a
  a: refuses promotion: it is waiting for an answer already
> release
  a: becomes the primary
> write b 0 x
  b: rejects write 1 (block 0 = x): it isn't the primary
> demote b
  b: refuses demotion: it isn't the primary
> discard a
  a: refuses discarding: no copy is stopped for an operator
> swap b
  b: has to be down for a swap, so nothing happens

a: primary, in sync; history g0a g1a
b: secondary, in sync; history g0a g1a
t: no vote given
failover: on
block  0  1  2  3
a      .  .  .  .
b      .  .  .  .
audit: every rule held; 0 acknowledged writes, none lost; the disks match
