> flush a
  a: has nothing to drop from its journal, so nothing happens
> promote a
  a: becomes the primary
> write a 0 x
  a: adds region 0 to its journal
  a: acknowledges write 1 (block 0 = x), which is on both disks
> flush b
  b: has nothing to drop from its journal, so nothing happens
> crash a
  a: crashes
  b: loses its peer
> flush a
  a: is down, so nothing happens

a: down; history g0a g1a; journal blocks 0-3
b: secondary, apart; history g0a g1a
t: no vote given
block  0  1  2  3
a      x  .  .  .
b      x  .  .  .
audit: every rule held; 1 acknowledged write, none lost; the disks match
