--blocks 6 --region-size 2
> promote a
  a: becomes the primary
> write a 0 x
  a: adds region 0 to its journal
  a: acknowledges write 1 (block 0 = x), which is on both disks
> hold
> write a 2 y
  a: adds region 1 to its journal
> flush a
  a: drops blocks 0-1 from its journal
> write a 4 z
  a: adds region 2 to its journal
> write a 1 w
  a: holds back write 4 (block 1 = w): every region in its journal has a write in flight
> deliver a b 3
  b: had only 2 packets to receive from there
> show
a: primary, in sync, 3 writes pending; history g0a g1a; journal blocks 2-5
b: secondary, in sync; history g0a g1a
t: no vote given
network: 2 held from b to a
block  0  1  2  3  4  5
a      x  .  y  .  z  .
b      x  .  y  .  z  .
> release
  a: acknowledges write 2 (block 2 = y), which is on both disks
  a: adds region 0 to its journal, in place of region 1
  a: acknowledges write 3 (block 4 = z), which is on both disks
  a: acknowledges write 4 (block 1 = w), which is on both disks

a: primary, in sync; history g0a g1a; journal blocks 0-1, 4-5
b: secondary, in sync; history g0a g1a
t: no vote given
block  0  1  2  3  4  5
a      x  w  y  .  z  .
b      x  w  y  .  z  .
audit: every rule held; 4 acknowledged writes, none lost; the disks match
