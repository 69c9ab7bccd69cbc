--blocks 10
> promote b
  b: becomes the primary
> write b 9 x
  b: adds region 2 to its journal
  b: acknowledges write 1 (block 9 = x), which is on both disks
> write b 0 y
  b: adds region 0 to its journal
  b: acknowledges write 2 (block 0 = y), which is on both disks
> flush b
  b: drops blocks 0-3, 8-9 from its journal
> write b 5 z
  b: adds region 1 to its journal
  b: acknowledges write 3 (block 5 = z), which is on both disks
> write b 8 w
  b: adds region 2 to its journal
  b: acknowledges write 4 (block 8 = w), which is on both disks
> crash b
  b: crashes
  a: loses its peer
> restart b
  b: restarts
  b: marks blocks 4-9, from its journal
  b: chooses b as the source: same generation, and it has interrupted writes
  a: chooses b as the source: same generation, and it has interrupted writes
  a: records its disk as outdated
  b: copies blocks 4-9
  a: receives block 4 = .
  a: receives block 5 = z
  a: receives block 6 = .
  a: receives block 7 = .
  a: receives block 8 = w
  a: receives block 9 = x
  b: is in sync, in generation g2b
  a: is in sync, in generation g2b

a: secondary, in sync; history g1a g2b
b: secondary, in sync; history g1a g2b
t: no vote given
block  0  1  2  3  4  5  6  7  8  9
a      y  .  .  .  .  z  .  .  w  x
b      y  .  .  .  .  z  .  .  w  x
audit: every rule held; 4 acknowledged writes, none lost; the disks match
