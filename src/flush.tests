import ./stories { after, decided, disks, tell }

const nothing_to_drop = "a: has nothing to drop from its journal, so nothing happens"

test "a flush lists its blocks in order, and a later write adds its region again" {
  expect decided("promote a; write a 5 x; write a 0 y", "flush a; flush a; write a 1 z") == [
    "a: drops blocks 0-1, 4-5 from its journal",
    nothing_to_drop,
    "a: adds region 0 to its journal",
    "a: acknowledges write 3 (block 1 = z), which is on both disks",
  ]
}

test "a flush is one disk update, however many regions it drops" {
  written = "promote a; write a 0 x; write a 2 y"
  dropped = "a: drops blocks 0-3 from its journal"
  expect decided("{written}; crash a after 2", "flush a; flush a") == [dropped, nothing_to_drop]
  expect decided("{written}; crash a after 1", "flush a")
    == [dropped, "a: loses power just after a disk update", "b: loses its peer"]
}

test "a region with a write in flight outlasts a flush, so a crash hides no difference" {
  var cluster = after("promote a; write a 0 x; hold; write a 4 y{each("", "; crash a after 1")}")
  expect tell(edit cluster, "flush a")[0] == "a: drops blocks 0-1 from its journal"
  tell(edit cluster, "cut a b; crash a; release")
  expect disks(cluster) == "x . . . y . / x . . . . ."
  expect tell(edit cluster, "restart a; heal a b").has("a: marks blocks 4-5, from its journal")
  expect disks(cluster) == "x . . . y . / x . . . y ."
}

test "a flush drops nothing while every region has a write in flight, and holds up no write" {
  var cluster = after("promote a; hold; write a 0 x; write a 2 y; write a 4 z; crash a after 9")
  before = copy cluster
  expect tell(edit cluster, "flush a") == [nothing_to_drop] and cluster == before
  expect tell(edit cluster, "release").count(line => line.starts_with("a: acknowledges")) == 3
  expect tell(edit cluster, "flush a") == ["a: drops blocks 2-5 from its journal"]
}

test "a write that was recalled keeps its mark through a flush" {
  var cluster = after("promote a; cut a t; hold; write a 1 x; cut a b; release")
  expect tell(edit cluster, "flush a; crash a; restart a") == [
    "a: drops blocks 0-1 from its journal",
    "a: crashes",
    "a: never acknowledges write 1 (block 1 = x)",
    "a: restarts",
  ]
  expect tell(edit cluster, "heal a b").has("a: copies block 1")
}

test "a flush doesn't disturb a copy" {
  copying =
    "promote a; write a 4 x; cut a b; write a 0 y; hold; heal a b; deliver b a; deliver a b 2"
  expect decided(copying, "flush a; release")
    == ["a: drops blocks 4-5 from its journal"] + decided(copying, "release")
}
