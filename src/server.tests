import ./stories { after, decided, disks, tell }

test "a server is promoted with its peer's consent, and only one at a time" {
  expect decided("", "promote b") == ["b: becomes the primary"]
  expect decided("promote b", "promote a")
    == ["a: refuses promotion: its peer is the primary, or is asking to be"]
  expect decided("promote b", "promote b") == ["b: refuses promotion: it is the primary already"]
  expect decided("promote b", "demote b; promote a") == ["b: steps down", "a: becomes the primary"]
  expect decided("", "demote a") == ["a: refuses demotion: it isn't the primary"]
}

test "two servers that ask at once are both refused" {
  cluster = after("hold; promote a; promote b; release")
  expect cluster.a.role == :secondary and cluster.b.role == :secondary
}

test "a candidate gives up when its connection closes" {
  expect decided("hold; promote a", "cut a b; release")
    .has("a: refuses promotion: a connection changed while it was asking")
}

test "a server keeps its role while histories are being compared" {
  comparing = "promote a; hold; timeout a b; deliver b a 2; deliver a b 2"
  expect decided(comparing, "demote a; promote b") == [
    "a: refuses demotion: it is comparing histories",
    "b: refuses promotion: it is comparing histories",
  ]
}

test "the target of a copy isn't promoted" {
  expect decided("hold; timeout a b; deliver b a 2; deliver a b 3", "promote b")
    == ["b: refuses promotion: its disk is outdated"]
}

test "a write is acknowledged only once it's on both disks" {
  var cluster = after("promote a; hold")
  expect tell(edit cluster, "write a 3 x; deliver a b") == ["a: adds region 1 to its journal"]
  expect disks(cluster) == ". . . x . . / . . . x . ."
  expect tell(edit cluster, "demote a") == ["a: refuses demotion: it has writes in flight"]
  expect tell(edit cluster, "deliver b a")
    == ["a: acknowledges write 1 (block 3 = x), which is on both disks"]
}

test "only the primary takes writes" {
  expect decided("promote a", "write b 0 x")
    == ["b: rejects write 1 (block 0 = x): it isn't the primary"]
  expect decided("promote a; crash a", "write a 0 x") == ["a: is down, so nothing happens"]
}

test "a region with a write in flight stays in the journal" {
  var cluster = after("promote a; write a 0 x; write a 2 y; hold; write a 1 z")
  expect tell(edit cluster, "write a 4 p; write a 3 q") == [
    "a: adds region 2 to its journal, in place of region 1",
    "a: holds back write 5 (block 3 = q): every region in its journal has a write in flight",
  ]
  tell(edit cluster, "release")
  expect disks(cluster) == "x z y q p . / x z y q p ."
}

test "the journal covers a write that a power cut kept from the peer" {
  var cluster = after("promote b; write b 0 x; crash b after 2; write b 5 y")
  expect disks(cluster) == "x . . . . . / x . . . . y"
  lines = tell(edit cluster, "restart b")
  expect lines.has("b: marks blocks 0-1, 4-5, from its journal")
  expect lines.has("b: copies blocks 0-1, 4-5")
  expect disks(cluster) == "x . . . . y / x . . . . y"
}

test "a primary that stepped down leaves nothing to copy after a crash" {
  expect decided("promote a; write a 0 x; demote a; crash a", "restart a")
    .has("a: copies no blocks")
}

test "a primary that is cut off holds its writes, and makes them in order when its peer is back" {
  var cluster = after("promote a; cut a t; hold; write a 1 x; write a 1 y; cut a b; release")
  expect tell(edit cluster, "write a 2 z")
    == ["a: holds back write 3 (block 2 = z): it has neither its peer nor the tiebreaker's backing"]
  expect disks(cluster) == ". y . . . . / . . . . . ."
  expect tell(edit cluster, "heal a b").count(line => line.starts_with("a: acknowledges")) == 3
  expect disks(cluster) == ". y z . . . / . y z . . ."
}
