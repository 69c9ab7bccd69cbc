import ./stories { after, decided, disks, tell }

test "a server is promoted with its peer's consent, and only one at a time" {
  expect decided("", "promote b") == ["b: becomes the primary"]
  expect decided("promote b", "promote a")
    == ["a: refuses promotion: its peer is the primary, or is asking to be"]
  expect decided("promote b", "promote b") == ["b: refuses promotion: it is the primary already"]
  expect decided("promote b", "demote b; promote a") == ["b: steps down", "a: becomes the primary"]
  expect decided("", "demote a") == ["a: refuses demotion: it isn't the primary"]
}

test "two servers that ask at once are both refused" {
  story = after("hold; promote a; promote b; release")
  expect story.cluster.a.role == :secondary and story.cluster.b.role == :secondary
}

test "a candidate gives up when its connection closes" {
  expect decided("hold; promote a", "cut a b; release")
    .has("a: refuses promotion: a connection changed while it was asking")
}

test "a server keeps its role while histories are being compared" {
  comparing = "promote a; hold; timeout a b; deliver b a 2; deliver a b 2"
  expect decided(comparing, "demote a; promote b") == [
    "a: refuses demotion: it is comparing histories",
    "b: refuses promotion: it is comparing histories",
  ]
}

test "the target of a copy isn't promoted" {
  expect decided("hold; timeout a b; deliver b a 2; deliver a b 3", "promote b")
    == ["b: refuses promotion: its disk is outdated"]
}

test "a write is acknowledged only once it's on both disks" {
  var story = after("promote a; hold")
  expect tell(edit story, "write a 3 x; deliver a b") == ["a: adds region 1 to its journal"]
  expect disks(story) == ". . . x . . / . . . x . ."
  expect tell(edit story, "demote a") == ["a: refuses demotion: it has writes in flight"]
  expect tell(edit story, "deliver b a")
    == ["a: acknowledges write 1 (block 3 = x), which is on both disks"]
}

test "only the primary takes writes" {
  expect decided("promote a", "write b 0 x")
    == ["b: rejects write 1 (block 0 = x): it isn't the primary"]
  expect decided("promote a; crash a", "write a 0 x") == ["a: is down, so nothing happens"]
}

test "a region with a write in flight stays in the journal" {
  var story = after("promote a; write a 0 x; write a 2 y; hold; write a 1 z")
  expect tell(edit story, "write a 4 p; write a 3 q") == [
    "a: adds region 2 to its journal, in place of region 1",
    "a: holds back write 5 (block 3 = q): every region in its journal has a write in flight",
  ]
  tell(edit story, "release")
  expect disks(story) == "x z y q p . / x z y q p ."
}

test "the journal covers a write that a power cut kept from the peer" {
  var story = after("promote b; write b 0 x; crash b after 2; write b 5 y")
  expect disks(story) == "x . . . . . / x . . . . y"
  lines = tell(edit story, "restart b")
  expect lines.has("b: marks blocks 0-1, 4-5, from its journal")
  expect lines.has("b: copies blocks 0-1, 4-5")
  expect disks(story) == "x . . . . y / x . . . . y"
}

test "a primary that stepped down leaves nothing to copy after a crash" {
  expect decided("promote a; write a 0 x; demote a; crash a", "restart a")
    .has("a: copies no blocks")
}

test "a primary that is cut off holds its writes, and makes them in order when its peer is back" {
  var story = after("promote a; cut a t; hold; write a 1 x; write a 1 y; cut a b; release")
  expect tell(edit story, "write a 2 z")
    == ["a: holds back write 3 (block 2 = z): it has neither its peer nor the tiebreaker's backing"]
  expect disks(story) == ". y . . . . / . . . . . ."
  expect tell(edit story, "heal a b").count(line => line.starts_with("a: acknowledges")) == 3
  expect disks(story) == ". y z . . . / . y z . . ."
}

test "a primary carries on alone with backing, and later copies just what it changed" {
  var story = after("promote a; write a 0 x")
  expect tell(edit story, "cut a b; write a 4 y") == [
    "b: loses its peer",
    "a: loses its peer",
    "t: backs a in generation g1a",
    "a: carries on alone, in generation g2a",
    "t: backs a in generation g2a",
    "t: tells b that generation g1a is outdated",
    "b: records its disk as outdated",
    "a: acknowledges write 2 (block 4 = y) alone, and keeps the block marked",
  ]
  expect tell(edit story, "promote b") == ["b: refuses promotion: its disk is outdated"]
  expect tell(edit story, "heal a b").has("a: copies block 4")
  expect disks(story) == "x . . . y . / x . . . y ."
  expect tell(edit story, "crash a; promote b").has("b: becomes the primary")
}

test "a failover undoes the old primary's interrupted write" {
  var story = after("promote a; write a 0 x; crash a after 1; write a 0 y; promote b; write b 5 z")
  expect disks(story) == "y . . . . . / x . . . . z"
  expect tell(edit story, "restart a").has("b: copies blocks 0-1, 5")
  expect disks(story) == "x . . . . z / x . . . . z"
}

test "an isolated primary steps down when it meets the server that replaced it" {
  var story = after("promote a; cut a t; cut a b; write a 0 x; promote b; write b 1 y")
  lines = tell(edit story, each("heal a b", "heal a t"))
  expect lines.has("a: steps down") and lines.has("a: never acknowledges write 1 (block 0 = x)")
  tell(edit story, "heal a b")
  expect disks(story) == ". y . . . . / . y . . . ."
}

test "when both ask the tiebreaker at once, only the first is backed" {
  var story = after("promote a; hold; cut a b; deliver a b; deliver b a; promote b")
  lines = tell(edit story, "deliver b t 2; deliver a t; release")
  expect lines.has("t: won't back a: its vote in generation g1a went to b")
  expect story.cluster.a.role == :secondary and story.cluster.b.role == :primary
}

test "if the vote's winner is outdated before using it, neither leads until they meet" {
  var story = after("cut a b; hold; promote b; deliver b t; timeout b t")
  tell(edit story, "heal a b; deliver b a; deliver a b 2; cut a b; release")
  expect tell(edit story, "promote a; promote b") == [
    "t: won't back a: its vote in generation g1a went to b",
    "a: refuses promotion: the tiebreaker's vote went to its peer",
    "b: refuses promotion: its disk is outdated",
  ]
  expect tell(edit story, "heal a b; promote a").has("a: becomes the primary")
}

const vote_taken = "a: refuses promotion: the tiebreaker's vote went to its peer"

test "a vote whose winner is cut off stands until a restarted tiebreaker has heard from both" {
  var story = after("failover on; cut a t; hold; cut a b; deliver a b; deliver b t; cut b t")
  expect tell(edit story, "release; heal a t; failover off; promote a").has(vote_taken)
  expect tell(edit story, "crash t; restart t; promote a")
    .has("a: refuses promotion: the tiebreaker can't tell whether its disk is outdated")
  expect tell(edit story, "heal b t; promote a").has("a: becomes the primary")
}

test "a vote stands even if its winner's promotion was refused" {
  var story = after("promote a; hold; timeout a b; deliver a b; promote b; deliver b t 2")
  expect tell(edit story, "deliver a b")
    .has("b: refuses promotion: a connection changed while it was asking")
  tell(edit story, "deliver b a 2; deliver a b; cut a b; release")
  expect tell(edit story, "promote a").has(vote_taken)
  expect tell(edit story, "crash t; restart t; promote a").has("a: becomes the primary")
}

test "a server that's promoted by a late consent acknowledges nothing" {
  var story = after("hold; promote a; deliver a b; timeout b a; deliver a b")
  tell(edit story, "promote b; deliver b t 2; deliver t b; write b 0 x")
  expect tell(edit story, "deliver b a") == ["a: becomes the primary"]
  expect tell(edit story, "write a 0 y; release").has("a: never acknowledges write 2 (block 0 = y)")
  expect disks(story) == "x . . . . . / x . . . . ."
}

test "a server that is alone stops writing while it's without the tiebreaker" {
  var story = after("promote a; crash b; crash t")
  expect tell(edit story, "write a 0 x")
    == ["a: holds back write 1 (block 0 = x): it has neither its peer nor the tiebreaker's backing"]
  expect tell(edit story, "restart t")
    .has("a: acknowledges write 1 (block 0 = x) alone, and keeps the block marked")
}

test "a server that missed writes isn't promoted, even if the tiebreaker has forgotten" {
  missed = "promote a; crash b; write a 0 x; crash a; crash t"
  expect decided(missed, "restart b; promote b")
    .has("b: refuses promotion: it has neither its peer nor the tiebreaker")
  expect decided(missed, "restart t; restart b; promote b")
    .has("b: refuses promotion: the tiebreaker can't tell whether its disk is outdated")
  expect decided(missed, "restart t; restart a; promote a").has("a: becomes the primary")
}

test "the two servers need no tiebreaker while they have each other" {
  expect disks(after("crash t; promote b; write b 2 x; timeout a b; write b 3 y"))
    == ". . x y . . / . . x y . ."
}

test "a write during a copy isn't overwritten by it" {
  var story = after("promote a; cut a b; write a 0 x; hold; heal a b")
  expect tell(edit story, "deliver b a; deliver a b 2; deliver b a 2").has("a: copies block 0")
  tell(edit story, "write a 0 y; release")
  expect disks(story) == "y . . . . . / y . . . . ."
}

const swapped = "promote a; write a 0 x; crash b; swap b"

test "unrelated histories stop the copy, and the primary carries on" {
  var story = after(swapped)
  lines = tell(edit story, "restart b; write a 1 y; promote b; discard a")
  expect lines.has("a: stops the copy for an operator: the histories are unrelated")
  expect lines.has("b: stops the copy for an operator: the histories are unrelated")
  expect lines.has("b: refuses promotion: its disk belongs to another volume")
  expect lines.has("a: refuses discarding: its disk holds this volume")
  expect disks(story) == "x y . . . . / ? ? ? ? ? ?"
}

test "once the operator discards the foreign disk, every block is copied" {
  var story = after("{swapped}; restart b")
  expect tell(edit story, "discard b").has("a: copies blocks 0-5")
  expect disks(story) == "x . . . . . / x . . . . ."
  expect tell(edit story, "discard b")
    == ["b: refuses discarding: no copy is stopped for an operator"]
}

test "a full copy resumes where a power cut stopped it" {
  var story = after("{swapped}; restart b; crash b after 6; discard b")
  expect disks(story) == "x . . . . . / x . . ? ? ?"
  expect tell(edit story, "restart b").has("a: copies blocks 2-5")
  expect disks(story) == "x . . . . . / x . . . . ."
}

test "a swap needs a server that's down, and a current disk in the other" {
  expect decided("", "swap b") == ["b: has to be down for a swap, so nothing happens"]
  expect decided("promote a; crash b; crash a", "swap a")
    == ["a: has the only current copy of the volume, so nothing happens"]
}
