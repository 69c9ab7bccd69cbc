import random
import ./cluster { Cluster }
import ./decisions { Entry }
import ./stories { after, decided, disks, tell, three_regions }
import ./volume { Block, Geometry, Side }
import ./watched { Watched }

const nothing_to_drop = "a: has nothing to drop from its journal, so nothing happens"

test "a flush lists its blocks in order, and a later write adds its region again" {
  expect decided("promote a; write a 5 x; write a 0 y", "flush a; flush a; write a 1 z") == [
    "a: drops blocks 0-1, 4-5 from its journal",
    nothing_to_drop,
    "a: adds region 0 to its journal",
    "a: acknowledges write 3 (block 1 = z), which is on both disks",
  ]
}

test "a flush is one disk update, however many regions it drops" {
  written = "promote a; write a 0 x; write a 2 y"
  dropped = "a: drops blocks 0-3 from its journal"
  expect decided("{written}; crash a after 2", "flush a; flush a") == [dropped, nothing_to_drop]
  expect decided("{written}; crash a after 1", "flush a")
    == [dropped, "a: loses power just after a disk update", "b: loses its peer"]
}

test "a region with a write in flight outlasts a flush, so a crash hides no difference" {
  var story = after("promote a; write a 0 x; hold; write a 4 y{each("", "; crash a after 1")}")
  expect tell(edit story, "flush a")[0] == "a: drops blocks 0-1 from its journal"
  tell(edit story, "cut a b; crash a; release")
  expect disks(story) == "x . . . y . / x . . . . ."
  expect tell(edit story, "restart a; heal a b").has("a: marks blocks 4-5, from its journal")
  expect disks(story) == "x . . . y . / x . . . y ."
}

test "a flush drops nothing while every region has a write in flight, and holds up no write" {
  var story = after("promote a; hold; write a 0 x; write a 2 y; write a 4 z; crash a after 9")
  before = copy story.cluster
  expect tell(edit story, "flush a") == [nothing_to_drop] and story.cluster == before
  expect tell(edit story, "release").count(line => line.starts_with("a: acknowledges")) == 3
  expect tell(edit story, "flush a") == ["a: drops blocks 2-5 from its journal"]
}

test "a write that was recalled keeps its mark through a flush" {
  var story = after("promote a; cut a t; hold; write a 1 x; cut a b; release")
  expect tell(edit story, "flush a; crash a; restart a") == [
    "a: drops blocks 0-1 from its journal",
    "a: crashes",
    "a: never acknowledges write 1 (block 1 = x)",
    "a: restarts",
  ]
  expect tell(edit story, "heal a b").has("a: copies block 1")
}

test "a flush doesn't disturb a copy" {
  copying =
    "promote a; write a 4 x; cut a b; write a 0 y; hold; heal a b; deliver b a; deliver a b 2"
  expect decided(copying, "flush a; release")
    == ["a: drops blocks 4-5 from its journal"] + decided(copying, "release")
}

type Small = Int where 1 <= it <= 4

// `random` never flushes, so these runs mix flushes into its steps.
fn play_or_flush(edit run: Watched, edit rng: random.Rng) -> ignorable List<Entry> {
  if rng.below(6) == 0 {
    run.play(:flush(Side.all[rng.below(2)]))
  } else {
    run.play_random(:attended, edit rng)
  }
}

test "the rules hold through random failures and flushes, and the cluster recovers" (
  seed: u32,
  region_size: Small,
  journal_size: Small,
  has_failover: Bool,
) {
  var run = Watched.new(Geometry { blocks: 7, region_size, journal_size }), rng = random.new(seed)
  run.play(:failover(has_failover))
  for _ in 0..400 {
    play_or_flush(edit run, edit rng)
    if rng.below(20) == 0 { run.submit(rng.below(7)) }
  }

  run.expect_recovery()
}

// How many writes are acknowledged, if the server is given one and the network settles.
fn served(take cluster: Cluster, side: Side) -> Int {
  for each in Side.all { _ = cluster.play(:crash_after(each, 1000)) }
  log = cluster.play(:write(side, 0, "x")) + cluster.play(:release)
  log.count(entry => entry.decision is :acknowledged(_, _))
}

test "in any state, a flush keeps the volume in service, and changes only the journal" (seed: u32) {
  var run = Watched.new(three_regions), rng = random.new(seed)
  for _ in 0..200 {
    cluster = run.cluster
    for side in Side.all {
      var flushed = copy cluster
      log = flushed.play(:crash_after(side, 1000)) + flushed.play(:flush(side))
      (was, now) = (cluster.server(side), flushed.server(side))
      expect log.size == 1 and flushed.network == cluster.network
      expect now.role == was.role and now.link == was.link and now.is_backed == was.is_backed
      expect now.disk.marks == was.disk.marks and now.disk.blocks == was.disk.blocks
      expect served(flushed, side) == served(cluster, side)
    }

    play_or_flush(edit run, edit rng)
  }
}

// Follows the blocks that a server has flushed, and hasn't written near since. By the time that it
// restarts, every write that it began has been acknowledged or abandoned.
fn follow(edit flushed: Set<(Side, Block)>, entry: Entry) {
  side = entry.node.side else return
  match entry.decision {
    :flushed(blocks) => for block in blocks { flushed.add((side, block)) }
    :acknowledged(write, _) | :abandoned(write) => {
      flushed.retain(((owner, block)) => owner != side or block / 2 != write.block / 2)
    }
    :marked_journal(blocks) => { expect not blocks.any(block => flushed.has((side, block))) }
    else => {}
  }
}

test "a restart marks nothing for a region that was flushed and not written since" (seed: u32) {
  var run = Watched.new(three_regions), rng = random.new(seed), flushed = Set<(Side, Block)>()
  for _ in 0..1000 {
    for entry in play_or_flush(edit run, edit rng) { follow(edit flushed, entry) }
  }
}
