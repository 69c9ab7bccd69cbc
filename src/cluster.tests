import random
import ./session { Session }
import ./stories { after, decided, disks, tell, three_regions }
import ./volume { Block, Write }
import ./watched { Watched }

// A new disk on which these blocks have been written, and marked.
pub fn disk_with(value: Str, blocks: [Block]) -> Disk {
  var disk = Disk.new(Geometry { blocks: 6 })
  disk.mark(blocks)
  for block in blocks { disk.write(Write { id: 1, block, value }) }
  disk
}

// The machines have just started with these disks, and meet at the next command.
pub fn with_disks(take a: Disk, take b: Disk) -> Session {
  session.starting_from(Cluster.with_disks(a, b))
}

fn alone_on_b() -> Session {
  var newer = disk_with("new", [1, 2])
  newer.begin_alone(:b)
  with_disks(disk_with("old", [2, 4]), newer)
}

test "a new cluster is in sync" {
  cluster = Cluster.new(Geometry {})
  expect cluster.a.link == :in_sync and cluster.b.link == :in_sync
  expect cluster.a.disk == cluster.b.disk
}

test "the newer disk copies the blocks that either has marked" {
  var story = alone_on_b()
  expect tell(edit story, "release") == [
    "b: chooses b as the source: its history continues the other's",
    "a: chooses b as the source: its history continues the other's",
    "a: records its disk as outdated",
    "b: copies blocks 1-2, 4",
    "a: receives block 1 = new",
    "a: receives block 2 = new",
    "a: receives block 4 = .",
    "b: is in sync, in generation g2b",
    "a: is in sync, in generation g2b",
  ]
  expect story.cluster.a.disk == story.cluster.b.disk
}

test "a copy resumes after a power cut at any disk update" {
  side = each(Side.all)
  var story = alone_on_b()
  tell(edit story, "hold; crash {side.name} after {each(1, 2, 3, 4, 5)}")
  expect tell(edit story, "release").has("{side.name}: loses power just after a disk update")
  tell(edit story, "restart {side.name}")
  expect story.cluster.a.disk == story.cluster.b.disk
  expect disks(story) == ". new new . . . / . new new . . ."
}

test "two outdated disks stop the copy" {
  var outdated = disk_with("x", [1])
  outdated.outdate()
  var story = with_disks(outdated, outdated)
  expect tell(edit story, "release") == [
    "b: stops the copy for an operator: the only possible source is outdated",
    "a: stops the copy for an operator: the only possible source is outdated",
  ]
}

test "a command about a cable says so if it can't apply" {
  expect decided("cut a b", "heal a t") == ["a: has no cut cable to there, so nothing happens"]
  expect decided("cut a b", "cut b a") == ["b: is cut off from there already, so nothing happens"]
  expect decided("crash a", "timeout a b") == ["a: is down, so nothing happens"]
  expect decided(each("cut a b", "crash b"), "timeout a b")
    == ["a: has no connection to there, so nothing happens"]
}

test "a timeout loses what a crashed machine had sent" {
  sent = "promote a; hold; write a 0 x; crash a"
  expect disks(after("{sent}; release")) == "x . . . . . / x . . . . ."
  expect disks(after("{sent}; timeout b a; release")) == "x . . . . . / . . . . . ."
}

// Every kind of step but the settings, which are `hold`, `release` and `crash_after`.
fn actions() -> List<Step> {
  var steps = List<Step>()
  for side in Side.all {
    steps += [:promote(side), :demote(side), :write(side, 0, "x"), :swap(side), :discard(side)]
    steps.push(:flush(side))
  }

  for node in Node.all { steps += [:crash(node), :restart(node)] }
  for route in routes {
    steps += [:cut(route), :heal(route), :time_out(route), :deliver(route, 1), :deliver(route, 3)]
  }

  steps
}

// Tries each action in each state of a random run. `judge` is told whether it changed anything, and
// what was decided.
fn try_actions(seed: u32, judge: fn(Bool, [Entry])) {
  var run = Watched.new(three_regions), rng = random.new(seed)
  for _ in 0..60 {
    for step in actions() {
      var tried = copy run.cluster
      log = tried.play(step)

      // A client numbers a write that no server takes, too.
      tried.writes_made = run.cluster.writes_made
      judge(tried != run.cluster, log)
    }

    run.play_random(:attended, edit rng)
  }
}

test "an action that changes nothing is never silent" (seed: u32) {
  try_actions(seed, (has_changed, log) => { expect has_changed or not log.is_empty() })
}

test "a delivery that runs out of packets says how many arrived" {
  expect decided("promote a; hold; write a 0 x", "deliver a b 2")
    == ["b: had only 1 packet to receive from there"]
  expect decided("hold", "deliver a b 2")
    == ["b: has nothing to receive from there, so nothing happens"]
}

test "an action that's reported as doing nothing changes nothing" (seed: u32) {
  try_actions(seed, (has_changed, log) => {
    if log.any(entry => entry.decision is :ignored(_)) { expect log.size == 1 and not has_changed }
  })
}
