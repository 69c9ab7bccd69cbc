// The real rules never breach the audit, so these tests feed it false reports, and show it disks
// that no script could make.
import ./cluster { disk_with, with_disks }
import ./history { Generation }
import ./network { Node }
import ./stories { after, tell }
import ./tiebreaker { Ruling }
import ./volume { Write }

const g1 = Generation { volume: :ours, number: 1, author: :a }
const g2 = Generation { volume: :ours, number: 2, author: :a }

fn hearing(reports: [(Node, Decision)], step: Step = :release) -> Audit {
  var audit = Audit.new()
  for (node, decision) in reports { audit.observe(step, Entry { node, decision }) }
  audit
}

fn backing(side: Side) -> (Node, Decision) {
  (:t, :ruled(Ruling { side, generation: g1, verdict: :backed(:ordinary) }))
}

fn acknowledging(id: Size) -> Audit {
  hearing([(:a, :acknowledged(Write { id, block: 0, value: "x" }, false))])
}

test "it notices a lost write, but allows a later one" {
  cluster = after("promote a; write a 0 x; write a 0 x").cluster
  expect acknowledging(each(1, 2)).inspect(cluster) succeeds
  expect acknowledging(3).inspect(cluster) fails :write_lost
  expect acknowledging(1).inspect(after("").cluster) fails :write_lost
}

test "it notices an outdated or foreign disk in use" {
  unfit = each(Decision.outdated, Decision.swapped)
  use = each(Decision.promoted, Decision.took_over, Decision.copying([]), Decision.went_alone(g2))
  expect hearing([backing(:a), (:a, unfit), (:a, use)]) fails :outdated_used
}

test "it notices a server that's alone without the right to be" {
  write = Write { id: 1, block: 0, value: "x" }
  expect hearing([(:a, :acknowledged(write, true))]) fails :not_backed
  expect hearing([backing(:b), (:a, :went_alone(g2))]) fails :not_backed
  expect hearing([
    backing(:a),
    backing(:b),
    (:a, :went_alone(g2)),
    (:b, :went_alone(g2)),
  ]) fails :both_alone
}

test "it notices a copy onto a foreign disk" {
  expect hearing([
    (:b, :swapped),
    (:b, :outdated),
    (:b, :copied(0, :empty)),
  ]) fails :unrelated_copied
  expect hearing(
    [(:b, :swapped), (:b, :discarded), (:b, :copied(0, :empty))],
    :discard(:b),
  ) succeeds
}

test "it notices a disk that's discarded without an operator's order" {
  step = each(Step.release, :discard(:a))
  expect hearing([(:b, :swapped), (:b, :discarded)], step) fails :unrelated_copied
}

fn inspect_disks(audit: Audit, a: Disk, b: Disk) { audit.inspect(with_disks(a, b).cluster) }

fn new_disk() -> Disk { disk_with("x", []) }

// It has a write in block 5, which is in region 1, and no mark.
fn forgetful_disk() -> Disk {
  var disk = disk_with("x", [5])
  disk.unmark(5)
  disk
}

test "it notices a difference, unless a mark or a journal on either disk covers it" {
  var disks = [new_disk(), new_disk()]
  (changed, keeper) = (each(0, 1), each(0, 1))
  disks[changed] = forgetful_disk()
  expect inspect_disks(Audit.new(), disks[0], disks[1]) fails :hidden_difference

  disks[changed].mark([4])
  disks[changed].activate(0, none)
  expect inspect_disks(Audit.new(), disks[0], disks[1]) fails :hidden_difference

  if each(true, false) { disks[keeper].mark([5]) } else { disks[keeper].activate(1, none) }
  expect inspect_disks(Audit.new(), disks[0], disks[1]) succeeds
}

test "it notices any difference between disks that are in sync and at rest, covered or not" {
  var forgetful = forgetful_disk()
  if each(true, false) { forgetful.activate(1, none) }
  var story = with_disks(forgetful, new_disk())
  tell(edit story, "release")
  expect Audit.new().inspect(story.cluster) fails :disks_differ
}

test "it reads a foreign disk, whatever its server reports" {
  audit = hearing([(:b, :swapped)], :swap(:b))
  var stranger = Disk.foreign(new_disk().geometry)
  expect inspect_disks(audit, new_disk(), stranger) succeeds

  if each(true, false) { stranger.store(5, :empty) } else { stranger.forget_history() }
  expect inspect_disks(audit, new_disk(), stranger) fails :unrelated_copied
}

test "it notices foreign data on a current disk" {
  var spoiled = new_disk()
  spoiled.store(5, :foreign)
  expect inspect_disks(Audit.new(), spoiled, spoiled) fails :outdated_used
}

test "it notices two outdated disks" {
  var outdated = disk_with("x", [1])
  outdated.outdate()
  var story = with_disks(outdated, outdated)
  tell(edit story, "release")
  expect Audit.new().inspect(story.cluster) fails :no_current_disk
}
