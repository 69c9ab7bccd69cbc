// The real rules never breach the audit, so these tests feed it false reports.
import ./history { Generation }
import ./network { Node }
import ./server { Server }
import ./stories { after }
import ./tiebreaker { Ruling }
import ./volume { Write }

const g1 = Generation { volume: :ours, number: 1, author: :a }
const g2 = Generation { volume: :ours, number: 2, author: :a }

fn hearing(reports: [(Node, Decision)], step: Step = :release) -> Audit {
  var audit = Audit.new()
  for (node, decision) in reports { audit.observe(step, Entry { node, decision }) }
  audit
}

fn backing(side: Side) -> (Node, Decision) {
  (:t, :ruled(Ruling { side, generation: g1, verdict: :backed }))
}

fn acknowledging(id: Size) -> Audit {
  hearing([(:a, :acknowledged(Write { id, block: 0, value: "x" }, false))])
}

test "it notices a lost write, but allows a later one" {
  cluster = after("promote a; write a 0 x; write a 0 x").cluster
  expect acknowledging(each(1, 2)).inspect(cluster) succeeds
  expect acknowledging(3).inspect(cluster) fails :write_lost
  expect acknowledging(1).inspect(after("").cluster) fails :write_lost
}

test "it notices an outdated or foreign disk in use" {
  unfit = each(Decision.outdated, Decision.swapped)
  use = each(Decision.promoted, Decision.took_over, Decision.copying([]), Decision.went_alone(g2))
  expect hearing([backing(:a), (:a, unfit), (:a, use)]) fails :outdated_used
}

test "it notices a server that's alone without the right to be" {
  write = Write { id: 1, block: 0, value: "x" }
  expect hearing([(:a, :acknowledged(write, true))]) fails :not_backed
  expect hearing([backing(:b), (:a, :went_alone(g2))]) fails :not_backed
  expect hearing([
    backing(:a),
    backing(:b),
    (:a, :went_alone(g2)),
    (:b, :went_alone(g2)),
  ]) fails :both_alone
}

test "it notices a copy onto a foreign disk" {
  expect hearing([
    (:b, :swapped),
    (:b, :outdated),
    (:b, :copied(0, :empty)),
  ]) fails :unrelated_copied
  expect hearing(
    [(:b, :swapped), (:b, :discarded), (:b, :copied(0, :empty))],
    :discard(:b),
  ) succeeds
}

test "it notices a disk that's discarded without an operator's order" {
  step = each(Step.release, :discard(:a))
  expect hearing([(:b, :swapped), (:b, :discarded)], step) fails :unrelated_copied
}

test "it notices a difference, unless a mark or a journal on either disk covers it" {
  var cluster = after("crash a; crash b").cluster
  side = each(Side.all)
  var disk = copy cluster.server(side).disk
  disk.store(3, :written(Write { id: 1, block: 3, value: "x" }))
  disk.mark([2])
  disk.activate(0, none)
  cluster.server(side) = Server.new(side, disk)
  expect Audit.new().inspect(cluster) fails :hidden_difference

  keeper = each(Side.all)
  disk = cluster.server(keeper).disk
  if each(true, false) { disk.mark([3]) } else { disk.activate(1, none) }
  cluster.server(keeper) = Server.new(keeper, disk)
  expect Audit.new().inspect(cluster) succeeds
}

test "it notices any difference between disks that are in sync and at rest" {
  var cluster = after("promote a; write a 3 x").cluster
  cluster.server(:b) = after("").cluster.b
  expect Audit.new().inspect(cluster) fails :disks_differ
}
