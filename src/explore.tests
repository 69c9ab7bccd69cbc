// Tries every order of events in a small world: every interleaving of deliveries, with a few
// failures, repairs and orders placed anywhere among them. Every state is audited.
import json
import xxh
import ./chaos
import ./cluster { Step }
import ./network { Node, node_of, routes }
import ./stories { Watched, steps_in }
import ./volume { Geometry, Side }

data Budget { failures: Size, orders: Size }

fn Budget.after_failure(self) -> Budget { Budget { ..self, failures: @failures - 1 } }

fn failures(run: Watched) -> List<Step> {
  network = run.cluster.network
  var steps = List<Step>()
  for node in Node.all {
    if network.is_running(node) { steps.push(:crash(node)) }
  }

  for route in routes {
    if network.is_cut(route) { continue }
    steps.push(:time_out(route))
    if Int(route.from) < Int(route.to) { steps.push(:cut(route)) }
  }

  for side in Side.all {
    if not network.is_running(node_of(side)) { steps.push(:swap(side)) }
  }

  steps
}

fn orders(run: Watched) -> List<Step> {
  Side.all.flat_map(side => {
    if run.cluster.server(side).role is :primary {
      [:write(side, 0, "x"), :write(side, 1, "x"), :demote(side)]
    } else {
      [:promote(side)]
    }
  })
}

// Deliveries and repairs cost nothing.
fn free_steps(run: Watched) -> List<Step> {
  busy = routes.filter(route => run.cluster.network.waiting(route) > 0)
  busy.map(route => Step.deliver(route, 1)) + chaos.repairs(run.cluster)
}

fn after_step(take run: Watched, step: Step) -> Watched {
  run.play(step)
  run
}

// The step's outcomes if a server loses power after its first disk update, its second, and so on.
fn interruptions(run: Watched, step: Step) -> List<Watched> {
  var outcomes = List<Watched>()
  for side in Side.all {
    if not run.cluster.network.is_running(node_of(side)) and step != :restart(node_of(side)) {
      continue
    }

    var updates = 1
    loop {
      outcome = after_step(after_step(run, :crash_after(side, updates)), step)
      if outcome.cluster.network.is_running(node_of(side)) { break }
      outcomes.push(outcome)
      updates += 1
    }
  }

  outcomes
}

// Each state that can come next, with the budget that it leaves.
fn successors(run: Watched, left: Budget) -> List<(Watched, Budget)> {
  var steps = free_steps(run).map(step => (step, left))
  if left.orders > 0 {
    steps += orders(run).map(step => (step, Budget { ..left, orders: left.orders - 1 }))
  }

  var found = steps.map(((step, budget)) => (after_step(run, step), budget))
  if left.failures == 0 { return found }
  for step in failures(run) { found.push((after_step(run, step), left.after_failure())) }
  for (step, budget) in steps {
    for outcome in interruptions(run, step) { found.push((outcome, budget.after_failure())) }
  }

  found
}

// Whether a server that has its peer is holding a write back, which only a full journal causes.
fn is_waiting_for_journal(run: Watched) -> Bool {
  Side.all.any(side => {
    server = run.cluster.server(side)
    server.link.can_mirror() and not server.waiting.is_empty()
  })
}

// How many different states a search reached, and in how many a write was waiting for the journal.
data Reach { states: Int, waiting_for_journal: Int }

fn explore(opening: Str, budget: Budget) -> Reach {
  geometry = Geometry { blocks: 2, region_size: 1, journal_size: 1 }
  var start = Watched.new(geometry)
  for step in steps_in("{opening}; hold", geometry) { start.play(step) }

  var seen = Set<(u64, Budget)>()  // Whole states would take gigabytes, so it keeps their hashes.
  var unexplored: List<(Watched, Budget)> = [(start, budget)]
  var waiting_for_journal = 0
  while unexplored.pop() is some((run, left)) {
    if is_waiting_for_journal(run) { waiting_for_journal += 1 }
    if free_steps(run).is_empty() {
      var at_rest = copy run
      at_rest.expect_recovery()
    }

    for next in take successors(run, left) {
      if seen.put((xxh.xxh64(json.encode(next.0)), next.1)) { unexplored.push(next) }
    }
  }

  Reach { states: seen.size, waiting_for_journal }
}

test "the rules hold through any two failures" {
  set_time_limit(1200s)
  expect explore("promote a", Budget { failures: 2, orders: 0 }).states > 100_000
}

test "the rules hold through any failure and any two orders" {
  set_time_limit(1200s)
  reach = explore("promote a", Budget { failures: 1, orders: 2 })
  expect reach.states > 50_000 and reach.waiting_for_journal > 0
}

const one_more = Budget { failures: 1, orders: 1 }

test "the rules hold through any failure and order, after a cut during a write" {
  set_time_limit(1200s)
  expect explore("promote a; hold; write a 0 x; cut a b", one_more).states > 10_000
}

test "the rules hold through any failure and order, after the primary crashes during a write" {
  set_time_limit(1200s)
  expect explore("promote b; write b 1 x; hold; write b 0 y; crash b", one_more).states > 10_000
}

test "the rules hold through any failure and order, after a server has written alone" {
  set_time_limit(1200s)
  expect explore("promote b; crash a; write b 1 x", one_more).states > 10_000
}

test "the rules hold through any failure and order, after a disk is swapped" {
  set_time_limit(1200s)
  expect explore("promote a; write a 1 x; crash b; swap b", one_more).states > 10_000
}

test "the rules hold through any failure and order, while a write waits for the journal" {
  set_time_limit(1200s)
  reach = explore("promote a; hold; write a 0 x; write a 1 y", one_more)
  expect reach.states > 10_000 and reach.waiting_for_journal > 100
}
