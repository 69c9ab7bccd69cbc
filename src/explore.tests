// Tries every order of events in a small world: every interleaving of deliveries, with a few
// failures, repairs and orders placed anywhere among them. Every state is audited.
import bytes
import ./chaos
import ./cluster { Step }
import ./network { Node, node_of, routes }
import ./stories { Watched, steps_in }
import ./volume { Geometry, Side }

data Budget { failures: Size, orders: Size }

fn failures(run: Watched) -> List<Step> {
  network = run.cluster.network
  var steps = List<Step>()
  for node in Node.all {
    if network.is_running(node) { steps.push(:crash(node)) }
  }

  for route in routes {
    if network.is_cut(route) { continue }
    steps.push(:time_out(route))
    if Int(route.from) < Int(route.to) { steps.push(:cut(route)) }
  }

  for side in Side.all {
    steps.push(:crash_after(side, 1))
    if not network.is_running(node_of(side)) { steps.push(:swap(side)) }
  }

  steps
}

fn orders(run: Watched) -> List<Step> {
  Side.all.flat_map(side => {
    if run.cluster.server(side).role is :primary {
      [:write(side, 0, "x"), :demote(side)]
    } else {
      [:promote(side)]
    }
  })
}

// Deliveries and repairs cost nothing.
fn free_steps(run: Watched) -> List<Step> {
  busy = routes.filter(route => run.cluster.network.waiting(route) > 0)
  busy.map(route => Step.deliver(route, 1)) + chaos.repairs(run.cluster)
}

// Each step that can come next, with the budget that it leaves.
fn moves(run: Watched, left: Budget) -> List<(Step, Budget)> {
  var found = free_steps(run).map(step => (step, left))
  if left.failures > 0 {
    found += failures(run).map(step => (step, Budget { ..left, failures: left.failures - 1 }))
  }

  if left.orders > 0 {
    found += orders(run).map(step => (step, Budget { ..left, orders: left.orders - 1 }))
  }

  found
}

// Returns how many different states it reached.
fn explore(opening: Str, budget: Budget) -> Int {
  geometry = Geometry { blocks: 2, region_size: 1, journal_size: 1 }
  var start = Watched.new(geometry)
  for step in steps_in("{opening}; hold", geometry) { start.play(step) }

  var seen = Set<(List<u8>, Budget)>()
  var unexplored: List<(Watched, Budget)> = [(start, budget)]
  while unexplored.pop() is some((run, left)) {
    if free_steps(run).is_empty() {
      var at_rest = copy run
      at_rest.expect_recovery()
    }

    for (step, remaining) in moves(run, left) {
      var next = run
      next.play(step)
      if seen.put((bytes.encode(next), remaining)) { unexplored.push((next, remaining)) }
    }
  }

  seen.size
}

test "the rules hold through any two failures" {
  set_time_limit(300s)
  expect explore("promote a", Budget { failures: 2, orders: 0 }) > 100_000
}

test "the rules hold through any failure and any two orders" {
  set_time_limit(300s)
  expect explore("promote a", Budget { failures: 1, orders: 2 }) > 50_000
}

test "the rules hold through any further failure and order, while the cluster recovers" {
  set_time_limit(300s)
  opening = each(
    "promote a; hold; write a 0 x; cut a b",
    "promote b; write b 1 x; hold; write b 0 y; crash b",
    "promote b; crash a; write b 1 x",
    "promote a; write a 1 x; crash b; swap b",
  )
  expect explore(opening, Budget { failures: 1, orders: 1 }) > 10_000
}
