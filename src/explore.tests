// Tries every order of events in a small world: every interleaving of deliveries, with a few
// failures, repairs and orders placed anywhere among them. Every state is audited.
import json
import xxh
import ./chaos
import ./cluster { Step }
import ./network { Node, Route, node_of, routes }
import ./stories { commands_in }
import ./volume { Count, Geometry, Side }
import ./watched { Watched }

// The kinds of step that a search may only take so many times. A link failure only strikes the link
// between the servers, and a switch turns failover on or off.
type Kind = failure | order | link_failure | switch | flush

data Budget {
  failures: Size = 0,
  orders: Size = 0,
  link_failures: Size = 0,
  switches: Size = 0,
  flushes: Size = 0,
}

fn Budget.count(self, kind: Kind) -> edit Size {
  match kind {
    :failure => @failures
    :order => @orders
    :link_failure => @link_failures
    :switch => @switches
    :flush => @flushes
  }
}

// What's left after a step of this kind, if it allows one.
fn Budget.after(self, kind: Kind) -> Budget? {
  var rest = self
  rest.count(kind) = try Size.of(@count(kind) - 1)
  rest
}

fn failures(run: Watched) -> List<Step> {
  network = run.cluster.network
  var steps = List<Step>()
  for node in Node.all {
    if network.is_running(node) { steps.push(:crash(node)) }
  }

  for route in routes {
    if network.is_cut(route) { continue }
    steps.push(:time_out(route))
    if Int(route.from) < Int(route.to) { steps.push(:cut(route)) }
  }

  for side in Side.all {
    if not network.is_running(node_of(side)) { steps.push(:swap(side)) }
  }

  steps
}

const link = Route { from: :a, to: :b }

fn orders(run: Watched) -> List<Step> {
  Side.all.flat_map(side => {
    if run.cluster.server(side).role is :primary {
      [:write(side, 0, "x"), :write(side, 1, "x"), :demote(side)]
    } else {
      [:promote(side)]
    }
  })
}

fn steps_of(kind: Kind, run: Watched) -> List<Step> {
  match kind {
    :failure => failures(run)
    :order => orders(run)
    :link_failure => [:cut(link), :time_out(link), :time_out(link.reversed())]
    :switch => [:failover(true), :failover(false)]
    :flush => [:flush(:a), :flush(:b)]
  }
}

// Deliveries and repairs cost nothing.
fn free_steps(run: Watched) -> List<Step> {
  busy = routes.filter(route => run.cluster.network.waiting(route) > 0)
  busy.map(route => Step.deliver(route, 1)) + chaos.repairs(run.cluster)
}

fn after_step(take run: Watched, step: Step) -> Watched {
  run.play(step)
  run
}

// The step's outcomes if a server loses power after its first disk update, its second, and so on.
fn interruptions(run: Watched, step: Step) -> List<Watched> {
  var outcomes = List<Watched>()
  for side in Side.all {
    if not run.cluster.network.is_running(node_of(side)) and step != :restart(node_of(side)) {
      continue
    }

    var updates = 1
    loop {
      outcome = after_step(after_step(run, :crash_after(side, updates)), step)
      if outcome.cluster.network.is_running(node_of(side)) { break }
      outcomes.push(outcome)
      updates += 1
    }
  }

  outcomes
}

// A step, and the budget that it leaves. A free step has no kind.
data Choice { step: Step, rest: Budget, kind: Kind? = none }

// Each state that can come next, with the budget that it leaves. At the cost of a failure, a power
// cut may interrupt any step that isn't a failure itself.
fn successors(run: Watched, left: Budget) -> List<(Watched, Budget)> {
  var choices = free_steps(run).map(step => Choice { step, rest: left })
  for kind in Kind.all {
    rest = left.after(kind) else continue
    choices += steps_of(kind, run).map(step => Choice { step, rest, kind })
  }

  var found = List<(Watched, Budget)>()
  for choice in choices {
    found.push((after_step(run, choice.step), choice.rest))
    if choice.kind != :failure and choice.rest.after(:failure) is some(rest) {
      for outcome in interruptions(run, choice.step) { found.push((outcome, rest)) }
    }
  }

  found
}

// Whether a server that has its peer is holding a write back, which only a full journal causes.
fn is_waiting_for_journal(run: Watched) -> Bool {
  Side.all.any(side => {
    server = run.cluster.server(side)
    server.link.can_mirror() and not server.waiting.is_empty()
  })
}

// How many different states a search reached, in how many a write was waiting for the journal, and
// in how many each server was a primary.
data Reach { states: Int, waiting_for_journal: Int, led_by: [Int; 2] }

// The client starts with `writes` writes, all to one block.
fn explore(opening: Str, budget: Budget, writes: Size = 0, journal_size: Count = 1) -> Reach {
  geometry = Geometry { blocks: 2, region_size: 1, journal_size }
  var start = Watched.new(geometry)
  for command in commands_in("{opening}; hold", geometry) { start.run(command) }
  for _ in 0..writes { start.submit(0) }

  var seen = Set<(u64, Budget)>()  // Whole states would take gigabytes, so it keeps their hashes.
  var unexplored: List<(Watched, Budget)> = [(start, budget)]
  var waiting_for_journal = 0, led_by = [0; 2]
  while unexplored.pop() is some((run, left)) {
    if is_waiting_for_journal(run) { waiting_for_journal += 1 }
    if free_steps(run).is_empty() {
      var at_rest = copy run
      at_rest.expect_recovery()
    }

    for next in take successors(run, left) {
      if not seen.put((xxh.xxh64(json.encode(next.0)), next.1)) { continue }
      for side in Side.all {
        if next.0.cluster.server(side).role is :primary { led_by[Int(side)] += 1 }
      }

      unexplored.push(next)
    }
  }

  Reach { states: seen.size, waiting_for_journal, led_by }
}

test "the rules hold through any two failures" {
  set_time_limit(1200s)
  expect explore("promote a", Budget { failures: 2, orders: 0 }).states > 100_000
}

test "the rules hold through any failure and any two orders" {
  set_time_limit(1200s)
  reach = explore("promote a", Budget { failures: 1, orders: 2 })
  expect reach.states > 50_000 and reach.waiting_for_journal > 0
}

const one_more = Budget { failures: 1, orders: 1 }

test "the rules hold through any failure and order, after a cut during a write" {
  set_time_limit(1200s)
  expect explore("promote a; hold; write a 0 x; cut a b", one_more).states > 10_000
}

test "the rules hold through any failure and order, after the primary crashes during a write" {
  set_time_limit(1200s)
  expect explore("promote b; write b 1 x; hold; write b 0 y; crash b", one_more).states > 10_000
}

test "the rules hold through any failure and order, after a server has written alone" {
  set_time_limit(1200s)
  expect explore("promote b; crash a; write b 1 x", one_more).states > 10_000
}

test "the rules hold through any failure and order, after a disk is swapped" {
  set_time_limit(1200s)
  expect explore("promote a; write a 1 x; crash b; swap b", one_more).states > 10_000
}

test "the rules hold through any failure and order, while a write waits for the journal" {
  set_time_limit(1200s)
  reach = explore("promote a; hold; write a 0 x; write a 1 y", one_more)
  expect reach.states > 10_000 and reach.waiting_for_journal > 100
}

test "the rules hold through any failure, order and flush, with one region idle and one busy" {
  set_time_limit(1200s)
  opening = "promote a; write a 0 x; hold; write a 1 y"
  expect explore(opening, Budget { ..one_more, flushes: 1 }, journal_size: 2).states > 10_000
}

test "with failover on, no three failures of the servers' link move the lead" {
  set_time_limit(1200s)
  primary = each(Side.all)
  reach = explore("promote {primary.name}; failover on", Budget { link_failures: 3 })
  expect reach.states > 10_000 and reach.led_by[Int(primary)] == reach.states
  expect reach.led_by[Int(primary.other())] == 0
}

test "with failover on, the rules hold through any failure while the client writes" {
  set_time_limit(1200s)
  reach = explore(each("failover on", "failover on; cut a t"), Budget { failures: 1 }, writes: 2)
  expect reach.states > 10_000 and reach.led_by.all(states => states > 100)
}

test "with failover on, the rules hold through any orders and switches" {
  set_time_limit(1200s)
  reach = explore("hold; failover on", Budget { orders: 4, switches: 3 })
  expect reach.states > 10_000
}

test "with failover on, the rules hold through any order and switch after the primary crashes" {
  set_time_limit(1200s)
  reach = explore("failover on; hold; crash a", Budget { orders: 1, switches: 1 })
  expect reach.states > 10_000
}

test "with failover on, the rules hold through any two failures" {
  set_time_limit(1200s)
  reach = explore("failover on", Budget { failures: 2 })
  expect reach.states > 10_000
}

test "with failover on, the rules hold through any failure and order before anyone leads" {
  set_time_limit(1200s)
  reach = explore("hold; failover on", one_more, writes: 1)
  expect reach.states > 10_000
}
