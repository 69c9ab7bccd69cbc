// Makes up failures for a cluster, and works out how to repair it afterward.
import random { Rng }
import ./client { Change, Client }
import ./cluster { Cluster, Step }
import ./network { Node, node_of, routes }
import ./script { Command }
import ./volume { Side }

// The weights keep the cluster working often enough for its failures to interrupt something.
table Move    | weight: F64 {
  write       | 30
  promote     | 10
  demote      | 2
  crash       | 5
  crash_after | 3
  cut         | 5
  time_out    | 2
  swap        | 1
  repair      | 22
  hold        | 5
  release     | 4
  deliver     | 80
}

const weights: List<F64> = Move.all.map(move => move.weight)

fn pick_move(edit rng: Rng) -> Move {
  Move.all[rng.weighted(weights) else panic("the weights are positive")]
}

// In an attended run, an operator promotes and demotes, and writes go straight to a server. An
// unattended one leaves those to failover and the client.
pub table Style | opening: Step? {
  attended      | none
  unattended    | :failover(true)
}

// Picks a command that suits the cluster's state.
pub fn next_command(style: Style, cluster: Cluster, office: Client, edit rng: Rng) -> Command {
  loop {
    move = pick_move(edit rng)
    match (style, move) {
      (:unattended, :promote | :demote) => {}
      (:unattended, :write) => {
        block = rng.below(cluster.a.disk.geometry.blocks)
        return :submit(Change { block, value: "w{office.finished + office.unfinished.size + 1}" })
      }
      else => if rng.choice(steps_for(move, cluster, edit rng)) is some(step) { return :step(step) }
    }
  }
}

fn steps_for(move: Move, cluster: Cluster, edit rng: Rng) -> List<Step> {
  network = cluster.network
  running = Side.all.filter(side => network.is_running(node_of(side)))
  primaries = running.filter(side => cluster.server(side).role is :primary)
  intact = routes.filter(route => not network.is_cut(route))
  match move {
    :write => {
      block = rng.below(cluster.a.disk.geometry.blocks)
      primaries.map(side => Step.write(side, block, "w{cluster.writes_made + 1}"))
    }
    :promote => {
      // Beside a primary that it's in sync with, a server would only be refused.
      hopeful = running.filter(side => {
        not primaries.has(side) and (primaries.is_empty() or cluster.server(side).link is :apart)
      })

      hopeful.map(side => Step.promote(side))
    }
    :demote => primaries.map(side => Step.demote(side))
    :crash => Node.all.filter(node => network.is_running(node)).map(node => Step.crash(node))
    :crash_after => Side.all.map(side => Step.crash_after(side, 1 + rng.below(4)))
    :cut => intact.map(route => Step.cut(route))
    :time_out => intact.map(route => Step.time_out(route))
    :swap => Side.all.filter(side => not running.has(side)).map(side => Step.swap(side))
    :repair => repairs(cluster)
    :hold => if cluster.is_held { [] } else { [:hold] }
    :release => if cluster.is_held { [:release] } else { [] }
    :deliver => {
      routes.filter(route => network.waiting(route) > 0).map(route => Step.deliver(route, 1))
    }
  }
}

// Each thing that an operator could mend now.
pub fn repairs(cluster: Cluster) -> List<Step> {
  var steps = List<Step>()
  for node in Node.all {
    if not cluster.network.is_running(node) { steps.push(:restart(node)) }
  }

  for route in routes {
    if Int(route.from) < Int(route.to) and cluster.network.is_cut(route) {
      steps.push(:heal(route))
    }
  }

  for side in Side.all {
    server = cluster.server(side)
    if server.link is :stopped(_) and server.disk.is_foreign() { steps.push(:discard(side)) }
  }

  steps
}

// The next step toward a healthy cluster, or none if nothing is left to mend.
pub fn next_repair(cluster: Cluster) -> Step? {
  if cluster.is_held { :release } else { repairs(cluster).first() }
}
