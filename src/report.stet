// The picture of the cluster that `show` prints, and that ends every run.
import unicode
import ./cluster { Cluster }
import ./decisions { list_blocks }
import ./network { node_of, routes }
import ./server { Link, Role, Server }
import ./volume { Side }

const blocks_per_row = 16

// `unfinished` is how many writes the client has.
pub fn picture(cluster: Cluster, unfinished: Size = 0) -> Text {
  var text = ""
  for side in Side.all {
    server = cluster.server(side)
    state = if cluster.network.is_running(node_of(side)) { running(server) } else { "down" }
    text.add("{side.name}: {state}; {metadata(server)}\n")
  }

  text.add("t: {tiebreaker_state(cluster)}\n" + network_lines(cluster))
  if cluster.has_failover() { text.add("failover: on\n") }
  if unfinished > 0 {
    text.add("client: {unfinished.with_noun("write", "writes")} waiting\n")
  }

  text + block_rows(cluster)
}

fn running(server: Server) -> Text {
  var state = "{role_text(server.role)}, {link_text(server.link)}"
  if server.is_backed { state.add(", backed") }
  pending = server.in_flight.writes.size + server.waiting.size
  if pending > 0 {
    state.add(", {pending.with_noun("write", "writes")} pending")
  }

  state
}

fn tiebreaker_state(cluster: Cluster) -> Text {
  if not cluster.network.is_running(:t) { return "down" }
  vote = cluster.tiebreaker.vote else return "no vote given"
  "last voted for {vote.side.name}, in generation number {vote.number}"
}

table role_text(role: Role) -> Str {
  :secondary               => "secondary"
  :volunteer or :candidate => "candidate"
  :primary                 => "primary"
}

table link_text(link: Link) -> Str {
  :apart                    => "apart"
  :comparing                => "comparing histories"
  :stopped(_)               => "stopped for an operator"
  :source(_) or :copying(_) => "source of a copy"
  :target                   => "target of a copy"
  :in_sync                  => "in sync"
}

fn metadata(server: Server) -> Text {
  disk = server.disk
  history = disk.history.map(generation => "{generation}").join(" ")
  var facts: List<Text> = [if history.is_empty() { "no history" } else { "history {history}" }]
  if disk.is_outdated { facts.push("outdated") }
  if not disk.marks.is_empty() { facts.push("marked {list_blocks(disk.marked_blocks())}") }
  if not disk.journal.is_empty() { facts.push("journal {list_blocks(disk.journaled_blocks())}") }
  facts.join("; ")
}

fn network_lines(cluster: Cluster) -> Text {
  var facts = List<Text>()
  for route in routes {
    (from, to) = (route.from.name, route.to.name)
    if from < to and cluster.network.is_cut(route) { facts.push("{from}-{to} is cut") }
    waiting = cluster.network.waiting(route)
    if waiting > 0 { facts.push("{waiting} held from {from} to {to}") }
  }

  if facts.is_empty() { "" } else { "network: {facts.join(", ")}\n" }
}

// Both disks, one above the other, with a ^ under each block where they differ.
fn block_rows(cluster: Cluster) -> Text {
  (a, b) = (cluster.a.disk.blocks, cluster.b.disk.blocks)
  var text = ""
  for first in 0..a.size by blocks_per_row {
    var rows: List<List<Text>> = [["block"], ["a"], ["b"], [""]]
    for block in first..min(first + blocks_per_row, a.size) {
      rows[0].push("{block}")
      rows[1].push("{a[block]}")
      rows[2].push("{b[block]}")
      rows[3].push(if a[block] == b[block] { "" } else { "^" })
    }

    for line in unicode.format_table(rows, []).lines() {
      if not line.is_blank() { text.add("{line.trim_end()}\n") }
    }
  }

  text
}
