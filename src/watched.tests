// A checker for random runs and searches. After every step it audits a cluster and its client in
// full, and holds them to the rules about failover and the client's order.
import json { Json }
import random { Rng }
import ./audit { Audit }
import ./chaos { Style }
import ./client { Change, Client }
import ./cluster { Cluster, Step }
import ./decisions { Entry }
import ./script { Command }
import ./volume { Block, Geometry, Side }

pub data Watched {
  cluster: Cluster,
  audit: Audit,
  client: Client = Client.new(),
  // What the script last set, which both servers must have too.
  has_failover: Bool = false,
  // Which servers the script has demoted since failover was last turned on, and not yet freed.
  demoted: [Bool; 2] = [false; 2],
  // The place in the client's order of the last of its writes that was acknowledged, for each
  // block.
  saved: Map<Block, Int> = Map(),
}

pub Watched is Json

pub fn Watched.new(geometry: Geometry) -> Watched {
  Watched { cluster: Cluster.new(geometry), audit: Audit.new() }
}

// Plays the command as a session would, and returns what was decided, which for `show` is nothing.
// The text of a client's write is replaced by its place in the client's order, so other writes
// mustn't be numbers.
pub fn Watched.run(edit self, command: Command) -> ignorable List<Entry> {
  var log = List<Entry>()
  if command is :step(step) { log = @watch(step) }
  if command is :submit(change) {
    @client.submit(Change { ..change, value: "{@client.finished + @client.unfinished.size}" })
  }

  while @client.send(@cluster) is some(sending) {
    log += @watch(:write(sending.side, sending.write.block, sending.write.value))
  }

  log
}

pub fn Watched.play(edit self, step: Step) -> ignorable List<Entry> { @run(:step(step)) }

pub fn Watched.submit(edit self, block: Block) { @run(:submit(Change { block, value: "" })) }

pub fn Watched.play_random(edit self, style: Style, edit rng: Rng) -> ignorable List<Entry> {
  @run(chaos.next_command(style, @cluster, @client, edit rng))
}

fn Watched.watch(edit self, step: Step) -> List<Entry> {
  if step is :failover(is_on) { @has_failover = is_on }
  if step == :failover(true) { @demoted = [false; 2] }
  log = @cluster.play(step)
  for entry in log { @observe(step, entry) }
  @audit.inspect(@cluster)
  @expect_client_order()
  expect Side.all.all(side => @cluster.server(side).has_failover == @has_failover)
  if @has_failover and @cluster.network.is_quiet() { @expect_nobody_waiting() }
  log
}

fn Watched.observe(edit self, step: Step, entry: Entry) {
  @audit.observe(step, entry)
  @client.observe(entry)
  side = entry.node.side else return
  match entry.decision {
    :stepped_down if step == :demote(side) => @demoted[Int(side)] = true
    :restarted | :promoted => @demoted[Int(side)] = false
    :took_over => { expect not @demoted[Int(side)] }
    :acknowledged(write, _) => if write.value.to_int() is some(place) {
      @saved[write.block] = max(place, @saved.get(write.block) else place)
    }
    else => {}
  }
}

fn Watched.expect_client_order(self) {
  for side in Side.all.filter(side => @cluster.is_current(side)) {
    for block, place in @saved {
      if "{@cluster.server(side).disk.blocks[block]}".to_int() is some(found) {
        expect found >= place
      }
    }
  }
}

fn Watched.expect_nobody_waiting(self) {
  for side in Side.all {
    if @demoted[Int(side)] or @cluster.server(side).role is :primary { continue }
    var tried = copy @cluster
    log = tried.play(:promote(side)) + tried.play(:release)
    expect not log.any(entry => entry.decision is :promoted | :took_over)
  }
}

fn Watched.repair(edit self) {
  while chaos.next_repair(@cluster) is some(step) { @play(step) }
}

// Once everything is mended, the disks match, nothing is left over, and a client can write.
pub fn Watched.expect_recovery(edit self) {
  @repair()
  for server in [@cluster.a, @cluster.b] {
    expect server.link == :in_sync and server.role is :secondary | :primary
    expect server.disk.marks.is_empty() and not server.disk.is_outdated
    expect server.in_flight.is_empty() and server.waiting.is_empty()
  }

  expect @cluster.a.disk.blocks == @cluster.b.disk.blocks
  expect @cluster.a.role == :secondary or @cluster.b.role == :secondary

  if @has_failover and @demoted.has(false) { expect @client.unfinished.is_empty() }
  @play(:failover(false))

  // A crash also calls off any power cut that's still to come.
  for step in [Step.crash(:a), :crash(:b), :restart(:a), :restart(:b), :promote(:b)] { @play(step) }
  earlier = @audit.acknowledged
  @play(:write(:b, 0, "last"))
  expect @audit.acknowledged == earlier + 1
}
