// Helpers for tests that tell a story in a script's words.
import json { Json }
import ./audit { Audit }
import ./chaos
import ./cluster { Cluster, Step }
import ./script
import ./volume { Geometry }

// Reads commands that are separated by semicolons.
pub fn steps_in(commands: Str, geometry: Geometry) -> List<Step> {
  script.parse(commands.replace(";", "\n"), geometry).filter_map(command => {
    if command is :step(step) { step } else { none }
  })
}

// Plays the commands, and returns what was decided.
pub fn tell(edit cluster: Cluster, commands: Str) -> ignorable List<Text> {
  var lines = List<Text>()
  for step in steps_in(commands, cluster.a.disk.geometry) {
    for entry in cluster.play(step) { lines.push("{entry}") }
  }

  lines
}

// A cluster of three regions of two blocks, after these commands.
pub fn after(commands: Str) -> Cluster {
  var cluster = Cluster.new(Geometry { blocks: 6, region_size: 2, journal_size: 2 })
  tell(edit cluster, commands)
  cluster
}

// What `commands` decide, once `background` has been played.
pub fn decided(background: Str, commands: Str) -> List<Text> {
  var cluster = after(background)
  tell(edit cluster, commands)
}

// Both disks, as in ". x . . . . / . . . . . .".
pub fn disks(cluster: Cluster) -> Text {
  rows = [cluster.a, cluster.b].map(server => server.disk.blocks.map(content => "{content}"))
  rows.map(row => row.join(" ")).join(" / ")
}

// A cluster that's audited in full after every step.
pub data Watched { cluster: Cluster, audit: Audit }

pub Watched is Json

pub fn Watched.new(geometry: Geometry) -> Watched {
  Watched { cluster: Cluster.new(geometry), audit: Audit.new() }
}

pub fn Watched.play(edit self, step: Step) {
  for entry in @cluster.play(step) { @audit.observe(step, entry) }
  @audit.inspect(@cluster)
}

fn Watched.repair(edit self) {
  while chaos.next_repair(@cluster) is some(step) { @play(step) }
}

// Once everything is mended, the disks match, nothing is left over, and a client can write.
pub fn Watched.expect_recovery(edit self) {
  @repair()
  for server in [@cluster.a, @cluster.b] {
    expect server.link == :in_sync and server.role != :candidate
    expect server.disk.marks.is_empty() and not server.disk.is_outdated
    expect server.in_flight.is_empty() and server.waiting.is_empty()
  }

  expect @cluster.a.disk.blocks == @cluster.b.disk.blocks
  expect @cluster.a.role == :secondary or @cluster.b.role == :secondary

  // A crash also calls off any power cut that's still to come.
  for step in [Step.crash(:a), :crash(:b), :restart(:a), :restart(:b), :promote(:b)] { @play(step) }
  earlier = @audit.acknowledged
  @play(:write(:b, 0, "last"))
  expect @audit.acknowledged == earlier + 1
}
