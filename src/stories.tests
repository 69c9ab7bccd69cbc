// Helpers for tests that tell a story in a script's words.
import ./cluster { Cluster, Step }
import ./script { Command }
import ./session { Session }
import ./volume { Geometry }

// Reads commands that are separated by semicolons.
pub fn commands_in(commands: Str, geometry: Geometry) -> List<Command> {
  script.parse(commands.replace(";", "\n"), geometry)
}

pub fn steps_in(commands: Str, geometry: Geometry) -> List<Step> {
  commands_in(commands, geometry).filter_map(command => {
    if command is :step(step) { step } else { none }
  })
}

// Plays the commands, and returns what was decided.
pub fn tell(edit cluster: Cluster, commands: Str) -> ignorable List<Text> {
  var lines = List<Text>()
  for step in steps_in(commands, cluster.a.disk.geometry) {
    for entry in cluster.play(step) { lines.push("{entry}") }
  }

  lines
}

pub const three_regions = Geometry { blocks: 6, region_size: 2, journal_size: 2 }

// A cluster of three regions of two blocks, after these commands.
pub fn after(commands: Str) -> Cluster {
  var cluster = Cluster.new(three_regions)
  tell(edit cluster, commands)
  cluster
}

// What `commands` decide, once `background` has been played.
pub fn decided(background: Str, commands: Str) -> List<Text> {
  var cluster = after(background)
  tell(edit cluster, commands)
}

// The same for a whole session, which has a client and can `show`.
pub fn printed(background: Str, commands: Str) -> List<Text> {
  var session = Session.new(three_regions), lines = List<Text>()
  for command in commands_in(background, three_regions) { _ = session.run(command) }
  for command in commands_in(commands, three_regions) {
    text = session.run(command)
    for line in text.lines()[1..] { lines.push(line.trim()) }
  }

  lines
}

// Both disks, as in ". x . . . . / . . . . . .".
pub fn disks(cluster: Cluster) -> Text {
  rows = [cluster.a, cluster.b].map(server => server.disk.blocks.map(content => "{content}"))
  rows.map(row => row.join(" ")).join(" / ")
}
