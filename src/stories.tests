// Helpers for tests that tell a story in a script's words.
import ./cluster { Cluster }
import ./script
import ./volume { Geometry }

// Plays commands that are separated by semicolons, and returns what was decided.
pub fn tell(edit cluster: Cluster, commands: Str) -> ignorable List<Text> {
  var lines = List<Text>()
  for command in script.parse(commands.replace(";", "\n"), cluster.a.disk.geometry) {
    :step(step) = command else continue
    for entry in cluster.play(step) { lines.push("{entry}") }
  }

  lines
}

// A cluster of three regions of two blocks, after these commands.
pub fn after(commands: Str) -> Cluster {
  var cluster = Cluster.new(Geometry { blocks: 6, region_size: 2, journal_size: 2 })
  tell(edit cluster, commands)
  cluster
}

// What `commands` decide, once `background` has been played.
pub fn decided(background: Str, commands: Str) -> List<Text> {
  var cluster = after(background)
  tell(edit cluster, commands)
}

// Both disks, as in ". x . . . . / . . . . . .".
pub fn disks(cluster: Cluster) -> Text {
  rows = [cluster.a, cluster.b].map(server => server.disk.blocks.map(content => "{content}"))
  rows.map(row => row.join(" ")).join(" / ")
}
