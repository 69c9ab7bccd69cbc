// One run of the command: a cluster, and the transcript of what happens to it.
import ./cluster { Cluster }
import ./report
import ./script { Command }
import ./volume { Geometry }

pub type Session { pub readonly cluster: Cluster }

pub fn Session.new(geometry: Geometry) -> Session { Session { cluster: Cluster.new(geometry) } }

// Returns this command's part of the transcript.
pub fn Session.run(edit self, command: Command) -> Text {
  var text = "> {script.format(command)}\n"
  match command {
    :show => text.add(report.picture(@cluster))
    :step(step) => for entry in @cluster.play(step) { text.add("  {entry}\n") }
  }

  text
}

pub fn Session.finish(self) -> Text { "\n{report.picture(@cluster)}" }
