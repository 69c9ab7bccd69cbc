// Helpers for tests that tell a story in a script's words. Each plays its commands in a session, as
// the command does.
import ./script { Command }
import ./session { Session }
import ./volume { Geometry }

// Reads commands that are separated by semicolons.
pub fn commands_in(commands: Str, geometry: Geometry) -> List<Command> {
  script.parse(commands.replace(";", "\n"), geometry)
}

// Plays the commands, and returns the lines that are printed below them, without their indents.
pub fn tell(edit story: Session, commands: Str) -> ignorable List<Text> {
  var lines = List<Text>()
  for command in commands_in(commands, story.cluster.a.disk.geometry) {
    text = story.run(command)
    for line in text.lines()[1..] { lines.push(line.trim()) }
  }

  lines
}

pub const three_regions = Geometry { blocks: 6, region_size: 2, journal_size: 2 }

// A session on three regions of two blocks, after these commands.
pub fn after(commands: Str) -> Session {
  var story = Session.new(three_regions)
  tell(edit story, commands)
  story
}

// What `commands` print, once `background` has been played.
pub fn decided(background: Str, commands: Str) -> List<Text> {
  var story = after(background)
  tell(edit story, commands)
}

// Both disks, as in ". x . . . . / . . . . . .".
pub fn disks(story: Session) -> Text {
  servers = [story.cluster.a, story.cluster.b]
  rows = servers.map(server => server.disk.blocks.map(content => "{content}"))
  rows.map(row => row.join(" ")).join(" / ")
}

test "a story plays the client's writes and `show` too" {
  expect disks(after("promote a; write 0 x")) == "x . . . . . / x . . . . ."
  expect decided("write 0 x", "show").has("client: 1 write waiting")
}
