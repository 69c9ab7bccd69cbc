// The command line. Only this module reads or prints anything.
import cli
import io
import system
import ./script
import ./session { Session }
import ./volume { Count, Geometry }

// Plays simulated failures on a disk that's mirrored by servers a and b, with tiebreaker t.
data Options {
  blocks: Count = 16,       // blocks in the volume
  region_size: Count = 4,   // blocks in each region
  journal_size: Count = 2,  // regions that can be active at once
  mode: Mode,
}

type Mode =
  | play(Play)  // play a script from FILE, or from standard input

data Play { file: cli.File? }

Options is cli.Cli { mode as "COMMAND" }
Play is cli.Cli { file as "FILE" }

const rule_broken: u8 = 1
const bad_input: u8 = 2
const output_lost: u8 = 3

fn complain(exit_code: u8, message: Str) -> u8 {
  io.report(exit_code, "mirror: {system.unquoted_line(message)}")
}

fn play(geometry: Geometry, file: cli.File?) -> u8 {
  input = io.reader_or_stdin(file?.path()).read_all() catch e { return complain(bad_input, "{e}") }
  commands = script.parse(input, geometry) catch bad {
    return complain(bad_input, "line {bad.number}: {bad.problem.message}")
  }

  var session = Session.new(geometry)
  io.with_stdout(print => {
    for command in commands { print(session.run(command)) }
    print(session.finish())
  }) catch e {
    return complain(output_lost, "the output is incomplete: {e}")
  }

  if session.breach is none { 0 } else { rule_broken }
}

fn main() -> u8 {
  options = cli.read<Options>("mirror") catch e { return cli.report(e) }
  geometry = Geometry {
    blocks: options.blocks,
    region_size: options.region_size,
    journal_size: options.journal_size,
  }

  match options.mode {
    :play(source) => play(geometry, source.file)
  }
}
