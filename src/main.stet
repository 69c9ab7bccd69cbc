// The command line. Only this module reads or prints anything.
import cli
import io
import random
import system
import ./chaos
import ./script { Command }
import ./session { Session }
import ./volume { Count, Geometry }

// Both disks are held in memory, and a full copy of this many blocks takes over 3 GB.
type Blocks = Int where 1 <= it <= 10_000_000

// Plays simulated failures on a disk that's mirrored by servers a and b, with tiebreaker t.
data Options {
  blocks: Blocks = 16,      // blocks in the volume
  region_size: Count = 4,   // blocks in each region
  journal_size: Count = 2,  // regions that can be active at once
  mode: Mode,
}

type Mode =
  | play(Play)      // play a script from FILE, or from standard input
  | random(Chance)  // play random failures, and then repair everything

data Play { file: cli.File? }

data Chance {
  seed: Int = 1,     // the same seed gives the same run
  steps: Size = 40,  // steps before the repairs
  failover: Bool,    // turn failover on, and give every write to the client
}

Options is cli.Cli { mode as "COMMAND" }
Play is cli.Cli { file as "FILE" }
Chance is cli.Cli

const rule_broken: u8 = 1
const bad_input: u8 = 2
const output_lost: u8 = 3

fn complain(exit_code: u8, message: Str) -> u8 {
  io.report(exit_code, "mirror: {system.unquoted_line(message)}")
}

fn report_lost_output(e: io.Error) -> u8 { complain(output_lost, "the output is incomplete: {e}") }

fn print_help(lines: [LogLine]) -> u8 {
  io.with_stdout(print => for line in lines { print("{line}\n") }) catch e {
    return report_lost_output(e)
  }

  0
}

// Prints what `scene` adds to the transcript, and then its ending.
fn transcribe(
  geometry: Geometry,
  scene: fn(edit Session, fn([u8]) fails io.Error) fails io.Error,
) -> u8 {
  var session = Session.new(geometry)
  io.with_stdout(print => {
    scene(edit session, print)
    print(session.finish())
  }) catch e {
    return report_lost_output(e)
  }

  if session.breach is none { 0 } else { rule_broken }
}

fn play_script(geometry: Geometry, file: cli.File?) -> u8 {
  input = io.reader_or_stdin(file?.path()).read_all() catch e { return complain(bad_input, "{e}") }
  commands = script.parse(input, geometry) catch bad {
    return complain(bad_input, "line {bad.number}: {bad.problem.message}")
  }

  transcribe(geometry, (edit session, print) => {
    for command in commands { print(session.run(command)) }
  })
}

fn play_random(geometry: Geometry, options: Chance) -> u8 {
  var rng = random.new(options.seed)
  style: chaos.Style = if options.failover { :unattended } else { :attended }
  transcribe(geometry, (edit session, print) => {
    if style.opening is some(step) { print(session.run(:step(step))) }
    for _ in 0..options.steps {
      command = chaos.next_command(style, session.cluster, session.client, edit rng)
      print(session.run(command))
    }

    while chaos.next_repair(session.cluster) is some(step) { print(session.run(:step(step))) }
  })
}

fn main() -> u8 {
  options = cli.read<Options>("mirror", prints_help: false) catch e {
    return if e.reason is :help { print_help(e.help) } else { cli.report(e) }
  }

  geometry = Geometry {
    blocks: options.blocks,
    region_size: options.region_size,
    journal_size: options.journal_size,
  }

  match options.mode {
    :play(source) => play_script(geometry, source.file)
    :random(chance) => play_random(geometry, chance)
  }
}
