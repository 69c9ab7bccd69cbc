// These tests run the real main on a simulated machine.
import system { FakeStdout }
import server/scenarios { CommandResult, run_command, start_command }

fn with_tool(scene: fn()) {
  scenarios.run(main, autostart: false, files: [("story", "cut a b\ncrash b\n")], scene)
}

// The commands that a transcript echoes.
fn commands_of(transcript: Str) -> List<Text> {
  transcript.lines().filter_map(line => line.strip_prefix("> "))
}

// Options

test "the options set the size of a region, and of the journal" with scenarios {
  with_tool(() => {
    writes = "promote a\nwrite a 0 x\nwrite a 5 x\nwrite a 10 x\nwrite a 15 x"
    run = run_command("--blocks 17 --region-size 5 --journal-size 3 play", input: writes)
    expect run.stdout.contains("a: primary, in sync; history g0a g1a; journal blocks 5-16\n")
  })
}

test "a volume that's too large is refused" with scenarios {
  with_tool(() => {
    run = run_command("--blocks {each(10_000_001, Int.max_value())} play story")
    expect run.exit_code == 2 and run.stdout == "" and run.stderr.contains("--blocks")
  })
}

// Scripts

test "a script's decisions are printed, and then both disks" with scenarios {
  transcript = """
    > cut a b
      b: loses its peer
      a: loses its peer
    > crash b
      b: crashes

    a: secondary, apart; history g0a g1a
    b: down; history g0a g1a
    t: no vote given
    network: a-b is cut
    block  0  1  2
    a      .  .  .
    b      .  .  .
    audit: every rule held; 0 acknowledged writes, none lost; the disks match

    """
  with_tool(() => {
    expect run_command("--blocks 3 play story") == CommandResult { stdout: transcript }
    expect run_command("--blocks 3 play", input: "cut a b\ncrash b").stdout == transcript
  })
}

test "`show` prints the disks as they are then, and the ending says if they differ" with scenarios {
  with_tool(() => {
    run = run_command(
      "--blocks 2 play",
      input: "promote a\ncrash b\nwrite a 0 x\nshow\nwrite a 1 y",
    )
    expect run.stdout.contains("a      x  .\nb      .  .\n       ^\n> write a 1 y\n")
    expect run.stdout.ends_with("2 acknowledged writes, none lost; the disks differ\n")
  })
}

test "bad input exits with 2, and nothing is played" with scenarios {
  with_tool(() => {
    expect run_command("play x")
      == CommandResult { exit_code: 2, stderr: "mirror: \"x\": no such file or folder\n" }
    expect run_command("play", input: "hold\ncrash c\n")
      == CommandResult { exit_code: 2, stderr: "mirror: line 2: expected a, b or t\n" }
    expect run_command("--blocks 0 play story").exit_code == 2
  })
}

test "a client's write outside the volume is refused, and nothing is played" with scenarios {
  with_tool(() => {
    run = run_command("--blocks 4 play", input: "failover on\nwrite 3 x\nwrite 4 y\n")
    expect run.exit_code == 2 and run.stdout == "" and run.stderr.contains("line 3")
  })
}

test "a flush of the tiebreaker is refused, and nothing is played" with scenarios {
  with_tool(() => {
    expect run_command("play", input: "promote a\nflush t\n") == CommandResult {
      exit_code: 2,
      stderr: "mirror: line 2: expected a server, which is a or b\n",
    }
  })
}

test "a script whose lines end in a bare CR is played, even after a comment" with scenarios {
  transcript = """
    > promote a
      a: becomes the primary
    > write a 0 x
      a: adds region 0 to its journal
      a: acknowledges write 1 (block 0 = x), which is on both disks

    a: primary, in sync; history g0a g1a; journal blocks 0-3
    b: secondary, in sync; history g0a g1a
    t: no vote given
    block  0  1  2  3
    a      x  .  .  .
    b      x  .  .  .
    audit: every rule held; 1 acknowledged write, none lost; the disks match

    """
  with_tool(() => {
    scenarios.write_file("story", "# One write.\rpromote a\rwrite a 0 x\r")
    expect run_command("--blocks 4 play story") == CommandResult { stdout: transcript }
  })
}

test "a script may mix its line endings, and each counts once in a line's number" with scenarios {
  with_tool(() => {
    mixed = "promote a # lead\rwrite a 0 x\r\n\n\r# next\rwrite a 1 y"
    run = run_command("--blocks 4 play", input: mixed)
    expect run == run_command("--blocks 4 play", input: "promote a\nwrite a 0 x\nwrite a 1 y\n")
    expect run.stdout.ends_with("2 acknowledged writes, none lost; the disks match\n")
    expect run_command("--blocks 4 play", input: "# one\rpromote a\r\n\n\rpromote t\n")
      == CommandResult {
        exit_code: 2,
        stderr: "mirror: line 5: expected a server, which is a or b\n",
      }
  })
}

test "a value that would look blank, empty or foreign is refused, as . is" with scenarios {
  with_tool(() => {
    script = each("promote a\nwrite a 0 \u{200b}\n", "failover on\nwrite 0 .\u{200b}\n")
    expect run_command("--blocks 4 play", input: script) == CommandResult {
      exit_code: 2,
      stderr: "mirror: line 2: a value must be printable, and can't be . or ?\n",
    }
  })
}

test "any other value keeps its characters that take no column" with scenarios {
  transcript = """
    > promote a
      a: becomes the primary
    > write a 0 e\u{301}
      a: adds region 0 to its journal
      a: acknowledges write 1 (block 0 = e\u{301}), which is on both disks
    > write a 1 x\u{200b}
      a: acknowledges write 2 (block 1 = x\u{200b}), which is on both disks

    a: primary, in sync; history g0a g1a; journal blocks 0-3
    b: secondary, in sync; history g0a g1a
    t: no vote given
    block  0  1  2  3
    a      e\u{301}  x\u{200b}  .  .
    b      e\u{301}  x\u{200b}  .  .
    audit: every rule held; 2 acknowledged writes, none lost; the disks match

    """
  with_tool(() => {
    script = "promote a\nwrite a 0 e\u{301}\nwrite a 1 x\u{200b}\n"
    expect run_command("--blocks 4 play", input: script) == CommandResult { stdout: transcript }
  })
}

// Random runs

test "a random run ends repaired, and its commands replay it" with scenarios {
  with_tool(() => {
    run = run_command("random --seed {each(1..4)} --steps 100{each("", " --failover")}")
    expect run.exit_code == 0 and run.stdout.ends_with("none lost; the disks match\n")
    commands = commands_of(run.stdout)
    expect commands.size >= 100
    expect run_command("play", input: commands.join("\n")) == run
  })
}

test "a random run with failover needs no operator to lead, and saves every write" with scenarios {
  with_tool(() => {
    transcript = run_command("random --failover --seed {each(1..4)} --steps 200").stdout
    commands = commands_of(transcript)
    expect commands[0] == "failover on"
    for start in ["promote", "demote", "write a", "write b", "failover"] {
      expect not commands[1..].any(command => command.starts_with(start))
    }

    writes = commands.filter_map(command => command.strip_prefix("write "))
    saved = transcript.lines().filter(line => line.contains(": acknowledges"))
    expect writes.size > 10 and not transcript.contains(" waiting\n")
    for write in writes {
      expect saved.any(line => line.contains("(block {write.replace(" ", " = ")})"))
    }
  })
}

test "a random run is chosen by its seed" with scenarios {
  with_tool(() => {
    runs = [1, 2, 3, 2].map(seed => run_command("random --seed {seed}").stdout)
    expect runs[1] == runs[3] and Set.of(runs).size == 3
  })
}

// How a run ends

test "a run exits with 1 if the audit saw a rule broken" with Stdout = FakeStdout.new() {
  misled = session.missing_a_write()
  expect transcribe(Geometry { blocks: 2 }, (edit run, _) => { run = misled }) == 1
}

test "a reader that goes away ends the tool with 141" with scenarios {
  with_tool(() => {
    process = start_command("play story")
    process.close_output()
    expect process.wait_for_exit(1m) == 141
  })
}

// Saved runs

const stories = embed "../stories/"

test "each sample story ends with matching disks" with scenarios {
  with_tool(
    () => for (_, story) in stories {
      run = run_command("--blocks 8 play", input: story)
      expect run.exit_code == 0 and run.stdout.ends_with("none lost; the disks match\n")
    }
  )
}

const readme = embed "../README.md"

test "the story in README.md runs as it's shown there" with scenarios {
  page = readme.utf8_lossy()
  samples = page.split_text("```\n").list()
  expect samples[1].ends_with("tmp/main --blocks 4 play stories/cable.txt\n")
  with_tool(() => {
    (_, story) = stories.first_where(((name, _)) => name == "cable.txt") else panic("it's a sample")
    expect run_command("--blocks 4 play", input: story) == CommandResult { stdout: samples[3] }
  })
}

// The owner gave these. Each is a script on four blocks, unless its first line has other options,
// or is the command line of a random run.
const transcripts = embed "../transcripts/"

test "each saved transcript is what the command prints" with scenarios {
  with_tool(
    () => for (_, saved) in transcripts {
      text = saved.utf8_lossy()
      (options, transcript) = match text.cut('\n') {
        (first, some(rest)) if first.starts_with("--") => (first, rest)
        else => ("--blocks 4", text[..])
      }

      printed = CommandResult { stdout: transcript }
      if options.contains("random") {
        expect run_command(options) == printed
      } else {
        expect run_command("{options} play", input: commands_of(transcript).join("\n")) == printed
      }
    }
  )
}
