// Scripts, which have one command on each line. README.md lists the commands.
import unicode
import ./client { Change }
import ./cluster { Step }
import ./network { Node, Route }
import ./volume { Block, Count, Geometry, Side }

pub type Command = step(Step) | submit(Change) | show

pub table Problem | message: Str {
  not_utf8        | "the line isn't UTF-8"
  unknown_command | "unknown command, or the wrong number of words"
  not_a_machine   | "expected a, b or t"
  not_a_server    | "expected a server, which is a or b"
  same_machine    | "expected two different machines"
  not_a_count     | "expected a count of 1 or more"
  not_a_block     | "expected the number of a block in the volume, counting from 0"
  bad_value       | "a value must be printable, and can't be . or ?"
}

pub data BadLine { number: Int, problem: Problem }

const byte_order_mark = "\u{feff}"

// The whole script is checked before any of it is played. A line ends at LF, CRLF or a bare CR.
pub fn parse(script: [u8], geometry: Geometry) -> List<Command> {
  text = script.strip_prefix(byte_order_mark) else script
  var commands = List<Command>(), number = 0
  for line in text.replace("\r\n", "\n").replace("\r", "\n").split('\n') {
    number += 1
    command = parse_line(line, geometry) catch problem { fail BadLine { number, problem } }
    if command is some(found) { commands.push(found) }
  }

  commands
}

fn parse_line(line: [u8], geometry: Geometry) -> Command? {
  text = line.utf8() else fail Problem.not_utf8
  words = text.words().list()
  comment = words.find_where(word => word.starts_with("#")) else words.size
  match words[..comment] {
    [] => none
    ["show"] => :show
    // `write a 3` is a write to a server, with a word missing.
    ["write", block, value] if Node.from_name(block) is none => {
      :submit(Change { block: parse_block(block, geometry), value: parse_value(value) })
    }
    else => :step(parse_step(words[..comment], geometry))
  }
}

fn parse_step(words: [Str], geometry: Geometry) -> Step {
  match words {
    ["promote", name] => :promote(parse_side(name))
    ["demote", name] => :demote(parse_side(name))
    ["flush", name] => :flush(parse_side(name))
    ["failover", "on"] => :failover(true)
    ["failover", "off"] => :failover(false)
    ["write", name, block, value] => {
      :write(parse_side(name), parse_block(block, geometry), parse_value(value))
    }
    ["crash", name] => :crash(parse_node(name))
    ["crash", name, "after", updates] => :crash_after(parse_side(name), parse_count(updates))
    ["restart", name] => :restart(parse_node(name))
    ["swap", name] => :swap(parse_side(name))
    ["discard", name] => :discard(parse_side(name))
    ["cut", from, to] => :cut(parse_route(from, to))
    ["heal", from, to] => :heal(parse_route(from, to))
    ["timeout", from, to] => :time_out(parse_route(from, to))
    ["hold"] => :hold
    ["release"] => :release
    ["deliver", from, to] => :deliver(parse_route(from, to), 1)
    ["deliver", from, to, packets] => :deliver(parse_route(from, to), parse_count(packets))
    else => fail Problem.unknown_command
  }
}

fn parse_node(word: Str) -> Node { Node.from_name(word) else fail Problem.not_a_machine }

fn parse_side(word: Str) -> Side { Side.from_name(word) else fail Problem.not_a_server }

fn parse_route(first: Str, second: Str) -> Route {
  (from, to) = (parse_node(first), parse_node(second))
  if from == to { fail Problem.same_machine }
  Route { from, to }
}

fn parse_count(word: Str) -> Count {
  number = word.parse_digits(10) else fail Problem.not_a_count
  Count.of(number) else fail Problem.not_a_count
}

fn parse_block(word: Str, geometry: Geometry) -> Block {
  number = word.parse_digits(10) else fail Problem.not_a_block
  if number >= geometry.blocks { fail Problem.not_a_block }
  Block.of(number) else fail Problem.not_a_block
}

// The picture of the disks uses . and ? for blocks that no write has filled, so a value mustn't be
// drawn as one of those, or as nothing.
fn parse_value(word: Str) -> Text {
  chars = word.char_list()
  drawn = chars.filter(c => unicode.char_width(c) > 0)
  if drawn is [] | ['.'] | ['?'] or chars.any(c => c.is_unsafe_to_print()) {
    fail Problem.bad_value
  }

  word
}

// The command as a script would have it.
pub fn format(command: Command) -> Text {
  match command {
    :step(step) => format_step(step)
    :submit(change) => "write {change.block} {change.value}"
    :show => "show"
  }
}

fn format_step(step: Step) -> Text {
  match step {
    :promote(side) => "promote {side.name}"
    :demote(side) => "demote {side.name}"
    :flush(side) => "flush {side.name}"
    :failover(true) => "failover on"
    :failover(false) => "failover off"
    :write(side, block, value) => "write {side.name} {block} {value}"
    :crash(node) => "crash {node.name}"
    :crash_after(side, updates) => "crash {side.name} after {updates}"
    :restart(node) => "restart {node.name}"
    :swap(side) => "swap {side.name}"
    :discard(side) => "discard {side.name}"
    :cut(route) => "cut {ends(route)}"
    :heal(route) => "heal {ends(route)}"
    :time_out(route) => "timeout {ends(route)}"
    :hold => "hold"
    :release => "release"
    :deliver(route, 1) => "deliver {ends(route)}"
    :deliver(route, packets) => "deliver {ends(route)} {packets}"
  }
}

fn ends(route: Route) -> Text { "{route.from.name} {route.to.name}" }
