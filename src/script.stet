// Scripts, which have one command on each line. README.md lists the commands.
import ./cluster { Step }
import ./network { Node, Route }
import ./volume { Count, Side }

pub type Command = step(Step) | show

pub table Problem | message: Str {
  not_utf8        | "the line isn't UTF-8"
  unknown_command | "unknown command, or the wrong number of words"
  not_a_machine   | "expected a, b or t"
  not_a_server    | "expected a server, which is a or b"
  same_machine    | "expected two different machines"
  not_a_count     | "expected a count of 1 or more"
}

pub data BadLine { number: Int, problem: Problem }

// The whole script is checked before any of it is played.
pub fn parse(script: [u8]) -> List<Command> {
  var commands = List<Command>(), number = 0
  for line in script.split('\n') {
    number += 1
    command = parse_line(line) catch problem { fail BadLine { number, problem } }
    if command is some(found) { commands.push(found) }
  }

  commands
}

fn parse_line(line: [u8]) -> Command? {
  text = line.utf8() else fail Problem.not_utf8
  words = text.words().list()
  comment = words.find_where(word => word.starts_with("#")) else words.size
  match words[..comment] {
    [] => none
    ["show"] => :show
    else => :step(parse_step(words[..comment]))
  }
}

fn parse_step(words: [Str]) -> Step {
  match words {
    ["promote", name] => :promote(parse_side(name))
    ["demote", name] => :demote(parse_side(name))
    ["crash", name] => :crash(parse_node(name))
    ["crash", name, "after", updates] => :crash_after(parse_side(name), parse_count(updates))
    ["restart", name] => :restart(parse_node(name))
    ["cut", from, to] => :cut(parse_route(from, to))
    ["heal", from, to] => :heal(parse_route(from, to))
    ["timeout", from, to] => :time_out(parse_route(from, to))
    ["hold"] => :hold
    ["release"] => :release
    ["deliver", from, to] => :deliver(parse_route(from, to), 1)
    ["deliver", from, to, packets] => :deliver(parse_route(from, to), parse_count(packets))
    else => fail Problem.unknown_command
  }
}

fn parse_node(word: Str) -> Node { Node.from_name(word) else fail Problem.not_a_machine }

fn parse_side(word: Str) -> Side { Side.from_name(word) else fail Problem.not_a_server }

fn parse_route(first: Str, second: Str) -> Route {
  (from, to) = (parse_node(first), parse_node(second))
  if from == to { fail Problem.same_machine }
  Route { from, to }
}

fn parse_count(word: Str) -> Count {
  number = word.parse_digits(10) else fail Problem.not_a_count
  Count.of(number) else fail Problem.not_a_count
}

// The command as a script would have it.
pub fn format(command: Command) -> Text {
  :step(step) = command else return "show"
  match step {
    :promote(side) => "promote {side.name}"
    :demote(side) => "demote {side.name}"
    :crash(node) => "crash {node.name}"
    :crash_after(side, updates) => "crash {side.name} after {updates}"
    :restart(node) => "restart {node.name}"
    :cut(route) => "cut {ends(route)}"
    :heal(route) => "heal {ends(route)}"
    :time_out(route) => "timeout {ends(route)}"
    :hold => "hold"
    :release => "release"
    :deliver(route, 1) => "deliver {ends(route)}"
    :deliver(route, packets) => "deliver {ends(route)} {packets}"
  }
}

fn ends(route: Route) -> Text { "{route.from.name} {route.to.name}" }
