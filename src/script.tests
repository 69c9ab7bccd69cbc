test "blank lines, comments and spacing are ignored" {
  expect parse("# a story\r\n\n  crash\tt  # oops\r\nshow") == [:step(:crash(:t)), :show]
}

test "a command reads back as it was written" (command: Command) {
  expect parse(format(command)) == [command]
}

fn problem_in(line: [u8]) -> Problem? {
  _ = parse(line) catch bad { return bad.problem }
  none
}

test problem_in {
  "explode a"                        => :unknown_command
  "crash"                            => :unknown_command
  "crash c"                          => :not_a_machine
  "crash t after 1"                  => :not_a_server
  "crash a after 0"                  => :not_a_count
  "deliver a b 99999999999999999999" => :not_a_count
  "cut a a"                          => :same_machine
}

expect parse(concat(["hold\n\n", [0xff]])) fails BadLine { number: 3, problem: :not_utf8 }
