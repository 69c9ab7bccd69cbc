import unicode

test "blank lines, comments and spacing are ignored" {
  expect parse("# a story\r\n\n  crash\tt  # oops\r\nshow", Geometry {})
    == [:step(:crash(:t)), :show]
}

test "a command reads back as it was written" (command: Command) {
  // Generated text is seldom one word.
  written: Command = match command {
    :step(:write(side, block, _)) => :step(:write(side, block, "café#1"))
    :submit(change) => :submit(Change { ..change, value: "café#1" })
    else => command
  }

  expect parse(format(written), Geometry { blocks: Int.max_value() }) == [written]
}

fn problem_in(line: [u8]) -> Problem? {
  _ = parse(line, Geometry {}) catch bad { return bad.problem }
  none
}

test problem_in {
  "explode a"                        => :unknown_command
  "crash"                            => :unknown_command
  "crash c"                          => :not_a_machine
  "crash t after 1"                  => :not_a_server
  "flush t"                          => :not_a_server
  "flush"                            => :unknown_command
  "crash a after 0"                  => :not_a_count
  "deliver a b 99999999999999999999" => :not_a_count
  "write a 15 x"                     => none
  "write a 16 x"                     => :not_a_block
  "write a -1 x"                     => :not_a_block
  "write a 0 ."                      => :bad_value
  "write a 0 \u{1b}[2J"              => :bad_value
  "write 15 a"                       => none
  "write 16 x"                       => :not_a_block
  "write 0 ?"                        => :bad_value
  "write a 3"                        => :unknown_command
  "cut a a"                          => :same_machine
}

expect parse(concat(["hold\n\n", [0xff]]), Geometry {}) fails BadLine {
  number: 3,
  problem: :not_utf8,
}

expect parse("\u{feff}show", Geometry {}) == [:show]

table Ending | text: Str {
  lf         | "\n"
  crlf       | "\r\n"
  cr         | "\r"
}

table Line  | text: Str     | command: Command? {
  empty     | ""            | none
  comment   | "# show"      | none
  plain     | "show"        | :show
  commented | "hold # show" | :step(:hold)
}

test "every line is read, and counted once, however each one ends" (lines: List<(Line, Ending)>) {
  var script = ""
  for (line, ending) in lines {
    // Without the space, these two endings would be one CRLF.
    if script.ends_with("\r") and line is :empty and ending is :lf { script.add(" ") }
    script.add("{line.text}{ending.text}")
  }

  expect parse(script, Geometry {}) == lines.filter_map(((line, _)) => line.command)
  expect parse("{script}explode", Geometry {}) fails BadLine {
    number: lines.size + 1,
    problem: :unknown_command,
  }
}

test "no character but LF and CR ends a line" {
  for code in 0..=0x10ffff {
    c = Char.of(u32(code)) else continue
    expect parse("# a comment{c}show", Geometry {}) == if c is '\n' | '\r' { [:show] } else { [] }
  }
}

// `drawn` is what the picture gives a column to.
table Piece          | text: Str  | drawn: Str {
  dot                | "."        | "."
  question_mark      | "?"        | "?"
  letter             | "x"        | "x"
  no_break_space     | "\u{a0}"   | "\u{a0}"
  soft_hyphen        | "\u{ad}"   | "\u{ad}"
  wide_filler        | "\u{3164}" | "\u{3164}"
  zero_width_space   | "\u{200b}" | ""
  joiner             | "\u{200d}" | ""
  accent             | "\u{301}"  | ""
  hangul_vowel       | "\u{1161}" | ""
  variation_selector | "\u{fe0f}" | ""
  byte_order_mark    | "\u{feff}" | ""
}

type Pieces = List<Piece> where 1 <= it.size <= 4

test "a value is refused if it's drawn as nothing, . or ?, and else kept whole" (pieces: Pieces) {
  value = pieces.map(piece => piece.text).join("")
  drawn = pieces.map(piece => piece.drawn).join("")
  for line in ["write a 0 {value}", "write 0 {value}"] {
    if drawn is "" | "." | "?" {
      expect problem_in(line) == :bad_value
    } else {
      expect parse(line, Geometry {}).map(format) == [line]
    }
  }
}

// Whether it widens its column, in a table like the picture's.
fn takes_a_column(c: Char) -> Bool {
  not unicode.format_table([["{c}", "|"], ["", "|"]], []).ends_with("\n  |\n")
}

test "a printable character is a value just if the picture gives it a column" {
  set_time_limit(120s)
  for code in 0x80..=0x10ffff {
    c = Char.of(u32(code)) else continue
    is_value = not c.is_unsafe_to_print() and takes_a_column(c)
    expect problem_in("write 0 {c}") == if is_value { none } else { :bad_value }
  }
}
