fn Tiebreaker.tell(
  edit self,
  side: Side,
  number: Size,
  request: Request,
  is_alone: Bool = false,
) -> ignorable Text {
  generation = Generation { volume: :ours, number, author: :a }
  rulings = @hear(side, Status { generation, is_alone, request })
  rulings.map(ruling => "{ruling.side.name} {ruling.verdict.name}").join(", ")
}

fn knowing_both() -> Tiebreaker {
  var tiebreaker = Tiebreaker.new()
  tiebreaker.tell(:a, 1, :nothing)
  tiebreaker.tell(:b, 1, :nothing)
  tiebreaker
}

test "the first to ask gets the vote, and keeps it when it's out of touch" {
  var tiebreaker = knowing_both()
  expect tiebreaker.tell(:b, 1, :backing) == "b backed"
  tiebreaker.lose(:b)
  expect tiebreaker.tell(:a, 1, :backing) == "a vote_taken"
  expect tiebreaker.tell(:b, 1, :backing) == "b backed"
}

test "a server on standby is told once that the other has gone on without it" {
  var tiebreaker = knowing_both()
  expect tiebreaker.tell(:b, 1, :news) == ""
  expect tiebreaker.tell(:a, 1, :backing) == "a backed"
  expect tiebreaker.tell(:a, 2, :backing, is_alone: true) == "a backed, b outdated"
  expect tiebreaker.tell(:a, 2, :backing, is_alone: true) == "a backed"
  expect tiebreaker.tell(:b, 1, :backing) == "b outdated"
}

test "a new shared generation has a new vote" {
  var tiebreaker = knowing_both()
  tiebreaker.tell(:a, 1, :backing)
  tiebreaker.tell(:a, 3, :nothing)
  expect tiebreaker.tell(:b, 3, :backing) == "b backed"
}

test "after a restart it waits for both servers before it votes" {
  var tiebreaker = Tiebreaker.new()
  expect tiebreaker.tell(:a, 1, :backing) == "a unsure"
  expect tiebreaker.tell(:b, 1, :backing) == "b vote_taken, a backed"
}

test "a request that was dropped gets no vote" {
  var tiebreaker = Tiebreaker.new()
  tiebreaker.tell(:a, 1, :backing)
  tiebreaker.lose(:a)
  expect tiebreaker.tell(:b, 1, :backing) == "b backed"
}

test "after a restart it backs a server that was alone already" {
  var tiebreaker = Tiebreaker.new()
  expect tiebreaker.tell(:a, 2, :backing, is_alone: true) == "a backed"
}
