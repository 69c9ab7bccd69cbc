fn Tiebreaker.tell(
  edit self,
  side: Side,
  number: Size,
  request: Request,
  is_alone: Bool = false,
) -> ignorable Text {
  generation = Generation { volume: :ours, number, author: :a }
  verdicts(@hear(side, Status { generation, is_alone, request }))
}

table word_for(verdict: Verdict) -> Str {
  :backed(:ordinary) => "backed"
  :backed(:takeover) => "takes over"
  :outdated          => "outdated"
  :vote_taken        => "vote_taken"
  :unsure            => "unsure"
}

fn verdicts(rulings: [Ruling]) -> Text {
  rulings.map(ruling => "{ruling.side.name} {word_for(ruling.verdict)}").join(", ")
}

fn knowing_both() -> Tiebreaker {
  var tiebreaker = Tiebreaker.new()
  tiebreaker.tell(:a, 1, :nothing)
  tiebreaker.tell(:b, 1, :nothing)
  tiebreaker
}

test "the first to ask gets the vote, and keeps it when it's out of touch" {
  var tiebreaker = knowing_both()
  expect tiebreaker.tell(:b, 1, :backing) == "b backed"
  expect tiebreaker.lose(:b) == []
  expect tiebreaker.tell(:a, 1, :backing) == "a vote_taken"
  expect tiebreaker.tell(:b, 1, :backing) == "b backed"
}

test "a server on standby is told once that the other has gone on without it" {
  var tiebreaker = knowing_both()
  expect tiebreaker.tell(:b, 1, :news) == ""
  expect tiebreaker.tell(:a, 1, :backing) == "a backed"
  expect tiebreaker.tell(:a, 2, :backing, is_alone: true) == "a backed, b outdated"
  expect tiebreaker.tell(:a, 2, :backing, is_alone: true) == "a backed"
  expect tiebreaker.tell(:b, 1, :backing) == "b outdated"
}

test "a new shared generation has a new vote" {
  var tiebreaker = knowing_both()
  tiebreaker.tell(:a, 1, :backing)
  tiebreaker.tell(:a, 3, :nothing)
  expect tiebreaker.tell(:b, 3, :backing) == "b backed"
}

test "after a restart it waits for both servers before it votes" {
  var tiebreaker = Tiebreaker.new()
  expect tiebreaker.tell(:a, 1, :backing) == "a unsure"
  expect tiebreaker.tell(:b, 1, :backing) == "b vote_taken, a backed"
}

test "a request that was dropped gets no vote" {
  var tiebreaker = Tiebreaker.new()
  tiebreaker.tell(:a, 1, :backing)
  expect tiebreaker.lose(:a) == []
  expect tiebreaker.tell(:b, 1, :backing) == "b backed"
}

test "after a restart it backs a server that was alone already" {
  var tiebreaker = Tiebreaker.new()
  expect tiebreaker.tell(:a, 2, :backing, is_alone: true) == "a backed"
}

test "a takeover waits silently until the other server is lost, or is on standby" {
  var tiebreaker = knowing_both()
  expect tiebreaker.tell(:b, 1, :takeover) == "" and tiebreaker.vote is none
  if each(true, false) {
    expect verdicts(tiebreaker.lose(:a)) == "b takes over"
  } else {
    expect tiebreaker.tell(:a, 1, each(Request.news, Request.takeover)) == "b takes over"
  }
}

test "a primary gets the vote though a takeover was asked for first" {
  var tiebreaker = knowing_both()
  tiebreaker.tell(:b, 1, :takeover)
  expect tiebreaker.tell(:a, 1, :backing) == "a backed"
  expect tiebreaker.lose(:a) == []
}

test "a server that has connected again blocks a takeover until it reports" {
  var tiebreaker = knowing_both()
  tiebreaker.tell(:a, 1, :news)
  _ = tiebreaker.lose(:a)
  tiebreaker.meet(:a)
  is_alone = each(false, true)
  expect tiebreaker.tell(:b, if is_alone { 2 } else { 1 }, :takeover, is_alone) == ""
  expect tiebreaker.tell(:a, 1, :news).ends_with("b takes over")
}

test "after a restart a takeover waits silently until both servers have reported" {
  var tiebreaker = Tiebreaker.new()
  expect tiebreaker.tell(:b, 1, :takeover) == ""
  expect tiebreaker.tell(:a, 1, :takeover) == "b takes over"
}

test "a takeover is backed once, though the other server comes and goes" {
  var tiebreaker = Tiebreaker.new()
  expect tiebreaker.tell(:b, 2, :takeover, is_alone: true) == "b takes over"
  tiebreaker.meet(:a)
  expect tiebreaker.lose(:a) == []
  expect tiebreaker.tell(:b, 2, :backing, is_alone: true) == ""
}

test "a server that would take over is told once that it's outdated" {
  var tiebreaker = knowing_both()
  tiebreaker.tell(:b, 1, :takeover)
  expect tiebreaker.tell(:a, 2, :backing, is_alone: true) == "a backed, b outdated"
  expect tiebreaker.tell(:b, 1, :news) == "" and tiebreaker.tell(:b, 1, :takeover) == ""
}

test "a server that's promoted after it was told that it's outdated is told again" {
  var tiebreaker = knowing_both()
  tiebreaker.tell(:a, 1, :news)
  expect tiebreaker.tell(:b, 1, :takeover) == "b takes over"
  expect tiebreaker.tell(:a, 3, :nothing) == "b outdated"
  expect tiebreaker.tell(:b, 1, :backing) == "b outdated"
}

test "a takeover is backed once, even if another ruling comes between" {
  var tiebreaker = knowing_both()
  tiebreaker.tell(:a, 1, :news)
  expect tiebreaker.tell(:b, 1, :takeover) == "b takes over"
  expect tiebreaker.tell(:a, 3, :nothing) == "b outdated"

  swapped = Status { generation: none, is_alone: false, request: :news }
  expect tiebreaker.hear(:a, swapped) == []
  expect tiebreaker.tell(:a, 4, :nothing) == "b outdated"
}
