import ./session { Session }
import ./stories { after, tell }
import ./volume { Geometry }

test "each disk is drawn as it is, with a ^ wherever they hold different writes" {
  var story = Session.new(Geometry { blocks: 18 })
  tell(edit story, "promote a; write a 0 x; write a 15 y; hold")
  tell(edit story, "write a 0 x; write a 17 kitchen; cut b t")
  expect picture(story.cluster) == """
    a: primary, in sync, 2 writes pending; history g0a g1a; journal blocks 0-3, 16-17
    b: secondary, in sync; history g0a g1a
    t: no vote given
    network: 2 held from a to b, b-t is cut, 1 held from b to t, 1 held from t to b
    block  0  1  2  3  4  5  6  7  8  9  10  11  12  13  14  15
    a      x  .  .  .  .  .  .  .  .  .  .   .   .   .   .   y
    b      x  .  .  .  .  .  .  .  .  .  .   .   .   .   .   y
           ^
    block  16  17
    a      .   kitchen
    b      .   .
               ^

    """
}

test "it shows which server is alone, and which is outdated" {
  expect picture(after("promote b; cut a b; write b 2 x").cluster) == """
    a: secondary, apart; history g0a g1a; outdated
    b: primary, apart, backed; history g0a g1a g2b; marked block 2
    t: last voted for b, in generation number 1
    network: a-b is cut
    block  0  1  2  3  4  5
    a      .  .  .  .  .  .
    b      .  .  x  .  .  .
                 ^

    """
}

test "it shows a foreign disk, and a copy that's stopped" {
  expect picture(after("crash t; crash b; swap b; restart b").cluster) == """
    a: secondary, stopped for an operator; history g0a g1a
    b: secondary, stopped for an operator; history x7a
    t: down
    block  0  1  2  3  4  5
    a      .  .  .  .  .  .
    b      ?  ?  ?  ?  ?  ?
           ^  ^  ^  ^  ^  ^

    """
}

test "a server that has asked for the lead is a candidate, whether or not it was promoted" {
  asking = after("hold; {each("promote a", "failover on")}").cluster
  expect picture(asking).starts_with("a: candidate, in sync;")
}

test "it shows which way a copy goes" {
  copying = after("crash b; swap b; restart b; hold; discard b; deliver b a; deliver a b").cluster
  expect picture(copying).lines()[..2] == [
    "a: secondary, source of a copy; history g0a g1a",
    "b: secondary, target of a copy; no history; outdated; marked blocks 0-5",
  ]
}

test "it shows that failover is on, and the client's writes, just above the blocks" {
  expect picture(after("crash a; crash b; cut a t; failover on").cluster, 2).lines()[3..7] == [
    "network: a-t is cut",
    "failover: on",
    "client: 2 writes waiting",
    "block  0  1  2  3  4  5",
  ]
  expect picture(after("crash a; crash b; failover on; failover off").cluster)
    == picture(after("crash a; crash b").cluster)
}
