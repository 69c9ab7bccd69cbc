import ./stories { after, decided }

const led_by_a = "promote a; failover on"

const b_takes_over: List<Text> = [
  "t: backs b in generation g1a",
  "b: carries on alone, in generation g2b",
  "b: becomes the primary by itself",
  "t: backs b in generation g2b",
]

test "a secondary takes over from a primary that has crashed, unless failover is off" {
  expect decided(led_by_a, "crash a")[2..] == b_takes_over
  expect decided(each("promote a", "promote a; failover on; failover off"), "crash a")
    == ["a: crashes", "b: loses its peer"]
}

test "a primary that still has the tiebreaker carries on, just as it does without failover" {
  failure = each("cut a b", "timeout a b", "timeout b a", "hold; cut a b; deliver a b; deliver b t")
  primary = each("promote a", "promote b")
  expect decided("{primary}; failover on", "{failure}; release")
    == decided(primary, "{failure}; release")
}

test "a takeover waits for the packets that are held" {
  asked = "hold; crash a; deliver a b; deliver b t"
  expect decided(led_by_a, asked) == ["a: crashes", "b: loses its peer"]
  expect decided("{led_by_a}; {asked}", "deliver a t; deliver t b; deliver b t") == b_takes_over
}

test "a server that can't lead yet waits silently, and takes over as soon as it can" {
  stuck = "{led_by_a}; crash t; crash a; cut a b"
  expect decided(stuck, "restart t; failover on") == ["t: restarts"]
  expect decided("{stuck}; restart t", "restart a")[1..]
    == b_takes_over
      + ["t: tells a that generation g1a is outdated", "a: records its disk as outdated"]
  expect decided("{led_by_a}; cut b t; crash a", "heal b t") == b_takes_over
}

test "a takeover waits for the report of a primary that has just reached the tiebreaker again" {
  back = "{led_by_a}; cut a t; hold; heal a t; deliver a t"
  expect decided(back, "cut a b; deliver a b; deliver b t") == ["b: loses its peer"]
}

test "if both could lead, the first to ask wins" {
  (first, second) = each(("a", "b"), ("b", "a"))
  lines = decided("cut a b; hold; failover on", "deliver {first} t; deliver {second} t; release")
  expect lines.filter(line => line.contains("primary") or line.contains("won't"))
    == ["{first}: becomes the primary by itself"]
}

test "turning failover off calls off a takeover, unless it has been backed" {
  asked = "{led_by_a}; hold; crash a; deliver a b; deliver b t"
  expect decided(asked, "failover off; deliver b t; release") == []
  expect decided(asked, "deliver a t; failover off; release") == b_takes_over
}

test "the setting reaches a server that's down, and survives a crash and a swap" {
  expect decided("crash a; crash b", "failover on; restart b")[1..] == b_takes_over
  expect decided("{led_by_a}; crash a; swap a; restart a; discard a", "crash b")
    .has("a: becomes the primary by itself")
  expect decided("{led_by_a}; crash b; swap b; restart b; discard b", "crash a")
    .has("b: becomes the primary by itself")
}

test "a demoted server takes no lead until it restarts, or failover is turned on again" {
  demoted = "{led_by_a}; crash b; demote a"
  expect after("{demoted}; crash t; promote a; restart t").cluster.a.role == :secondary
  expect decided(demoted, each("crash a; restart a", "failover on")).last_items(2)
    == ["t: backs a in generation g2a", "a: becomes the primary by itself"]
}

test "a demotion that's refused doesn't keep a server from taking over" {
  expect decided("{led_by_a}; demote b", "crash a")[2..] == b_takes_over
}

const backed_late = "{led_by_a}; hold; crash a; deliver a b; deliver a t; deliver b t"

test "a late backing doesn't promote a server that has become outdated" {
  met = "{backed_late}; restart a; deliver b a; deliver a b 2; cut a b; deliver a b"
  expect after(met).cluster.b.disk.is_outdated
  expect decided(met, "deliver t b") == []
}

test "a late backing doesn't promote a server that has been demoted" {
  alone = "promote b; crash a; demote b; hold; failover on"
  backed_twice = "{alone}; restart a; crash a; deliver a b 2; deliver b t 3"
  expect decided(backed_twice, "deliver t b; demote b; deliver t b; release")
    == ["b: becomes the primary by itself", "b: steps down"]
}

test "an operator's promotion of a server that's waiting goes as it does without failover" {
  trouble = each("hold; cut a b; deliver a b; deliver b t", "crash t; crash a; restart t")
  expect decided("{led_by_a}; {trouble}", "promote b; deliver b t; release")
    == decided("promote a; {trouble}", "promote b; deliver b t; release")
}

const a_by_itself = "a: becomes the primary by itself"
const b_by_itself = "b: becomes the primary by itself"

test "a takes the lead with b's consent, if they're in sync and neither leads" {
  expect decided(each("", "crash t", "promote b; demote b", "promote a; demote a"), "failover on")
    == [a_by_itself]
  expect decided("hold", "failover on; deliver a b") == []
  expect decided("hold; failover on; deliver a b", "deliver b a") == [a_by_itself]
}

test "a server that returns doesn't take the lead back, or even ask for it" {
  cluster = after("failover on; crash a; restart a; hold; failover on").cluster
  expect cluster.a.role == :secondary and cluster.b.role == :primary and cluster.network.is_quiet()
}

test "the peer of a demoted server takes over, at once or when they next meet" {
  expect decided("failover on", "demote a") == ["a: steps down", b_by_itself]
  expect decided("promote b; failover on", "demote b") == ["b: steps down", a_by_itself]
  expect decided("failover on; cut a b; demote a", "heal a b").last() == b_by_itself
}

test "with both demoted, nobody leads until one is freed" {
  both = "failover on; demote a; demote b"
  expect not decided(both, "timeout a b").any(line => line.contains("becomes"))
  expect decided(both, "failover on") == [a_by_itself]
  expect decided(both, "crash b; restart b").last() == b_by_itself
  expect decided(both, "promote b") == ["b: becomes the primary"]
}

test "a demoted server that was promoted again may take over later" {
  replaced = "failover on; demote a; demote b; promote a; cut a t; cut a b; promote b"
  expect decided("{replaced}; heal a b; heal a t", "crash b").has(a_by_itself)
}

test "if both volunteer at once, a asks again" {
  expect decided("failover on; hold; demote a; failover on", "release") == [a_by_itself]
}

test "promoting a volunteer makes its request the operator's" {
  expect decided("hold; failover on", "promote a; release") == ["a: becomes the primary"]
}

test "a promotion that crosses a takeover is refused, and the takeover is tried again" {
  refusal = "refuses promotion: its peer is the primary, or is asking to be"
  expect decided("hold; failover on", "promote b; release") == ["b: {refusal}", a_by_itself]
  expect decided("failover on; hold; demote a", "promote a; release")
    == ["a: {refusal}", b_by_itself]
}

test "turning failover on doesn't disturb a promotion that has its consent" {
  asked = "failover on; demote a; demote b; hold; promote b; deliver b a"
  expect decided(asked, "failover on; release") == ["b: becomes the primary"]
}
