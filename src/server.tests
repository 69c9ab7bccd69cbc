import ./stories { after, decided, tell }

test "a server is promoted with its peer's consent, and only one at a time" {
  expect decided("", "promote b") == ["b: becomes the primary"]
  expect decided("promote b", "promote a")
    == ["a: refuses promotion: its peer is the primary, or is asking to be"]
  expect decided("promote b", "promote b") == ["b: refuses promotion: it is the primary already"]
  expect decided("promote b", "demote b; promote a") == ["b: steps down", "a: becomes the primary"]
  expect decided("", "demote a") == ["a: refuses demotion: it isn't the primary"]
}

test "two servers that ask at once are both refused" {
  cluster = after("hold; promote a; promote b; release")
  expect cluster.a.role == :secondary and cluster.b.role == :secondary
}

test "a candidate gives up when its connection closes" {
  expect decided("hold; promote a", "cut a b; release")
    .has("a: refuses promotion: a connection changed while it was asking")
}

test "a server keeps its role while histories are being compared" {
  comparing = "promote a; hold; timeout a b; deliver b a 2; deliver a b 2"
  expect decided(comparing, "demote a; promote b") == [
    "a: refuses demotion: it is comparing histories",
    "b: refuses promotion: it is comparing histories",
  ]
}

test "the target of a copy isn't promoted" {
  expect decided("hold; timeout a b; deliver b a 2; deliver a b 3", "promote b")
    == ["b: refuses promotion: its disk is outdated"]
}
