import ./stories { decided }

test "the client waits silently for a primary, and then sends its writes in order" {
  expect decided("", "write 1 x; write 1 y") == []
  expect decided("write 1 x; write 1 y", "promote b") == [
    "b: becomes the primary",
    "client: sends block 1 = x to b",
    "b: adds region 0 to its journal",
    "b: acknowledges write 1 (block 1 = x), which is on both disks",
    "client: sends block 1 = y to b",
    "b: acknowledges write 2 (block 1 = y), which is on both disks",
  ]
}

test "a write isn't sent again to a server that has it pending" {
  lines = decided("promote a; crash t; hold; write 0 x; write 0 y", "cut a b; release; show")
  expect lines.filter(line => line.starts_with("client")) == ["client: 2 writes waiting"]
}

test "a write is sent again to a server that has given it up" {
  stuck = "promote a; crash t; cut a b; write 0 x"
  expect decided("{stuck}; {each("demote a", "crash a; restart a")}; heal a b", "promote a") == [
    "a: becomes the primary",
    "client: sends block 0 = x to a",
    "a: adds region 0 to its journal",
    "a: acknowledges write 2 (block 0 = x), which is on both disks",
  ]
}

test "of two primaries the client picks the one in the later generation" {
  (first, second) = each(("a", "b"), ("b", "a"))
  expect decided("promote {first}; cut {first} t; cut a b; write 0 x", "promote {second}")
    .has("client: sends block 0 = x to {second}")
}

test "someone else's write doesn't finish the client's, however alike they are" {
  expect decided("promote a; hold; write a 0 x; write 0 x; write 0 y", "deliver a b; deliver b a")
    == ["a: acknowledges write 1 (block 0 = x), which is on both disks"]
}

// b has stored the write and then left a, which has yet to get its answer.
const answer_held = "promote a; hold; write 0 x; write 0 y; deliver a b; timeout b a; deliver a b"

test "a late acknowledgement of a finished write doesn't finish the next" {
  replaced = "{answer_held}; crash b after 4; promote b; deliver b t 2; deliver t b"
  lines = decided(replaced, "deliver b a; show")
  expect lines[0] == "a: acknowledges write 1 (block 0 = x), which is on both disks"
  expect lines.has("client: 1 write waiting")
}

test "an acknowledgement of an earlier sending finishes the write" {
  replaced = "{answer_held}; crash b after 2; promote b; deliver b t 2"
  expect decided(replaced, "deliver t b; deliver b a")[2..] == [
    "client: sends block 0 = x to b",
    "b: loses power just after a disk update",
    "b: never acknowledges write 2 (block 0 = x)",
    "a: acknowledges write 1 (block 0 = x), which is on both disks",
    "client: sends block 0 = y to a",
  ]
}
