fn history_text(disk: Disk) -> Text { disk.history.map(generation => "{generation}").join(" ") }

test "the power fails just after the chosen update, which is kept" {
  var disk = Disk.new(Geometry {})
  write = Write { id: 1, block: 5, value: "x" }
  disk.fail_power_after(2)
  disk.activate(1, none)
  expect disk.write(write) fails PowerCut {}
  expect disk.blocks[5] == :written(write)
  expect disk.clear_journal() succeeds
}

test "an update that would change nothing isn't made" {
  var disk = Disk.new(Geometry {})
  disk.mark([7, 3])
  disk.outdate()
  disk.fail_power_after(1)
  disk.mark([3])
  disk.unmark(4)
  disk.outdate()
  disk.clear_journal()
  expect disk.marked_blocks() == [3, 7]
  expect disk.unmark(3) fails PowerCut {}
}

test "the journal covers whole regions, until they're retired" {
  var disk = Disk.new(Geometry { blocks: 10 })
  disk.activate(2, none)
  disk.activate(1, none)
  disk.activate(0, 1)
  expect disk.journaled_blocks() == [0, 1, 2, 3, 8, 9]
  expect disk.is_covered(9) and not disk.is_covered(4)
}

test "a history keeps every generation that the peer may be in" {
  var disk = Disk.new(Geometry {})
  disk.begin_shared(:a, disk.generation())
  shared = disk.generation()
  disk.begin_alone(:b)
  expect history_text(disk) == "g0a g1a g2b" and disk.is_alone
  disk.begin_shared(:b, shared)
  expect history_text(disk) == "g1a g2b g3b" and not disk.is_alone
}
