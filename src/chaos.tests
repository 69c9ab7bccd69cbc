import ./volume { Geometry }
import ./watched { Watched }

type Small = Int where 1 <= it <= 8

test "the rules hold through random failures, and the cluster recovers" (
  seed: u32,
  blocks: Small,
  region_size: Small,
  journal_size: Small,
) {
  var run = Watched.new(Geometry { blocks, region_size, journal_size }), rng = random.new(seed)
  for _ in 0..400 { run.play_random(:attended, edit rng) }
  run.expect_recovery()
}

test "with failover on, the rules hold through random failures, and every write is saved" (
  seed: u32,
  blocks: Small,
  has_operator: Bool,
) {
  var run = Watched.new(Geometry { blocks, region_size: 2, journal_size: 1 })
  var rng = random.new(seed)
  run.play(:failover(true))
  for _ in 0..400 {
    run.play_random(:unattended, edit rng)
    if has_operator {
      run.play_random(:attended, edit rng)
      if rng.below(20) == 0 { run.play(:failover(rng.below(3) > 0)) }
    }
  }

  run.expect_recovery()
}

// Unlike `next_command`, this also takes steps that make no sense in the cluster's state.
test "the rules hold through any steps at all" (steps: List<Step>) {
  var run = Watched.new(Geometry { blocks: 6, region_size: 2, journal_size: 1 })
  run.play(:promote(:a))
  for step in steps {
    run.play(
      if step is :write(side, block, value) { :write(side, block % 6, "w{value}") } else { step }
    )
  }

  run.expect_recovery()
}
