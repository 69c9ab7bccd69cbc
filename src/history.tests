const g1 = Generation { volume: :ours, number: 1, author: :a }
const g2a = Generation { volume: :ours, number: 2, author: :a }
const g2b = Generation { volume: :ours, number: 2, author: :b }
const x1 = Generation { volume: :foreign, number: 1, author: :a }

fn at(take history: History) -> Summary { Summary { history } }

test "the disk whose history continues the other's is the source" {
  expect plan(at([g1, g2a]), at([g1])) == :copy_from(:a, :newer)
  expect plan(at([g1]), at([g1, g2b])) == :copy_from(:b, :newer)
  expect plan(at([]), at([g1])) == :copy_from(:b, :newer)
}

test "a newer history outranks a role and marks" {
  stale_primary = Summary { history: [g1], is_primary: true, has_marks: true }
  expect plan(stale_primary, at([g1, g2b])) == :copy_from(:b, :newer)
}

test "within one generation, the outdated flag decides, then the role, then the marks" {
  outdated = Summary { history: [g1], is_outdated: true, has_marks: true }
  primary = Summary { history: [g1], is_primary: true }
  marked = Summary { history: [g1], has_marks: true }
  expect plan(outdated, at([g1])) == :copy_from(:b, :other_outdated)
  expect plan(at([g1]), outdated) == :copy_from(:a, :other_outdated)
  expect plan(marked, primary) == :copy_from(:b, :primary)
  expect plan(primary, marked) == :copy_from(:a, :primary)
  expect plan(at([g1]), marked) == :copy_from(:b, :marked)
  expect plan(marked, at([g1])) == :copy_from(:a, :marked)
  expect plan(at([g1]), at([g1])) == :copy_from(:a, :tie)
}

test "another volume's history, or a fork of ours, stops the copy" {
  expect plan(at([g1]), at([x1])) == :stop(:unrelated)
  expect plan(at([g1, g2a]), at([g1, g2b])) == :stop(:unrelated)
}

test "an outdated disk isn't the source, even if nothing else can be" {
  outdated = Summary { history: [g1, g2a], is_outdated: true }
  expect plan(outdated, at([g1])) == :stop(:source_outdated)
  expect plan(at([]), outdated) == :stop(:source_outdated)
  expect plan(outdated, outdated) == :stop(:source_outdated)
}

expect "{g2b} {x1}" == "g2b x1a"
