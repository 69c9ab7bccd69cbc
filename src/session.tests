// The real rules never breach the audit, so these tests tell it of things that never happened.
import ./decisions { Decision, Entry }
import ./stories { tell }
import ./volume { Write }

// Lets another test tell a story of a cluster that no script could make.
pub fn starting_from(take cluster: Cluster) -> Session { Session { cluster } }

fn misled_by(decision: Decision) -> Session {
  var session = Session.new(Geometry { blocks: 2 })
  session.audit.observe(:hold, Entry { node: :a, decision })
  session
}

// Its audit believes that write 1, to block 0, was acknowledged.
pub fn missing_a_write() -> Session {
  misled_by(:acknowledged(Write { id: 1, block: 0, value: "x" }, false))
}

test "the disks are inspected after a promotion, and after a resynchronization" {
  var session = missing_a_write()
  tell(edit session, each("promote a", "crash a; failover on", "timeout a b"))
  expect session.breach == :write_lost
}

test "the disks are inspected at the end" {
  var session = missing_a_write()
  expect session.finish()
    .ends_with("audit: FAILED: an acknowledged write is missing from a current disk\n")
}

test "a foreign disk is inspected before it's discarded or swapped out" {
  var session = misled_by(:swapped)
  tell(edit session, each("discard a", "swap a"))
  expect session.breach == :unrelated_copied
}

test "a breach is reported even if the disks are right again by the end" {
  var session = missing_a_write()
  tell(edit session, "promote a; write a 0 x")
  expect session.audit.inspect(session.cluster) succeeds
  expect session.finish().contains("audit: FAILED")
}

test "a decision that breaks a rule is a breach" {
  var session = misled_by(:outdated)
  tell(edit session, "promote a")
  expect session.breach == :outdated_used
}

test "the first breach is the one that's reported, whatever its kind" {
  var session = Session.new(Geometry { blocks: 2 })
  first = each(Breach.all)
  session.record(first)
  session.record(each(Breach.all))
  expect session.finish().ends_with("audit: FAILED: {first.text}\n")
}
