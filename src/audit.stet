// Watches a cluster from outside, and checks the rules in NOTES.md. It works from the decisions and
// the disks, and calls none of the rules that it judges.
import json { Json }
import ./cluster { Cluster, Step }
import ./decisions { Decision, Entry }
import ./disk { Disk }
import ./volume { Block, Region, Side }

pub table Breach    | text: Str {
  write_lost        | "an acknowledged write is missing from a current disk"
  no_current_disk   | "neither disk is current"
  disks_differ      | "the disks differ after a resynchronization"
  outdated_used     | "an outdated or foreign disk was promoted or copied from"
  both_alone        | "both servers carried on alone"
  not_backed        | "a server carried on alone without backing"
  hidden_difference | "the disks differ in a block that no mark or journal covers"
  unrelated_copied  | "a foreign disk was overwritten without an operator"
}

type Standing = sharing | alone | outdated | foreign

pub type Audit {
  // The number of the newest acknowledged write to each block that has had one.
  newest: Map<Block, Size> = Map(),
  pub readonly acknowledged: Size = 0,
  standings: [Standing; 2] = [Standing.sharing; 2],
  // The number of the generation in which each server was last backed.
  backed_in: [Size?; 2] = [none, none],
}

pub Audit is Json

pub fn Audit.new() -> Audit { Audit {} }

// `entry` is something that was decided while `step` was played.
pub fn Audit.observe(edit self, step: Step, entry: Entry) {
  if entry.node.side is some(side) {
    // Only the script can show that an operator gave the order.
    if entry.decision is :discarded and step != :discard(side) { fail Breach.unrelated_copied }
    @observe_server(side, entry.decision)
  } else if entry.decision is :ruled(ruling) and ruling.verdict is :backed(_) {
    @backed_in[Int(ruling.side)] = ruling.generation.number
  }
}

fn Audit.observe_server(edit self, side: Side, decision: Decision) {
  other = @standings[Int(side.other())]
  edit standing = @standings[Int(side)]
  match decision {
    :acknowledged(write, is_alone) => {
      if is_alone and standing is not :alone { fail Breach.not_backed }
      @acknowledged += 1
      @newest[write.block] = max(@newest.get(write.block) else 0, write.id)
    }
    :went_alone(generation) => {
      if other is :alone { fail Breach.both_alone }
      if standing is :outdated | :foreign { fail Breach.outdated_used }
      if @backed_in[Int(side)] != generation.number - 1 { fail Breach.not_backed }
      standing = :alone
    }
    :promoted | :took_over | :copying(_) => {
      if standing is :outdated | :foreign { fail Breach.outdated_used }
    }
    :copied(_, _) => if standing is :foreign { fail Breach.unrelated_copied }
    :outdated => if standing is not :foreign { standing = :outdated }
    :discarded => standing = :outdated
    :swapped => standing = :foreign
    :resynchronized(_) => standing = :sharing
    else => {}
  }
}

// Reads every block of both disks.
pub fn Audit.inspect(self, cluster: Cluster) {
  (a, b) = (cluster.a.disk, cluster.b.disk)
  for side in Side.all {
    if @standings[Int(side)] is :foreign and not is_untouched(cluster.server(side).disk) {
      fail Breach.unrelated_copied
    }
  }

  if not may_lead(a, b) and not may_lead(b, a) { fail Breach.no_current_disk }
  if may_lead(a, b) { @check_writes(a) }
  if may_lead(b, a) { @check_writes(b) }
  if a.is_foreign() or b.is_foreign() { return }

  is_at_rest =
    cluster.a.link is :in_sync and cluster.b.link is :in_sync and cluster.network.is_quiet()
  var differences = List<Block>()
  for block in 0..a.blocks.size {
    if a.blocks[block] != b.blocks[block] { differences.push(block) }
  }

  if is_at_rest and not differences.is_empty() { fail Breach.disks_differ }
  if not are_covered(differences, a, b) { fail Breach.hidden_difference }
}

// Whether it still has the data and the history that it had when it was swapped in.
fn is_untouched(disk: Disk) -> Bool {
  original = Disk.foreign(disk.geometry)
  disk.blocks == original.blocks and disk.history == original.history
}

fn may_lead(disk: Disk, other: Disk) -> Bool {
  own = disk.generation() else return false
  not disk.is_outdated
    and not other.history.any(theirs => theirs.volume is :ours and theirs.number > own.number)
}

// Each block holds its newest acknowledged write, or one that a client made after that.
fn Audit.check_writes(self, disk: Disk) {
  if disk.blocks.has(:foreign) { fail Breach.outdated_used }
  for block, id in @newest {
    if not (disk.blocks[block] is :written(write) and write.block == block and write.id >= id) {
      fail Breach.write_lost
    }
  }
}

// Whether a mark or a journal covers each of these blocks. Every block may differ, so it reads each
// journal once, and not once for each block.
fn are_covered(blocks: [Block], a: Disk, b: Disk) -> Bool {
  require a.geometry == b.geometry
  claim result == every block in blocks { a.is_covered(block) or b.is_covered(block) }

  var unmarked = Set<Region>()
  for at, block in blocks {
    invariant every each in blocks[..at] {
      a.marks.has(each) or b.marks.has(each) or unmarked.has(a.geometry.region_of(each))
    }

    invariant every region in unmarked {
      any each in blocks {
        not a.marks.has(each) and not b.marks.has(each) and a.geometry.region_of(each) == region
      }
    }

    if not a.marks.has(block) and not b.marks.has(block) {
      // The servers use `region_of`, so a slip there would fool an audit that used it too.
      unmarked.add(block / a.geometry.region_size)
    }
  }

  spec needed = unmarked
  journaled = a.journal + b.journal
  for at, region in journaled {
    invariant every each: Region {
      unmarked.has(each) == (needed.has(each) and not journaled[..at].has(each))
    }

    unmarked.swap_remove(region)
  }

  unmarked.is_empty()
}
