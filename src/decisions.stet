// What the machines decide, and the words that the command prints for it.
import ./history { Generation, Ground, Obstacle }
import ./network { Node }
import ./tiebreaker { Ruling }
import ./volume { Block, Content, Region, Side, Write }

pub type Decision =
  | crashed
  | lost_power
  | restarted
  | ignored(Mishap)
  | ran_out(received: Int)
  | swapped
  | discarded
  | lost_peer
  | lost_tiebreaker
  | ruled(Ruling)
  | went_alone(Generation)
  | chose_source(Side, Ground)
  | stopped(Obstacle)
  | outdated
  | copying(List<Block>)
  | copied(Block, Content)
  | resynchronized(Generation)
  | promoted
  | took_over
  | stepped_down
  | refused(Refusable, Refusal)
  | rejected(Write)
  | delayed(Write, Delay)
  | acknowledged(Write, is_alone: Bool)
  | abandoned(Write)
  | activated(Region, retiring: Region?)
  | marked_in_flight(List<Block>)
  | marked_journal(List<Block>)
  | flushed(List<Block>)

pub table Delay | text: Str {
  no_backing    | "it has neither its peer nor the tiebreaker's backing"
  comparing     | "it is comparing histories"
  journal_full  | "every region in its journal has a write in flight"
}

// The operator's orders that a server may refuse. It never refuses a flush.
pub type Refusable = promotion | demotion | discarding

pub table Refusal    | text: Str {
  outdated           | "its disk is outdated"
  foreign            | "its disk belongs to another volume"
  not_stopped        | "no copy is stopped for an operator"
  not_foreign        | "its disk holds this volume"
  primary_already    | "it is the primary already"
  asked_already      | "it is waiting for an answer already"
  not_primary        | "it isn't the primary"
  comparing          | "it is comparing histories"
  writing            | "it has writes in flight"
  no_quorum          | "it has neither its peer nor the tiebreaker"
  vetoed             | "its peer is the primary, or is asking to be"
  connection_changed | "a connection changed while it was asking"
  vote_taken         | "the tiebreaker's vote went to its peer"
  tiebreaker_unsure  | "the tiebreaker can't tell whether its disk is outdated"
}

// Why a step of a script did nothing.
pub table Mishap | text: Str {
  down           | "is down"
  running        | "is running already"
  not_down       | "has to be down for a swap"
  only_copy      | "has the only current copy of the volume"
  cut_already    | "is cut off from there already"
  not_cut        | "has no cut cable to there"
  no_connection  | "has no connection to there"
  no_packet      | "has nothing to receive from there"
  no_idle_region | "has nothing to drop from its journal"
}

pub data Entry { node: Node, decision: Decision }

pub Entry is Shown {
  fn text(self) -> Text { "{@node.name}: {describe(@decision)}" }
}

fn describe(decision: Decision) -> Text {
  match decision {
    :crashed => "crashes"
    :lost_power => "loses power just after a disk update"
    :restarted => "restarts"
    :ignored(mishap) => "{mishap.text}, so nothing happens"
    :ran_out(received) => "had only {received.with_noun("packet", "packets")} to receive from there"
    :swapped => "now has a disk from another volume"
    :discarded => "discards its disk's history, and marks every block"
    :lost_peer => "loses its peer"
    :lost_tiebreaker => "loses the tiebreaker"
    :ruled(ruling) => describe_ruling(ruling)
    :went_alone(generation) => "carries on alone, in generation {generation}"
    :chose_source(source, ground) => "chooses {source.name} as the source: {ground.text}"
    :stopped(obstacle) => "stops the copy for an operator: {obstacle.text}"
    :outdated => "records its disk as outdated"
    :copying(blocks) => "copies {list_blocks(blocks)}"
    :copied(block, content) => "receives block {block} = {content}"
    :resynchronized(generation) => "is in sync, in generation {generation}"
    :promoted => "becomes the primary"
    :took_over => "becomes the primary by itself"
    :stepped_down => "steps down"
    :refused(order, refusal) => "refuses {order.name}: {refusal.text}"
    :rejected(write) => "rejects {write}: it isn't the primary"
    :delayed(write, delay) => "holds back {write}: {delay.text}"
    :acknowledged(write, false) => "acknowledges {write}, which is on both disks"
    :acknowledged(write, true) => "acknowledges {write} alone, and keeps the block marked"
    :abandoned(write) => "never acknowledges {write}"
    :activated(region, none) => "adds region {region} to its journal"
    :activated(region, some(retired)) => {
      "adds region {region} to its journal, in place of region {retired}"
    }
    :marked_in_flight(blocks) => "marks {list_blocks(blocks)}, for the writes in flight"
    :marked_journal(blocks) => "marks {list_blocks(blocks)}, from its journal"
    :flushed(blocks) => "drops {list_blocks(blocks)} from its journal"
  }
}

fn describe_ruling(ruling: Ruling) -> Text {
  (name, other) = (ruling.side.name, ruling.side.other().name)
  match ruling.verdict {
    :backed(_) => "backs {name} in generation {ruling.generation}"
    :outdated => "tells {name} that generation {ruling.generation} is outdated"
    :vote_taken => "won't back {name}: its vote in generation {ruling.generation} went to {other}"
    :unsure => "won't back {name} yet: it hasn't heard from {other} since it restarted"
  }
}

// Names sorted blocks, with each run as a range.
pub fn list_blocks(blocks: [Block]) -> Text {
  if blocks.is_empty() { return "no blocks" }
  var runs = List<Text>(), first = blocks[0]
  for at, block in blocks {
    next = blocks.get(at + 1)
    if next == block + 1 { continue }
    runs.push(if first == block { "{block}" } else { "{first}-{block}" })
    if next is some(start) { first = start }
  }

  "{if blocks.size == 1 { "block" } else { "blocks" }} {runs.join(", ")}"
}

test list_blocks {
  []                 => "no blocks"
  [4]                => "block 4"
  [0, 1, 2, 5, 8, 9] => "blocks 0-2, 5, 8-9"
}
