// The office's client. It keeps its writes in order, and sends the oldest to whichever server leads
// until one acknowledges it. It never crashes, and the network's failures don't reach it.
import json { Json }
import ./cluster { Cluster }
import ./decisions { Entry }
import ./volume { Block, Side, Write, WriteNumber }

// One of the client's writes. It has no number, since each sending gets a new one.
pub data Change { block: Block, value: Text }

// `place` is how many of the client's writes come before this one.
pub data Sending { side: Side, write: Write, place: Size }

// Whether every sending of a write has a lower number than any sending of a later one.
pub spec fn are_in_order(sent: [Sending]) -> Bool {
  every earlier in sent {
    every later in sent {
      if earlier.place < later.place { earlier.write.id < later.write.id }
    }
  }
}

pub Sending is Shown {
  fn text(self) -> Text {
    "client: sends block {@write.block} = {@write.value} to {@side.name}"
  }
}

pub type Client {
  pub readonly unfinished: Deque<Change> = Deque(),
  pub readonly finished: Size = 0,
  // The sending of the oldest write that each server has yet to acknowledge or abandon.
  pending: [WriteNumber?; 2] = [none, none],
}

pub Client is Json

pub fn Client.new() -> Client { Client {} }

pub spec fn Client.has_rest_of(self, submitted: [Change]) -> Bool {
  @finished <= submitted.size and @unfinished.items() == submitted[@finished..]
}

pub fn Client.submit(edit self, take change: Change) { @unfinished.push_back(change) }

// What it sends now, if anything. That has to be the next write that the cluster is given.
pub fn Client.send(edit self, cluster: Cluster) -> Sending? {
  oldest = try @unfinished.first()
  side = try newest_primary(cluster)
  if @pending[Int(side)] is not none { return none }
  write = Write { id: cluster.writes_made + 1, block: oldest.block, value: oldest.value }
  @pending[Int(side)] = write.id
  Sending { side, write, place: @finished }
}

// A primary that's cut off may not know yet that it was replaced.
fn newest_primary(cluster: Cluster) -> Side? {
  primaries = Side.all.filter(side => cluster.server(side).role is :primary)
  primaries.max_by(side => {
    cluster.server(side).disk.generation()?.number else panic("a blank or foreign disk never leads")
  })
}

pub fn Client.observe(edit self, entry: Entry) {
  // Only an acknowledgement finishes a write.
  claim if entry.decision is not :acknowledged(_, _) { @finished == old @finished }

  side = entry.node.side else return
  match entry.decision {
    :acknowledged(write, _) if @pending[Int(side)] == write.id => {
      _ = @unfinished.pop_front() else panic("only an unfinished write is pending")
      @finished += 1
      @pending = [none, none]  // A late answer to another sending mustn't finish the next write.
    }
    :abandoned(write) if @pending[Int(side)] == write.id => @pending[Int(side)] = none
    else => {}
  }
}
