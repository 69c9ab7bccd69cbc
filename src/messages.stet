// What the machines send each other.
import ./history { Generation, Summary }
import ./volume { Block, Content, Write }

pub type PeerMessage =
  | hello(Summary)
  | ready(marks: List<Block>)  // The target has recorded that it's outdated, and wants these too.
  | block(Block, Content)
  | block_stored(Block)
  | finish(history: List<Generation>)
  | may_i_lead
  | consent
  | veto
  | write(Write)
  | write_stored

pub type Message = peer(PeerMessage)
