// What the machines send each other.
import ./history { History, Summary }
import ./tiebreaker { Ruling, Status }
import ./volume { Block, Content, Write }

// Whether a server is the primary, would take the lead by itself, or has been demoted.
pub type Stance = leading | willing | declining

pub type PeerMessage =
  | hello(Summary)
  | ready(marks: List<Block>)  // The target has recorded that it's outdated, and wants these too.
  | block(Block, Content)
  | block_stored(Block)
  | finish(History)
  | may_i_lead
  | consent
  | veto
  | stance(Stance)
  | write(Write)
  | write_stored(Write)

// A status goes to the tiebreaker, and a ruling comes from it.
pub type Message = peer(PeerMessage) | status(Status) | ruling(Ruling)
