// How the model sees the program's messages and decisions, for one block.
import ../decisions { Decision }
import ../history { Generation }
import ../messages { PeerMessage }
import ../volume { Block }
import ./mail { Mail, Note }

pub spec fn number_of(generation: Generation?) -> Int {
  if generation is some(own) and own.volume is :ours { own.number } else { -1 }
}

pub spec fn note_of(message: PeerMessage, block: Block) -> Note {
  match message {
    :hello(summary) => :hello(number_of(summary.history.last()))
    :ready(marks) => :ready(marks.has(block))
    :block(which, content) => if which == block { :block(content) } else { :other }
    :block_stored(which) => if which == block { :block_stored } else { :other }
    :finish(history) => :finish(number_of(history.last()))
    :may_i_lead => :may_i_lead
    :consent => :consent
    :veto => :veto
    :stance(_) => :other
    :write(write) => if write.block == block { :write(write) } else { :other }
    :write_stored(write) => if write.block == block { :write_stored(write) } else { :other }
  }
}

pub spec fn mail_in(messages: [PeerMessage], block: Block) -> Mail {
  claim result.is_possible() and result.notices == 0 and not result.is_jumbled

  last = messages.last() else return Mail {}
  mail_in(messages[..messages.size - 1], block).then(note_of(last, block).mail())
}

// The number of the write to this block that it acknowledges, or 0.
pub spec fn acknowledged_by(decision: Decision, block: Block) -> Int {
  if decision is :acknowledged(write, _) and write.block == block { write.id } else { 0 }
}

pub spec fn newest_acknowledged(decisions: [Decision], block: Block) -> Int {
  claim result >= 0

  last = decisions.last() else return 0
  max(newest_acknowledged(decisions[..decisions.size - 1], block), acknowledged_by(last, block))
}
