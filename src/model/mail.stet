// What's on its way from one server to the other, as far as it matters to one block.
import ../volume { Content, Write }

// What a packet puts in the block: a client's write, or the source's copy of it.
pub spec type Value = write(Write) | block(Content)

// Packets are sorted by kind, since the proof needs little of their order.
pub spec data Mail {
  notices: Int = 0,          // News that a connection has opened or closed.
  hellos: List<Int> = [],    // Each has its sender's generation number.
  readies: List<Bool> = [],  // Each says whether its sender has marked the block.
  values: List<Value> = [],
  copy_receipts: Int = 0,
  finishes: List<Int> = [],  // Each has the number of the new generation.
  asks: Int = 0,
  consents: Int = 0,
  vetoes: Int = 0,
  receipts: List<Write> = [],
  is_fresh: Bool = false,    // A message comes after every notice.
  is_jumbled: Bool = false,  // A message other than a hello comes after a notice.
}

pub spec fn Mail.has_only_hellos(self) -> Bool {
  @readies.size == 0
    and @values.size == 0
    and @copy_receipts == 0
    and @finishes.size == 0
    and @asks == 0
    and @consents == 0
    and @vetoes == 0
    and @receipts.size == 0
}

// This is true of the mail in any list of packets.
pub spec fn Mail.is_possible(self) -> Bool {
  @notices >= 0
    and @copy_receipts >= 0
    and @asks >= 0
    and @consents >= 0
    and @vetoes >= 0
    and (@notices > 0 or @is_fresh or (@has_only_hellos() and @hellos.size == 0))
}

pub spec fn Mail.then(self, later: Mail) -> Mail {
  Mail {
    notices: @notices + later.notices,
    hellos: @hellos + later.hellos,
    readies: @readies + later.readies,
    values: @values + later.values,
    copy_receipts: @copy_receipts + later.copy_receipts,
    finishes: @finishes + later.finishes,
    asks: @asks + later.asks,
    consents: @consents + later.consents,
    vetoes: @vetoes + later.vetoes,
    receipts: @receipts + later.receipts,
    is_fresh: later.is_fresh or (@is_fresh and later.notices == 0),
    is_jumbled: @is_jumbled or later.is_jumbled or (@notices > 0 and not later.has_only_hellos()),
  }
}

// Whether it's what is left of `whole` when some of its last messages are lost.
pub spec fn Mail.is_start_of(self, whole: Mail) -> Bool {
  @hellos.is_prefix_of(whole.hellos)
    and @readies.is_prefix_of(whole.readies)
    and @values.is_prefix_of(whole.values)
    and @finishes.is_prefix_of(whole.finishes)
    and @receipts.is_prefix_of(whole.receipts)
    and @copy_receipts <= whole.copy_receipts
    and @asks <= whole.asks
    and @consents <= whole.consents
    and @vetoes <= whole.vetoes
    and (whole.is_jumbled or not @is_jumbled)
    and @is_possible()
}

// One packet, as the model sees it. A stance, or a message about another block, is `other`.
pub spec type Note =
  | opened
  | closed
  | hello(Int)
  | ready(Bool)
  | block(Content)
  | block_stored
  | finish(Int)
  | may_i_lead
  | consent
  | veto
  | write(Write)
  | write_stored(Write)
  | other

pub spec fn Note.mail(self) -> Mail {
  match self {
    :opened | :closed => Mail { notices: 1 }
    :hello(number) => Mail { hellos: [number], is_fresh: true }
    :ready(is_marked) => Mail { readies: [is_marked], is_fresh: true }
    :block(content) => Mail { values: [:block(content)], is_fresh: true }
    :block_stored => Mail { copy_receipts: 1, is_fresh: true }
    :finish(number) => Mail { finishes: [number], is_fresh: true }
    :may_i_lead => Mail { asks: 1, is_fresh: true }
    :consent => Mail { consents: 1, is_fresh: true }
    :veto => Mail { vetoes: 1, is_fresh: true }
    :write(write) => Mail { values: [:write(write)], is_fresh: true }
    :write_stored(write) => Mail { receipts: [write], is_fresh: true }
    :other => Mail {}
  }
}

pub proof fn grouping_is_ignored(first: Mail, second: Mail, third: Mail) {
  require first.is_possible(), second.is_possible(), third.is_possible()
  claim first.then(second).then(third) == first.then(second.then(third))
}
