// How the model sees the packets on the network, for one block.
import ../messages { Message, PeerMessage }
import ../network { Network, Packet, Route, are_notices, node_of }
import ../tiebreaker { Status }
import ../volume { Block, Side }
import ./mail { Mail, Note, grouping_is_ignored }
import ./view { mail_in, note_of }
import ./world { Report }

pub spec fn note_in(packet: Packet<Message>, block: Block) -> Note {
  match packet {
    :opened => :opened
    :closed => :closed
    :message(:peer(message)) => note_of(message, block)
    :message(_) => :other
  }
}

pub spec fn mail_of(packets: [Packet<Message>], block: Block) -> Mail {
  claim result.is_possible()
  claim (result.notices == 0) == every packet in packets { packet is :message(_) }

  last = packets.last() else return Mail {}
  mail_of(packets[..packets.size - 1], block).then(note_in(last, block).mail())
}

pub spec fn report_of(status: Status) -> Report {
  Report { number: status.generation?.number else -1, is_alone: status.is_alone }
}

pub spec fn reports_in(packets: [Packet<Message>]) -> [Report] {
  last = packets.last() else return []
  reports_in(packets[..packets.size - 1])
    + if last is :message(:status(status)) { [report_of(status)] } else { [] }
}

pub spec fn backings_in(packets: [Packet<Message>]) -> [Int] {
  last = packets.last() else return []
  backings_in(packets[..packets.size - 1])
    + if last is :message(:ruling(ruling)) and ruling.verdict is :backed(_) {
      [ruling.generation.number]
    } else {
      []
    }
}

pub spec fn from_peer(side: Side) -> Route {
  Route { from: node_of(side.other()), to: node_of(side) }
}

pub spec fn from_tiebreaker(side: Side) -> Route { Route { from: :t, to: node_of(side) } }

// All that the model sees of the network around one server.
pub spec data Wires {
  inbox: Mail,
  is_connected: Bool,
  reports: List<Report>,
  backings: List<Int>,
  must_drain: Bool,
}

pub spec fn wires(network: Network<Message>, side: Side, block: Block) -> Wires {
  rulings = network.packets(from_tiebreaker(side))
  Wires {
    inbox: mail_of(network.packets(from_peer(side)), block),
    is_connected: network.is_connected(from_peer(side)),
    reports: reports_in(network.packets(from_tiebreaker(side).reversed())),
    backings: backings_in(rulings),
    must_drain: not network.is_connected(from_tiebreaker(side))
      or rulings.last() is not some(:message(_)),
  }
}

pub proof fn packets_join(first: [Packet<Message>], second: [Packet<Message>], block: Block) {
  claim mail_of(first + second, block) == mail_of(first, block).then(mail_of(second, block))
  claim reports_in(first + second) == reports_in(first) + reports_in(second)
  claim backings_in(first + second) == backings_in(first) + backings_in(second)

  if second.last() is some(last) {
    rest = second[..second.size - 1]
    packets_join(first, rest, block)
    grouping_is_ignored(mail_of(first, block), mail_of(rest, block), note_in(last, block).mail())
  }
}

pub proof fn notices_say_nothing(packets: [Packet<Message>], block: Block) {
  claim if are_notices(packets) {
    mail_of(packets, block) == Mail { notices: packets.size }
      and reports_in(packets).size == 0
      and backings_in(packets).size == 0
  }

  if packets.size > 0 { notices_say_nothing(packets[..packets.size - 1], block) }
}

pub proof fn breaking_only_loses(
  now: Network<Message>,
  was: Network<Message>,
  route: Route,
  block: Block,
) {
  spec packets = now.packets(route)
  spec earlier = was.packets(route)
  spec mail = mail_of(packets, block)
  claim if now.has_broken(was, route) {
    mail.is_start_of(mail_of(earlier, block))
      and reports_in(packets).is_prefix_of(reports_in(earlier))
      and backings_in(packets).is_prefix_of(backings_in(earlier))
      and if now.is_connected(route) { mail.notices > 0 and not mail.is_fresh }
  }

  notices_say_nothing(packets, block)
  if earlier.is_prefix_of(packets) {
    packets_join(earlier, packets[earlier.size..], block)
    notices_say_nothing(packets[earlier.size..], block)
  }
}

// Whether `now` could be what a failure or a repair has left of `was`.
spec fn Wires.has_lost_some_of(self, was: Wires) -> Bool {
  @reports.is_prefix_of(was.reports)
    and @backings.is_prefix_of(was.backings)
    and (@must_drain or not was.must_drain)
    and @inbox.is_start_of(was.inbox)
}

pub proof fn disturbance_only_loses(now: Network<Message>, was: Network<Message>, block: Block) {
  require now.is_only_disturbed(was)
  claim every side: Side {
    wires(now, side, block).has_lost_some_of(wires(was, side, block))
  }

  claim (every side: Side {
    wires(now, side, block).inbox == wires(was, side, block).inbox
      and now.is_connected(from_peer(side)) == was.is_connected(from_peer(side))
  })
    or every side: Side {
      inbox = wires(now, side, block).inbox
      if now.is_connected(from_peer(side)) { inbox.notices > 0 and not inbox.is_fresh }
    }

  breaking_only_loses(now, was, from_peer(:a), block)
  breaking_only_loses(now, was, from_peer(:b), block)
  breaking_only_loses(now, was, from_tiebreaker(:a), block)
  breaking_only_loses(now, was, from_tiebreaker(:b), block)
  breaking_only_loses(now, was, from_tiebreaker(:a).reversed(), block)
  breaking_only_loses(now, was, from_tiebreaker(:b).reversed(), block)
}

pub spec fn packets_for(messages: [PeerMessage]) -> [Packet<Message>] {
  messages.map(message => Packet<Message>.message(:peer(message)))
}

pub proof fn mail_is_posted(messages: [PeerMessage], block: Block) {
  claim mail_of(packets_for(messages), block) == mail_in(messages, block)

  if messages.size > 0 {
    rest = messages[..messages.size - 1]
    mail_is_posted(rest, block)
  }
}
