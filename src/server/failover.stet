// How a server takes the lead by itself, while failover is on.
//
// Without its peer, it stays a secondary and leaves a request with the tiebreaker (backing.stet).
// In sync, it volunteers if its peer's stance leaves the lead to it. A hello or a consent shows who
// leads, so a stance is only sent by a server that has stepped down.
part of server

// A server that's running acts on this at its next input.
pub fn Server.set_failover(edit self, is_on: Bool) {
  @has_failover = is_on
  if is_on { @is_demoted = false }
}

fn Server.may_take_over(self) -> Bool {
  @role is :secondary and not @is_demoted and not @disk.is_outdated and not @disk.is_foreign()
}

fn Server.wants_lead(self) -> Bool { @has_failover and @may_take_over() }

// Every turn has this, so a volunteer that's refused asks again while the lead is still free.
fn Server.fill_vacancy(edit self, edit out: Outbox) {
  claim every block in 0..@disk.geometry.blocks {
    @has_gone_on((old self).turn(old out, block), out, block, true)
  } by {
    move: Move = if @role == old @role { :idle } else { :stand }
    own_move_is_safe(self, move, (old self).turn(old out, block), out, block, true)
  }

  // A server that has asked for the lead keeps quiet. Its stance would arrive after the consent,
  // and hide that it leads.
  if not @has_failover or @link is not :in_sync or @role is not :secondary { return }
  stance: Stance = if @is_demoted { :declining } else { :willing }
  if stance != @known_stance { out.tell_peer(:stance(stance)) }
  @known_stance = stance

  if not @wants_lead() or not is_next_in_line(@side, @peer_stance) { return }
  @role = :volunteer
  out.tell_peer(:may_i_lead)
}

table is_next_in_line(side: Side, peer: Stance) -> Bool {
  _  | :leading   => false
  _  | :declining => true
  :a | :willing   => true
  :b | :willing   => false
}
