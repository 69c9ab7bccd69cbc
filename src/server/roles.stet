// How a server becomes the primary, and how it stops being one.
part of server

// Why this server can't even ask to be promoted, if it can't.
fn Server.promotion_refusal(self) -> Refusal? {
  if @disk.is_outdated { return :outdated }
  if @disk.is_foreign() { return :foreign }
  if @role is :primary { return :primary_already }
  if @role is :volunteer | :candidate { return :asked_already }
  match @link {
    :comparing => :comparing
    :apart | :stopped(_) => if @has_tiebreaker { none } else { :no_quorum }
    :target => :outdated
    :source(_) | :copying(_) | :in_sync => none
  }
}

// A candidate asks its peer if it can. Otherwise its next report asks the tiebreaker.
fn Server.promote(edit self, edit out: Outbox) {
  if @role is :volunteer {  // It has asked already, and the answer will now be the operator's.
    @role = :candidate
    return
  }

  if @promotion_refusal() is some(refusal) { return out.decide(:refused(:promotion, refusal)) }
  @role = :candidate
  if not @is_without_peer() { out.tell_peer(:may_i_lead) }
}

// If both ask at once, both are refused.
fn Server.answer_candidate(edit self, edit out: Outbox) {
  if @role is not :secondary { return out.tell_peer(:veto) }
  @peer_stance = :leading
  out.tell_peer(:consent)
}

fn Server.take_lead(edit self, edit out: Outbox) {
  proved require not @disk.is_outdated and @link is not :target

  out.decide(if @role is :secondary | :volunteer { :took_over } else { :promoted })
  @role = :primary
  @is_demoted = false
  @known_stance = :leading
}

fn Server.end_candidacy(edit self, refusal: Refusal, edit out: Outbox) {
  if @role is :candidate { out.decide(:refused(:promotion, refusal)) }
  if @role is :volunteer | :candidate { @role = :secondary }
}

fn Server.demotion_refusal(self) -> Refusal? {
  if @role is not :primary { return :not_primary }
  if @link is :comparing { return :comparing }
  if not @in_flight.is_empty() { return :writing }
  none
}

fn Server.demote(edit self, edit out: Outbox) {
  if @demotion_refusal() is some(refusal) { return out.decide(:refused(:demotion, refusal)) }
  @is_demoted = true
  @step_down(edit out)
}

// With no write in flight, the marks cover every difference, and the journal can go.
fn Server.step_down(edit self, edit out: Outbox) {
  proved require @in_flight.is_empty() and @role is not :volunteer

  if @role is :primary { out.decide(:stepped_down) }
  @abandon_writes(edit out)
  @role = :secondary
  @is_backed = false
  @disk.clear_journal()
}
