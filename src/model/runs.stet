// A server's turn in a cluster, with its outbox posted, is a turn that the model allows.
part of watch

proof fn move_is_sound(
  watch: Watch,
  was: Cluster,
  log: [Entry],
  side: Side,
  input: Input,
  move: Move,
) {
  spec start = was.server(side).before(input, watch.block)

  require watch.finds_ready(was, log, side, input), was.network.is_running(node_of(side))
  require input.prompts(move, start.machine, watch.block)

  claim start.make(move).applied_to(watch.world(was, log, side)).is_sound()

  (before, popped) = (watch.world_before(was, log, side, input), watch.world(was, log, side))
  prove before.me.machine == start.machine
  move_is_safe(before, move, popped.me.inbox)
  drift_is_safe(before.after(move, popped.me.inbox), start.make(move).applied_to(popped))
}

// The world that a server's turn leaves, before its report to the tiebreaker.
spec fn outcome(turn: Turn, world: World, has_power: Bool) -> World {
  if has_power { turn.applied_to(world) } else { turn.applied_to(world).crashed(turn.machine) }
}

proof fn turn_is_sound(
  watch: Watch,
  was: Cluster,
  log: [Entry],
  side: Side,
  input: Input,
  now: Cluster,
  out: Outbox,
  has_power: Bool,
) {
  spec server = now.server(side)
  spec end = if has_power { server.turn(out, watch.block) } else { server.wreck(out, watch.block) }

  require watch.finds_ready(was, log, side, input), was.network.is_running(node_of(side))
  require server.has_followed_the_model(out, was.server(side), input, watch.block, has_power)

  claim outcome(end, watch.world(was, log, side), has_power).is_sound()

  (before, popped) = (watch.world_before(was, log, side, input), watch.world(was, log, side))
  start = was.server(side).before(input, watch.block)
  if not has_power and start.may_crash_to(end) {
    prove before.me.machine == start.machine
    crash_is_safe(before, end.machine)
    drift_is_safe(before.crashed(end.machine), outcome(end, popped, false))
  } else {
    prove every move: Move {
      if input.prompts(move, start.machine, watch.block)
          and server.has_gone_on(start.make(move), out, watch.block, has_power) {
        outcome(end, popped, has_power).is_sound()
      }
    } by {
      move_is_sound(watch, was, log, side, input, move)
      if has_power {
        unfold start.make(move).leads_to(end)
      } else {
        unfold start.make(move).ends_in(end)
      }
    }
  }
}

// Whether `now` is `was` after the server has handled the input, and its outbox has been posted.
pub spec fn has_run(
  now: Cluster,
  was: Cluster,
  side: Side,
  input: Input,
  out: Outbox,
  has_power: Bool,
) -> Bool {
  (server, earlier) = (now.server(side), was.server(side))
  identical(now.server(side.other()), was.server(side.other()))
    and now.tiebreaker == was.tiebreaker
    and now.writes_made == was.writes_made
    and has_posted(now.network, was.network, side, out)
    and server.disk.geometry == earlier.disk.geometry
    and (every block in 0..server.disk.geometry.blocks {
      server.has_followed_the_model(out, earlier, input, block, has_power)
    })
    and if out.to_tiebreaker is some(status) {
      status.generation == server.disk.generation() and status.is_alone == server.disk.is_alone
    }
    and if earlier.disk.is_foreign() and earlier.link is :apart | :comparing | :stopped(_) {
      server.disk.is_foreign() or input is :discard
    }
}

pub proof fn runs_are_sound(
  now: Cluster,
  log: [Entry],
  was: Cluster,
  earlier: [Entry],
  side: Side,
  input: Input,
  out: Outbox,
  has_power: Bool,
) {
  require was.network.is_running(node_of(side)), has_run(now, was, side, input, out, has_power)
  require every block: Block {
    newest_in(log, block)
      == max(newest_in(earlier, block), newest_acknowledged(out.decisions, block))
  }

  claim every watch: Watch {
    if watch.finds_ready(was, earlier, side, input) {
      if has_power {
        watch.finds_sound(now, log)
      } else {
        watch.finds_crash_sound(now, log, node_of(side))
      }
    }
  } by {
    run_is_sound(watch, now, log, was, earlier, side, input, out, has_power)
  }
}

proof fn run_is_sound(
  watch: Watch,
  now: Cluster,
  log: [Entry],
  was: Cluster,
  earlier: [Entry],
  side: Side,
  input: Input,
  out: Outbox,
  has_power: Bool,
) {
  spec block = watch.block

  require watch.finds_ready(was, earlier, side, input), was.network.is_running(node_of(side))
  require has_run(now, was, side, input, out, has_power)
  require newest_in(log, block)
    == max(newest_in(earlier, block), newest_acknowledged(out.decisions, block))

  claim if has_power {
    watch.finds_sound(now, log)
  } else {
    watch.finds_crash_sound(now, log, node_of(side))
  }

  server = now.server(side)
  end = if has_power { server.turn(out, block) } else { server.wreck(out, block) }
  unreported = outcome(end, watch.world(was, earlier, side), has_power)
  turn_is_sound(watch, was, earlier, side, input, now, out, has_power)
  soundness_keeps_the_rules(watch.world_before(was, earlier, side, input))
  prove watch.fits(now)

  posting_is_felt(now.network, was.network, side, out, block)
  real = if has_power {
    watch.world(now, log, side)
  } else {
    watch.world(now, log, side).crashed(end.machine)
  }

  if is_reported(was.network, side, out) {
    report_is_safe(unreported)
    prove real == unreported.reported()
  } else {
    prove real == unreported
  }

  sides_agree(watch, now, log, side)
}

spec fn is_reported(network: Network<Message>, side: Side, out: Outbox) -> Bool {
  out.to_tiebreaker is not none and network.can_send(from_tiebreaker(side).reversed())
}

proof fn posting_is_felt(
  now: Network<Message>,
  was: Network<Message>,
  side: Side,
  out: Outbox,
  block: Block,
) {
  spec near = wires(was, side, block)
  spec far = wires(was, side.other(), block)
  spec sent = if near.is_connected and near.inbox.notices == 0 {
    mail_in(out.to_peer, block)
  } else {
    Mail {}
  }

  require has_posted(now, was, side, out)

  claim wires(now, side.other(), block) == Wires { ..far, inbox: far.inbox.then(sent) }
  claim wires(now, side, block)
    == if is_reported(was, side, out) and out.to_tiebreaker is some(status) {
      Wires { ..near, reports: near.reports + [report_of(status)] }
    } else {
      near
    }

  claim if is_reported(was, side, out) and near.must_drain { near.backings.size == 0 }

  packets_join(was.packets(from_peer(side.other())), packets_for(out.to_peer), block)
  mail_is_posted(out.to_peer, block)
  if out.to_tiebreaker is some(status) {
    packets_join(was.packets(from_tiebreaker(side).reversed()), [:message(:status(status))], block)
  }
}

// The model doesn't see the journal of a server that's running, but only its writes in flight.
pub proof fn flush_is_sound(
  now: Cluster,
  log: [Entry],
  was: Cluster,
  earlier: [Entry],
  side: Side,
) {
  spec server = now.server(side)

  require was.network.is_running(node_of(side)), acknowledges_nothing(log, earlier)
  require server.disk.differs_only_in_journal(was.server(side).disk)
  require every block: Block { server.machine(block) == was.server(side).machine(block) }
  require identical(now.server(side.other()), was.server(side.other()))
  require identical(now.network, was.network),
    now.tiebreaker == was.tiebreaker,
    now.writes_made == was.writes_made

  claim stays_sound(now, log, was, earlier)
}
