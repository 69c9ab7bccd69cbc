// One run of the command: a cluster, its client, its audit, and the transcript of what happens.
import ./audit { Audit, Breach }
import ./client { Change, Client, Sending, are_in_order }
import ./cluster { Cluster, Step }
import ./decisions { Entry }
import ./model/watch
import ./report
import ./script { Command }
import ./volume { Geometry, Side, Write }

pub type Session {
  pub readonly cluster: Cluster,
  pub readonly client: Client = Client.new(),
  audit: Audit = Audit.new(),
  // The first rule that the audit saw broken, which would be a bug in this program.
  pub readonly breach: Breach? = none,
  // Everything that has been decided in the run.
  past: ProofOnly<List<Entry>> = proof_only([]),
  // Every write that a client has given to a primary.
  accepted: ProofOnly<List<Write>> = proof_only([]),
  // Every write that the office's client was given, and every time that it sent one.
  submitted: ProofOnly<List<Change>> = proof_only([]),
  sent: ProofOnly<List<Sending>> = proof_only([]),
}
  // So every run keeps the rules in rules.stet.
  claim watch.is_sound(@cluster, @past) and watch.knows_only(@cluster, @past, @accepted)

  // No two writes have one number, so a write's number settles its block and its text.
  claim every write in @accepted {
    write.id <= @cluster.writes_made
      and every other in @accepted { other.id != write.id or other == write }
  }

  // The client keeps every write that it hasn't finished, and sends each as given, to a primary.
  claim @client.has_rest_of(@submitted) and are_in_order(@sent)
  claim every sending in @sent {
    write = sending.write
    sending.place <= @client.finished
      and @submitted.get(sending.place) == Change { block: write.block, value: write.value }
      and @accepted.has(write)
  }

pub fn Session.new(geometry: Geometry) -> Session { Session { cluster: Cluster.new(geometry) } }

// Returns this command's part of the transcript.
pub fn Session.run(edit self, command: Command) -> Text {
  var text = "> {script.format(command)}\n"
  match command {
    :step(step) => text.add(@play(step))
    :submit(change) => {
      @client.submit(change)
      @submitted = proof_only(@submitted + [change])
    }
    :show => text.add(@picture())
  }

  while @client.send(@cluster) is some(sending) {
    spec played = sending
    text.add("  {sending}\n")
    text.add(@play(:write(sending.side, sending.write.block, sending.write.value)))
    @sent = proof_only(@sent + [played])
  }

  text
}

fn Session.picture(self) -> Text { report.picture(@cluster, @client.unfinished.size) }

fn Session.play(edit self, step: Step) -> Text {
  claim last Cluster.play returned decided and @past == old @past + decided
  claim @accepted
    == old @accepted + if step.accepted_by(old @cluster) is some(write) { [write] } else { [] }

  claim @client.finished >= old @client.finished

  // A foreign disk stays foreign until an operator discards it.
  claim every side: Side {
    if (old @cluster).server(side).disk.is_foreign() and step != :discard(side) {
      @cluster.server(side).disk.is_foreign()
    }
  }

  if step is :discard(_) | :swap(_) { @inspect() }  // It's the last chance to read a foreign disk.
  spec given = step.accepted_by(@cluster)
  log = @cluster.play(step)
  proof watch.a_step_is_sound(@cluster, log, old @cluster, @past, step.discarded(), given, none)
  prove every absent: Write {
    if not @accepted.has(absent) and given != absent {
      watch.is_sound_without(@cluster, @past + log, absent)
    }
  } by {
    watch.a_step_is_sound(@cluster, log, old @cluster, @past, step.discarded(), given, absent)
  }

  @accepted = proof_only(@accepted + if given is some(write) { [write] } else { [] })
  @past = proof_only(@past + log)

  var text = ""
  for entry in log {
    text.add("  {entry}\n")
    @client.observe(entry)
    @audit.observe(step, entry) catch breach { @record(breach) }
  }

  if log.any(entry => entry.decision is :resynchronized(_) | :promoted | :took_over) { @inspect() }
  text
}

fn Session.inspect(edit self) {
  @audit.inspect(@cluster) catch breach { @record(breach) }
}

fn Session.record(edit self, breach: Breach) {
  claim @breach == (old @breach else breach)

  @breach = @breach else breach
}

// Returns the end of the transcript.
pub fn Session.finish(edit self) -> Text {
  @inspect()
  "\n{@picture()}audit: {@verdict()}\n"
}

fn Session.verdict(self) -> Text {
  if @breach is some(breach) { return "FAILED: {breach.text}" }
  writes = @audit.acknowledged.with_noun("acknowledged write", "acknowledged writes")
  disks = if @cluster.a.disk.blocks == @cluster.b.disk.blocks { "match" } else { "differ" }
  "every rule held; {writes}, none lost; the disks {disks}"
}
