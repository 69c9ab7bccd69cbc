// A server as far as it matters to one block, and the moves that it may make. It may do more than a
// real server does, such as stop any copy. server/modeled.stet says which move each input causes.
import ../volume { Content, Write }
import ./mail { Mail, Note }

pub type Post = secondary | candidate | primary
pub type Phase = apart | comparing | stopped | source | copying | target | in_sync

pub spec data Machine {
  number: Int,  // Of its generation, or -1 if its disk is blank or foreign.
  is_foreign: Bool,
  is_alone: Bool,
  is_outdated: Bool,
  content: Content,
  is_marked: Bool,  // After a crash, a block that's in the journal counts as marked.
  role: Post = :secondary,
  phase: Phase = :apart,
  is_backed: Bool = false,
  in_flight: List<Write> = [],
  waiting: List<Write> = [],
}

pub spec fn Machine.can_mirror(self) -> Bool { @phase is :source | :copying | :in_sync }

pub spec fn Machine.is_without_peer(self) -> Bool { @phase is :apart | :stopped }

// All that a crash leaves of it.
pub spec fn Machine.disk(self) -> Machine {
  Machine {
    number: @number,
    is_foreign: @is_foreign,
    is_alone: @is_alone,
    is_outdated: @is_outdated,
    content: @content,
    is_marked: @is_marked or @in_flight.size > 0,
  }
}

// The journal may cover more than the writes in flight.
pub spec fn Machine.may_crash_to(self, wreck: Machine) -> Bool {
  wreck == @disk() or wreck == Machine { ..@disk(), is_marked: true }
}

pub spec type Move =
  | idle
  | meet
  | part
  | stop(hello: Int)
  | become_source(hello: Int)
  | become_target(hello: Int)
  | start_copy(is_marked: Bool)
  | store_block(Content)
  | confirm_block
  | finish
  | adopt(number: Int)
  | discard
  | stand
  | answer
  | take_lead
  | concede
  | withdraw
  | lose_backing
  | step_down
  | outdate
  | use_backing
  | accept(Write)
  | write_alone
  | mirror
  | store_write(Write)
  | confirm_write(Write)

// The packet from its peer that a move uses up.
pub spec fn Move.cause(self) -> Note {
  match self {
    :meet => :opened
    :part => :closed
    :stop(hello) | :become_source(hello) | :become_target(hello) => :hello(hello)
    :start_copy(is_marked) => :ready(is_marked)
    :store_block(content) => :block(content)
    :confirm_block => :block_stored
    :adopt(number) => :finish(number)
    :answer => :may_i_lead
    :take_lead => :consent
    :concede => :veto
    :store_write(write) => :write(write)
    :confirm_write(write) => :write_stored(write)
    else => :other
  }
}

pub spec fn Machine.allows(self, move: Move) -> Bool {
  is_meeting = @phase is :comparing | :stopped
  match move {
    :idle | :part | :answer | :lose_backing => true
    :meet => @phase is :apart
    :stop(_) => is_meeting
    :become_source(hello) => is_meeting and not @is_outdated and not (@is_foreign and hello >= 0)
    :become_target(hello) => is_meeting and hello >= @number and not (@is_foreign and hello >= 0)
    :start_copy(_) => @phase is :source
    :store_block(_) | :adopt(_) => @phase is :target
    :confirm_block => @phase is :copying
    :finish => @phase is :copying and not @is_marked
    :discard => @phase is :stopped and @is_foreign
    :stand => {
      @role is :secondary
        and not @is_outdated
        and not @is_foreign
        and (@can_mirror() or @is_without_peer())
    }
    :take_lead | :concede => @can_mirror()
    :withdraw | :outdate => @is_without_peer()
    :step_down => @in_flight.size == 0 and (@role is :primary or @is_without_peer())
    :use_backing => @is_without_peer() and not @is_outdated and not @is_foreign
    :accept(_) => @role is :primary
    :write_alone => @waiting.size > 0 and @is_without_peer() and @is_backed
    :mirror => @waiting.size > 0 and @can_mirror()
    :store_write(_) => @phase is :target | :in_sync
    :confirm_write(write) => @in_flight.first() == write
  }
}

spec fn Machine.withdrawn(self) -> Machine {
  Machine { ..self, role: if @role is :primary { :primary } else { :secondary } }
}

spec fn Machine.stepped_down(self) -> Machine {
  Machine { ..self, role: :secondary, is_backed: false, in_flight: [], waiting: [] }
}

// A server that's stopped greets its peer again before it compares.
spec fn Machine.regreeted(self) -> Machine {
  if @phase is :stopped { @withdrawn() } else { self }
}

spec fn Machine.next_write(self) -> Content {
  if @waiting.first() is some(write) { :written(write) } else { @content }
}

spec fn rest(writes: [Write]) -> [Write] {
  if writes.size > 0 { writes[1..] } else { [] }
}

pub spec fn Machine.after(self, move: Move) -> Machine {
  match move {
    :idle | :answer => self
    :meet => Machine { ..@withdrawn(), phase: :comparing }
    :part => Machine {
      ..@withdrawn(),
      phase: :apart,
      is_marked: @is_marked or @in_flight.size > 0,
      in_flight: [],
      waiting: @in_flight + @waiting,
    }
    :stop(_) => Machine { ..@regreeted(), phase: :stopped }
    :become_source(_) => Machine { ..@regreeted(), phase: :source }
    :become_target(_) => Machine { ..@stepped_down(), is_outdated: true, phase: :target }
    :start_copy(is_marked) => Machine {
      ..self,
      is_marked: @is_marked or is_marked,
      phase: :copying,
    }
    :store_block(content) => Machine { ..self, content, is_marked: false }
    :confirm_block => Machine { ..self, is_marked: false }
    :finish => Machine {
      ..self,
      number: @number + 1,
      is_alone: false,
      phase: :in_sync,
      is_backed: false,
    }
    :adopt(number) => Machine {
      ..self,
      number,
      is_foreign: number < 0,
      is_alone: false,
      is_outdated: false,
      phase: :in_sync,
    }
    :discard => Machine {
      ..@stepped_down(),
      is_foreign: false,
      is_outdated: true,
      is_marked: true,
      phase: :comparing,
    }
    :stand => Machine { ..self, role: :candidate }
    :take_lead => Machine { ..self, role: :primary }
    :concede | :withdraw => @withdrawn()
    :lose_backing => Machine {
      ..if @is_without_peer() { @withdrawn() } else { self },
      is_backed: false,
    }
    :step_down => @stepped_down()
    :outdate => Machine { ..@stepped_down(), is_outdated: true }
    :use_backing => Machine {
      ..self,
      number: if @is_alone { @number } else { @number + 1 },
      is_alone: true,
      role: :primary,
      is_backed: true,
    }
    :accept(write) => Machine { ..self, waiting: @waiting + [write] }
    :write_alone => Machine {
      ..self,
      content: @next_write(),
      is_marked: true,
      waiting: rest(@waiting),
    }
    :mirror => Machine {
      ..self,
      content: @next_write(),
      in_flight: @in_flight + @waiting.first_items(1),
      waiting: rest(@waiting),
    }
    :store_write(write) => Machine { ..self, content: :written(write) }
    :confirm_write(_) => Machine { ..self, in_flight: rest(@in_flight) }
  }
}

pub spec fn Machine.sends(self, move: Move) -> Mail {
  greeting = Note.hello(@number).mail()
  again = if @phase is :stopped { greeting } else { Mail {} }
  match move {
    :meet | :discard => greeting
    :stop(_) | :become_source(_) => again
    :become_target(_) => again.then(Note.ready(@is_marked).mail())
    :start_copy(is_marked) if @is_marked or is_marked => Note.block(@content).mail()
    :store_block(_) => Note.block_stored.mail()
    :finish => Note.finish(@number + 1).mail()
    :stand if @can_mirror() => Note.may_i_lead.mail()
    :answer => if @role is :secondary { Note.consent.mail() } else { Note.veto.mail() }
    :mirror if @waiting.size > 0 => Note.write(@waiting[0]).mail()
    :store_write(write) => Note.write_stored(write).mail()
    else => Mail {}
  }
}

// The number of the write that a move acknowledges, or 0.
pub spec fn Machine.acknowledges(self, move: Move) -> Int {
  match move {
    :write_alone if @waiting.size > 0 => @waiting[0].id
    :confirm_write(write) => write.id
    else => 0
  }
}
