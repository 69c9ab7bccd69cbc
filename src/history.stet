// Generations, and the rule that decides from two disks' histories which way to copy.
import json { Json }
import ./volume { Side }

// Stands for the random identifier that a volume gets when it's created.
pub type Volume = ours | foreign

// A stretch of a volume's life. One begins when a server carries on alone, and another when a
// resynchronization ends.
pub data Generation { volume: Volume, number: Size, author: Side }

pub Generation is Json

pub Generation is Shown {
  fn text(self) -> Text {
    "{if @volume is :ours { "g" } else { "x" }}{@number}{@author.name}"
  }
}

// Oldest first, and all of one volume. A blank disk has none.
pub type History = List<Generation> where is_one_line(it)

fn is_one_line(history: [Generation]) -> Bool {
  newest = history.last() else return true
  history.all(past => past.volume == newest.volume and past.number <= newest.number)
}

// What a server tells its peer when they meet.
pub data Summary {
  history: History,
  is_outdated: Bool = false,
  is_primary: Bool = false,
  has_marks: Bool = false,
}

pub table Ground | text: Str {
  newer          | "its history continues the other's"
  other_outdated | "same generation, and the other is outdated"
  primary        | "same generation, and it is the primary"
  marked         | "same generation, and it has interrupted writes"
  tie            | "same generation, and nothing to choose between them"
}

pub table Obstacle | text: Str {
  unrelated        | "the histories are unrelated"
  source_outdated  | "the only possible source is outdated"
}

pub type Plan = copy_from(Side, Ground) | stop(Obstacle)

// Whether a disk with `history` has been through the generation that `other` is in now.
fn continues(history: [Generation], other: [Generation]) -> Bool {
  current = other.last() else return true
  history.has(current)
}

// Within one generation both disks hold every acknowledged write, so either is a safe source
// unless it's outdated. Preferring the primary lets it keep its role.
table break_tie(outdated: (Bool, Bool), primary: (Bool, Bool), marked: (Bool, Bool)) -> Plan {
  (true, true)  | _             | _             => :stop(:source_outdated)
  (false, true) | _             | _             => :copy_from(:a, :other_outdated)
  (true, false) | _             | _             => :copy_from(:b, :other_outdated)
  _             | (true, _)     | _             => :copy_from(:a, :primary)
  _             | (false, true) | _             => :copy_from(:b, :primary)
  _             | _             | (true, _)     => :copy_from(:a, :marked)
  _             | _             | (false, true) => :copy_from(:b, :marked)
  _             | _             | _             => :copy_from(:a, :tie)
}

// Both servers call this with the same two summaries, so they reach the same plan.
pub fn plan(a: Summary, b: Summary) -> Plan {
  // An outdated disk is never the source.
  claim if result is :copy_from(:a, _) { not a.is_outdated }
  claim if result is :copy_from(:b, _) { not b.is_outdated }

  // No copy overwrites a generation that the source hasn't been through.
  claim if result is :copy_from(:a, _) and b.history.last() is some(lost) { a.history.has(lost) }
  claim if result is :copy_from(:b, _) and a.history.last() is some(lost) { b.history.has(lost) }

  // Histories with nothing in common stop the copy.
  claim if a.history.size > 0 and b.history.size > 0 {
    if every generation in a.history { not b.history.has(generation) } {
      result == :stop(:unrelated)
    }
  }

  // A disk that's ahead and isn't outdated is the source.
  claim if is_ahead(a, b) and not a.is_outdated { result == :copy_from(:a, :newer) }
  claim if is_ahead(b, a) and not b.is_outdated { result == :copy_from(:b, :newer) }

  match (continues(a.history, b.history), continues(b.history, a.history)) {
    (false, false) => :stop(:unrelated)
    (true, false) => if a.is_outdated { :stop(:source_outdated) } else { :copy_from(:a, :newer) }
    (false, true) => if b.is_outdated { :stop(:source_outdated) } else { :copy_from(:b, :newer) }
    (true, true) => break_tie(
      (a.is_outdated, b.is_outdated),
      (a.is_primary, b.is_primary),
      (a.has_marks, b.has_marks),
    )
  }
}

spec fn is_ahead(one: Summary, other: Summary) -> Bool {
  newest = one.history.last() else return false
  theirs = other.history.last() else return true
  one.history.has(theirs) and not other.history.has(newest)
}
