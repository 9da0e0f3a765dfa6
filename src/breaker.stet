// Decides when a language gives up on the glossary, as --give-up asks.

pub type Limit = Int where it >= 1

// Counts the cues in a row that have had no answer. With no limit, it never gives up.
pub type Breaker { limit: Limit?, unanswered: Size = 0 }

pub fn Breaker.new(limit: Limit?) -> Breaker { Breaker { limit } }

pub fn Breaker.has_given_up(self) -> Bool { @limit is some(limit) and @unanswered >= limit }

// Counts a cue whose last attempt has just ended.
pub fn Breaker.record(edit self, was_answered: Bool) {
  // A late answer, to a cue that was already being asked about, mustn't restart the asking.
  if @has_given_up() { return }

  @unanswered = if was_answered { 0 } else { @unanswered + 1 }
}
