// Decides when a language gives up on the glossary, as --give-up asks.

pub type Limit = Int where it >= 1

// Counts the cues in a row that have had no answer. With no limit, it never gives up.
pub type Breaker {
  pub readonly limit: Limit?,
  unanswered: Size = 0,
  // Whether each cue so far had an answer, in the order that they ended.
  history: ProofOnly<List<Bool>> = proof_only([]),
}
  claim if @limit is some(limit) {
    if @unanswered >= limit {
      has_unanswered_run(@history, limit)
    } else {
      not has_unanswered_run(@history, limit) and ends_with_just(@history, @unanswered)
    }
  }

  // Giving up is final, whatever answers come later.
  claim every method {
    @limit == old @limit and if (old self).has_given_up() { @has_given_up() }
  }

pub fn Breaker.new(limit: Limit?) -> Breaker {
  claim result.limit == limit and result.history.is_empty()

  Breaker { limit }
}

pub fn Breaker.has_given_up(self) -> Bool {
  claim result == (@limit is some(limit) and has_unanswered_run(@history, limit))

  // While the glossary answers for every cue, no limit stops the asking.
  claim if (every was_answered in @history { was_answered }) { not result }

  @is_at_limit()
}

// `record` needs this too. It can't call `has_given_up`, since the pipeline's claims take every
// call of that for a decision about a cue.
fn Breaker.is_at_limit(self) -> Bool { @limit is some(limit) and @unanswered >= limit }

// Counts a cue whose last attempt has just ended.
pub fn Breaker.record(edit self, was_answered: Bool) {
  claim @history == old @history + [was_answered]

  // A late answer, to a cue that was already being asked about, mustn't restart the asking.
  if not @is_at_limit() {
    @unanswered = if was_answered { 0 } else { @unanswered + 1 }
  }

  @history = proof_only(@history + [was_answered])
}

// ## What the claims mean

// At some point, `count` cues in a row had no answer.
spec fn has_unanswered_run(history: [Bool], count: Int) -> Bool {
  any end in 0..=history.size { is_unanswered_run(history, end - count, end) }
}

spec fn is_unanswered_run(history: [Bool], start: Int, end: Int) -> Bool {
  0 <= start and end <= history.size and every index in start..end { not history[index] }
}

// The last `count` cues had no answer, and any cue just before them had one.
spec fn ends_with_just(history: [Bool], count: Int) -> Bool {
  0 <= count
    and is_unanswered_run(history, history.size - count, history.size)
    and (count == history.size or history[history.size - count - 1])
}
