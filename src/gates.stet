// Decides when a language's next cue may enter its pipeline: when there's room, and never once the
// language is canceled.
//
// The queues' sizes aren't enough to limit a pipeline. While the glossary is slow over one cue, the
// later ones get past it and wait in the collator, and they could pile up there without end.
import tasks

// ## One language's gate

type Gate { capacity: Int, admitted: Size = 0, reported: Size = 0, is_canceled: Bool = false }
  // The pipeline never has more cues in it than its capacity.
  claim @reported <= @admitted <= @reported + @capacity

  // A cancel is final, and no cue gets in after it.
  claim every method {
    if old @is_canceled { @is_canceled and @admitted == old @admitted }
  }

type Admission = admitted | canceled

// Returns none if the cue has to wait for room.
fn Gate.admit(edit self) -> Admission? {
  claim (result == :canceled) == old @is_canceled
  claim (result == :admitted)
    == (not old @is_canceled and old @admitted - old @reported < old @capacity)
  claim self
    == Gate { ..old self, admitted: old @admitted + if result == :admitted { 1 } else { 0 } }

  if @is_canceled { return :canceled }
  if @admitted - @reported >= @capacity { return none }
  @admitted += 1
  :admitted
}

fn Gate.mark_reported(edit self) {
  require @reported < @admitted
  claim self == Gate { ..old self, reported: old @reported + 1 }

  @reported += 1
}

fn Gate.cancel(edit self) {
  claim self == Gate { ..old self, is_canceled: true }

  @is_canceled = true
}

// ## The gates that the tasks share

pub type AllGates { by_language: Map<Text, Gate> }
  // No method, including one that's added later, can reopen a canceled language.
  claim every method {
    every language, gate in old @by_language {
      if gate.is_canceled {
        @by_language.get(language) is some(later)
          and later.is_canceled
          and later.admitted == gate.admitted
      }
    }
  }

pub shared port Gates = AllGates { try_admit, mark_reported, cancel }

const changed = tasks.Notify.new()

pub fn AllGates.new(languages: [Text], capacity: Int) -> AllGates {
  require capacity >= 1

  // Each language starts with an open, empty gate of its own, and there are no others.
  claim every language in languages { result.by_language.get(language) == Gate { capacity } }
  claim every language, _ in result.by_language { languages.has(language) }

  AllGates { by_language: Map.of(languages, language => (language, Gate { capacity })) }
}

spec fn are_others_unchanged(earlier: AllGates, later: AllGates, language: Str) -> Bool {
  every other: Text {
    other == language or later.by_language.get(other) == earlier.by_language.get(other)
  }
}

fn AllGates.try_admit(edit self, language: Str) -> Admission? {
  // Only this language's gate decides, and only it counts the cue.
  claim (old @by_language).get(language) is some(gate)
    and (result == :canceled) == gate.is_canceled
    and (result == :admitted)
      == (not gate.is_canceled and gate.admitted - gate.reported < gate.capacity)
    and @by_language.get(language)
      == Gate { ..gate, admitted: gate.admitted + if result == :admitted { 1 } else { 0 } }
  claim are_others_unchanged(old self, self, language)

  edit gate = @by_language.get(language) else panic("every language has a gate")
  gate.admit()
}

// Makes room for another cue.
pub fn AllGates.mark_reported(edit self, language: Str) {
  claim (old @by_language).get(language) is some(gate)
    and @by_language.get(language) == Gate { ..gate, reported: gate.reported + 1 }
  claim are_others_unchanged(old self, self, language)

  edit gate = @by_language.get(language) else panic("every language has a gate")
  gate.mark_reported()
  changed.wake_all()
}

// Returns how many cues the language has admitted, or none if there's no such language.
pub fn AllGates.cancel(edit self, language: Str) -> Size? {
  claim if (old @by_language).get(language) is some(gate) {
    @by_language.get(language) == Gate { ..gate, is_canceled: true } and result == gate.admitted
  } else {
    result is none and not @by_language.has(language)
  }

  claim are_others_unchanged(old self, self, language)

  edit gate = @by_language.get(language) else return none
  gate.cancel()
  changed.wake_all()
  gate.admitted
}

// Waits for room in the language's pipeline, and counts one more cue as in it. Returns false if the
// language is canceled, or the whole run is ending.
pub fn admit(language: Str) -> Bool {
  claim before Gates.try_admit(asked) { asked == language }

  // A cue gets in just when its gate has counted it, which a canceled one never does.
  claim result == (Gates.try_admit returned :admitted)

  while tasks.may_wait() {
    if Gates.try_admit(language) is some(admission) { return admission is :admitted }
    _ = changed.wait()
  }

  false
}
