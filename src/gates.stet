// Decides when a language's next cue may enter its pipeline: when there's room, and never once the
// language is canceled.
//
// The queues' sizes aren't enough to limit a pipeline. While the glossary is slow over one cue, the
// later ones get past it and wait in the collator, and they could pile up there without end.
import tasks

// ## One language's gate

type Gate { capacity: Int, admitted: Size = 0, reported: Size = 0, is_canceled: Bool = false }
  // The pipeline never has more cues in it than its capacity.
  claim @reported <= @admitted <= @reported + @capacity

  // A cancel is final, and no cue gets in after it.
  claim every method {
    if old @is_canceled { @is_canceled and @admitted == old @admitted }
  }

type Admission = admitted | canceled

// Returns none if the cue has to wait for room.
fn Gate.admit(edit self) -> Admission? {
  claim (result == :canceled) == old @is_canceled
  claim (result == :admitted)
    == (not old @is_canceled and old @admitted - old @reported < old @capacity)
  claim self
    == Gate { ..old self, admitted: old @admitted + if result == :admitted { 1 } else { 0 } }

  if @is_canceled { return :canceled }
  if @admitted - @reported >= @capacity { return none }
  @admitted += 1
  :admitted
}

fn Gate.mark_reported(edit self) {
  require @reported < @admitted
  claim self == Gate { ..old self, reported: old @reported + 1 }

  @reported += 1
}

fn Gate.cancel(edit self) {
  claim self == Gate { ..old self, is_canceled: true }

  @is_canceled = true
}

// ## The gates that the tasks share

pub type AllGates { by_language: Map<Text, Gate> }

pub shared port Gates = AllGates { try_admit, mark_reported, cancel }

const changed = tasks.Notify.new()

pub fn AllGates.new(languages: [Text], capacity: Int) -> AllGates {
  require capacity >= 1

  AllGates { by_language: Map.of(languages, language => (language, Gate { capacity })) }
}

fn AllGates.try_admit(edit self, language: Str) -> Admission? {
  edit gate = @by_language.get(language) else panic("every language has a gate")
  gate.admit()
}

// Makes room for another cue.
pub fn AllGates.mark_reported(edit self, language: Str) {
  edit gate = @by_language.get(language) else panic("every language has a gate")
  gate.mark_reported()
  changed.wake_all()
}

// Returns how many cues the language has admitted, or none if there's no such language.
pub fn AllGates.cancel(edit self, language: Str) -> Size? {
  claim if (old @by_language).has(language) {
    @by_language.get(language) is some(gate) and gate.is_canceled and result == gate.admitted
  } else {
    result is none
  }

  // The other languages aren't disturbed.
  claim every other: Text {
    other == language or @by_language.get(other) == (old @by_language).get(other)
  }

  edit gate = @by_language.get(language) else return none
  gate.cancel()
  changed.wake_all()
  gate.admitted
}

// Waits for room in the language's pipeline, and counts one more cue as in it. Returns false if the
// language is canceled, or the whole run is ending.
pub fn admit(language: Str) -> Bool {
  changed.wait_for_item(() => Gates.try_admit(language)) is :ok(:admitted)
}
