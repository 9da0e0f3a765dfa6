// Decides when a language's next cue may enter its pipeline.
//
// The queues' sizes aren't enough to limit a pipeline. While the glossary is slow over one cue, the
// later ones get past it and wait in the collator, and they could pile up there without end.
import tasks

// ## One language's gate

type Gate { capacity: Int, admitted: Size = 0, reported: Size = 0 }
  // The pipeline never has more cues in it than its capacity.
  claim @reported <= @admitted <= @reported + @capacity

type Admission = admitted | full

fn Gate.admit(edit self) -> Admission {
  claim (result is :admitted) == (old @admitted - old @reported < old @capacity)
  claim self
    == Gate { ..old self, admitted: old @admitted + if result is :admitted { 1 } else { 0 } }

  if @admitted - @reported >= @capacity { return :full }
  @admitted += 1
  :admitted
}

fn Gate.mark_reported(edit self) {
  require @reported < @admitted
  claim self == Gate { ..old self, reported: old @reported + 1 }

  @reported += 1
}

// ## The gates that the tasks share

pub type AllGates { by_language: Map<Text, Gate> }

pub shared port Gates = AllGates { try_admit, mark_reported }

const changed = tasks.Notify.new()

pub fn AllGates.new(languages: [Text], capacity: Int) -> AllGates {
  require capacity >= 1

  AllGates { by_language: Map.of(languages, language => (language, Gate { capacity })) }
}

fn AllGates.try_admit(edit self, language: Str) -> Admission {
  edit gate = @by_language.get(language) else panic("every language has a gate")
  gate.admit()
}

// Makes room for another cue.
pub fn AllGates.mark_reported(edit self, language: Str) {
  edit gate = @by_language.get(language) else panic("every language has a gate")
  gate.mark_reported()
  changed.wake_all()
}

// Waits for room in the language's pipeline, and counts one more cue as in it. Returns false if the
// whole run is ending.
pub fn admit(language: Str) -> Bool {
  changed.wait_until(() => Gates.try_admit(language) is :admitted)
}
