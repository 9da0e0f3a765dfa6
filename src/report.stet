// What the editor is told: a line for each cue that didn't pass, and a summary of each language.
import ./cues { Cue }
import ./timing

// A cue, with what every check said of it.
pub data Checked { cue: Cue, timing: timing.Findings }

pub type Verdict = passed | failed

pub fn Checked.verdict(self) -> Verdict {
  if @timing.overlaps is none and not @timing.is_too_brief { :passed } else { :failed }
}

// Returns none for a cue that passed.
pub fn Checked.line(self, language: Str) -> Text? {
  verdict = @verdict()
  if verdict is :passed { return none }

  start = cues.time_text(@cue.span.start)
  "{language} cue {@cue.number} at {start} {verdict.name}: {@findings().join("; ")}\n"
}

fn Checked.findings(self) -> List<Text> {
  var findings = List<Text>()
  if @timing.overlaps is some(number) { findings.push("overlaps cue {number}") }
  if @timing.is_too_brief { findings.push(brevity_text(@cue.span.length())) }
  findings
}

fn brevity_text(length: Int) -> Text {
  if length < 0 { "ends before it starts" } else { "too brief to see at {length} ms" }
}

// The verdicts on one language's cues so far.
pub data Tally { cue_count: Size, passed: Size = 0, failed: Size = 0 }

pub fn Tally.add(edit self, verdict: Verdict) {
  match verdict {
    :passed => @passed += 1
    :failed => @failed += 1
  }
}

pub fn Tally.line(self, language: Str) -> Text {
  "{language} finished {@cue_count.with_noun("cue", "cues")}: {@passed} passed, {@failed} failed\n"
}

pub fn exit_code(tallies: [Tally]) -> u8 {
  if tallies.any(tally => tally.failed > 0) { 1 } else { 0 }
}
