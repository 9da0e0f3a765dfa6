// What the editor is told: a line for each cue that didn't pass, and a summary of each language.
import ./cues { Cue }
import ./speed
import ./timing

// A cue, with what every check said of it.
pub data Checked { cue: Cue, timing: timing.Findings, too_fast: speed.TooFast? }

pub type Verdict = passed | failed

pub fn Checked.verdict(self) -> Verdict {
  if @timing.overlaps is none and not @timing.is_too_brief and @too_fast is none {
    :passed
  } else {
    :failed
  }
}

// Returns none for a cue that passed.
pub fn Checked.line(self, language: Str) -> Text? {
  verdict = @verdict()
  if verdict is :passed { return none }

  start = cues.time_text(@cue.span.start)
  "{language} cue {@cue.number} at {start} {verdict.name}: {@findings().join("; ")}\n"
}

fn Checked.findings(self) -> List<Text> {
  var findings = List<Text>()
  if @timing.overlaps is some(number) { findings.push("overlaps cue {number}") }
  if @timing.is_too_brief { findings.push(brevity_text(@cue.span.length())) }
  if @too_fast is some(too_fast) { findings.push(speed_text(too_fast)) }
  findings
}

fn brevity_text(length: Int) -> Text {
  if length < 0 { "ends before it starts" } else { "too brief to see at {length} ms" }
}

fn speed_text(too_fast: speed.TooFast) -> Text {
  needed = too_fast.speed else return "no time to read it"
  "too fast at {needed} characters a second (limit {too_fast.limit})"
}

// The verdicts on one language's cues so far.
pub data Tally { cue_count: Size, passed: Size = 0, failed: Size = 0 }

pub fn Tally.add(edit self, verdict: Verdict) {
  match verdict {
    :passed => @passed += 1
    :failed => @failed += 1
  }
}

pub fn Tally.line(self, language: Str) -> Text {
  "{language} finished {@cue_count.with_noun("cue", "cues")}: {@passed} passed, {@failed} failed\n"
}

pub fn exit_code(tallies: [Tally]) -> u8 {
  if tallies.any(tally => tally.failed > 0) { 1 } else { 0 }
}
