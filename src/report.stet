// What the editor is told: a line for each cue that didn't pass, and a summary of each language.
import printf
import ./cues { Cue }
import ./glossary
import ./speed
import ./timing

// A cue, with what every check said of it.
pub data Checked {
  cue: Cue,
  timing: timing.Findings,
  too_fast: speed.TooFast?,
  wording: glossary.Answer,
}

pub type Verdict = passed | failed | unchecked

pub fn Checked.verdict(self) -> Verdict {
  claim (result is :passed)
    == (@timing.overlaps is none
      and not @timing.is_too_brief
      and @too_fast is none
      and @wording is :answered(terms)
      and terms.is_empty())
  claim (result is :unchecked) == (@wording is :unanswered(_))

  :answered(unapproved) = @wording else return :unchecked
  is_mistimed = @timing.overlaps is not none or @timing.is_too_brief
  if is_mistimed or @too_fast is not none or not unapproved.is_empty() { :failed } else { :passed }
}

// Returns none for a cue that passed.
pub fn Checked.line(self, language: Str) -> Text? {
  verdict = @verdict()
  if verdict is :passed { return none }

  // The glossary's words mustn't be able to add a line to the report, or to control a terminal.
  findings = printf.replace_control_chars(@findings().join("; "))
  "{language} {place(@cue)} {verdict.name}: {findings}\n"
}

fn place(cue: Cue) -> Text { "cue {cue.number} at {cues.time_text(cue.span.start)}" }

fn Checked.findings(self) -> List<Text> {
  var findings = List<Text>()
  if @timing.overlaps is some(number) { findings.push("overlaps cue {number}") }
  if @timing.is_too_brief { findings.push(brevity_text(@cue.span.length())) }
  if @too_fast is some(too_fast) { findings.push(speed_text(too_fast)) }
  match @wording {
    :answered(unapproved) => for term in unapproved { findings.push(term_text(term)) }
    :unanswered(reason) => findings.push("no answer from the glossary ({reason})")
  }

  findings
}

fn brevity_text(length: Int) -> Text {
  if length < 0 { "ends before it starts" } else { "too brief to see at {length} ms" }
}

fn speed_text(too_fast: speed.TooFast) -> Text {
  needed = too_fast.speed else return "no time to read it"
  "too fast at {needed} characters a second (limit {too_fast.limit})"
}

fn term_text(term: glossary.Term) -> Text {
  approved = term.approved else return "\"{term.term}\" isn't approved"
  "\"{term.term}\" should be \"{approved}\""
}

// The verdicts on one language's cues so far.
pub data Tally { cue_count: Size, passed: Size = 0, failed: Size = 0, unchecked: Size = 0 }

pub fn Tally.add(edit self, verdict: Verdict) {
  claim @cue_count == old @cue_count
  claim @passed == old @passed + if verdict is :passed { 1 } else { 0 }
  claim @failed == old @failed + if verdict is :failed { 1 } else { 0 }
  claim @unchecked == old @unchecked + if verdict is :unchecked { 1 } else { 0 }

  match verdict {
    :passed => @passed += 1
    :failed => @failed += 1
    :unchecked => @unchecked += 1
  }
}

pub fn Tally.total(self) -> Int { @passed + @failed + @unchecked }

// `first_left_out` is the cue that a canceled language stopped before.
pub fn Tally.line(self, language: Str, first_left_out: read Cue?) -> Text {
  all_cues = if @cue_count == 1 { "1 cue" } else { "{@cue_count} cues" }
  counts = "{@passed} passed, {@failed} failed, {@unchecked} unchecked"
  cue = first_left_out else return "{language} finished {all_cues}: {counts}\n"
  "{language} canceled before {place(cue)}, after {@total()} of {all_cues}: {counts}\n"
}

// Returns 0 if every cue passed, 1 if every cue was checked and some failed, and otherwise 3.
pub fn exit_code(tallies: [Tally]) -> u8 {
  claim (result == 0)
    == every tally in tallies { tally.passed == tally.cue_count and tally.failed == 0 }

  if tallies.any(tally => tally.passed + tally.failed != tally.cue_count) { return 3 }
  if tallies.any(tally => tally.failed > 0) { 1 } else { 0 }
}
