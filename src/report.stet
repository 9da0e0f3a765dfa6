// What the editor is told: a line for each cue that's failed or unchecked, and a summary of each
// language.
import printf
import ./accept_format { Acceptance }
import ./cues { Cue }
import ./glossary
import ./speed
import ./timing

// A cue, with what every check said of it.
pub data Checked {
  cue: Cue,
  timing: timing.Findings,
  reading: speed.Fault?,
  wording: glossary.Answer,
  has_accepted_fault: Bool = false,  // Such a fault has been taken out of the fields above.
}

pub type Verdict = passed | accepted | failed | unchecked

pub fn Checked.verdict(self) -> Verdict {
  claim (result is :passed | :accepted)
    == (@timing.starts_before is none
      and @timing.overlaps is none
      and @timing.length is none
      and @reading is none
      and @wording is :answered(terms)
      and terms.is_empty())
  claim if result is :passed | :accepted { (result is :accepted) == @has_accepted_fault }
  claim (result is :unchecked) == (@wording is :unanswered(_) | :not_asked)

  :answered(unapproved) = @wording else return :unchecked
  is_mistimed =
    @timing.starts_before is not none or @timing.overlaps is not none or @timing.length is not none
  if is_mistimed or @reading is not none or not unapproved.is_empty() { return :failed }
  if @has_accepted_fault { :accepted } else { :passed }
}

// Returns none for a cue that passed or was accepted.
pub fn Checked.line(self, language: Str) -> Text? {
  claim (result is none) == (@verdict() is :passed | :accepted)

  // The line names the language, the cue and the verdict, and then has all of its findings.
  claim if result is some(line) {
    line == "{language} {place(@cue)} {@verdict().name}: {listed(@findings())}\n"
  }

  verdict = @verdict()
  if verdict is :passed | :accepted { return none }
  "{language} {place(@cue)} {verdict.name}: {listed(@findings())}\n"
}

fn listed(findings: [Text]) -> Text {
  // The glossary's words mustn't be able to add a line to the report, or to control a terminal.
  claim every byte in result.bytes { byte >= ' ' and byte != 127 }

  // Nothing else is changed or left out.
  claim result.chars.remaining()
    == findings.join("; ").chars
      .remaining()
      .map(c => if c.is_unsafe_to_print() { '\u{fffd}' } else { c })

  printf.replace_control_chars(findings.join("; "))
}

fn place(cue: Cue) -> Text { "cue {cue.number} at {cues.time_text(cue.span.start)}" }

fn Checked.findings(self) -> List<Text> {
  // Each fault is listed, whatever others the cue has. A start that's out of order comes first.
  claim if @timing.starts_before is some(number) { result.first() == "starts before cue {number}" }
  claim if @timing.overlaps is some(number) { result.has("overlaps cue {number}") }
  claim if @timing.length is some(fault) {
    result.has(length_text(fault, @cue.span.end - @cue.span.start))
  }

  claim if @reading is some(fault) { result.has(reading_text(fault)) }
  claim match @wording {
    :answered(unapproved) => every term in unapproved { result.has(term_text(term)) }
    :unanswered(reason) => result.has("no answer from the glossary ({reason})")
    :not_asked => result.last() == "not asked, since the glossary wasn't answering"
  }

  // Nothing else is, and no cue is held back without a reason.
  claim result.size
    == [
      @timing.starts_before is not none,
      @timing.overlaps is not none,
      @timing.length is not none,
      @reading is not none,
    ].count(is_fault => is_fault)
      + if @wording is :answered(unapproved) { unapproved.size } else { 1 }
  claim result.is_empty() == (@verdict() is :passed | :accepted)

  var findings = List<Text>()
  if @timing.starts_before is some(number) { findings.push("starts before cue {number}") }
  if @timing.overlaps is some(number) { findings.push("overlaps cue {number}") }
  if @timing.length is some(fault) { findings.push(length_text(fault, @cue.span.length())) }
  if @reading is some(fault) { findings.push(reading_text(fault)) }
  match @wording {
    :answered(unapproved) => for term in unapproved { findings.push(term_text(term)) }
    :unanswered(reason) => findings.push("no answer from the glossary ({reason})")
    :not_asked => findings.push("not asked, since the glossary wasn't answering")
  }

  findings
}

fn length_text(fault: timing.LengthFault, length_ms: Int) -> Text {
  match fault {
    :too_brief => "too brief to see at {length_ms} ms"
    :ends_before_start => "ends before it starts"
  }
}

fn reading_text(fault: speed.Fault) -> Text {
  match fault {
    :no_text => "has no text"
    :no_time => "no time to read it"
    :too_fast(found) => "too fast at {found.speed} characters a second (limit {found.limit})"
  }
}

fn term_text(term: glossary.Term) -> Text {
  approved = term.approved else return "\"{term.term}\" isn't approved"
  "\"{term.term}\" should be \"{approved}\""
}

// Returns an acceptance for each fault that can have one, in the order of the cue's line. `file`
// has all of the language's cues.
pub fn Checked.offers(self, file: [Cue]) -> List<Acceptance> {
  // Each offer is for this cue as it's written, and for a fault that it has.
  claim every offer in result {
    offer.cue.span == @cue.span
      and offer.cue.written == @cue.written
      and @has_fault(offer.fault, file)
  }

  // No such fault is left out.
  claim every fault: accept_format.Fault {
    if @has_fault(fault, file) {
      any offer in result { offer.fault == fault }
    }
  }

  var faults = List<accept_format.Fault>()
  if @timing.overlaps is some(number) { faults.push(:overlap(file[number - 1].identity())) }
  if @timing.length == :too_brief { faults.push(:brevity) }
  if @reading is some(:too_fast(_)) { faults.push(:speed) }
  if @wording is :answered(unapproved) {
    for term in unapproved { faults.push(:term(term.term)) }
  }

  faults.map(fault => Acceptance { cue: @cue.identity(), fault })
}

spec fn Checked.has_fault(self, fault: accept_format.Fault, file: [Cue]) -> Bool {
  match fault {
    :overlap(other) => @timing.overlaps is some(number)
      and file.get(number - 1) is some(earlier)
      and other.span == earlier.span
      and other.written == earlier.written
    :brevity => @timing.length == :too_brief
    :speed => @reading is some(:too_fast(_))
    :term(text) => @wording is :answered(terms) and any term in terms { term.term == text }
  }
}

// Returns the cue's line and any offers, as one text so that no other language can come between.
pub fn Checked.entry(self, language: Str, file: [Cue], is_offering: Bool) -> Text? {
  claim (result is none) == (@line(language) is none)
  claim if result is some(entry) and @line(language) is some(line) {
    entry == if is_offering { line + offer_lines(@offers(file), language) } else { line }
  }

  line = try @line(language)
  if is_offering { line + offer_lines(@offers(file), language) } else { line }
}

fn offer_lines(offers: [Acceptance], language: Str) -> Text {
  offers.map(offer => offer.line(language)).join("")
}

pub fn stale_text(language: Str, line_numbers: [Int]) -> Text {
  line_numbers.map(number => "{language} acceptance on line {number} matches no cue\n").join("")
}

// The verdicts on one language's cues so far.
pub type Tally {
  pub readonly cue_count: Size,
  pub readonly passed: Size = 0,
  pub readonly accepted: Size = 0,
  pub readonly failed: Size = 0,
  pub readonly unchecked: Size = 0,
}
  claim @passed + @accepted + @failed + @unchecked <= @cue_count

pub fn Tally.new(cue_count: Size) -> Tally {
  claim result == Tally { cue_count, passed: 0, accepted: 0, failed: 0, unchecked: 0 }

  Tally { cue_count }
}

pub fn Tally.add(edit self, verdict: Verdict) {
  // Only a bug could give a language more verdicts than it has cues.
  require @total() < @cue_count

  claim @cue_count == old @cue_count
  claim @passed == old @passed + if verdict is :passed { 1 } else { 0 }
  claim @accepted == old @accepted + if verdict is :accepted { 1 } else { 0 }
  claim @failed == old @failed + if verdict is :failed { 1 } else { 0 }
  claim @unchecked == old @unchecked + if verdict is :unchecked { 1 } else { 0 }

  match verdict {
    :passed => @passed += 1
    :accepted => @accepted += 1
    :failed => @failed += 1
    :unchecked => @unchecked += 1
  }
}

pub fn Tally.total(self) -> Int { @passed + @accepted + @failed + @unchecked }

// `first_left_out` is the cue that a canceled language stopped before.
pub fn Tally.line(self, language: Str, first_left_out: read Cue?, is_accepting: Bool) -> Text {
  all_cues = if @cue_count == 1 { "1 cue" } else { "{@cue_count} cues" }
  accepted = if is_accepting { " {@accepted} accepted," } else { "" }
  counts = "{@passed} passed,{accepted} {@failed} failed, {@unchecked} unchecked"
  cue = first_left_out else return "{language} finished {all_cues}: {counts}\n"
  "{language} canceled before {place(cue)}, after {@total()} of {all_cues}: {counts}\n"
}

// Returns 0 if every cue passed or was accepted, 1 if every cue was checked and some failed, and
// otherwise 3.
pub fn exit_code(tallies: [Tally]) -> u8 {
  claim (result == 0) == every tally in tallies {
    tally.passed + tally.accepted == tally.cue_count and tally.failed == 0
  }

  // Failures are never all that's reported while a cue is unchecked, or was left out.
  claim (result == 3) == any tally in tallies { not is_all_checked(tally) }
  claim (result == 1)
    == (tallies.all(tally => is_all_checked(tally)) and tallies.any(tally => tally.failed > 0))
  claim result is 0 | 1 | 3

  if tallies.any(tally => tally.passed + tally.accepted + tally.failed != tally.cue_count) {
    return 3
  }

  if tallies.any(tally => tally.failed > 0) { 1 } else { 0 }
}

spec fn is_all_checked(tally: Tally) -> Bool {
  tally.unchecked == 0
    and tally.passed + tally.accepted + tally.failed + tally.unchecked == tally.cue_count
}
