// What the editor has accepted in one language. The checks know nothing of it and find every fault,
// and this is the only place where one is hidden afterward.
import ./acceptance { Acceptance, Fault, Line }
import ./cues { Cue, Identity }
import ./report { Checked }

pub type Accepted { pub readonly lines: List<Line>, index: Set<Acceptance> }
  claim every line in @lines { @index.has(line.acceptance) }
  claim every acceptance in @index {
    any line in @lines { line.acceptance == acceptance }
  }

pub fn Accepted.new(all_lines: [Line], language: Str) -> Accepted {
  claim result.lines == all_lines.filter(line => line.language == language)

  lines = all_lines.filter(line => line.language == language)
  Accepted { index: Set.of(lines.map(line => line.acceptance)), lines }
}

fn Accepted.has(self, cue: Cue, take fault: Fault) -> Bool {
  @index.has(Acceptance { cue: cue.identity(), fault })
}

fn Accepted.has_overlap(self, cue: Cue, other: Cue) -> Bool {
  @has(cue, :overlap(other.identity())) or @has(other, :overlap(cue.identity()))
}

// Returns the cue without its accepted faults. `file` has all of the language's cues.
pub fn Accepted.hide(self, checked: Checked, file: [Cue]) -> Checked {
  cue = checked.cue
  var shown = copy checked
  if checked.timing.overlaps is some(nearest) {
    shown.timing.overlaps = @unaccepted_overlap(cue, file[..nearest])
  }

  if checked.is_too_brief_to_see() and @has(cue, :brevity) { shown.timing.is_too_brief = false }
  if checked.is_too_fast_at_a_speed() and @has(cue, :speed) { shown.reading = none }
  if checked.wording is :answered(unapproved) {
    shown.wording = :answered(unapproved.filter(term => not @has(cue, :term(term.term))))
  }

  if shown != checked { shown.has_accepted_fault = true }
  shown
}

// The timing check stops at the nearest overlap, and an accepted one mustn't hide those behind it.
fn Accepted.unaccepted_overlap(self, cue: Cue, earlier: [Cue]) -> Size? {
  earlier
    .find_last_where(other => other.span.overlaps(cue.span) and not @has_overlap(cue, other))
    .map(index => Size(index + 1))
}

// Returns the numbers of the lines that name a cue which isn't in `file`.
pub fn Accepted.stale_lines(self, file: [Cue]) -> List<Int> {
  if @lines.is_empty() { return [] }

  present = Set.of(file.map(cue => cue.identity()))
  @lines.filter(line => is_stale(line.acceptance, present)).map(line => line.number)
}

fn is_stale(acceptance: Acceptance, present: Set<Identity>) -> Bool {
  not present.has(acceptance.cue)
    or (acceptance.fault is :overlap(other) and not present.has(other))
}
