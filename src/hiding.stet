// Hides the faults that the editor has accepted in one language. The checks know nothing of those
// and find every fault, and this is the only place where one is hidden afterward.
import ./accept_format { Acceptance, Fault, Line }
import ./cues { Cue, Identity }
import ./report { Checked }

pub type Accepted { pub readonly lines: List<Line>, index: Set<Acceptance> }
  claim every line in @lines { @index.has(line.acceptance) }
  claim every acceptance in @index {
    any line in @lines { line.acceptance == acceptance }
  }

pub fn Accepted.new(all_lines: [Line], language: Str) -> Accepted {
  claim result.lines == all_lines.filter(line => line.language == language)

  lines = all_lines.filter(line => line.language == language)
  Accepted { index: Set.of(lines.map(line => line.acceptance)), lines }
}

fn Accepted.has(self, cue: Cue, take fault: Fault) -> Bool {
  claim result == is_given(@lines, cue, old fault)

  @index.has(Acceptance { cue: cue.identity(), fault })
}

fn Accepted.has_overlap(self, cue: Cue, other: Cue) -> Bool {
  @has(cue, :overlap(other.identity())) or @has(other, :overlap(cue.identity()))
}

// Returns the cue without its accepted faults. `file` has all of the language's cues.
pub fn Accepted.hide(self, checked: Checked, file: [Cue]) -> Checked {
  // Nothing is hidden but the faults that a line accepts, and none is added.
  claim result.cue == checked.cue and result.timing.starts_before == checked.timing.starts_before
  claim if checked.timing.length == :too_brief and is_given(@lines, checked.cue, :brevity) {
    result.timing.length is none
  } else {
    result.timing.length == checked.timing.length
  }

  claim if checked.reading is some(:too_fast(_)) and is_given(@lines, checked.cue, :speed) {
    result.reading is none
  } else {
    result.reading == checked.reading
  }

  claim if checked.wording is :answered(terms) {
    result.wording is :answered(left)
      and left.size <= terms.size
      and (every term in left { terms.has(term) })
      and every term in terms {
        left.has(term) == not is_given(@lines, checked.cue, :term(term.term))
      }
  } else {
    result.wording == checked.wording
  }

  // The overlap that's left is the nearest that no line accepts, however many are in front of it.
  claim if checked.timing.overlaps is some(nearest) {
    is_nearest_unaccepted(result.timing.overlaps, @lines, checked.cue, file[..nearest])
  } else {
    result.timing.overlaps is none
  }

  // Whatever the file says, it can't pass a cue, fail a good one or stand in for the glossary.
  claim (result.verdict() is :passed) == (checked.verdict() is :passed)
  claim (result.verdict() is :unchecked) == (checked.wording is :unanswered(_) | :not_asked)
  claim if result.verdict() is :accepted {
    checked.verdict() is :failed or checked.has_accepted_fault
  }

  // A cue that no line names keeps its verdict.
  claim if checked.timing.overlaps is none
      and every line in @lines { not names(line.acceptance.cue, checked.cue) } {
    result.verdict() == checked.verdict()
  }

  cue = checked.cue
  var shown = copy checked
  if checked.timing.overlaps is some(nearest) {
    shown.timing.overlaps = @unaccepted_overlap(cue, file[..nearest])
  }

  if checked.timing.length == :too_brief and @has(cue, :brevity) { shown.timing.length = none }
  if checked.reading is some(:too_fast(_)) and @has(cue, :speed) { shown.reading = none }
  if checked.wording is :answered(unapproved) {
    shown.wording = :answered(unapproved.filter(term => not @has(cue, :term(term.term))))
  }

  if shown != checked { shown.has_accepted_fault = true }
  shown
}

// The timing check stops at the nearest overlap, and an accepted one mustn't hide those behind it.
fn Accepted.unaccepted_overlap(self, cue: Cue, earlier: [Cue]) -> Size? {
  claim is_nearest_unaccepted(result, @lines, cue, earlier)

  earlier
    .find_last_where(other => other.span.overlaps(cue.span) and not @has_overlap(cue, other))
    .map(index => Size(index + 1))
}

// Returns the numbers of the lines that name a cue which isn't in `file`.
pub fn Accepted.stale_lines(self, file: [Cue]) -> List<Int> {
  claim result
    == @lines.filter(line => not are_cues_in(line.acceptance, file)).map(line => line.number)

  if @lines.is_empty() { return [] }

  present = Set.of(file.map(cue => cue.identity()))
  prove every identity: Identity {
    present.has(identity) == any cue in file { names(identity, cue) }
  }

  prove every line in @lines {
    is_stale(line.acceptance, present) == not are_cues_in(line.acceptance, file)
  }

  @lines.filter(line => is_stale(line.acceptance, present)).map(line => line.number)
}

fn is_stale(acceptance: Acceptance, present: Set<Identity>) -> Bool {
  not present.has(acceptance.cue)
    or (acceptance.fault is :overlap(other) and not present.has(other))
}

// ## What the claims mean

spec fn names(identity: Identity, cue: Cue) -> Bool {
  identity.span == cue.span and identity.written == cue.written
}

spec fn is_given(lines: [Line], cue: Cue, fault: Fault) -> Bool {
  any line in lines {
    names(line.acceptance.cue, cue) and line.acceptance.fault == fault
  }
}

spec fn is_pair_given(lines: [Line], first: Cue, second: Cue) -> Bool {
  any line in lines {
    line.acceptance.fault is :overlap(other)
      and ((names(line.acceptance.cue, first) and names(other, second))
        or (names(line.acceptance.cue, second) and names(other, first)))
  }
}

// Each starts before both end.
spec fn collide(first: Cue, second: Cue) -> Bool {
  first.span.start < first.span.end
    and first.span.start < second.span.end
    and second.span.start < first.span.end
    and second.span.start < second.span.end
}

spec fn is_nearest_unaccepted(number: Size?, lines: [Line], cue: Cue, earlier: [Cue]) -> Bool {
  (if number is some(named) {
    1 <= named <= earlier.size
      and collide(cue, earlier[named - 1])
      and not is_pair_given(lines, cue, earlier[named - 1])
  })
    and every index in (number else 0)..earlier.size {
      if collide(cue, earlier[index]) { is_pair_given(lines, cue, earlier[index]) }
    }
}

spec fn are_cues_in(acceptance: Acceptance, file: [Cue]) -> Bool {
  (any cue in file { names(acceptance.cue, cue) })
    and if acceptance.fault is :overlap(other) {
      any cue in file { names(other, cue) }
    }
}
