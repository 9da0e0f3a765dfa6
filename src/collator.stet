// Puts checked cues back in cue order, since the glossary answers in any order.
import ./report { Checked }

pub type Collator {
  pub readonly released: Size = 0,  // Cues 1 to `released` have come out.
  held: Map<Int, Checked> = Map(),  // The later cues that are ready, by number.
}
  claim every number, checked in @held { checked.cue.number == number and number > @released }

pub fn Collator.new() -> Collator {
  claim result.released == 0 and result.held.is_empty()

  Collator {}
}

pub fn Collator.add(edit self, take checked: Checked) {
  // Only a bug could send a cue through the pipeline twice.
  require checked.cue.number > @released and not @held.has(checked.cue.number)

  claim @released == old @released
  claim @held.get(old checked.cue.number) == old checked
  claim every other: Int {
    other == old checked.cue.number or @held.get(other) == (old @held).get(other)
  }

  number = checked.cue.number
  @held[number] = checked
}

// Returns the next cue in order, or none if it isn't ready yet.
pub fn Collator.next(edit self) -> Checked? {
  // No cue is skipped or repeated, and none is kept back once its turn has come.
  claim result == (old @held).get(old @released + 1)
  claim if result is some(checked) {
    checked.cue.number == old @released + 1 and @released == old @released + 1
  } else {
    @released == old @released
  }

  claim every later: Int {
    later <= @released or @held.get(later) == (old @held).get(later)
  }

  checked = try @held.swap_remove(@released + 1)
  @released += 1
  checked
}
