import random
import ./cues { Cue, Span }
import ./timing

fn checked_cue(number: Size) -> Checked {
  Checked {
    cue: Cue { number, span: Span { start: 0, end: 1000 }, text: "", written: "" },
    timing: timing.Findings { starts_before: none, overlaps: none, length: none },
    reading: none,
    wording: :answered([]),
  }
}

test "cues come out in order, whatever order they went in" (count: u8, seed: u64) {
  in_order = List.filled_by(count, index => Size(index + 1))
  var shuffled = copy in_order, rng = random.new(seed)
  rng.shuffle(edit shuffled)

  var collator = Collator.new(), released = List<Size>()
  for number in shuffled {
    collator.add(checked_cue(number))
    while collator.next() is some(checked) { released.push(checked.cue.number) }
  }

  expect released == in_order
}
