fn check_all(times: [(Time, Time)]) -> List<Findings> {
  var timeline = Timeline.new(), all = List<Findings>()
  for (start, end) in times { all.push(timeline.check(Span { start, end }, 833ms)) }
  all
}

fn overlaps(times: [(Time, Time)]) -> List<Size?> { check_all(times).map(found => found.overlaps) }

test "cues may touch, but not share a millisecond" {
  expect overlaps([(0, 1000), (1000, 2000), (1999, 3000)]) == [none, none, 2]
  expect overlaps([(0, 1000), (0, 1000)]) == [none, 1]
}

test "a long cue overlaps every cue under it" {
  expect overlaps([(0, 9000), (1000, 2000), (3000, 4000), (9000, 9900)]) == [none, 1, 1, none]
}

test "a cue with a mistyped hour doesn't spoil the ones after it" {
  expect overlaps([(3_600_000, 3_601_000), (1000, 2000), (1500, 2500)]) == [none, none, 2]
}

test "a cue that's never on screen has a fault in its length, and overlaps nothing" {
  expect check_all([(0, 9000), (5000, 5000), (6000, 2000)])[1..] == [
    Findings { starts_before: none, overlaps: none, length: :too_brief },
    Findings { starts_before: none, overlaps: none, length: :ends_before_start },
  ]
}

test "a cue of exactly the shortest duration is long enough" {
  expect check_all([(0, 833), (1000, 1832)]).map(found => found.length) == [none, :too_brief]
}
