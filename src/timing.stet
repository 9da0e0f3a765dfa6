// The timing check, which catches cues out of order, overlaps and cues too brief to see.
import ./cues { Span, Time }

// The ways that a cue can fall short of the minimum duration. Only the first can be accepted.
pub type LengthFault = too_brief | ends_before_start

pub data Findings {
  starts_before: Size?,  // The number of the cue just before it, if that one starts later.
  overlaps: Size?,       // The number of the nearest earlier cue that it overlaps.
  length: LengthFault?,
}

// The cues of one language that have been checked so far, in the file's order.
pub type Timeline { pub readonly spans: List<Span> = [], latest_end: Time = 0 }
  claim every span in @spans { span.end <= @latest_end }

pub fn Timeline.new() -> Timeline {
  claim result.spans.is_empty()

  Timeline {}
}

// Checks the next cue against all the earlier ones, since a long cue can overlap several.
pub fn Timeline.check(edit self, span: Span, min_duration: Duration) -> Findings {
  claim @spans == old @spans + [span]
  claim (result.length is not none) == (Duration.from_ms(span.end - span.start) < min_duration)
  claim if result.length is some(fault) { (fault is :ends_before_start) == (span.end < span.start) }

  // Its start is compared with that of the cue just before it, and with no other.
  claim (result.starts_before is not none)
    == ((old @spans).last() is some(previous) and span.start < previous.start)
  claim if result.starts_before is some(number) { number == (old @spans).size }

  // So while no cue is blamed, the viewer gets them in the file's order.
  claim if are_in_order(old @spans) { (result.starts_before is none) == are_in_order(@spans) }

  // A cue is only blamed for a real overlap.
  claim if result.overlaps is some(number) {
    1 <= number <= (old @spans).size
      and is_shown(span, max(span.start, (old @spans)[number - 1].start))
      and is_shown((old @spans)[number - 1], max(span.start, (old @spans)[number - 1].start))
  }

  // The cue that it names is the nearest: it shares the screen with none of those in between.
  claim if result.overlaps is some(number) {
    every index in number..(old @spans).size {
      every moment: Int {
        not (is_shown((old @spans)[index], moment) and is_shown(span, moment))
      }
    }
  }

  // If it isn't blamed, there's no moment when it shares the screen with an earlier cue.
  claim if result.overlaps is none {
    every earlier in old @spans {
      every moment: Int { not (is_shown(earlier, moment) and is_shown(span, moment)) }
    }
  }

  is_out_of_order = @spans.last() is some(previous) and span.start < previous.start
  starts_before: Size? = if is_out_of_order { @spans.size } else { none }

  // In a well-timed file each cue starts after all the others have ended, so there's no search.
  overlapped = if span.start >= @latest_end {
    none
  } else {
    @spans.find_last_where(earlier => earlier.overlaps(span))
  }

  @spans.push(span)
  @latest_end = max(@latest_end, span.end)
  Findings {
    starts_before,
    overlaps: overlapped.map(index => Size(index + 1)),
    length: length_fault(span, min_duration),
  }
}

fn length_fault(span: Span, min_duration: Duration) -> LengthFault? {
  if Duration.from_ms(span.length()) >= min_duration { return none }
  if span.length() < 0 { :ends_before_start } else { :too_brief }
}

spec fn are_in_order(spans: [Span]) -> Bool {
  every later in 0..spans.size {
    every earlier in 0..later { spans[earlier].start <= spans[later].start }
  }
}

spec fn is_shown(span: Span, moment: Int) -> Bool { span.start <= moment < span.end }
