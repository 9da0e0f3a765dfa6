// Cues, their languages and their times in the film.

pub type Language = Text
  where not it.is_empty() and it.bytes.all(c => c.is_letter() or c.is_digit() or c is '-' | '_'),
    "needs a code of letters, digits, - and _, such as pt-BR"

// Milliseconds from the start of the film. A time has two digits for its hours.
pub type Time = Int where 0 <= it < 100 * 3_600_000

// A cue is on screen from `start` up to, but not including, `end`. A file may have them the wrong
// way around, which is for the timing check to report.
pub data Span { start: Time, end: Time }

pub data Cue {
  number: Size,  // Its position in the file, from 1.
  span: Span,
  text: Text,     // What the viewer sees, without formatting tags, and with "\n" between lines.
  written: Text,  // The same lines as the file has them, trimmed but with their tags.
}

// What an acceptance knows a cue by. It has no number, since inserting a cue changes those.
pub data Identity { span: Span, written: Text }

pub fn Cue.identity(self) -> Identity { Identity { span: @span, written: @written } }

// In milliseconds. It's negative if the span ends before it starts.
pub fn Span.length(self) -> Int { @end - @start }

pub fn Span.overlaps(self, other: Span) -> Bool { max(@start, other.start) < min(@end, other.end) }

// Writes a time as a SubRip file has it, so that the editor can search for it.
pub fn time_text(time: Time) -> Text {
  (hours, minutes, seconds) = (time / 3_600_000, time / 60_000 % 60, time / 1000 % 60)
  "{hours.zero_pad(2)}:{minutes.zero_pad(2)}:{seconds.zero_pad(2)},{(time % 1000).zero_pad(3)}"
}
