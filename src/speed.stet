// The reading speed check, which compares characters per second with the editor's limit, and
// catches a cue with no characters.
import unicode
import ./cues { Cue }

// Characters per second.
pub type Speed = Decimal(1)
pub type Limit = Speed where it > 0, "needs a reading speed of more than 0"

pub data TooFast { speed: Speed, limit: Limit }

// Only `too_fast` can be accepted. A cue with `no_time` has text, but is never on screen.
pub type Fault = no_text | no_time | too_fast(TooFast)

pub fn check(cue: Cue, limit: Limit) -> Fault? {
  spec tenths = character_count(cue.text) * 10  // A Speed's units are tenths.
  spec length_ms = cue.span.end - cue.span.start

  // A cue passes just when it has text, and that can be read in this cue's time, at this limit.
  claim (result is none) == (tenths > 0 and tenths * 1000 <= limit.units * length_ms)
  claim (result == :no_text) == (tenths == 0)
  claim (result == :no_time) == (tenths > 0 and length_ms <= 0)

  // The editor is shown that limit, and the least that would let the cue pass. So the speed never
  // looks as if it were allowed.
  claim if result is some(:too_fast(TooFast { speed, limit: shown_limit })) {
    shown_limit == limit
      and length_ms > 0
      and (speed.units - 1) * length_ms < tenths * 1000 <= speed.units * length_ms
  }

  compare(character_count(cue.text), cue.span.length(), limit)
}

// Counts what a viewer sees as characters, including the spaces within a line. So a letter with its
// accents is one. Control characters and invisible marks, such as those that set the text's
// direction, are none.
fn character_count(text: Str) -> Size {
  unicode.split_where(text, is_line_break).sum(line => {
    shown = unicode.trim_where(line, c => is_blank(c) or is_invisible(c))
    unicode.graphemes(shown).filter(grapheme => is_visible(grapheme)).size
  })
}

fn is_line_break(c: Char) -> Bool { c is '\n'..='\r' | '\u{85}' | '\u{2028}' | '\u{2029}' }

// U+2800 is the braille cell with no dots.
fn is_blank(c: Char) -> Bool { c.is_space() or c == '\u{2800}' }

// Tabs and line breaks are control characters too, but they leave a gap.
fn is_invisible(c: Char) -> Bool {
  unicode.is_default_ignorable(c) or (unicode.category(c) is :control and not is_blank(c))
}

fn is_visible(grapheme: Str) -> Bool { grapheme.char_list().any(c => not is_invisible(c)) }

fn compare(characters: Size, length_ms: Int, limit: Limit) -> Fault? {
  if characters == 0 { return :no_text }
  if length_ms <= 0 { return :no_time }

  speed = Speed.units((characters * 10 * 1000).ceil_div(length_ms))
  if speed > limit { :too_fast(TooFast { speed, limit }) } else { none }
}
