// Reads SubRip (.srt) files. Each cue is a number, a line of times and its text, and a blank line
// separates it from the next.
import unicode
import ./cues { Cue, Span, Time }

pub table Problem | message: Str {
  no_cues         | "the file has no cues"
  no_number       | "expected a cue's number"
  no_times        | "expected times such as 00:01:02,500 --> 00:01:04,000"
  no_blank_line   | "expected a blank line before this cue"
}

pub data Invalid { line_number: Int, problem: Problem }

const tag_names: List<Text> = ["b", "i", "s", "u", "font"]

pub fn parse(file: Str) -> List<Cue> {
  lines = file.lines().map(line => unicode.trim(line))
  var cues = List<Cue>(), first = 0
  while first < lines.size {
    size = lines[first..].find_where(line => line.is_empty()) else lines.size - first
    if size > 0 {
      cues.push(parse_cue(lines[first..first + size], first + 1, cues.size + 1))
    }

    first += size + 1
  }

  if cues.is_empty() { fail Invalid { line_number: 1, problem: :no_cues } }
  cues
}

// Edited files often skip or repeat numbers, so the cue gets `number` and not the file's own.
fn parse_cue(lines: [Str], line_number: Int, number: Size) -> Cue {
  if lines[0].parse_digits(10) is none { fail Invalid { line_number, problem: :no_number } }

  span = parse_span(lines.get(1) else "")
    else fail Invalid { line_number: line_number + 1, problem: :no_times }

  // Otherwise the next cue would be taken for text, and its times would never be checked.
  text_lines = lines[2..]
  if text_lines.find_where(line => looks_like_times(line)) is some(at) {
    fail Invalid { line_number: line_number + 2 + at, problem: :no_blank_line }
  }

  Cue { number, span, text: text_lines.map(line => without_tags(line)).join("\n") }
}

fn looks_like_times(line: Str) -> Bool {
  line.split_text("-->").any(side => parse_time(side.trim()) is not none) and line.contains("-->")
}

// Anything after the end time, such as a position on the screen, is ignored.
fn parse_span(line: Str) -> Span? {
  (start, some(rest)) = line.cut_text("-->") else return none
  Span { start: try parse_time(start.trim()), end: try parse_time(try rest.words().first()) }
}

fn parse_time(text: Str) -> Time? {
  [hours, minutes, seconds, millis] = text.split_in(ascii_set(":,.")).list() else return none
  whole_minutes = try parse_field(hours, 2, 99) * 60 + try parse_field(minutes, 2, 59)
  whole_seconds = whole_minutes * 60 + try parse_field(seconds, 2, 59)
  Time(whole_seconds * 1000 + try parse_field(millis, 3, 999))
}

fn parse_field(text: Str, digits: Int, largest: Int) -> Int? {
  value = try text.parse_digits(10)
  if text.size == digits and value <= largest { value } else { none }
}

fn without_tags(line: Str) -> Text {
  var visible = "", rest = line
  while rest.find_in(ascii_set("<\{")) is some(at) {
    visible.add(rest[..at])
    if after_tag(rest[at..]) is some(after) {
      rest = after
    } else {
      visible.add(rest[at..at + 1])
      rest = rest[at + 1..]
    }
  }

  visible.add(rest)
  unicode.trim(visible)
}

// Returns what follows the tag that `text` begins with, such as <i>, </font> or {\an8}. Other
// brackets are text that the viewer has to read.
fn after_tag(text: Str) -> Str? {
  if text.starts_with(`{\`) { return after_closing(text[2..], ascii_set("\{\}"), '}') }

  inside = (try text.strip_prefix("<")).trim_prefix("/")
  name = inside[..try inside.find_in(ascii_set(" <>"))]
  if not tag_names.any(known => name.equals_no_case_ascii(known)) { return none }
  after_closing(inside, ascii_set("<>"), '>')
}

// The search stops at the next bracket of either kind, or a line full of them would take minutes.
fn after_closing(text: Str, brackets: AsciiSet, closing: u8) -> Str? {
  from text

  at = try text.find_in(brackets)
  if text[at] == closing { text[at + 1..] } else { none }
}
