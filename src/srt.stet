// Reads SubRip (.srt) files. Each cue is a number, a line of times and its text, and a blank line
// separates it from the next.
import unicode
import ./cues { Cue, Span, Time }

pub table Problem | message: Str {
  no_cues         | "the file has no cues"
  no_number       | "expected a cue's number"
  no_times        | "expected times such as 00:01:02,500 --> 00:01:04,000"
  no_blank_line   | "expected a blank line before this cue"
  zero_byte       | "a zero byte, which a crash may have left in place of lost cues"
}

pub data Invalid { line_number: Int, problem: Problem }
pub data NotUtf8 {}

const tag_names: List<Text> = ["b", "i", "s", "u", "font"]

// SubRip's coordinates, and the settings that a file converted from WebVTT may still have.
const setting_names: List<Text> = [
  "X1", "X2", "Y1", "Y2", "align", "line", "position", "size", "vertical",
]

const setting_keywords: List<Text> = [
  "auto", "center", "end", "left", "line-left", "line-right", "lr", "middle", "right", "rl",
  "start",
]

const time_separators = ascii_set(":,.")
const short_arrows: List<Text> = ["->", "- >", "=>", "–>", "—>", "→"]

pub fn parse(file: [u8]) -> List<Cue> {
  claim succeeds
    == (not file.has(0) and file.utf8() is some(text) and is_well_formed(trimmed_lines(text)))
  claim if succeeds {
    file.utf8() is some(text) and are_cues_of(result, trimmed_lines(text))
  }

  // Zeros may have cut a character in two, and then they're what's wrong. They aren't if the file
  // had already stopped being UTF-8, as one in UTF-16 has.
  if file.find(0) is some(at) {
    start = file[..at].trim_partial_char().utf8() else fail NotUtf8 {}
    fail Invalid { line_number: start.count("\n") + 1, problem: :zero_byte }
  }

  text = file.utf8() else fail NotUtf8 {}
  parse_lines(trimmed_lines(text))
}

fn trimmed_lines(file: Str) -> List<Str> { file.lines().map(line => unicode.trim(line)) }

fn parse_lines(lines: [Str]) -> List<Cue> {
  claim succeeds == is_well_formed(lines)
  claim if succeeds { are_cues_of(result, lines) }

  var cues = List<Cue>(), first = 0
  while first < lines.size {
    spec done = min(first, lines.size)

    invariant first == 0 or first > lines.size or lines[first - 1].is_empty()
    invariant are_cues_at(cues, lines, paragraph_starts(lines, done))
    invariant every at in 0..done { is_line_allowed(lines, at) }

    size = lines[first..].find_where(line => line.is_empty()) else lines.size - first
    prove if size > 0 {
      starts_paragraph(lines, first) and paragraph_end(lines, first) == first + size
    }

    prove is_line_allowed(lines, first)
      == (size == 0
        or (size >= 2
          and lines[first].parse_digits(10) is not none
          and parse_span(lines[first + 1]) is not none))

    if size > 0 {
      cues.push(parse_cue(lines[first..first + size], first + 1, cues.size + 1))
    }

    spec next = min(first + size + 1, lines.size)
    prove paragraph_starts(lines, next)
        == paragraph_starts(lines, first) + if size > 0 { [first] } else { [] } by {
      no_paragraph_starts(lines, first + 1, next)
    }

    first += size + 1
  }

  if cues.is_empty() { fail Invalid { line_number: 1, problem: :no_cues } }
  cues
}

// Edited files often skip or repeat numbers, so the cue gets `number` and not the file's own.
fn parse_cue(lines: [Str], line_number: Int, number: Size) -> Cue {
  claim succeeds
    == (lines.size >= 2
      and lines[0].parse_digits(10) is not none
      and parse_span(lines[1]) is not none
      and every at in 2..lines.size { not looks_like_times(lines[at], lines[at - 1]) })
  claim if succeeds {
    result.number == number and is_cue_of(result, lines, 0, lines.size)
  }

  if lines[0].parse_digits(10) is none { fail Invalid { line_number, problem: :no_number } }

  span = parse_span(lines.get(1) else "")
    else fail Invalid { line_number: line_number + 1, problem: :no_times }

  // Otherwise the next cue would be taken for text, and its times would never be checked.
  for at in 2..lines.size {
    if looks_like_times(lines[at], previous: lines[at - 1]) {
      fail Invalid { line_number: line_number + at, problem: :no_blank_line }
    }
  }

  Cue { number, span, text: visible_text(lines[2..]), written: written_text(lines[2..]) }
}

fn written_text(lines: [Str]) -> Text { lines.join("\n") }

fn visible_text(lines: [Str]) -> Text { lines.map(line => without_tags(line)).join("\n") }

// Whether a line seems meant as a cue's times, even if they're mistyped. No one sign is enough,
// since text may have a number, an arrow or a time of day.
fn looks_like_times(line: Str, previous: Str) -> Bool {
  number = if previous.parse_digits(10) is none { 0 } else { 1 }
  figures = line.bytes.split_where(byte => not byte.is_digit() and not time_separators.has(byte))
  number + arrow_signs(line) + figures.sum(figure => time_signs(figure.trim_chars(time_separators)))
    >= 3
}

// A proper arrow counts twice. A short one counts once, as does the start of one that's been split.
fn arrow_signs(line: Str) -> Int {
  if line.contains("-->") { return 2 }
  if line.ends_with("-") or short_arrows.any(arrow => line.contains(arrow)) { 1 } else { 0 }
}

// A well-formed time counts twice, and one such as 0:00:02 counts once.
fn time_signs(figure: [u8]) -> Int {
  if figure.count(byte => time_separators.has(byte)) < 2 { return 0 }
  if parse_time(figure.utf8_lossy()) is not none { 2 } else if figure.has(':') { 1 } else { 0 }
}

// Only settings may follow the end time. Anything else could be text or a cue that's never checked.
fn parse_span(line: Str) -> Span? {
  (start, some(rest)) = line.cut_text("-->") else return none
  words = rest.words().list()
  end = try words.first()
  if not words[1..].all(word => is_setting(word)) { return none }
  Span { start: try parse_time(start.trim()), end: try parse_time(end) }
}

// A setting, such as X1:40 for a position on the screen, is ignored. A speaker's words, such as
// ANN:Hello, have the same shape, so both the name and the value have to be known.
fn is_setting(word: Str) -> Bool {
  (name, some(value)) = word.cut(':') else return false
  setting_names.any(known => name.equals_no_case_ascii(known))
    and value.split(',').all(part => is_amount(part) or setting_keywords.has(part))
}

// Such as 40, -1 or 12.5%.
fn is_amount(text: Str) -> Bool {
  text.trim_prefix("-").trim_suffix("%").split('.').all(part => part.parse_digits(10) is not none)
}

pub fn parse_time(text: Str) -> Time? {
  [hours, minutes, seconds, millis] = text.split_in(time_separators).list() else return none
  whole_minutes = try parse_field(hours, 2, 99) * 60 + try parse_field(minutes, 2, 59)
  whole_seconds = whole_minutes * 60 + try parse_field(seconds, 2, 59)
  Time(whole_seconds * 1000 + try parse_field(millis, 3, 999))
}

fn parse_field(text: Str, digits: Int, largest: Int) -> Int? {
  value = try text.parse_digits(10)
  if text.size == digits and value <= largest { value } else { none }
}

fn without_tags(line: Str) -> Text {
  var visible = "", rest = line
  while rest.find_in(ascii_set("<\{")) is some(at) {
    visible.add(rest[..at])
    if after_tag(rest[at..]) is some(after) {
      rest = after
    } else {
      visible.add(rest[at..at + 1])
      rest = rest[at + 1..]
    }
  }

  visible.add(rest)
  unicode.trim(visible)
}

// Returns what follows the tag that `text` begins with, such as <i>, </font> or {\an8}. Other
// brackets are text that the viewer has to read.
fn after_tag(text: Str) -> Str? {
  if text.starts_with(`{\`) { return after_closing(text[2..], ascii_set("\{\}"), '}') }

  inside = (try text.strip_prefix("<")).trim_prefix("/")
  name = inside[..try inside.find_in(ascii_set(" <>"))]
  if not tag_names.any(known => name.equals_no_case_ascii(known)) { return none }

  rest = inside[name.size..]
  if not continues_tag(rest) { return none }
  after_closing(rest, ascii_set("<>"), '>')
}

// After its name, a tag ends or has an attribute such as color=red. So <I think so> isn't one.
fn continues_tag(text: Str) -> Bool {
  at = text.find_in(ascii_set("<=>")) else return false
  text[..at].words().count() == if text[at] == '=' { 1 } else { 0 }
}

// The search stops at the next bracket of either kind, or a line full of them would take minutes.
fn after_closing(text: Str, brackets: AsciiSet, closing: u8) -> Str? {
  from text

  at = try text.find_in(brackets)
  if text[at] == closing { text[at + 1..] } else { none }
}

// ## What the claims mean
// A paragraph is a run of lines that aren't blank.

spec fn starts_paragraph(lines: [Str], at: Int) -> Bool {
  0 <= at < lines.size and not lines[at].is_empty() and (at == 0 or lines[at - 1].is_empty())
}

spec fn paragraph_starts(lines: [Str], end: Int) -> [Int] {
  range_list(0, end).filter(at => starts_paragraph(lines, at))
}

spec fn paragraph_end(lines: [Str], start: Int) -> Int {
  if not 0 <= start <= lines.size { return start }
  start + (lines[start..].find_where(line => line.is_empty()) else lines.size - start)
}

spec fn is_well_formed(lines: [Str]) -> Bool {
  paragraph_starts(lines, lines.size).size > 0
    and every at in 0..lines.size { is_line_allowed(lines, at) }
}

// A paragraph begins with a number and then times, and none of its other lines looks like times.
spec fn is_line_allowed(lines: [Str], at: Int) -> Bool {
  if starts_paragraph(lines, at) {
    lines[at].parse_digits(10) is not none
      and at + 1 < lines.size
      and not lines[at + 1].is_empty()
      and parse_span(lines[at + 1]) is not none
  } else if 1 <= at < lines.size
      and not lines[at].is_empty()
      and not starts_paragraph(lines, at - 1) {
    not looks_like_times(lines[at], lines[at - 1])
  } else {
    true
  }
}

// Each paragraph is one cue. They're in order and numbered from 1, which the collator relies on.
spec fn are_cues_of(cues: [Cue], lines: [Str]) -> Bool {
  are_cues_at(cues, lines, paragraph_starts(lines, lines.size))
}

spec fn are_cues_at(cues: [Cue], lines: [Str], starts: [Int]) -> Bool {
  cues.size == starts.size and every index, cue in cues {
    cue.number == index + 1
      and is_cue_of(cue, lines, starts[index], paragraph_end(lines, starts[index]))
  }
}

spec fn is_cue_of(cue: Cue, lines: [Str], start: Int, end: Int) -> Bool {
  0 <= start
    and start + 2 <= end <= lines.size
    and parse_span(lines[start + 1]) == cue.span
    and cue.text == visible_text(lines[start + 2..end])
    and cue.written == written_text(lines[start + 2..end])
}

proof fn no_paragraph_starts(lines: [Str], from: Int, end: Int) {
  require 0 <= from <= end, every at in from..end { not starts_paragraph(lines, at) }
  claim paragraph_starts(lines, end) == paragraph_starts(lines, from)
  decreases end - from

  if from < end { no_paragraph_starts(lines, from, end - 1) }
}
