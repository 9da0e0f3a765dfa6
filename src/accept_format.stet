// Writes the lines that --offer prints, and reads them back from the --accept file.
//
// An acceptance is the editor's word that one fault on one cue is deliberate. It's a line such as:
//
//     accept en speed 00:00:02,000 --> 00:00:06,000 "{\\an8}LONDON\n1984"
import json
import scan { Scanner }
import unicode
import ./cues { Identity, Language, Span, Time }
import ./quoting { quote }
import ./srt

// The faults that can be accepted. An overlap holds the other cue.
pub type Fault = overlap(Identity) | brevity | speed | term(Text)

pub data Acceptance { cue: Identity, fault: Fault }

// ## Writing

pub fn Acceptance.line(self, language: Str) -> Text {
  cue = cue_text(@cue)
  match @fault {
    :overlap(other) => "accept {language} overlap {cue} with {cue_text(other)}\n"
    :brevity => "accept {language} brevity {cue}\n"
    :speed => "accept {language} speed {cue}\n"
    :term(term) => "accept {language} term {quote(term)} {cue}\n"
  }
}

fn cue_text(cue: Identity) -> Text {
  "{cues.time_text(cue.span.start)} --> {cues.time_text(cue.span.end)} {quote(cue.written)}"
}

// ## Reading

// An acceptance in the editor's file.
pub data Line { number: Int, language: Text, acceptance: Acceptance }

pub data Invalid { line_number: Int }

pub fn parse(file: Str) -> List<Line> {
  var found = List<Line>()
  for index, untrimmed in file.lines() {
    line = unicode.trim(untrimmed)
    if line.is_empty() or line.starts_with("#") { continue }

    found.push(parse_line(line, index + 1) else fail Invalid { line_number: index + 1 })
  }

  found
}

fn parse_line(line: Str, number: Int) -> Line? {
  var scanner = scan.new(try line.strip_prefix("accept "))
  language = try Language.of(try read_word(edit scanner))
  acceptance = try read_acceptance(edit scanner)
  if scanner.is_at_end() { Line { number, language, acceptance } } else { none }
}

fn read_acceptance(edit scanner: Scanner) -> Acceptance? {
  match try read_word(edit scanner) {
    "overlap" => {
      cue = try read_cue(edit scanner)
      if not scanner.eat(" with ") { return none }
      Acceptance { cue, fault: :overlap(try read_cue(edit scanner)) }
    }
    "brevity" => Acceptance { cue: try read_cue(edit scanner), fault: :brevity }
    "speed" => Acceptance { cue: try read_cue(edit scanner), fault: :speed }
    "term" => {
      term = try read_string(edit scanner)
      if not scanner.eat(" ") { return none }
      Acceptance { cue: try read_cue(edit scanner), fault: :term(term) }
    }
    else => none
  }
}

fn read_cue(edit scanner: Scanner) -> Identity? {
  start = try read_time(edit scanner)
  if not scanner.eat("--> ") { return none }
  end = try read_time(edit scanner)
  Identity { span: Span { start, end }, written: try read_string(edit scanner) }
}

// A SubRip file may have other separators in a time, but an offer never does.
fn read_time(edit scanner: Scanner) -> Time? {
  word = try read_word(edit scanner)
  time = try srt.parse_time(word)
  if cues.time_text(time) == word { time } else { none }
}

// Reads the space after it too.
fn read_word(edit scanner: Scanner) -> Text? {
  word = "{scanner.eat_until(' ')}"
  if scanner.eat(" ") { word } else { none }
}

fn read_string(edit scanner: Scanner) -> Text? {
  start = scanner.offset()
  if not scanner.eat("\"") { return none }
  while not scanner.eat("\"") {
    if try scanner.next() == '\\' { _ = scanner.next() }
  }

  // Half of a pair would be read as U+FFFD, and so could match a text that it doesn't spell.
  quoted = scanner.text_since(start)
  if json.has_lone_surrogate(quoted) { none } else { json.unquote(quoted) }
}
