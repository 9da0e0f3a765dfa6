// An acceptance is the editor's word that one fault on one cue is deliberate. It's a line such as:
//
//     accept en speed 00:00:02,000 --> 00:00:06,000 "{\\an8}LONDON\n1984"
import json
import ./cues { Identity }

// The faults that can be accepted. An overlap holds the other cue.
pub type Fault = overlap(Identity) | brevity | speed | term(Text)

pub data Acceptance { cue: Identity, fault: Fault }

pub fn Acceptance.line(self, language: Str) -> Text {
  cue = cue_text(@cue)
  match @fault {
    :overlap(other) => "accept {language} overlap {cue} with {cue_text(other)}\n"
    :brevity => "accept {language} brevity {cue}\n"
    :speed => "accept {language} speed {cue}\n"
    :term(term) => "accept {language} term {quote(term)} {cue}\n"
  }
}

fn cue_text(cue: Identity) -> Text {
  "{cues.time_text(cue.span.start)} --> {cues.time_text(cue.span.end)} {quote(cue.written)}"
}

// JSON leaves some characters as they are that are unsafe to print, such as direction marks.
fn quote(text: Str) -> Text {
  var quoted = ""
  for c in json.quote(text).chars {
    if c.is_unsafe_to_print() {
      for unit in "{c}".to_utf16() { quoted.add("\\u{Int(unit).hex(4)}") }
    } else {
      quoted.push_char(c)
    }
  }

  quoted
}
