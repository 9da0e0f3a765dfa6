// What the tests of the whole program share: a fake glossary, and ways to write files and reports.
import server/scenarios { FakeResponse, PeerRequest, Peers }
import ./cues

// A question that reached the glossary.
pub data Asked { language: Text, text: Text, at: Moment }

// Its unapproved terms are "lazer" and, only in Japanese, "メール". A cue's other words make it
// misbehave for that cue.
pub shared type FakeGlossary { pub asked: List<Asked> = [] }

pub FakeGlossary is Peers {
  fn respond(edit self, request: PeerRequest) -> FakeResponse {
    expect request.route == ["POST", "check"]
    (language, text) = (request.text_at("language"), request.text_at("text"))
    is_repeat = @asked.any(earlier => earlier.language == language and earlier.text == text)
    @asked.push(Asked { language, text, at: request.at })

    if text.contains("broken") { return FakeResponse { status: 503 } }
    if text.contains("flaky") and not is_repeat { return FakeResponse { status: 503 } }
    if text.contains("busy") and not is_repeat {
      return FakeResponse { status: 429, headers: [("retry-after", "3600")] }
    }

    var terms = List<Text>()
    if text.contains("lazer") { terms.push(`{"term":"lazer","approved":"laser"}`) }
    if text.contains("メール") and language == "ja" { terms.push(`{"term":"メール"}`) }
    FakeResponse { body: "\{\"unapproved\":[{terms.join(",")}]\}", delay_ms: delay_ms(text) }
  }
}

fn delay_ms(text: Str) -> Int {
  if text.contains("silent") { 3_600_000 } else if text.contains("slow") { 1000 } else { 0 }
}

pub fn srt_file(all: [(cues.Time, cues.Time, Str)]) -> Text {
  var file = ""
  for index, (start, end, text) in all {
    file.add("{index + 1}\n{cues.time_text(start)} --> {cues.time_text(end)}\n{text}\n\n")
  }

  file
}

// A file with no faults of timing or speed, in which cue n starts at n minutes.
pub fn well_timed(texts: [Text]) -> Text {
  srt_file(List.filled_by(texts.size, index => {
    start = (index + 1) * 60_000
    (cues.Time(start), cues.Time(start + 5000), texts[index][..])
  }))
}

// The lines of the output that are about one language.
pub fn report_on(language: Str, output: Str) -> List<Text> {
  output.lines()
    .filter(line => line.starts_with("{language} ") or line.starts_with("accept {language} "))
    .map(line => "{line}")
}

pub fn lines(all: [Str]) -> Text { all.join("\n") + "\n" }
