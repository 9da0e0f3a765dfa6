// What the scenes share. A scene is a test that runs the real main on a simulated machine.
import server/scenarios {
  CommandResult, FakeResponse, HostProcess, PeerRequest, Peers, peer_address, run_command,
  start_command, write_file,
}
import ./cues
import ./main

// This lets the helpers read the fake's fields. Each file of scenes provides its own.
with Peers = FakeGlossary {}

// ## The glossary

// A question that reached the glossary.
pub data Asked { language: Text, text: Text, at: Moment }

// Its unapproved terms are "lazer" and, only in Japanese, "メール". A cue's other words make it
// misbehave for that cue.
pub shared type FakeGlossary { pub asked: List<Asked> = [] }

pub FakeGlossary is Peers {
  fn respond(edit self, request: PeerRequest) -> FakeResponse {
    expect request.route == ["POST", "check"]
    (language, text) = (request.text_at("language"), request.text_at("text"))
    is_repeat = @asked.any(earlier => earlier.language == language and earlier.text == text)
    @asked.push(Asked { language, text, at: request.at })

    if text.contains("broken") { return FakeResponse { status: 503 } }
    if text.contains("flaky") and not is_repeat { return FakeResponse { status: 503 } }
    if text.contains("busy") and not is_repeat {
      return FakeResponse { status: 429, headers: [("retry-after", "3600")] }
    }

    var terms = List<Text>()
    if text.contains("lazer") { terms.push(`{"term":"lazer","approved":"laser"}`) }
    if text.contains("メール") and language == "ja" { terms.push(`{"term":"メール"}`) }
    FakeResponse { body: "\{\"unapproved\":[{terms.join(",")}]\}", delay_ms: delay_ms(text) }
  }
}

fn delay_ms(text: Str) -> Int {
  if text.contains("silent") { 3_600_000 } else if text.contains("slow") { 1000 } else { 0 }
}

pub fn questions_about(language: Str) -> List<Text> {
  Peers.asked.filter(asked => asked.language == language).map(asked => asked.text).sorted()
}

// ## Files

pub const good_file = "1\n00:00:01,000 --> 00:00:03,000\nHello.\n"

pub fn srt_file(all: [(cues.Time, cues.Time, Str)]) -> Text {
  var file = ""
  for index, (start, end, text) in all {
    file.add("{index + 1}\n{cues.time_text(start)} --> {cues.time_text(end)}\n{text}\n\n")
  }

  file
}

// A file with no faults of timing or speed, in which cue n starts at n minutes.
pub fn well_timed(texts: [Text]) -> Text {
  srt_file(List.filled_by(texts.size, index => {
    start = (index + 1) * 60_000
    (cues.Time(start), cues.Time(start + 5000), texts[index][..])
  }))
}

// ## Running subcheck

// Runs a scene on a machine that has subcheck, the glossary and good.srt.
pub fn with_tool(scene: fn()) {
  scenarios.run(main.main, autostart: false, files: [("good.srt", good_file)], () => {
    // Asking for a peer's address creates it, and a scene can't set its behavior until it exists.
    _ = peer_address("glossary")
    scene()
  })
}

pub fn subcheck(arguments: Str) -> CommandResult {
  run_command("--glossary {peer_address("glossary")} {arguments}")
}

pub fn start_subcheck(arguments: Str) -> HostProcess {
  start_command("--glossary {peer_address("glossary")} {arguments}")
}

// Nothing listens at this address, so every cue is unchecked.
pub fn subcheck_without_glossary(
  arguments: Str,
  attempts: Int = 1,
  input: Str = "",
) -> CommandResult {
  run_command("--glossary http://127.0.0.1:1 --attempts {attempts} {arguments}", input: input)
}

// ## What it prints

// The lines of the output that are about one language.
pub fn report_on(language: Str, output: Str) -> List<Text> {
  output.lines()
    .filter(line => line.starts_with("{language} ") or line.starts_with("accept {language} "))
    .map(line => "{line}")
}

pub fn lines(all: [Str]) -> Text { all.join("\n") + "\n" }

pub fn refusal(message: Str) -> CommandResult {
  CommandResult { exit_code: 2, stderr: "subcheck: {message}\n" }
}

pub fn incomplete(report: [Str]) -> CommandResult {
  CommandResult { exit_code: 3, stdout: lines(report) }
}

// What `subcheck_without_glossary` says of each cue that it asks about.
pub const no_answer =
  "no answer from the glossary (not sent, because the connection failed: connection refused)"

// Runs with no glossary, so every cue is unchecked. `expected` has each one's start and its faults.
pub fn expect_unchecked(file: Str, expected: [(Str, Str)]) {
  write_file("en.srt", file)
  var report = ""
  for index, (start, faults) in expected {
    findings = if faults.is_empty() { "{no_answer}" } else { "{faults}; {no_answer}" }
    report.add("en cue {index + 1} at {start} unchecked: {findings}\n")
  }

  report.add("en finished {expected.size} cues: 0 passed, 0 failed, {expected.size} unchecked\n")
  expect subcheck_without_glossary("-l en 17 en.srt")
    == CommandResult { exit_code: 3, stdout: report }
}
