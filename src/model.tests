// A slow, plain version of the report, written from the spec. It calls none of the program's
// checks.
import ./cues
import ./scene

// The times are whole half seconds from a small range, so that cues often touch, overlap, start
// together and are out of order.
type Start = Int where 0 <= it <= 12
type Length = Int where 0 <= it <= 4

// What the file has, what the viewer sees, and how many characters that is, counted by hand.
pub table Words | written: Str                         | seen: Str                            | characters: Int {
  short         | "Yes."                               | "Yes."                               | 4
  long          | "Twenty characters..."               | "Twenty characters..."               | 20
  wrong         | "lazer"                              | "lazer"                              | 5
  slow          | "slow lazer"                         | "slow lazer"                         | 10
  flaky         | "flaky"                              | "flaky"                              | 5
  silent        | "silent"                             | "silent"                             | 6
  empty         | ""                                   | ""                                   | 0
  invisible     | "<i> </i>\n\u{200f} \u{200b}"        | "\n\u{200f} \u{200b}"                | 0
  two_lines     | "<i>\"Ou\u{300} ?\" \n 12</i>"       | "\"Ou\u{300} ?\"\n12"                | 8
  japanese      | "\{\\an8\}メールです"                | "メールです"                         | 5
  right_to_left | "\u{202b}שלום\u{202c}\n👩\u{200d}🚀" | "\u{202b}שלום\u{202c}\n👩\u{200d}🚀" | 5
}

// Several of these are just what some of the words need in one of the lengths.
pub table Limit    | tenths: Int | text: Str {
  two_and_a_half   | 25          | "2.5"
  five             | 50          | "5.0"
  just_under_eight | 79          | "7.9"
  ten              | 100         | "10.0"
  forty            | 400         | "40.0"
}

pub data Sample { start: Start, length: Length, words: Words }
pub type Samples = List<Sample> where 1 <= it.size <= 16
pub data Track { samples: Samples, limit: Limit, has_crlf: Bool }

// The shortest time that a cue may be shown, in half seconds.
pub type Shortest = Int where 1 <= it <= 3

pub fn Track.file(self) -> Text {
  file = scene.srt_file(@samples.map(sample => {
    (
      cues.Time(sample.start * 500),
      cues.Time((sample.start + sample.length) * 500),
      sample.words.written,
    )
  }))

  if @has_crlf { "\u{feff}" + file.replace("\n", "\r\n") } else { file }
}

// The texts that the glossary is asked about, with repeats, if the language admits this many cues.
pub fn Track.questions(self, admitted: Int) -> List<Text> {
  var questions = List<Text>()
  for sample in @samples[..admitted] {
    is_first = not questions.has(sample.words.seen)
    tries = match sample.words {
      :silent => 3
      :flaky if is_first => 2
      else => 1
    }

    for _ in 0..tries { questions.push(sample.words.seen) }
  }

  questions.sorted()
}

// The report on a language that admitted this many cues.
pub fn Track.report(self, language: Str, shortest: Shortest, admitted: Int) -> List<Text> {
  samples = @samples
  var report = List<Text>(), passed = 0, failed = 0, unchecked = 0
  for index, sample in samples[..admitted] {
    found = (
      timing_findings(sample, samples[..index], shortest)
        + speed_findings(sample, @limit)
        + wording_findings(sample.words, language)
    ).join("; ")
    if sample.words is :silent {
      unchecked += 1
      report.push("{language} {place(samples, index)} unchecked: {found}")
    } else if found != "" {
      failed += 1
      report.push("{language} {place(samples, index)} failed: {found}")
    } else {
      passed += 1
    }
  }

  ending = if admitted == samples.size {
    "finished"
  } else {
    "canceled before {place(samples, admitted)}, after {admitted} of"
  }

  counts = "{passed} passed, {failed} failed, {unchecked} unchecked"
  report.push("{language} {ending} {samples.size.with_noun("cue", "cues")}: {counts}")
  report
}

fn place(samples: [Sample], index: Int) -> Text {
  start = samples[index].start
  "cue {index + 1} at 00:00:0{start / 2},{start % 2 * 5}00"
}

fn timing_findings(sample: Sample, earlier: [Sample], shortest: Shortest) -> List<Text> {
  var found = List<Text>()
  if earlier.last() is some(previous) and not [previous.start, sample.start].is_sorted() {
    found.push("starts before cue {earlier.size}")
  }

  if earlier.find_last_where(other => half_seconds(other).has_any(half_seconds(sample)))
      is some(index) {
    found.push("overlaps cue {index + 1}")
  }

  if sample.length < shortest { found.push("too brief to see at {sample.length * 500} ms") }
  found
}

fn speed_findings(sample: Sample, limit: Limit) -> List<Text> {
  if sample.words.characters == 0 { return ["has no text"] }
  if sample.words.characters * 20 <= sample.length * limit.tenths { return [] }
  if sample.length == 0 { return ["no time to read it"] }

  speed = (F64(sample.words.characters * 20) / F64(sample.length)).ceil() / 10.0
  ["too fast at {speed.to_fixed(1)} characters a second (limit {limit.text})"]
}

fn wording_findings(words: Words, language: Str) -> List<Text> {
  match words {
    :wrong | :slow => [`"lazer" should be "laser"`]
    :japanese if language == "ja" => [`"メール" isn't approved`]
    :silent => ["no answer from the glossary (no response in time)"]
    else => []
  }
}

fn half_seconds(sample: Sample) -> Set<Int> {
  Set.of(List.filled_by(sample.length, step => sample.start + step))
}
