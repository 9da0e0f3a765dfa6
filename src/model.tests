// A slow, plain version of the report, written from the spec. It calls none of the program's
// checks.
import ./cues
import ./scene

// The times are whole half seconds from a small range, so that cues often touch, overlap, start
// together and are out of order.
type Start = Int where 0 <= it <= 12
type Length = Int where 0 <= it <= 4

// What the file has, what the viewer sees, and how many characters that is, counted by hand.
pub table Words | written: Str                         | seen: Str                            | characters: Int {
  short         | "Yes."                               | "Yes."                               | 4
  long          | "Twenty characters..."               | "Twenty characters..."               | 20
  wrong         | "lazer"                              | "lazer"                              | 5
  slow          | "slow lazer"                         | "slow lazer"                         | 10
  flaky         | "flaky"                              | "flaky"                              | 5
  silent        | "silent"                             | "silent"                             | 6
  empty         | ""                                   | ""                                   | 0
  invisible     | "<i> </i>\n\u{200f} \u{200b}"        | "\n\u{200f} \u{200b}"                | 0
  two_lines     | "<i>\"Ou\u{300} ?\" \n 12</i>"       | "\"Ou\u{300} ?\"\n12"                | 8
  japanese      | "\{\\an8\}メールです"                | "メールです"                         | 5
  right_to_left | "\u{202b}שלום\u{202c}\n👩\u{200d}🚀" | "\u{202b}שלום\u{202c}\n👩\u{200d}🚀" | 5
}

// Several of these are just what some of the words need in one of the lengths.
pub table Limit    | tenths: Int | text: Str {
  two_and_a_half   | 25          | "2.5"
  five             | 50          | "5.0"
  just_under_eight | 79          | "7.9"
  ten              | 100         | "10.0"
  forty            | 400         | "40.0"
}

pub data Sample { start: Start, length: Length, words: Words }
pub type Samples = List<Sample> where 1 <= it.size <= 16
pub data Track { samples: Samples, limit: Limit, has_crlf: Bool }

// The shortest time that a cue may be shown, in half seconds.
pub type Shortest = Int where 1 <= it <= 3

pub fn Track.file(self) -> Text {
  file = scene.srt_file(@samples.map(sample => {
    (
      cues.Time(sample.start * 500),
      cues.Time((sample.start + sample.length) * 500),
      sample.words.written,
    )
  }))

  if @has_crlf { "\u{feff}" + file.replace("\n", "\r\n") } else { file }
}

// A cue is asked about unless that many in a row before it had no answer. They only end in the
// file's order with --calls 1, so with more this is only right if none of them is silent.
fn Track.is_asked(self, index: Int, give_up: Int?) -> Bool {
  count = give_up else return true
  outcomes = @samples[..index].map(sample => if sample.words is :silent { "-" } else { "+" })
  not outcomes.join("").contains("-".repeat(count))
}

// The texts that the glossary is asked about, with repeats, if the language admits this many cues.
pub fn Track.questions(self, admitted: Int, give_up: Int?) -> List<Text> {
  var questions = List<Text>()
  for index, sample in @samples[..admitted] {
    if not @is_asked(index, give_up) { continue }

    is_first = not questions.has(sample.words.seen)
    tries = match sample.words {
      :silent => 3
      :flaky if is_first => 2
      else => 1
    }

    for _ in 0..tries { questions.push(sample.words.seen) }
  }

  questions.sorted()
}

// ## Acceptances

pub type Kind = overlap | brevity | speed | lazer | mail

// A line of the editor's file. Only an overlap has `other`.
pub data Acceptance { language: Text, kind: Kind, cue: Sample, other: Sample }

// --offer, the lines of the file for --accept if there is one, and --give-up.
pub data Choices {
  is_offering: Bool = false,
  accepted: List<Acceptance>? = none,
  give_up: Int? = none,
}

// The written words as an offer has them, worked out by hand.
table quoted(words: Words) -> Str {
  :short         => `"Yes."`
  :long          => `"Twenty characters..."`
  :wrong         => `"lazer"`
  :slow          => `"slow lazer"`
  :flaky         => `"flaky"`
  :silent        => `"silent"`
  :empty         => `""`
  :invisible     => "\"<i> </i>\\n\\u200f \u{200b}\""
  :two_lines     => "\"<i>\\\"Ou\u{300} ?\\\"\\n12</i>\""
  :japanese      => `"{\\an8}メールです"`
  :right_to_left => "\"\\u202bשלום\\u202c\\n👩\u{200d}🚀\""
}

fn Sample.spelled(self) -> Text {
  "{time(@start)} --> {time(@start + @length)} {quoted(@words)}"
}

pub fn Acceptance.line(self) -> Text {
  "accept {@language} " + match @kind {
    :overlap => "overlap {@cue.spelled()} with {@other.spelled()}"
    :brevity => "brevity {@cue.spelled()}"
    :speed => "speed {@cue.spelled()}"
    :lazer => "term \"lazer\" {@cue.spelled()}"
    :mail => "term \"メール\" {@cue.spelled()}"
  }
}

fn Choices.accepts(self, fault: Acceptance) -> Bool {
  swapped = Acceptance { ..fault, cue: fault.other, other: fault.cue }
  (@accepted else []).any(given => {
    given.line() == fault.line() or (fault.kind is :overlap and given.line() == swapped.line())
  })
}

// ## The report

// `kind` is none if it can't be accepted, and `other` is the cue that it overlaps.
data Finding { text: Text, kind: Kind? = none, other: Sample? = none }

fn Finding.offer(self, language: Str, cue: Sample) -> Acceptance? {
  Acceptance { language, kind: try @kind, cue, other: @other else cue }
}

// Every fault of a cue, with each of its overlaps, nearest first.
fn Track.findings(
  self,
  index: Int,
  language: Str,
  shortest: Shortest,
  is_asked: Bool,
) -> List<Finding> {
  sample = @samples[index]
  timing_findings(sample, @samples[..index], shortest)
    + speed_findings(sample, @limit)
    + wording_findings(sample.words, language, is_asked)
}

// A line for every fault in the file that can be accepted.
pub fn Track.acceptable(self, language: Str, shortest: Shortest) -> List<Acceptance> {
  var all = List<Acceptance>()
  for index, sample in @samples {
    all.append(
      @findings(index, language, shortest, is_asked: true)
        .filter_map(found => found.offer(language, sample))
    )
  }

  all
}

// The report on a language that admitted this many cues.
pub fn Track.report(
  self,
  language: Str,
  shortest: Shortest,
  admitted: Int,
  choices: Choices,
) -> List<Text> {
  samples = @samples
  var report = List<Text>(), passed = 0, accepted = 0, failed = 0, unchecked = 0
  for index, sample in samples[..admitted] {
    is_asked = @is_asked(index, choices.give_up)
    all = @findings(index, language, shortest, is_asked)
    var shown = List<Finding>()
    for finding in all {
      is_accepted = finding.offer(language, sample) is some(offer) and choices.accepts(offer)
      is_further = finding.kind == :overlap and shown.any(nearer => nearer.kind == :overlap)
      if not is_accepted and not is_further { shown.push(finding) }
    }

    found = shown.map(finding => finding.text).join("; ")
    if sample.words is :silent or not is_asked {
      unchecked += 1
      report.push("{language} {place(samples, index)} unchecked: {found}")
    } else if found != "" {
      failed += 1
      report.push("{language} {place(samples, index)} failed: {found}")
    } else if all.is_empty() {
      passed += 1
    } else {
      accepted += 1
    }

    if choices.is_offering {
      report.append(shown.filter_map(finding => finding.offer(language, sample)?.line()))
    }
  }

  for index, given in choices.accepted else [] {
    is_in_file = samples.has(given.cue) and (given.kind is not :overlap or samples.has(given.other))
    if given.language == language and not is_in_file {
      report.push("{language} acceptance on line {index + 1} matches no cue")
    }
  }

  ending = if admitted == samples.size {
    "finished"
  } else {
    "canceled before {place(samples, admitted)}, after {admitted} of"
  }

  counts = if choices.accepted is none {
    "{passed} passed, {failed} failed, {unchecked} unchecked"
  } else {
    "{passed} passed, {accepted} accepted, {failed} failed, {unchecked} unchecked"
  }

  report.push("{language} {ending} {samples.size.with_noun("cue", "cues")}: {counts}")
  report
}

fn time(halves: Int) -> Text { "00:00:0{halves / 2},{halves % 2 * 5}00" }

fn place(samples: [Sample], index: Int) -> Text {
  "cue {index + 1} at {time(samples[index].start)}"
}

fn timing_findings(sample: Sample, earlier: [Sample], shortest: Shortest) -> List<Finding> {
  var found = List<Finding>()
  if earlier.last() is some(previous) and not [previous.start, sample.start].is_sorted() {
    found.push(Finding { text: "starts before cue {earlier.size}" })
  }

  for index, other in reverse earlier {
    if half_seconds(other).has_any(half_seconds(sample)) {
      found.push(Finding { text: "overlaps cue {index + 1}", kind: :overlap, other })
    }
  }

  if sample.length < shortest {
    found.push(Finding { text: "too brief to see at {sample.length * 500} ms", kind: :brevity })
  }

  found
}

fn speed_findings(sample: Sample, limit: Limit) -> List<Finding> {
  if sample.words.characters == 0 { return [Finding { text: "has no text" }] }
  if sample.words.characters * 20 <= sample.length * limit.tenths { return [] }
  if sample.length == 0 { return [Finding { text: "no time to read it" }] }

  speed = (F64(sample.words.characters * 20) / F64(sample.length)).ceil() / 10.0
  text = "too fast at {speed.to_fixed(1)} characters a second (limit {limit.text})"
  [Finding { text, kind: :speed }]
}

fn wording_findings(words: Words, language: Str, is_asked: Bool) -> List<Finding> {
  if not is_asked {
    return [Finding { text: "not asked, since the glossary wasn't answering" }]
  }

  match words {
    :wrong | :slow => [Finding { text: `"lazer" should be "laser"`, kind: :lazer }]
    :japanese if language == "ja" => [Finding { text: `"メール" isn't approved`, kind: :mail }]
    :silent => [Finding { text: "no answer from the glossary (no response in time)" }]
    else => []
  }
}

fn half_seconds(sample: Sample) -> Set<Int> {
  Set.of(List.filled_by(sample.length, step => sample.start + step))
}
