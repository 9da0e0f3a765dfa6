// A slow, plain version of the report, written from the spec. It calls none of the program's
// checks.
import ./cues
import ./scene

// The times are whole half seconds from a small range, so that cues often touch and overlap.
type Start = Int where 0 <= it <= 12
type Length = Int where 0 <= it <= 4

table Words | text: Str {
  short     | "Yes."
  long      | "Twenty characters..."
  wrong     | "lazer"
  slow      | "slow lazer"
  flaky     | "flaky"
  silent    | "silent"
}

pub data Sample { start: Start, length: Length, words: Words }
pub type Samples = List<Sample> where 1 <= it.size <= 12

pub fn file(samples: [Sample]) -> Text {
  scene.srt_file(samples.map(sample => {
    (
      cues.Time(sample.start * 500),
      cues.Time((sample.start + sample.length) * 500),
      sample.words.text,
    )
  }))
}

// The report on a language that admitted this many cues, at a limit of 10 characters a second.
pub fn report(language: Str, samples: [Sample], admitted: Int) -> List<Text> {
  var report = List<Text>(), passed = 0, failed = 0, unchecked = 0
  for index, sample in samples[..admitted] {
    found = findings(sample, samples[..index]).join("; ")
    if sample.words is :silent {
      unchecked += 1
      report.push("{language} {place(samples, index)} unchecked: {found}")
    } else if found != "" {
      failed += 1
      report.push("{language} {place(samples, index)} failed: {found}")
    } else {
      passed += 1
    }
  }

  ending = if admitted == samples.size {
    "finished"
  } else {
    "canceled before {place(samples, admitted)}, after {admitted} of"
  }

  counts = "{passed} passed, {failed} failed, {unchecked} unchecked"
  report.push("{language} {ending} {samples.size.with_noun("cue", "cues")}: {counts}")
  report
}

fn place(samples: [Sample], index: Int) -> Text {
  start = samples[index].start
  "cue {index + 1} at 00:00:0{start / 2},{start % 2 * 5}00"
}

fn findings(sample: Sample, earlier: [Sample]) -> List<Text> {
  var found = List<Text>()
  if earlier.find_last_where(other => half_seconds(other).has_any(half_seconds(sample)))
      is some(index) {
    found.push("overlaps cue {index + 1}")
  }

  if sample.length < 2 { found.push("too brief to see at {sample.length * 500} ms") }

  if sample.length == 0 {
    found.push("no time to read it")
  } else if sample.words.text.size > sample.length * 5 {
    speed = (F64(sample.words.text.size * 20) / F64(sample.length)).ceil() / 10.0
    found.push("too fast at {speed.to_fixed(1)} characters a second (limit 10.0)")
  }

  if sample.words is :wrong | :slow { found.push(`"lazer" should be "laser"`) }
  if sample.words is :silent {
    found.push("no answer from the glossary (no response in time)")
  }

  found
}

fn half_seconds(sample: Sample) -> Set<Int> {
  Set.of(List.filled_by(sample.length, step => sample.start + step))
}
