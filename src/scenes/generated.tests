// Generated runs, most of which are compared with the plain model in src/model.tests.
import random
import sim
import server/scenarios { HostProcess, Peers, set_peer, wait, write_file }
import ../model
import ../scene {
  FakeGlossary, questions_about, report_on, start_subcheck, subcheck, well_timed, with_tool,
}

with scenarios
with Peers = FakeGlossary {}

type Few = Int where 1 <= it <= 3

type Tracks = List<model.Track> where 1 <= it.size <= 3
data Run { tracks: Tracks, shortest: model.Shortest, queue_size: Few, calls: Few }

// A run has the first few of these. One is the start of another, to catch a loose match.
table Code | text: Str {
  japanese | "ja"
  english  | "en"
  british  | "en-GB"
}

// A cancel may be a repeat, or name a language that isn't in the run.
data Cancel { code: Code, pause: u8 }
type Cancels = List<Cancel> where it.size <= 4

// How many cues the language had admitted when it was canceled, as the program told the editor.
fn admitted_at_cancel(language: Str, stderr: Str) -> Int? {
  reply = try stderr.lines().first_where(line => line.starts_with("subcheck: {language} admits"))
  (try reply.words().last()).to_int()
}

fn Run.start(self, choices: model.Choices) -> HostProcess {
  var arguments = "--min-duration {@shortest * 500}ms --queue-size {@queue_size} --calls {@calls}"
  for index, track in @tracks {
    language = Code.all[index].text
    write_file("{language}.srt", track.file())
    arguments.add(" -l {language} {track.limit.text} {language}.srt")
  }

  if choices.give_up is some(count) { arguments.add(" --give-up {count}") }
  if choices.is_offering { arguments.add(" --offer") }
  if choices.accepted is some(accepted) {
    write_file("ok.txt", accepted.map(given => given.line()).join("\n"))
    arguments.add(" --accept ok.txt")
  }

  start_subcheck(arguments)
}

// Returns how many cues each language should report on.
fn Run.cancel(self, process: HostProcess, cancels: [Cancel]) -> List<Int> {
  var admitted = @tracks.map(track => track.samples.size), replies = ""
  for Cancel { code, pause } in cancels {
    wait(25ms * Int(pause))
    process.type_text("cancel {code.text}\n")

    // The reply comes at once, but the simulated machine takes a moment to start and to read.
    for _ in 0..25 {
      if process.stderr() == replies and process.exit_code() is none { wait(2ms) }
    }

    // There's none if the run had already ended.
    if process.exit_code() is not none and process.stderr() == replies { break }

    if Int(code) < @tracks.size {
      count = admitted_at_cancel(code.text, process.stderr()) else panic("no reply to the cancel")
      replies.add("subcheck: {code.text} admits no more cues, after {count}\n")
      admitted[Int(code)] = count

      // The count is the program's own, so check it against what the glossary has seen.
      expect count <= questions_about(code.text).size + 3 * @queue_size + @calls
    } else {
      replies.add("subcheck: {code.text} isn't one of this run's languages\n")
    }
  }

  expect process.wait_for_exit(10m) is not none
  expect process.stderr() == replies
  admitted
}

// Returns how many cues each language admitted.
fn Run.expect_like_model(
  self,
  cancels: [Cancel],
  choices: model.Choices = model.Choices {},
) -> List<Int> {
  process = @start(choices)
  admitted = @cancel(process, cancels)

  var expected = List<Text>()
  for index, track in @tracks {
    language = Code.all[index].text
    report = track.report(language, @shortest, admitted[index], choices)
    expect report_on(language, process.stdout()) == report
    expect questions_about(language) == track.questions(admitted[index], choices.give_up)
    expected.append(report)
  }

  expect process.stdout().lines().size == expected.size
  has_failed = expected.any(line => line.contains(" failed: "))
  is_incomplete = expected.any(line => line.contains(" unchecked: ") or line.contains(" canceled "))
  expect process.exit_code() == if is_incomplete { 3 } else if has_failed { 1 } else { 0 }
  admitted
}

test "whichever languages are canceled, and whenever, every report matches the model" (
  run: Run,
  cancels: Cancels,
) {
  set_time_limit(120s)
  with_tool(() => { _ = run.expect_like_model(cancels) })
}

// A line for each of the run's faults, which is often left out or made to miss by a little.
fn Run.some_acceptances(self, seed: u64) -> List<model.Acceptance> {
  var rng = random.new(seed), all = List<model.Acceptance>()
  for index, track in @tracks {
    for fault in track.acceptable(Code.all[index].text, @shortest) {
      (cue, other) = (fault.cue, fault.other)
      words = model.Words.all[rng.below(model.Words.all.size)]
      all.push(match rng.below(12) {
        0 => continue
        1 => model.Acceptance { ..fault, language: Code.all[rng.below(3)].text }
        2 => model.Acceptance { ..fault, kind: model.Kind.all[rng.below(model.Kind.all.size)] }
        3 => model.Acceptance { ..fault, cue: model.Sample { ..cue, words } }
        4 => model.Acceptance { ..fault, cue: model.Sample { ..cue, length: (cue.length + 1) % 5 } }
        5 => model.Acceptance {
          ..fault,
          other: model.Sample { ..other, start: (other.start + 1) % 13 },
        }
        6 | 7 => model.Acceptance { ..fault, cue: other, other: cue }
        else => fault
      })
    }
  }

  rng.shuffle(edit all)
  all
}

test "whatever is offered, accepted or canceled, every report matches the model" (
  run: Run,
  cancels: Cancels,
  is_offering: Bool,
  seed: u64?,
) {
  set_time_limit(120s)
  choices = model.Choices {
    is_offering,
    accepted: seed.map(some_seed => run.some_acceptances(some_seed)),
  }

  with_tool(() => { _ = run.expect_like_model(cancels, choices) })
}

fn Run.with_words(self, replaced: fn(model.Words) -> model.Words) -> Run {
  tracks = @tracks.map(track => model.Track {
    ..track,
    samples: track.samples.map(sample => model.Sample { ..sample, words: replaced(sample.words) }),
  })

  Run { ..self, tracks }
}

test "whichever languages give up, and whenever, every report matches the model" (
  generated: Run,
  give_up: Few,
  cancels: Cancels,
  seed: u64,
) {
  set_time_limit(120s)

  // About half of the cues get no answer, so that several often come in a row.
  var rng = random.new(seed)
  run = Run {
    ..generated.with_words(words => if rng.below(2) == 0 { :silent } else { words }),
    calls: 1,
  }

  choices = model.Choices { is_offering: true, accepted: run.some_acceptances(seed), give_up }
  with_tool(() => { _ = run.expect_like_model(cancels, choices) })
}

// A generated file is often too short for an answer to come between two cues that have none.
test "every order of answered and unanswered cues matches the model" {
  set_time_limit(120s)
  samples = List.filled_by(6, at => model.Sample {
    start: 2 * at,
    length: 2,
    words: if at == 5 { :short } else { each(model.Words.silent, :wrong) },
  })

  track = model.Track { samples, limit: :forty, has_crlf: false }
  run = Run { tracks: [track], shortest: 2, queue_size: 1, calls: 1 }
  choices = model.Choices { give_up: each(1..4) }
  with_tool(() => { _ = run.expect_like_model([], choices) })
}

test "if the glossary answers for every cue, if only on a retry, --give-up changes nothing" (
  generated: Run,
  give_up: Few,
) {
  set_time_limit(120s)
  run = generated.with_words(words => if words is :silent { :flaky } else { words })
  with_tool(() => { _ = run.expect_like_model([], model.Choices { give_up }) })
}

// A generated file is often short. In these, most cues overlap several others, and miss several.
test "in crowded files, the overlaps behind an accepted one match the model" {
  set_time_limit(120s)
  seed = u64(each(0..8))
  var rng = random.new(seed)
  tracks = List.filled_by(3, at => model.Track {
    samples: List.filled_by(16, _ => model.Sample {
      start: rng.below(13),
      length: rng.below(5),
      words: model.Words.all[rng.below(model.Words.all.size)],
    }),
    limit: model.Limit.all[at + 1],
    has_crlf: at == 1,
  })

  run = Run { tracks, shortest: 2, queue_size: 2, calls: 3 }
  choices = model.Choices { is_offering: true, accepted: run.some_acceptances(seed) }
  with_tool(() => { _ = run.expect_like_model([], choices) })
}

// Each round can only bring up one more overlap on a cue, so there are as many as there are cues.
test "giving back every offer leaves only the faults that can't be accepted" (track: model.Track) {
  set_time_limit(120s)
  with_tool(() => {
    write_file("ja.srt", track.file())
    var given = List<Text>(), report = List<Text>()
    for _ in 0..=track.samples.size {
      write_file("ok.txt", given.join("\n"))
      run = subcheck("--offer --accept ok.txt -l ja {track.limit.text} ja.srt")
      expect run.stderr == ""
      report = report_on("ja", run.stdout)
      offers = report.filter(line => line.starts_with("accept "))
      expect not offers.any(offer => given.has(offer))
      if offers.is_empty() { break }
      given.append(offers)
    }

    gone = ["overlaps", "too brief", "too fast", "should be", "isn't approved", "matches no cue"]
    expect not report.any(line => gone.any(words => line.contains(words)))
  })
}

// A generated run is often over before its cancel. In these, every cancel cuts its language short.
test "any of three languages can be canceled midway, and the rest match the model to the end" {
  set_time_limit(120s)
  words: List<model.Words> = [
    :slow,
    :two_lines,
    :slow,
    :japanese,
    :right_to_left,
    :empty,
    :flaky,
    :long,
    :short,
    :wrong,
  ]
  samples = List.filled_by(words.size, at => model.Sample {
    start: at,
    length: 1 + at % 3,
    words: words[at],
  })

  tracks = List.filled_by(3, at => model.Track {
    samples,
    limit: model.Limit.all[at + 1],
    has_crlf: at == 1,
  })

  is_canceled = [each(false, true), each(false, true), each(false, true)]
  cancels = Code.all.filter(code => is_canceled[Int(code)]).map(code => Cancel { code, pause: 1 })

  with_tool(() => {
    admitted = Run { tracks, shortest: 2, queue_size: 1, calls: 2 }.expect_like_model(cancels)
    expect admitted == is_canceled.map(canceled => if canceled { 5 } else { 10 })
  })
}

// Checks a report on cues "1 lazer", "2", "3 lazer" and so on, whichever calls were lost.
fn expect_honest_report(language: Str, output: Str, admitted: Int) {
  var report = report_on(language, output), passed = 0, failed = 0, unchecked = 0
  for number in 1..=admitted {
    place = "{language} cue {number} at 00:0{number}:00,000"
    if report[0].starts_with("{place} unchecked: ") {
      unchecked += 1
      report.remove(0)
    } else if number % 2 == 1 {
      expect report.remove(0) == "{place} failed: \"lazer\" should be \"laser\""
      failed += 1
    } else {
      expect Peers.asked.any(asked => asked.language == language and asked.text == "{number}")
      passed += 1
    }
  }

  expect report.size == 1
  expect report[0].ends_with(": {passed} passed, {failed} failed, {unchecked} unchecked")
}

test "whatever goes wrong with the calls, each admitted cue is reported honestly and in order" {
  set_time_limit(120s)
  with_tool(() => {
    texts =
      List.filled_by(8, index => if index % 2 == 0 { "{index + 1} lazer" } else { "{index + 1}" })
    write_file("a.srt", well_timed(texts))
    set_peer("glossary", :flaky(40))

    process = simulate(only: [], () => {
      started =
        start_subcheck("-l en 17 a.srt -l fr 17 a.srt --queue-size 1 --calls 2 --attempts 2")
      wait(1ms * Sim.below(300))
      started.type_text("cancel fr\n")
      expect started.wait_for_exit(10m) is not none
      started
    })

    expect_honest_report("en", process.stdout(), 8)
    expect_honest_report("fr", process.stdout(), admitted_at_cancel("fr", process.stderr()) else 8)
  })
}
