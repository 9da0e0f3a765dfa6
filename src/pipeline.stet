// One language's pipeline. Each stage is a task, and each arrow is a queue of limited size:
//
//     admit -> timing -> reading speed -> wording -> report
//
// A stage closes its output when its input ends, so the pipeline drains from the front. Languages
// share no queue and no task, so one that's held up doesn't hold up another. They only take turns
// to open connections, in src/connections.stet.
//
// Canceling a language only shuts its gate, which ends `admit` early. It cancels no task, so it
// takes no check and no retry from the cues that are already in the pipeline.
import io
import queue { Queue, Request, Response }
import tasks
import ./breaker { Breaker }
import ./collator { Collator }
import ./cues { Cue }
import ./gates { Gates }
import ./glossary { Answer, Caller, Glossary }
import ./hiding { Accepted }
import ./report { Checked, Tally }
import ./speed
import ./timing

// One language's subtitles, and the faults in them that the editor has accepted.
pub data Track { language: Text, limit: speed.Limit, cues: List<Cue>, accepted: Accepted }

pub type Count = u32 where it >= 1

// The settings that all languages share.
pub data Config {
  min_duration: Duration,
  glossary: Glossary,
  give_up: breaker.Limit?,
  queue_size: Count,
  calls: Count,
  is_offering: Bool,
  is_accepting: Bool,
}

// The most cues that a language has in its pipeline, which is enough to fill the queue before each
// check and to make every call to the glossary.
pub fn Config.capacity(self) -> Int { 3 * @queue_size + @calls }

// A cue after the first check, and after the second.
data Timed { cue: Cue, timing: timing.Findings }
data Paced { cue: Cue, timing: timing.Findings, reading: speed.Fault? }

shared port TimingQueue = Queue<Cue> { handle }
shared port SpeedQueue = Queue<Timed> { handle }
shared port WordingQueue = Queue<Paced> { handle }
shared port ReportQueue = Queue<Checked> { handle }

fn timing_queue(take request: Request<Cue>) -> Response<Cue> { TimingQueue.handle(request) }
fn speed_queue(take request: Request<Timed>) -> Response<Timed> { SpeedQueue.handle(request) }
fn wording_queue(take request: Request<Paced>) -> Response<Paced> { WordingQueue.handle(request) }
fn report_queue(take request: Request<Checked>) -> Response<Checked> { ReportQueue.handle(request) }

// Prints the language's report as its cues are checked. It fails only if that can't be written.
pub fn run(track: Track, config: Config) -> Tally {
  // The exit code is judged against all of the file's cues, and not just those that were admitted.
  claim if succeeds { result.cue_count == track.cues.size }

  claim before Breaker.new(limit) { limit == config.give_up }

  (tally, admitted) = run_stages(track, config)

  // If another language's report couldn't be written, the stages ended without draining.
  if tasks.cancel_reason() is some(reason) { fail reason }
  if tally.total() != admitted { panic("every cue that was admitted has been reported") }

  // These are one write, so that no other language can come between them.
  stale = report.stale_text(track.language, track.accepted.stale_lines(track.cues))
  summary = tally.line(track.language, track.cues.get(admitted), config.is_accepting)
  io.write_stdout(stale + summary)
  tally
}

// Returns the verdicts, and how many cues were admitted.
fn run_stages(track: Track, config: Config) -> (Tally, Size) {
  // The checks get this language's settings.
  claim before check_timing(min_duration) { min_duration == config.min_duration }
  claim before check_speed(limit) { limit == track.limit }
  claim before ask_glossary(language, _) { language == track.language }

  with TimingQueue = Queue<Cue>.new(config.queue_size),
      SpeedQueue = Queue<Timed>.new(config.queue_size),
      WordingQueue = Queue<Paced>.new(config.queue_size),
      ReportQueue = Queue<Checked>.new(config.queue_size) {
    (tally, _, _, _, admitted) = tasks.all(
      () => print_findings(track, config.is_offering),
      () => check_wording(track, config),
      () => check_speed(track.limit),
      () => check_timing(config.min_duration),
      () => admit(track),
    )

    (tally, admitted)
  }
}

fn admit(track: Track) -> Size {
  // Each cue enters only when its own language's gate has just let one in.
  claim before gates.admit(language) { language == track.language }
  claim before queue.put<Cue>(_, _) {
    last gates.admit(_) returned true and gates.admit.calls.size == queue.put.calls.size + 1
  }

  // The file's cues enter in order, with none skipped or repeated, until one is refused.
  claim before queue.put<Cue>(_, cue) { track.cues.get(queue.put.calls.size) == cue }
  claim queue.put returned false or result == queue.put.calls.size
  claim result == track.cues.size or gates.admit returned false or queue.put returned false

  var admitted: Size = 0
  for cue in track.cues {
    if not gates.admit(track.language) or not queue.put(timing_queue, cue) { break }
    admitted += 1
  }

  queue.close(timing_queue)
  admitted
}

// Each check claims that it goes on until one of its queues ends, that it passes a cue on before it
// takes another, and that it adds its own finding on that cue and changes nothing else.

fn check_timing(min_duration: Duration) {
  claim queue.put returned false or last queue.pop<Cue>(_) returned :done | :not_yet
  claim before queue.pop<Cue>(_) { queue.pop.calls.size == queue.put.calls.size }
  claim before queue.put<Timed>(_, timed) {
    last queue.pop<Cue>(_) returned :ok(cue)
      and last timing.Timeline.check(_, span, minimum) returned found
      and (span, minimum) == (cue.span, min_duration)
      and timed == Timed { cue, timing: found }
  }

  // The timeline has every cue so far.
  claim before timing.Timeline.check(earlier, _, _) { earlier.spans.size == queue.put.calls.size }

  var timeline = timing.Timeline.new()
  while queue.pop(timing_queue) is :ok(cue) {
    timed = Timed { cue, timing: timeline.check(cue.span, min_duration) }
    if not queue.put(speed_queue, timed) { break }
  }

  queue.close(speed_queue)
}

fn check_speed(limit: speed.Limit) {
  claim queue.put returned false or last queue.pop<Timed>(_) returned :done | :not_yet
  claim before queue.pop<Timed>(_) { queue.pop.calls.size == queue.put.calls.size }
  claim before queue.put<Paced>(_, paced) {
    last queue.pop<Timed>(_) returned :ok(Timed { cue, timing })
      and paced == Paced { cue, timing, reading: speed.check(cue, limit) }
  }

  while queue.pop(speed_queue) is :ok(Timed { cue, timing }) {
    paced = Paced { cue, timing, reading: speed.check(cue, limit) }
    if not queue.put(wording_queue, paced) { break }
  }

  queue.close(wording_queue)
}

shared port Asking = Breaker { has_given_up, record }

// Several tasks share this stage, so cues can leave it out of order.
fn check_wording(track: Track, config: Config) {
  // Each language has its own breaker, so that its failed calls can't change another's report.
  with Asking = Breaker.new(config.give_up) {
    // Each task makes one call at a time, and main has only made sure of open files for this many.
    tasks.each_index(
      min(Int(config.calls), track.cues.size),
      _ => ask_glossary(track.language, config.glossary),
    )
  }

  queue.close(report_queue)
}

fn ask_glossary(language: Str, glossary: Glossary) {
  claim queue.put returned false or last queue.pop<Paced>(_) returned :done | :not_yet
  claim before queue.pop<Paced>(_) { queue.pop.calls.size == queue.put.calls.size }
  claim before queue.put<Checked>(_, checked) {
    last queue.pop<Paced>(_) returned :ok(Paced { cue, timing, reading })
      and last ask_unless_given_up(_, asked_language, text) returned wording
      and asked_language == language
      and text == cue.text
      and checked == Checked { cue, timing, reading, wording }
  }

  var caller = Caller.new(glossary)
  while queue.pop(wording_queue) is :ok(Paced { cue, timing, reading }) {
    wording = ask_unless_given_up(edit caller, language, cue.text)
    if not queue.put(report_queue, Checked { cue, timing, reading, wording }) { break }
  }
}

fn ask_unless_given_up(edit caller: Caller, language: Str, text: Str) -> Answer {
  // A cue is left unasked just when its language has given up, and then it causes no call.
  claim (result is :not_asked) == (Asking.has_given_up returned true)
  claim before Caller.check(_, _, _) { last Asking.has_given_up returned false }

  // That's decided afresh after the wait for a turn.
  claim before Asking.has_given_up() {
    Asking.has_given_up.calls.size == Caller.wait_for_turn.calls.size
  }

  claim before Caller.check(_, _, _) {
    Asking.has_given_up.calls.size > Caller.wait_for_turn.calls.size
  }

  // Any other cue is asked about as usual, and counted once, by how its last attempt ended.
  claim if result is not :not_asked {
    last Caller.check(_, asked_language, asked_text) returned answer
      and asked_language == language
      and asked_text == text
      and result == answer
  }

  claim before Asking.record(was_answered) {
    last Caller.check(_, _, _) returned answer and was_answered == (answer is :answered(_))
  }

  claim Asking.record.calls.size == if result is :not_asked { 0 } else { 1 }
  claim Caller.check.calls.size == if result is :not_asked { 0 } else { 1 }

  // A cue that won't be asked about mustn't wait for a turn.
  if Asking.has_given_up() { return :not_asked }
  caller.wait_for_turn()

  // The language's other calls may have made it give up during that wait.
  if Asking.has_given_up() { return :not_asked }

  answer = caller.check(language, text)
  Asking.record(answer is :answered(_))
  answer
}

fn print_findings(track: Track, is_offering: Bool) -> Tally {
  // It goes on until its queue ends, and never waits while a cue's turn has come.
  claim if succeeds { last queue.pop<Checked>(_) returned :done | :not_yet }
  claim before queue.pop<Checked>(_) {
    queue.pop.calls.size == Collator.add.calls.size
      and (queue.pop never called or last Collator.next(_) returned none)
  }

  // Cues are counted in order, each by its own verdict without this language's accepted faults, and
  // only once its line has been written.
  claim before Tally.add(counted, verdict) {
    last Collator.next(_) returned some(checked)
      and checked.cue.number == counted.total() + 1
      and last Accepted.hide(applied, whole, file) returned shown
      and applied.lines == track.accepted.lines
      and whole == checked
      and file == track.cues
      and verdict == shown.verdict()
      and if shown.entry(track.language, track.cues, is_offering) is some(entry) {
        last io.write_stdout(written) returned _ and written == entry.bytes
      }
  }

  // Nothing else is written, and no line is written twice.
  claim if succeeds {
    io.write_stdout.calls.size == result.failed + result.unchecked
  }

  // Room is made in this language's pipeline, and only for a cue that has left it.
  claim before Gates.mark_reported(language) {
    language == track.language and Gates.mark_reported.calls.size < Tally.add.calls.size
  }

  var collator = Collator.new(), tally = Tally.new(track.cues.size)
  while queue.pop(report_queue) is :ok(arrived) {
    collator.add(arrived)
    while collator.next() is some(checked) {
      invariant tally.total() == collator.released
      invariant io.write_stdout.calls.size == tally.failed + tally.unchecked

      shown = track.accepted.hide(checked, track.cues)
      if shown.entry(track.language, track.cues, is_offering) is some(entry) {
        io.write_stdout(entry)
      }

      tally.add(shown.verdict())
      Gates.mark_reported(track.language)
    }
  }

  tally
}
