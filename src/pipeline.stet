// One language's pipeline. Each stage is a task, and each arrow is a queue of limited size:
//
//     admit -> timing -> reading speed -> wording -> report
//
// A stage closes its output when its input ends, so the pipeline drains from the front. Languages
// share no queue and no task, so one that's held up doesn't hold up another.
//
// Canceling a language only shuts its gate, which ends `admit` early. It cancels no task, so the
// cues that are already in the pipeline get every check and every retry.
import io
import queue { Queue, Request, Response }
import tasks
import ./collator { Collator }
import ./cues { Cue }
import ./gates { Gates }
import ./glossary { Glossary }
import ./report { Checked, Tally }
import ./speed
import ./timing

// One language's subtitles.
pub data Track { language: Text, limit: speed.Limit, cues: List<Cue> }

pub type Count = u32 where it >= 1

// The settings that all languages share.
pub data Config { min_duration: Duration, glossary: Glossary, queue_size: Count, calls: Count }

// The most cues that a language has in its pipeline, which is enough to fill the queue before each
// check and to make every call to the glossary.
pub fn Config.capacity(self) -> Int { 3 * @queue_size + @calls }

// A cue after the first check, and after the second.
data Timed { cue: Cue, timing: timing.Findings }
data Paced { cue: Cue, timing: timing.Findings, too_fast: speed.TooFast? }

shared port TimingQueue = Queue<Cue> { handle }
shared port SpeedQueue = Queue<Timed> { handle }
shared port WordingQueue = Queue<Paced> { handle }
shared port ReportQueue = Queue<Checked> { handle }

fn timing_queue(take request: Request<Cue>) -> Response<Cue> { TimingQueue.handle(request) }
fn speed_queue(take request: Request<Timed>) -> Response<Timed> { SpeedQueue.handle(request) }
fn wording_queue(take request: Request<Paced>) -> Response<Paced> { WordingQueue.handle(request) }
fn report_queue(take request: Request<Checked>) -> Response<Checked> { ReportQueue.handle(request) }

// Prints the language's report as its cues are checked. It fails only if that can't be written.
pub fn run(track: Track, config: Config) -> Tally {
  (tally, admitted) = run_stages(track, config)

  // If another language's report couldn't be written, the stages ended without draining.
  if tasks.cancel_reason() is some(reason) { fail reason }
  if tally.total() != admitted { panic("every cue that was admitted has been reported") }

  io.write_stdout(tally.line(track.language, first_left_out: track.cues.get(admitted)))
  tally
}

// Returns the verdicts, and how many cues were admitted.
fn run_stages(track: Track, config: Config) -> (Tally, Size) {
  with TimingQueue = Queue<Cue>.new(config.queue_size),
      SpeedQueue = Queue<Timed>.new(config.queue_size),
      WordingQueue = Queue<Paced>.new(config.queue_size),
      ReportQueue = Queue<Checked>.new(config.queue_size) {
    (tally, _, _, _, admitted) = tasks.all(
      () => print_findings(track),
      () => check_wording(track, config),
      () => check_speed(track.limit),
      () => check_timing(config.min_duration),
      () => admit(track),
    )

    (tally, admitted)
  }
}

fn admit(track: Track) -> Size {
  var admitted: Size = 0
  for cue in track.cues {
    if not gates.admit(track.language) or not queue.put(timing_queue, cue) { break }
    admitted += 1
  }

  queue.close(timing_queue)
  admitted
}

fn check_timing(min_duration: Duration) {
  var timeline = timing.Timeline.new()
  while queue.pop(timing_queue) is :ok(cue) {
    timed = Timed { cue, timing: timeline.check(cue.span, min_duration) }
    if not queue.put(speed_queue, timed) { break }
  }

  queue.close(speed_queue)
}

fn check_speed(limit: speed.Limit) {
  while queue.pop(speed_queue) is :ok(Timed { cue, timing }) {
    paced = Paced { cue, timing, too_fast: speed.check(cue, limit) }
    if not queue.put(wording_queue, paced) { break }
  }

  queue.close(wording_queue)
}

// Several tasks share this stage, so cues can leave it out of order.
fn check_wording(track: Track, config: Config) {
  tasks.each_index(min(Int(config.calls), track.cues.size), _ => {
    while queue.pop(wording_queue) is :ok(Paced { cue, timing, too_fast }) {
      wording = config.glossary.check(track.language, cue.text)
      if not queue.put(report_queue, Checked { cue, timing, too_fast, wording }) { break }
    }
  })

  queue.close(report_queue)
}

fn print_findings(track: Track) -> Tally {
  var collator = Collator.new(), tally = Tally.new(track.cues.size)
  while queue.pop(report_queue) is :ok(arrived) {
    collator.add(arrived)
    while collator.next() is some(checked) {
      if checked.line(track.language) is some(line) { io.write_stdout(line) }
      tally.add(checked.verdict())
      Gates.mark_reported(track.language)
    }
  }

  tally
}
