// Takes one language's cues through the checks, and prints its report.
import io
import ./cues { Cue }
import ./report { Checked, Tally }
import ./speed
import ./timing

// One language's subtitles.
pub data Track { language: Text, limit: speed.Limit, cues: List<Cue> }

// The settings that all languages share.
pub data Settings { min_duration: Duration }

pub fn run(track: Track, settings: Settings) -> Tally {
  var timeline = timing.Timeline.new(), tally = Tally { cue_count: track.cues.size }
  for cue in track.cues {
    checked = Checked {
      cue,
      timing: timeline.check(cue.span, settings.min_duration),
      too_fast: speed.check(cue, track.limit),
    }

    if checked.line(track.language) is some(line) { io.write_stdout(line) }
    tally.add(checked.verdict())
  }

  io.write_stdout(tally.line(track.language))
  tally
}
