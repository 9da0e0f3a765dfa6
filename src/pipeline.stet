// Takes one language's cues through the checks, and prints its report.
import io
import ./cues { Cue }
import ./glossary { Glossary }
import ./report { Checked, Tally }
import ./speed
import ./timing

// One language's subtitles.
pub data Track { language: Text, limit: speed.Limit, cues: List<Cue> }

// The settings that all languages share.
pub data Config { min_duration: Duration, glossary: Glossary }

pub fn run(track: Track, config: Config) -> Tally {
  var timeline = timing.Timeline.new(), tally = Tally { cue_count: track.cues.size }
  for cue in track.cues {
    checked = Checked {
      cue,
      timing: timeline.check(cue.span, config.min_duration),
      too_fast: speed.check(cue, track.limit),
      wording: config.glossary.check(track.language, cue.text),
    }

    if checked.line(track.language) is some(line) { io.write_stdout(line) }
    tally.add(checked.verdict())
  }

  io.write_stdout(tally.line(track.language))
  tally
}
