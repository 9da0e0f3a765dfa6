// subcheck --glossary URL --language CODE LIMIT FILE ...
//
// Checks a film's subtitles in several languages at once. src/pipeline.stet shows how.
import cli
import client
import io
import net { Net }
import settings
import system
import tasks
import tls { Tls }
import ./accept_format
import ./breaker
import ./commands
import ./connections { Opening }
import ./cues { Cue, Language }
import ./gates { AllGates, Gates }
import ./glossary
import ./hiding { Accepted }
import ./open_files
import ./pipeline
import ./report
import ./speed
import ./srt

// Checks a film's subtitles in several languages at once. To stop one, type: cancel CODE
data Options {
  glossary: cli.Setting,  // the glossary service's address
  // a code, characters per second and an .srt file
  languages: List<(Language, speed.Limit, cli.File)>,
  min_duration: PositiveDuration = 833ms,  // a cue that's shown for less is too brief to see
  timeout: PositiveDuration = 2s,  // how long to wait for each call to the glossary
  attempts: glossary.Attempts = 3,  // how many times to ask the glossary about a cue
  give_up: breaker.Limit?,  // a language stops asking once N cues in a row have had no answer
  queue_size: pipeline.Count = 4,  // how many cues each queue holds
  calls: pipeline.Count = 4,  // how many glossary calls each language makes at once
  offer: Bool,  // after each finding, print the lines that would accept its faults
  accept: cli.File?,  // hide the faults that this file's lines accept
}
  where not languages.is_empty(), "--language is needed",
    Set.of(languages.map(language => language.0)).size == languages.size,
    "a language is given twice"

Options is cli.Cli {
  glossary as "--glossary URL",
  languages as "-l --language CODE LIMIT FILE",
  accept as "--accept FILE"
}

type PositiveDuration = Duration where it > 0s, "has to be more than 0s"

// The ways that a run can fail. Each one holds the message for the user.
type Failure = bad_input(Text) | lost_output(Text)

fn read_cues(file: cli.File) -> List<Cue> {
  // The cues are all of those in the whole of this file.
  claim if succeeds {
    last io.read(path, _) returned bytes
      and path == file.path()
      and last srt.parse(parsed) returned cues
      and parsed == bytes
      and result == cues
  }

  bytes = io.read(file.path()) catch e { fail Failure.bad_input(e.unquoted()) }
  srt.parse(bytes) catch e {
    fail Failure.bad_input(match e {
      srt.NotUtf8(_) => io.error(file.path(), :not_utf8).unquoted()
      srt.Invalid(invalid) => "{file.text()}:{invalid.line_number}: {invalid.problem.message}"
    })
  }
}

fn read_acceptances(file: cli.File) -> List<accept_format.Line> {
  claim if succeeds {
    last io.read_text(path, _) returned text
      and path == file.path()
      and last accept_format.parse(parsed) returned lines
      and parsed == text
      and result == lines
  }

  text = io.read_text(file.path()) catch e { fail Failure.bad_input(e.unquoted()) }
  accept_format.parse(text) catch e {
    fail Failure.bad_input(
      "{file.text()}:{e.line_number}: expected an acceptance, as --offer prints it"
    )
  }
}

fn configured_glossary(options: Options) -> glossary.Glossary {
  url = settings.parse_url(options.glossary.setting())
    else fail Failure.bad_input("--glossary has to be an http or https URL")
  glossary.at(url, options.timeout, options.attempts) catch e {
    fail Failure.bad_input("--glossary: {e.operator_message()}")
  }
}

const file_limit = "the limit on open files (ulimit -Hn)"

fn check_calls(tracks: [pipeline.Track], calls: pipeline.Count, room: Int) {
  // There's room for every language to make all of its calls at once, even if none of them ends.
  claim if succeeds {
    tracks.sum(track => min(Int(calls), track.cues.size)) <= room
  }

  most = open_files.most_calls(calls, tracks.map(track => track.cues.size), room)
  if most == calls { return }

  fail Failure.bad_input(
    if most == 0 {
      "no value of --calls would fit {file_limit}, so raise it or give fewer languages"
    } else {
      "--calls is too high for {file_limit}, and the largest value that would fit is {most}"
    }
  )
}

fn run(options: Options) -> u8 {
  // A pipeline gets all of a file's cues, just as they were read.
  claim before pipeline.run(track, _) {
    any read_cues(_) returned cues { track.cues == cues }
  }

  // It hides only what the --accept file accepts in its own language, and nothing if there's none.
  claim before Accepted.new(all_lines, _) {
    if options.accept is some(file) {
      last read_acceptances(given) returned lines
        and given.path() == file.path()
        and all_lines == lines
    } else {
      all_lines.is_empty()
    }
  }

  claim before pipeline.run(track, _) {
    any Accepted.new(_, language) returned own {
      language == track.language and track.accepted.lines == own.lines
    }
  }

  // It gives up on the glossary only as --give-up says.
  claim before pipeline.run(_, config) { config.give_up == options.give_up }

  // None starts until its calls are known to fit beside those of the others.
  claim before pipeline.run(track, config) {
    last check_calls(checked, calls, allowed) returned _
      and checked.has(track)
      and checked.size == options.languages.size
      and calls == config.calls
      and last open_files.room_for_calls returned found
      and allowed == found
  }

  // This comes first, since reading large files makes the runtime open more of its own.
  room = open_files.room_for_calls() catch e { fail Failure.bad_input(e.unquoted()) }

  // Every file is read before any check, so that a mistake in one is reported at once.
  acceptances = if options.accept is some(file) { read_acceptances(file) } else { [] }
  tracks = options.languages.map(((language, limit, file)) => pipeline.Track {
    language,
    limit,
    cues: read_cues(file),
    accepted: Accepted.new(acceptances, language),
  })

  config = pipeline.Config {
    min_duration: options.min_duration,
    glossary: configured_glossary(options),
    give_up: options.give_up,
    queue_size: options.queue_size,
    calls: options.calls,
    is_offering: options.offer,
    is_accepting: options.accept is not none,
  }

  check_calls(tracks, config.calls, room)
  all_gates = AllGates.new(tracks.map(track => track.language), config.capacity())

  tallies = with Gates = take all_gates {
    commands.obey_during(() => tasks.map(tracks, track => pipeline.run(track, config))) catch e {
      fail Failure.lost_output("the report is incomplete: {e}")
    }
  }

  report.exit_code(tallies)
}

fn report_error(exit_code: u8, message: Str) -> u8 {
  io.report(exit_code, "subcheck: {system.unquoted_line(message)}")
}

// cli keeps only an option's last value. It can refuse repeats, but only of all options or none,
// and --help would call a List repeatable.
fn is_accept_repeated() -> Bool {
  Env.args().count(argument => argument.cut('=').0 == "--accept") > 1
}

// This is pub so that src/scene.tests can run it.
pub fn main() -> u8 {
  options = cli.read<Options>("subcheck") catch e { return cli.report(e) }
  if is_accept_repeated() {
    return cli.report(cli.invalid("subcheck", "--accept can only be given once"))
  }

  // These aren't provided in `run`, because the prover can't get through its claims with the
  // wrappers of Net and Tls inside it. The pool comes after them so that they count its
  // connections, and it's quiet because the report says why a cue is unchecked.
  with Opening = connections.Backlog.new(),
      Net = connections.CountedNet {},
      Tls = connections.CountedTls {},
      Http = client.new_pool(quiet: true) {
    run(options) catch failure {
      match failure {
        :bad_input(message) => report_error(2, message)
        :lost_output(message) => report_error(4, message)
      }
    }
  }
}
