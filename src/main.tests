// These tests run the real main on a simulated machine.
import server/scenarios { CommandResult, run_command, write_file }

with scenarios

const good_file = "1\n00:00:01,000 --> 00:00:03,000\nHello.\n"

fn with_tool(scene: fn()) {
  scenarios.run(main, autostart: false, files: [("good.srt", good_file)], scene)
}

fn srt_file(all: [(cues.Time, cues.Time, Str)]) -> Text {
  var file = ""
  for index, (start, end, text) in all {
    file.add("{index + 1}\n{cues.time_text(start)} --> {cues.time_text(end)}\n{text}\n\n")
  }

  file
}

fn lines(all: [Str]) -> Text { all.join("\n") + "\n" }

fn refusal(message: Str) -> CommandResult {
  CommandResult { exit_code: 2, stderr: "subcheck: {message}\n" }
}

test "each language's file is read" {
  with_tool(() => {
    expect run_command("-l en 17 good.srt -l pt-BR 17 good.srt") == CommandResult {
      stdout: "en finished 1 cue: 1 passed, 0 failed\npt-BR finished 1 cue: 1 passed, 0 failed\n",
    }
  })
}

test "a file that can't be read is refused" {
  with_tool(() => {
    write_file("bad.srt", "1\nHello.\n")
    write_file("latin1.srt", concat([good_file, [0xe9]]))
    expect run_command("-l en 17 gone.srt") == refusal("gone.srt: no such file or folder")
    expect run_command("-l en 17 latin1.srt") == refusal("latin1.srt: it isn't UTF-8 text")
    expect run_command("-l en 17 bad.srt")
      == refusal("bad.srt:2: expected times such as 00:01:02,500 --> 00:01:04,000")
  })
}

test "overlaps and brief cues are reported" {
  with_tool(() => {
    write_file("en.srt", srt_file([
      (0, 2000, "A"),
      (1500, 2000, "B"),
      (4000, 3000, "C"),
      (5000, 6000, "D"),
    ]))
    expect run_command("-l en 17 en.srt") == CommandResult {
      exit_code: 1,
      stdout: lines([
        "en cue 2 at 00:00:01,500 failed: overlaps cue 1; too brief to see at 500 ms",
        "en cue 3 at 00:00:04,000 failed: ends before it starts; no time to read it",
        "en finished 4 cues: 2 passed, 2 failed",
      ]),
    }

    expect run_command("-l en 17 en.srt --min-duration 1001ms").stdout.contains("cue 4")
  })
}

test "each language has its own reading speed, and tags don't count" {
  with_tool(() => {
    write_file("a.srt", srt_file([(0, 1000, "<i>Twelve</i>\nlong..")]))
    expect run_command("-l en 12 a.srt -l ja 11.5 a.srt") == CommandResult {
      exit_code: 1,
      stdout: lines([
        "en finished 1 cue: 1 passed, 0 failed",
        "ja cue 1 at 00:00:00,000 failed: too fast at 12.0 characters a second (limit 11.5)",
        "ja finished 1 cue: 0 passed, 1 failed",
      ]),
    }
  })
}
