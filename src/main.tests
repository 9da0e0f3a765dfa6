// These tests run the real main on a simulated machine.
import server/scenarios { CommandResult, run_command, write_file }

with scenarios

const good_file = "1\n00:00:01,000 --> 00:00:03,000\nHello.\n"

fn with_tool(scene: fn()) {
  scenarios.run(main, autostart: false, files: [("good.srt", good_file)], scene)
}

fn refusal(message: Str) -> CommandResult {
  CommandResult { exit_code: 2, stderr: "subcheck: {message}\n" }
}

test "each language's file is read" {
  with_tool(() => {
    expect run_command("-l en good.srt -l pt-BR good.srt")
      == CommandResult { stdout: "en: 1 cue\npt-BR: 1 cue\n" }
  })
}

test "a file that can't be read is refused" {
  with_tool(() => {
    write_file("bad.srt", "1\nHello.\n")
    write_file("latin1.srt", concat([good_file, [0xe9]]))
    expect run_command("-l en gone.srt") == refusal("gone.srt: no such file or folder")
    expect run_command("-l en latin1.srt") == refusal("latin1.srt: it isn't UTF-8 text")
    expect run_command("-l en bad.srt")
      == refusal("bad.srt:2: expected times such as 00:01:02,500 --> 00:01:04,000")
  })
}
