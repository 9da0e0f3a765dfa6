// What main reads and refuses before any check starts. The rest of a run is tested in src/scenes/.
import server/scenarios { Peers, run_command, write_file }
import ./scene {
  FakeGlossary, expect_unchecked, good_file, incomplete, no_answer, refusal, srt_file, subcheck,
  subcheck_without_glossary, well_timed, with_tool,
}

with scenarios
with Peers = FakeGlossary {}

// ## Subtitle files

test "each language's file is read" {
  with_tool(() => {
    run = subcheck("-l en 17 good.srt -l pt-BR 17 good.srt")
    expect run.exit_code == 0 and run.stderr == ""
    expect run.stdout.lines().sorted() == [
      "en finished 1 cue: 1 passed, 0 failed, 0 unchecked",
      "pt-BR finished 1 cue: 1 passed, 0 failed, 0 unchecked",
    ]
  })
}

test "a converted file's numbers, settings and tags are ignored, and the rest is text" {
  with_tool(() => {
    file = "\u{feff}7\n00:00:01.000 --> 00:00:02.000 X1:40 align:start\n"
      + "<font color=red>Where is the car?</font>\n\n"
      + "7\n00:00:03,000 --> 00:00:04,000\n<I think it's there>\n\n\n"
      + "2\n00:00:05,000 --> 00:00:06,000\nWhere&nbsp;is it\\h?"
    expect_unchecked(file, [
      ("00:00:01,000", ""),
      ("00:00:03,000", "too fast at 20.0 characters a second (limit 17.0)"),
      ("00:00:05,000", "too fast at 19.0 characters a second (limit 17.0)"),
    ])
  })
}

test "a file that can't be read is refused" {
  with_tool(() => {
    write_file("bad.srt", "1\nHello.\n")
    write_file("latin1.srt", concat([good_file, [0xe9]]))
    expect subcheck("-l en 17 gone.srt") == refusal("gone.srt: no such file or folder")
    expect subcheck("-l en 17 latin1.srt") == refusal("latin1.srt: it isn't UTF-8 text")
    expect subcheck("-l en 17 bad.srt")
      == refusal("bad.srt:2: expected times such as 00:01:02,500 --> 00:01:04,000")
  })
}

test "a file whose end a crash turned into zero bytes is refused, with their line" {
  with_tool(() => {
    file = "1\n00:00:01,000 --> 00:00:03,000\nHi\n\n2\n00:00:04,000 --> 00:00:09,000\nWhere is"
    write_file("en.srt", file + "\u{0}".repeat(20))
    expect subcheck("-l en 17 en.srt")
      == refusal("en.srt:7: a zero byte, which a crash may have left in place of lost cues")
    expect Peers.asked.is_empty()
  })
}

test "wherever zero bytes begin, even inside a character, the refusal names that line" {
  with_tool(() => {
    var file = copy "\u{feff}{well_timed(["Où ?\r\nメール", "Go"])}".bytes
    start = each(0..file.size)
    line = file[..start].count(byte => byte == '\n') + 1
    for at in start..each(start + 1, file.size) { file[at] = 0 }

    write_file("ja.srt", file)
    expect subcheck("-l ja 17 ja.srt")
      == refusal("ja.srt:{line}: a zero byte, which a crash may have left in place of lost cues")
  })
}

test "a file in UTF-16 is refused for that, and not for its zero bytes" {
  with_tool(() => {
    write_file("en.srt", concat([[0xff, 0xfe], "1\u{0}\n\u{0}"]))
    expect subcheck("-l en 17 en.srt") == refusal("en.srt: it isn't UTF-8 text")
  })
}

test "a cue that's hidden by two typing mistakes stops the run, and isn't passed as text" {
  with_tool(() => {
    write_file(
      "en.srt",
      "1\n00:00:01,000 --> 00:00:03,000\nHello\n2\n00:00:02,000 -> 00:00:02,100\nHi\n",
    )
    expect subcheck("-l en 99 en.srt") == refusal("en.srt:5: expected a blank line before this cue")
  })
}

test "badly mangled times with no blank line are text, unless a bare number comes before them" {
  with_tool(() => {
    write_file("fr.srt", "1\n00:00:01,000 --> 00:00:02,000\nOui\n2\n00:00:02 - 00:00:03\nNon\n")
    expect subcheck_without_glossary("-l en 17 good.srt -l fr 17 fr.srt")
      == refusal("fr.srt:5: expected a blank line before this cue")

    write_file("en.srt", "1\n00:00:01,000 --> 00:00:02,000\nHi\n00:00:02 - 00:00:03\nYo\n")
    expect subcheck_without_glossary("-l en 17 en.srt") == incomplete([
      "en cue 1 at 00:00:01,000 unchecked: too fast at 23.0 characters a second (limit 17.0); {no_answer}",
      "en finished 1 cue: 0 passed, 0 failed, 1 unchecked",
    ])
  })
}

test "a speaker's words that have run into the times stop the run, and aren't taken for a setting" {
  with_tool(() => {
    write_file("ja.srt", "1\n00:00:01,000 --> 00:00:03,000 A:メールです\n")
    expect subcheck("-l ja 4 ja.srt")
      == refusal("ja.srt:2: expected times such as 00:01:02,500 --> 00:01:04,000")

    write_file("en.srt", "{good_file}\n2\n00:00:04,000 --> 00:00:06,000 ANN:Hello\n")
    expect subcheck("-l en 17 en.srt")
      == refusal("en.srt:6: expected times such as 00:01:02,500 --> 00:01:04,000")
  })
}

test "nothing is checked until every file has been read" {
  with_tool(() => {
    write_file("empty.srt", "")
    expect subcheck("-l en 17 good.srt -l fr 17 empty.srt")
      == refusal("empty.srt:1: the file has no cues")
    expect Peers.asked.is_empty()
  })
}

// ## Options

test "a setting that is out of range is refused, and nothing is checked" {
  with_tool(() => {
    wrong = each(
      "--min-duration 0s",
      "--timeout 0s",
      "--attempts 0",
      "--calls 0",
      "--queue-size 0",
      "-l fr 0 good.srt",
      "-l fr 17.25 good.srt",
      "-l f/r 17 good.srt",
    )
    run = subcheck("-l en 17 good.srt {wrong}")
    expect run.exit_code == 2 and run.stdout == "" and Peers.asked.is_empty()
    expect subcheck("") == refusal("--language is needed (see --help)")
  })
}

test "a repeated option keeps its last value, and a cue that's exactly at a limit isn't blamed" {
  with_tool(() => {
    write_file("en.srt", srt_file([
      (1000, 3000, "Meet me at the lighthouse at nine, OK"),
      (3000, 4999, "Meet me at the lighthouse at nine, OK"),
      (5000, 6000, "Go"),
      (6000, 6999, "Go"),
    ]))
    run = subcheck_without_glossary("--min-duration 100ms --min-duration 1s -l en 18.5 en.srt")
    expect run == incomplete([
      "en cue 1 at 00:00:01,000 unchecked: {no_answer}",
      "en cue 2 at 00:00:03,000 unchecked: too fast at 18.6 characters a second (limit 18.5); {no_answer}",
      "en cue 3 at 00:00:05,000 unchecked: {no_answer}",
      "en cue 4 at 00:00:06,000 unchecked: too brief to see at 999 ms; {no_answer}",
      "en finished 4 cues: 0 passed, 0 failed, 4 unchecked",
    ])
  })
}

test "the glossary's address has to be a URL" {
  with_tool(() => {
    expect run_command("--glossary nowhere -l en 17 good.srt")
      == refusal("--glossary has to be an http or https URL")
  })
}

test "a language can't be given twice" {
  with_tool(() => {
    expect subcheck("-l en 17 good.srt -l en 20 good.srt")
      == refusal("a language is given twice (see --help)")
  })
}
