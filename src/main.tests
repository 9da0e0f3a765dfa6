// These tests run the real main on a simulated machine.
import server/scenarios { CommandResult, Peers, run_command, write_file }
import ./cues
import ./scene {
  FakeGlossary, expect_unchecked, good_file, lines, questions_about, refusal, report_on, srt_file,
  subcheck, well_timed, with_tool,
}

with scenarios
with Peers = FakeGlossary {}

test "each language's file is read" {
  with_tool(() => {
    run = subcheck("-l en 17 good.srt -l pt-BR 17 good.srt")
    expect run.exit_code == 0 and run.stderr == ""
    expect run.stdout.lines().sorted() == [
      "en finished 1 cue: 1 passed, 0 failed, 0 unchecked",
      "pt-BR finished 1 cue: 1 passed, 0 failed, 0 unchecked",
    ]
  })
}

test "a file that can't be read is refused" {
  with_tool(() => {
    write_file("bad.srt", "1\nHello.\n")
    write_file("latin1.srt", concat([good_file, [0xe9]]))
    expect subcheck("-l en 17 gone.srt") == refusal("gone.srt: no such file or folder")
    expect subcheck("-l en 17 latin1.srt") == refusal("latin1.srt: it isn't UTF-8 text")
    expect subcheck("-l en 17 bad.srt")
      == refusal("bad.srt:2: expected times such as 00:01:02,500 --> 00:01:04,000")
  })
}

test "a file whose end a crash turned into zero bytes is refused, with their line" {
  with_tool(() => {
    file = "1\n00:00:01,000 --> 00:00:03,000\nHi\n\n2\n00:00:04,000 --> 00:00:09,000\nWhere is"
    write_file("en.srt", file + "\u{0}".repeat(20))
    expect subcheck("-l en 17 en.srt")
      == refusal("en.srt:7: a zero byte, which a crash may have left in place of lost cues")
    expect Peers.asked.is_empty()
  })
}

test "wherever zero bytes begin, even inside a character, the refusal names that line" {
  with_tool(() => {
    var file = copy "\u{feff}{well_timed(["Où ?\r\nメール", "Go"])}".bytes
    start = each(0..file.size)
    line = file[..start].count(byte => byte == '\n') + 1
    for at in start..each(start + 1, file.size) { file[at] = 0 }

    write_file("ja.srt", file)
    expect subcheck("-l ja 17 ja.srt")
      == refusal("ja.srt:{line}: a zero byte, which a crash may have left in place of lost cues")
  })
}

test "a file in UTF-16 is refused for that, and not for its zero bytes" {
  with_tool(() => {
    write_file("en.srt", concat([[0xff, 0xfe], "1\u{0}\n\u{0}"]))
    expect subcheck("-l en 17 en.srt") == refusal("en.srt: it isn't UTF-8 text")
  })
}

test "a cue that's hidden by two typing mistakes stops the run, and isn't passed as text" {
  with_tool(() => {
    write_file(
      "en.srt",
      "1\n00:00:01,000 --> 00:00:03,000\nHello\n2\n00:00:02,000 -> 00:00:02,100\nHi\n",
    )
    expect subcheck("-l en 99 en.srt") == refusal("en.srt:5: expected a blank line before this cue")
  })
}

test "words in angle brackets are checked, even if the first is also a tag's name" {
  with_tool(() => {
    write_file("en.srt", srt_file([(0, 1000, "<I think it's a lazer>")]))
    expect subcheck("-l en 17 en.srt").stdout == lines([
      `en cue 1 at 00:00:00,000 failed: too fast at 22.0 characters a second (limit 17.0); "lazer" should be "laser"`,
      "en finished 1 cue: 0 passed, 1 failed, 0 unchecked",
    ])
  })
}

test "a speaker's words that have run into the times stop the run, and aren't taken for a setting" {
  with_tool(() => {
    write_file("ja.srt", "1\n00:00:01,000 --> 00:00:03,000 A:メールです\n")
    expect subcheck("-l ja 4 ja.srt")
      == refusal("ja.srt:2: expected times such as 00:01:02,500 --> 00:01:04,000")
  })
}

test "nothing is checked until every file has been read" {
  with_tool(() => {
    write_file("empty.srt", "")
    expect subcheck("-l en 17 good.srt -l fr 17 empty.srt")
      == refusal("empty.srt:1: the file has no cues")
    expect Peers.asked.is_empty()
  })
}

test "a setting that is out of range is refused, and nothing is checked" {
  with_tool(() => {
    wrong = each(
      "--min-duration 0s",
      "--timeout 0s",
      "--attempts 0",
      "--calls 0",
      "--queue-size 0",
      "-l fr 0 good.srt",
      "-l fr 17.25 good.srt",
      "-l f/r 17 good.srt",
    )
    run = subcheck("-l en 17 good.srt {wrong}")
    expect run.exit_code == 2 and run.stdout == "" and Peers.asked.is_empty()
    expect subcheck("") == refusal("--language is needed (see --help)")
  })
}

test "by default a cue has to be shown for 833 ms" {
  with_tool(() => {
    write_file("en.srt", srt_file([(0, 833, "A"), (1000, 1832, "B")]))
    expect subcheck("-l en 17 en.srt").stdout == lines([
      "en cue 2 at 00:00:01,000 failed: too brief to see at 832 ms",
      "en finished 2 cues: 1 passed, 1 failed, 0 unchecked",
    ])
  })
}

test "overlaps and brief cues are reported" {
  with_tool(() => {
    write_file("en.srt", srt_file([
      (0, 2000, "A"),
      (1500, 2000, "B"),
      (4000, 3000, "C"),
      (5000, 6000, "D"),
    ]))
    expect subcheck("-l en 17 en.srt") == CommandResult {
      exit_code: 1,
      stdout: lines([
        "en cue 2 at 00:00:01,500 failed: overlaps cue 1; too brief to see at 500 ms",
        "en cue 3 at 00:00:04,000 failed: ends before it starts; no time to read it",
        "en finished 4 cues: 2 passed, 2 failed, 0 unchecked",
      ]),
    }

    expect subcheck("-l en 17 en.srt --min-duration 1001ms").stdout.contains("cue 4")
  })
}

// A cue that's shown for two seconds, from this second of minute 15 in this hour.
fn cue_at(hours: Int, seconds: Int, text: Str) -> (cues.Time, cues.Time, Str) {
  start = ((hours * 60 + 15) * 60 + seconds) * 1000
  (cues.Time(start), cues.Time(start + 2000), text)
}

test "a wrong hour fails one cue, and not the rest of the film" {
  with_tool(() => {
    file = srt_file([
      cue_at(0, 0, "Where is it?"),
      cue_at(10, 3, "Under the stairs."),
      cue_at(0, 6, "Thank you."),
      cue_at(0, 9, "Go."),
    ])
    write_file("en.srt", file)
    expect subcheck("-l en 17 en.srt") == CommandResult {
      exit_code: 1,
      stdout: lines([
        "en cue 3 at 00:15:06,000 failed: starts before cue 2",
        "en finished 4 cues: 3 passed, 1 failed, 0 unchecked",
      ]),
    }

    expect_unchecked(file, [
      ("00:15:00,000", ""),
      ("10:15:03,000", ""),
      ("00:15:06,000", "starts before cue 2"),
      ("00:15:09,000", ""),
    ])
  })
}

test "an hour that's too early is caught, but not a later one on the last cue" {
  with_tool(() => {
    file = srt_file([
      cue_at(1, 0, "Where is it?"),
      cue_at(0, 3, "Under the stairs."),
      cue_at(1, 6, "Thank you."),
      cue_at(10, 9, "Go."),
    ])
    expect_unchecked(file, [
      ("01:15:00,000", ""),
      ("00:15:03,000", "starts before cue 1"),
      ("01:15:06,000", ""),
      ("10:15:09,000", ""),
    ])
  })
}

test "equal starts are in order, and an early start is listed before a cue's other faults" {
  with_tool(() => {
    file = srt_file([
      (5000, 7000, "One"),
      (5000, 7000, "Two"),
      (4999, 7000, "Three"),
      (20_000, 22_000, "Four"),
      (6000, 6400, "Five"),
    ])
    expect_unchecked(file, [
      ("00:00:05,000", ""),
      ("00:00:05,000", "overlaps cue 1"),
      ("00:00:04,999", "starts before cue 2; overlaps cue 2"),
      ("00:00:20,000", ""),
      ("00:00:06,000", "starts before cue 4; overlaps cue 3; too brief to see at 400 ms"),
    ])
  })
}

const cut_off_file = "1\n00:00:01,000 --> 00:00:03,000\nHi\n\n2\n00:00:04,000 --> 00:00:06,000\n"

test "a file that's cut off after its last times isn't a success" {
  with_tool(() => {
    write_file("en.srt", cut_off_file)
    expect subcheck("-l en 17 en.srt") == CommandResult {
      exit_code: 1,
      stdout: lines([
        "en cue 2 at 00:00:04,000 failed: has no text",
        "en finished 2 cues: 1 passed, 1 failed, 0 unchecked",
      ]),
    }

    expect Peers.asked.map(asked => asked.text).sorted() == ["", "Hi"]
    expect_unchecked(cut_off_file, [("00:00:01,000", ""), ("00:00:04,000", "has no text")])
  })
}

test "tags, spaces and invisible marks aren't text, but a lone note is" {
  with_tool(() => {
    file = srt_file([
      (1000, 3000, "<i> </i>"),
      (4000, 6000, "\{\\an8\}\u{200f}"),
      (7000, 9000, "<i>♪</i>"),
      (10_000, 12_000, ""),
      (11_000, 13_000, "<i></i>\nYes."),
    ])
    expect_unchecked(file, [
      ("00:00:01,000", "has no text"),
      ("00:00:04,000", "has no text"),
      ("00:00:07,000", ""),
      ("00:00:10,000", "has no text"),
      ("00:00:11,000", "overlaps cue 4"),
    ])
  })
}

test "control characters and the blank braille cell aren't text, but other braille is" {
  with_tool(() => {
    file = srt_file([
      (1000, 3000, "\u{1a}"),
      (4000, 6000, "\u{7f} \u{9d}"),
      (7000, 9000, "<i>\u{2800}</i>\n\u{2800}\u{2800}"),
      (10_000, 12_000, "\u{2813}"),
      (13_000, 15_000, "\u{2800}\nHi"),
    ])
    expect_unchecked(file, [
      ("00:00:01,000", "has no text"),
      ("00:00:04,000", "has no text"),
      ("00:00:07,000", "has no text"),
      ("00:00:10,000", ""),
      ("00:00:13,000", ""),
    ])
  })
}

test "what a converter leaves behind is text as written" {
  with_tool(() => {
    (text, speed) = each(("&nbsp;", 6), (`\h`, 2), ("<c.yellow></c>", 14))
    write_file("en.srt", srt_file([(0, 1000, text)]))
    expect subcheck("-l en 1 en.srt").stdout.contains("failed: too fast at {speed}.0 characters")
    expect questions_about("en") == [text]
  })
}

test "DOS's end-of-file mark doesn't make the last cue too fast" {
  with_tool(() => {
    write_file("en.srt", "1\r\n00:00:01,000 --> 00:00:02,000\r\nWhere is the car?\r\n\u{1a}")
    expect subcheck("-l en 17 en.srt")
      == CommandResult { stdout: "en finished 1 cue: 1 passed, 0 failed, 0 unchecked\n" }
  })
}

test "a control character takes no time to read, and a blank braille cell counts as a space" {
  with_tool(() => {
    file = srt_file([
      (1000, 2000, "Where is\u{7} the car?"),
      (3000, 4000, "\u{2800}\u{2800}Where is the car?\u{2800}"),
      (5000, 6000, "\u{1f} Where is the car? \u{9d}"),
      (7000, 8000, "Where\u{2800}is\tthe car?!"),
      (9000, 10_000, "Where is the car?!\u{1a}"),
    ])
    expect_unchecked(file, [
      ("00:00:01,000", ""),
      ("00:00:03,000", ""),
      ("00:00:05,000", ""),
      ("00:00:07,000", "too fast at 18.0 characters a second (limit 17.0)"),
      ("00:00:09,000", "too fast at 18.0 characters a second (limit 17.0)"),
    ])
  })
}

test "what can't be seen is still sent to the glossary, and quoted in an offer" {
  with_tool(() => {
    write_file("en.srt", srt_file([(1000, 1400, "Run!\u{1a}"), (2000, 2400, "\u{2800}Go!\u{1a}")]))
    write_file("ok.txt", `accept en brevity 00:00:01,000 --> 00:00:01,400 "Run!\u001a"`)
    expect subcheck("--accept ok.txt --offer -l en 17 en.srt").stdout == lines([
      "en cue 2 at 00:00:02,000 failed: too brief to see at 400 ms",
      "accept en brevity 00:00:02,000 --> 00:00:02,400 \"\u{2800}Go!\\u001a\"",
      "en finished 2 cues: 0 passed, 1 accepted, 1 failed, 0 unchecked",
    ])
    expect questions_about("en") == ["Run!\u{1a}", "\u{2800}Go!\u{1a}"]
  })
}

test "a cue with no text has its timing faults too, and isn't too fast" {
  with_tool(() => {
    expect_unchecked(srt_file([(9000, 1000, "Hi"), (5000, 4000, ""), (6000, 8000, "Bye")]), [
      ("00:00:09,000", "ends before it starts; no time to read it"),
      ("00:00:05,000", "starts before cue 1; ends before it starts; has no text"),
      ("00:00:06,000", ""),
    ])
  })
}

test "each language has its own reading speed, and tags don't count" {
  with_tool(() => {
    write_file("a.srt", srt_file([(0, 1000, "<i>Twelve</i>\nlong..")]))
    run = subcheck("-l en 12 a.srt -l ja 11.5 a.srt")
    expect run.exit_code == 1 and run.stderr == "" and run.stdout.lines().size == 3
    expect report_on("en", run.stdout) == ["en finished 1 cue: 1 passed, 0 failed, 0 unchecked"]
    expect report_on("ja", run.stdout) == [
      "ja cue 1 at 00:00:00,000 failed: too fast at 12.0 characters a second (limit 11.5)",
      "ja finished 1 cue: 0 passed, 1 failed, 0 unchecked",
    ]
  })
}

test "a cue at the limit isn't blamed for a space behind a direction mark, or for a line break" {
  with_tool(() => {
    text = each("\u{200f} שלום", "\u{202b}שלום \u{202c}", "לא\rכן", "לא\u{2028}כן")
    write_file("he.srt", srt_file([(0, 1000, text)]))
    expect subcheck("-l he 4 he.srt")
      == CommandResult { stdout: "he finished 1 cue: 1 passed, 0 failed, 0 unchecked\n" }
  })
}

test "the glossary's address has to be a URL" {
  with_tool(() => {
    expect run_command("--glossary nowhere -l en 17 good.srt")
      == refusal("--glossary has to be an http or https URL")
  })
}

test "a language can't be given twice" {
  with_tool(() => {
    expect subcheck("-l en 17 good.srt -l en 20 good.srt")
      == refusal("a language is given twice (see --help)")
  })
}
