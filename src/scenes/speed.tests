// The reading speed check.
import server/scenarios { CommandResult, Peers, write_file }
import ../scene {
  FakeGlossary, expect_unchecked, lines, questions_about, report_on, srt_file, subcheck, with_tool,
}

with scenarios
with Peers = FakeGlossary {}

const cut_off_file = "1\n00:00:01,000 --> 00:00:03,000\nHi\n\n2\n00:00:04,000 --> 00:00:06,000\n"

// ## What takes time to read

test "each language has its own reading speed, and tags don't count" {
  with_tool(() => {
    write_file("a.srt", srt_file([(0, 1000, "<i>Twelve</i>\nlong..")]))
    run = subcheck("-l en 12 a.srt -l ja 11.5 a.srt")
    expect run.exit_code == 1 and run.stderr == "" and run.stdout.lines().size == 3
    expect report_on("en", run.stdout) == ["en finished 1 cue: 1 passed, 0 failed, 0 unchecked"]
    expect report_on("ja", run.stdout) == [
      "ja cue 1 at 00:00:00,000 failed: too fast at 12.0 characters a second (limit 11.5)",
      "ja finished 1 cue: 0 passed, 1 failed, 0 unchecked",
    ]
  })
}

test "a cue at the limit isn't blamed for a space behind a direction mark, or for a line break" {
  with_tool(() => {
    text = each("\u{200f} שלום", "\u{202b}שלום \u{202c}", "לא\rכן", "לא\u{2028}כן")
    write_file("he.srt", srt_file([(0, 1000, text)]))
    expect subcheck("-l he 4 he.srt")
      == CommandResult { stdout: "he finished 1 cue: 1 passed, 0 failed, 0 unchecked\n" }
  })
}

test "words in angle brackets are checked, even if the first is also a tag's name" {
  with_tool(() => {
    write_file("en.srt", srt_file([(0, 1000, "<I think it's a lazer>")]))
    expect subcheck("-l en 17 en.srt").stdout == lines([
      `en cue 1 at 00:00:00,000 failed: too fast at 22.0 characters a second (limit 17.0); "lazer" should be "laser"`,
      "en finished 1 cue: 0 passed, 1 failed, 0 unchecked",
    ])
  })
}

test "what a converter leaves behind is text as written" {
  with_tool(() => {
    (text, speed) = each(("&nbsp;", 6), (`\h`, 2), ("<c.yellow></c>", 14))
    write_file("en.srt", srt_file([(0, 1000, text)]))
    expect subcheck("-l en 1 en.srt").stdout.contains("failed: too fast at {speed}.0 characters")
    expect questions_about("en") == [text]
  })
}

test "DOS's end-of-file mark doesn't make the last cue too fast" {
  with_tool(() => {
    write_file("en.srt", "1\r\n00:00:01,000 --> 00:00:02,000\r\nWhere is the car?\r\n\u{1a}")
    expect subcheck("-l en 17 en.srt")
      == CommandResult { stdout: "en finished 1 cue: 1 passed, 0 failed, 0 unchecked\n" }
  })
}

test "a control character takes no time to read, and a blank braille cell counts as a space" {
  with_tool(() => {
    file = srt_file([
      (1000, 2000, "Where is\u{7} the car?"),
      (3000, 4000, "\u{2800}\u{2800}Where is the car?\u{2800}"),
      (5000, 6000, "\u{1f} Where is the car? \u{9d}"),
      (7000, 8000, "Where\u{2800}is\tthe car?!"),
      (9000, 10_000, "Where is the car?!\u{1a}"),
    ])
    expect_unchecked(file, [
      ("00:00:01,000", ""),
      ("00:00:03,000", ""),
      ("00:00:05,000", ""),
      ("00:00:07,000", "too fast at 18.0 characters a second (limit 17.0)"),
      ("00:00:09,000", "too fast at 18.0 characters a second (limit 17.0)"),
    ])
  })
}

test "what can't be seen is still sent to the glossary, and quoted in an offer" {
  with_tool(() => {
    write_file("en.srt", srt_file([(1000, 1400, "Run!\u{1a}"), (2000, 2400, "\u{2800}Go!\u{1a}")]))
    write_file("ok.txt", `accept en brevity 00:00:01,000 --> 00:00:01,400 "Run!\u001a"`)
    expect subcheck("--accept ok.txt --offer -l en 17 en.srt").stdout == lines([
      "en cue 2 at 00:00:02,000 failed: too brief to see at 400 ms",
      "accept en brevity 00:00:02,000 --> 00:00:02,400 \"\u{2800}Go!\\u001a\"",
      "en finished 2 cues: 0 passed, 1 accepted, 1 failed, 0 unchecked",
    ])
    expect questions_about("en") == ["Run!\u{1a}", "\u{2800}Go!\u{1a}"]
  })
}

// ## Cues with no text

test "a file that's cut off after its last times isn't a success" {
  with_tool(() => {
    write_file("en.srt", cut_off_file)
    expect subcheck("-l en 17 en.srt") == CommandResult {
      exit_code: 1,
      stdout: lines([
        "en cue 2 at 00:00:04,000 failed: has no text",
        "en finished 2 cues: 1 passed, 1 failed, 0 unchecked",
      ]),
    }

    expect Peers.asked.map(asked => asked.text).sorted() == ["", "Hi"]
    expect_unchecked(cut_off_file, [("00:00:01,000", ""), ("00:00:04,000", "has no text")])
  })
}

test "tags, spaces and invisible marks aren't text, but a lone note is" {
  with_tool(() => {
    file = srt_file([
      (1000, 3000, "<i> </i>"),
      (4000, 6000, "\{\\an8\}\u{200f}"),
      (7000, 9000, "<i>♪</i>"),
      (10_000, 12_000, ""),
      (11_000, 13_000, "<i></i>\nYes."),
    ])
    expect_unchecked(file, [
      ("00:00:01,000", "has no text"),
      ("00:00:04,000", "has no text"),
      ("00:00:07,000", ""),
      ("00:00:10,000", "has no text"),
      ("00:00:11,000", "overlaps cue 4"),
    ])
  })
}

test "control characters and the blank braille cell aren't text, but other braille is" {
  with_tool(() => {
    file = srt_file([
      (1000, 3000, "\u{1a}"),
      (4000, 6000, "\u{7f} \u{9d}"),
      (7000, 9000, "<i>\u{2800}</i>\n\u{2800}\u{2800}"),
      (10_000, 12_000, "\u{2813}"),
      (13_000, 15_000, "\u{2800}\nHi"),
    ])
    expect_unchecked(file, [
      ("00:00:01,000", "has no text"),
      ("00:00:04,000", "has no text"),
      ("00:00:07,000", "has no text"),
      ("00:00:10,000", ""),
      ("00:00:13,000", ""),
    ])
  })
}

test "a cue with no text has its timing faults too, and isn't too fast" {
  with_tool(() => {
    expect_unchecked(srt_file([(9000, 1000, "Hi"), (5000, 4000, ""), (6000, 8000, "Bye")]), [
      ("00:00:09,000", "ends before it starts; no time to read it"),
      ("00:00:05,000", "starts before cue 1; ends before it starts; has no text"),
      ("00:00:06,000", ""),
    ])
  })
}
