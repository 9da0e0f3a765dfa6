// The timing check.
import server/scenarios { CommandResult, Peers, write_file }
import ../cues
import ../scene { FakeGlossary, expect_unchecked, lines, srt_file, subcheck, with_tool }

with scenarios
with Peers = FakeGlossary {}

// A cue that's shown for two seconds, from this second of minute 15 in this hour.
fn cue_at(hours: Int, seconds: Int, text: Str) -> (cues.Time, cues.Time, Str) {
  start = ((hours * 60 + 15) * 60 + seconds) * 1000
  (cues.Time(start), cues.Time(start + 2000), text)
}

// ## Overlaps and brief cues

test "by default a cue has to be shown for 833 ms" {
  with_tool(() => {
    write_file("en.srt", srt_file([(0, 833, "A"), (1000, 1832, "B")]))
    expect subcheck("-l en 17 en.srt").stdout == lines([
      "en cue 2 at 00:00:01,000 failed: too brief to see at 832 ms",
      "en finished 2 cues: 1 passed, 1 failed, 0 unchecked",
    ])
  })
}

test "overlaps and brief cues are reported" {
  with_tool(() => {
    write_file("en.srt", srt_file([
      (0, 2000, "A"),
      (1500, 2000, "B"),
      (4000, 3000, "C"),
      (5000, 6000, "D"),
    ]))
    expect subcheck("-l en 17 en.srt") == CommandResult {
      exit_code: 1,
      stdout: lines([
        "en cue 2 at 00:00:01,500 failed: overlaps cue 1; too brief to see at 500 ms",
        "en cue 3 at 00:00:04,000 failed: ends before it starts; no time to read it",
        "en finished 4 cues: 2 passed, 2 failed, 0 unchecked",
      ]),
    }

    expect subcheck("-l en 17 en.srt --min-duration 1001ms").stdout.contains("cue 4")
  })
}

// ## Starts that are out of order

test "a wrong hour fails one cue, and not the rest of the film" {
  with_tool(() => {
    file = srt_file([
      cue_at(0, 0, "Where is it?"),
      cue_at(10, 3, "Under the stairs."),
      cue_at(0, 6, "Thank you."),
      cue_at(0, 9, "Go."),
    ])
    write_file("en.srt", file)
    expect subcheck("-l en 17 en.srt") == CommandResult {
      exit_code: 1,
      stdout: lines([
        "en cue 3 at 00:15:06,000 failed: starts before cue 2",
        "en finished 4 cues: 3 passed, 1 failed, 0 unchecked",
      ]),
    }

    expect_unchecked(file, [
      ("00:15:00,000", ""),
      ("10:15:03,000", ""),
      ("00:15:06,000", "starts before cue 2"),
      ("00:15:09,000", ""),
    ])
  })
}

test "an hour that's too early is caught, but not a later one on the last cue" {
  with_tool(() => {
    file = srt_file([
      cue_at(1, 0, "Where is it?"),
      cue_at(0, 3, "Under the stairs."),
      cue_at(1, 6, "Thank you."),
      cue_at(10, 9, "Go."),
    ])
    expect_unchecked(file, [
      ("01:15:00,000", ""),
      ("00:15:03,000", "starts before cue 1"),
      ("01:15:06,000", ""),
      ("10:15:09,000", ""),
    ])
  })
}

test "equal starts are in order, and an early start is listed before a cue's other faults" {
  with_tool(() => {
    file = srt_file([
      (5000, 7000, "One"),
      (5000, 7000, "Two"),
      (4999, 7000, "Three"),
      (20_000, 22_000, "Four"),
      (6000, 6400, "Five"),
    ])
    expect_unchecked(file, [
      ("00:00:05,000", ""),
      ("00:00:05,000", "overlaps cue 1"),
      ("00:00:04,999", "starts before cue 2; overlaps cue 2"),
      ("00:00:20,000", ""),
      ("00:00:06,000", "starts before cue 4; overlaps cue 3; too brief to see at 400 ms"),
    ])
  })
}
