// Canceling a language, other lines on standard input, and Ctrl-C.
import json
import server/scenarios { CommandResult, Peers, wait, write_file }
import ../scene {
  FakeGlossary, lines, no_answer, report_on, srt_file, start_subcheck, subcheck_without_glossary,
  well_timed, with_tool,
}

with scenarios
with Peers = FakeGlossary {}

// ## Canceling

test "a canceled language finishes the cues in its pipeline, and the others carry on" {
  with_tool(() => {
    write_file("a.srt", well_timed(List.filled_by(12, index => if index == 5 {
      "slow lazer"
    } else {
      "slow"
    })))

    process = start_subcheck("-l en 17 a.srt -l fr 17 a.srt --queue-size 1 --calls 1")

    // Two cues have come out, and four more are in the pipeline.
    wait(2500ms)
    process.type_text("cancel fr\n")
    expect process.wait_for_exit(1m) == 3
    expect process.stderr() == "subcheck: fr admits no more cues, after 6\n"
    expect Peers.asked.count(asked => asked.language == "fr") == 6
    expect report_on("fr", process.stdout()) == [
      `fr cue 6 at 00:06:00,000 failed: "lazer" should be "laser"`,
      "fr canceled before cue 7 at 00:07:00,000, after 6 of 12 cues: 5 passed, 1 failed, 0 unchecked",
    ]
    expect report_on("en", process.stdout()) == [
      `en cue 6 at 00:06:00,000 failed: "lazer" should be "laser"`,
      "en finished 12 cues: 11 passed, 1 failed, 0 unchecked",
    ]
  })
}

test "a cue in a canceled pipeline still gets its retries, and a cancel isn't success" {
  with_tool(() => {
    write_file("en.srt", well_timed(["busy", "B", "C", "D", "E"]))
    process = start_subcheck("-l en 17 en.srt --queue-size 1 --calls 1")
    wait(1s)
    process.type_text("cancel en\ncancel en\n")
    expect process.wait_for_exit(1m) == 3
    expect process.stdout()
      == "en canceled before cue 5 at 00:05:00,000, after 4 of 5 cues: 4 passed, 0 failed, 0 unchecked\n"
  })
}

test "a cancel that comes after the last cue was admitted changes nothing" {
  with_tool(() => {
    write_file("en.srt", well_timed(["slow", "slow"]))
    process = start_subcheck("-l en 17 en.srt")
    wait(500ms)
    process.type_text("cancel en\n")
    expect process.wait_for_exit(1m) == 0
    expect process.stdout() == "en finished 2 cues: 2 passed, 0 failed, 0 unchecked\n"
  })
}

// ## Lines that cancel nothing

fn ignored(quoted: Str) -> Text {
  "subcheck: ignored {quoted} on standard input. The only command is: cancel CODE. In a shell's loop, add < /dev/null"
}

test "the names that a shell's loop meant for later runs are each reported as ignored" {
  with_tool(() => {
    write_file("en.srt", well_timed(["slow"]))
    process = start_subcheck("-l en 17 en.srt")
    process.type_text("reel2\n\nreel3\n")
    process.close_input()
    expect process.wait_for_exit(1m) == 0
    expect process.stderr() == lines([ignored(`"reel2"`), ignored(`"reel3"`)])
  })
}

test "whatever an ignored line holds, one safe line gives all of it" (text: Text, is_long: Bool) {
  line = " reel {text.replace("\n", "")}{if is_long { "\u{1b}é".repeat(1000) } else { "" }}\t"
  with_tool(() => {
    write_file("en.srt", well_timed(["slow"]))
    process = start_subcheck("-l en 17 en.srt")
    process.type_text("{line}\n")
    expect process.wait_for_exit(1m) == 0

    message = process.stderr()
    expect message.char_list().filter(c => c.is_unsafe_to_print()) == ['\n']
    quoted = message.trim_prefix("subcheck: ignored ").cut_last('"').0 + "\""
    expect json.unquote(quoted) == line and message == "{ignored(quoted)}\n"
  })
}

test "a mistyped command cancels nothing, and nor does the end of the input" {
  with_tool(() => {
    write_file("en.srt", well_timed(List.filled(20, "slow")))
    process = start_subcheck("-l en 17 en.srt")
    process.type_bytes(concat([
      "\ncancel\nstop en\ncancel eng\ncancel EN\ncancel en now\n",
      [0xff],
      "\n",
    ]))
    process.close_input()
    expect process.wait_for_exit(1m) == 0
    expect process.stderr() == lines([
      ignored(`"cancel"`),
      ignored(`"stop en"`),
      "subcheck: eng isn't one of this run's languages",
      "subcheck: EN isn't one of this run's languages",
      ignored(`"cancel en now"`),
      ignored("\"\u{fffd}\""),
    ])
  })
}

test "a cancel in the wrong case leaves a language to finish its retries" {
  with_tool(() => {
    write_file("en.srt", srt_file([(1000, 3000, "Hi"), (4000, 6000, "Bye")]))
    run = subcheck_without_glossary("--calls 1 -l en 17 en.srt", attempts: 4, input: "cancel EN\n")
    expect run == CommandResult {
      exit_code: 3,
      stdout: lines([
        "en cue 1 at 00:00:01,000 unchecked: {no_answer}",
        "en cue 2 at 00:00:04,000 unchecked: {no_answer}",
        "en finished 2 cues: 0 passed, 0 failed, 2 unchecked",
      ]),
      stderr: "subcheck: EN isn't one of this run's languages\n",
    }
  })
}

// ## Ctrl-C

test "Ctrl-C ends the whole run at once, with no summaries" {
  with_tool(() => {
    write_file("a.srt", well_timed(["silent"]))
    process = start_subcheck("-l en 17 a.srt -l fr 17 a.srt")
    wait(500ms)
    process.signal(:int)
    expect process.wait_for_exit(100ms) == 130
    expect process.stdout() == ""
  })
}
