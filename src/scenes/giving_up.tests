// Giving up on the glossary, with --give-up.
import server/scenarios { Behavior, CommandResult, Peers, set_peer_behavior, wait, write_file }
import ../cues
import ../scene {
  FakeGlossary, incomplete, lines, no_answer, questions_about, report_on, srt_file, start_subcheck,
  subcheck, subcheck_without_glossary, well_timed, with_tool,
}

with scenarios
with Peers = FakeGlossary {}

const not_asked = "not asked, since the glossary wasn't answering"
const unavailable = "no answer from the glossary (status 503)"

test "an answer on a retry starts the count again, and the cues after the limit cause no call" {
  with_tool(() => {
    write_file("en.srt", well_timed(["1 broken", "2 flaky", "3 broken", "4 broken", "5", "6"]))
    expect subcheck("--calls 1 --attempts 2 --give-up 2 -l en 17 en.srt") == incomplete([
      "en cue 1 at 00:01:00,000 unchecked: {unavailable}",
      "en cue 3 at 00:03:00,000 unchecked: {unavailable}",
      "en cue 4 at 00:04:00,000 unchecked: {unavailable}",
      "en cue 5 at 00:05:00,000 unchecked: {not_asked}",
      "en cue 6 at 00:06:00,000 unchecked: {not_asked}",
      "en finished 6 cues: 1 passed, 0 failed, 5 unchecked",
    ])
    expect Peers.asked.map(asked => asked.text[..1]).join("") == "11223344"
  })
}

test "each cue counts once toward giving up, however many attempts it has" {
  with_tool(() => {
    (cue_count, attempts, limit) = each((3, 1, 3), (3, 3, 2), (60, 3, 3))
    write_file("en.srt", well_timed(List.filled_by(cue_count, at => "Line {at + 1}")))
    var report = ""
    for index in 0..cue_count {
      place = "cue {index + 1} at {cues.time_text(cues.Time((index + 1) * 60_000))}"
      report.add("en {place} unchecked: {if index < limit { no_answer } else { not_asked }}\n")
    }

    report.add("en finished {cue_count} cues: 0 passed, 0 failed, {cue_count} unchecked\n")
    expect subcheck_without_glossary("--calls 1 --give-up {limit} -l en 17 en.srt", attempts)
      == CommandResult { exit_code: 3, stdout: report }
  })
}

test "a cue that isn't asked about still gets its other checks" {
  with_tool(() => {
    write_file("en.srt", srt_file([
      (1000, 3000, "Where is it?"),
      (4000, 6000, "Under the stairs."),
      (7000, 9000, "Thank you."),
      (8500, 8900, "Wait for me!"),
      (8000, 8400, "<i></i>"),
    ]))
    expect subcheck_without_glossary("--calls 1 --give-up 2 -l en 17 en.srt") == incomplete([
      "en cue 1 at 00:00:01,000 unchecked: {no_answer}",
      "en cue 2 at 00:00:04,000 unchecked: {no_answer}",
      "en cue 3 at 00:00:07,000 unchecked: {not_asked}",
      "en cue 4 at 00:00:08,500 unchecked: overlaps cue 3; too brief to see at 400 ms; too fast at 30.0 characters a second (limit 17.0); {not_asked}",
      "en cue 5 at 00:00:08,000 unchecked: starts before cue 4; overlaps cue 3; too brief to see at 400 ms; has no text; {not_asked}",
      "en finished 5 cues: 0 passed, 0 failed, 5 unchecked",
    ])
  })
}

test "a cue that isn't asked about has its faults offered or hidden, but is never accepted" {
  with_tool(() => {
    write_file("fr.srt", srt_file([
      (1000, 3500, "Où est-il ?"),
      (2000, 6000, `{\an8}LONDRES`),
      (7000, 7400, "Zut, cours !"),
    ]))
    zut = `00:00:07,000 --> 00:00:07,400 "Zut, cours !"`
    write_file("ok.txt", lines([
      `accept fr overlap 00:00:02,000 --> 00:00:06,000 "{\\an8}LONDRES" with 00:00:01,000 --> 00:00:03,500 "Où est-il ?"`,
      "accept fr brevity {zut}",
      "accept fr term \"Zut\" {zut}",
      `accept fr speed 00:00:09,000 --> 00:00:09,500 "Parti."`,
    ]))
    run = subcheck_without_glossary("--calls 1 --give-up 1 --accept ok.txt --offer -l fr 17 fr.srt")
    expect run == incomplete([
      "fr cue 1 at 00:00:01,000 unchecked: {no_answer}",
      "fr cue 2 at 00:00:02,000 unchecked: {not_asked}",
      "fr cue 3 at 00:00:07,000 unchecked: too fast at 30.0 characters a second (limit 17.0); {not_asked}",
      "accept fr speed {zut}",
      "fr acceptance on line 4 matches no cue",
      "fr finished 3 cues: 0 passed, 0 accepted, 0 failed, 3 unchecked",
    ])
  })
}

test "--give-up takes only a whole number of at least 1" {
  with_tool(() => {
    run = subcheck("-l en 17 good.srt --give-up {each("0", "-1", "1.5", "two", "2s", "")}")
    expect run.exit_code == 2 and run.stdout == "" and run.stderr.contains("--give-up")
    expect Peers.asked.is_empty()
  })
}

test "a cue counts toward giving up whatever left it without an answer" {
  with_tool(() => {
    set_peer_behavior(
      "glossary",
      each(
        Behavior { response: :down },
        Behavior { response: :drop },
        Behavior { response: :stall },
        Behavior { response: :status(404) },
        Behavior { body: "<html>" },
      ),
    )
    write_file("en.srt", well_timed(["A", "B", "C"]))
    report = subcheck("--calls 1 --give-up 2 -l en 17 en.srt").stdout.lines().map(line => "{line}")
    expect report.size == 4 and report[..2].all(line => line.contains("no answer from"))
    expect report[2] == "en cue 3 at 00:03:00,000 unchecked: {not_asked}"
  })
}

test "cues that are being asked about keep their attempts, and an answer doesn't restart the asking" {
  with_tool(() => {
    // Cue 3 ends first. The last four only enter the pipeline after cue 1's answer.
    write_file("en.srt", well_timed(["busy lazer", "silent", "broken"] + List.filled(7, "A")))
    run = subcheck("--calls 3 --queue-size 1 --give-up 1 -l en 17 en.srt")
    expect run.exit_code == 3 and run.stdout.count(not_asked) == 7
    expect run.stdout.starts_with(lines([
      `en cue 1 at 00:01:00,000 failed: "lazer" should be "laser"`,
      "en cue 2 at 00:02:00,000 unchecked: no answer from the glossary (no response in time)",
      "en cue 3 at 00:03:00,000 unchecked: {unavailable}",
    ]))
    expect questions_about("en")
      == ["broken", "broken", "broken", "busy lazer", "busy lazer", "silent", "silent", "silent"]
  })
}

test "cues are in a row by when they end, and not by their order in the file" {
  with_tool(() => {
    // Cue 1 times out after 2 seconds. In a.srt it follows cue 3, and in b.srt an answer.
    write_file("a.srt", well_timed(["silent", "B", "broken", "silent", "E"]))
    write_file("b.srt", well_timed(["silent", "broken", "slow lazer", "slow", "slow", "slow", "G"]))
    run = subcheck("--calls 2 --attempts 1 --give-up 2 -l a 17 a.srt -l b 17 b.srt")
    expect report_on("a", run.stdout)[3..] == [
      "a cue 5 at 00:05:00,000 unchecked: {not_asked}",
      "a finished 5 cues: 1 passed, 0 failed, 4 unchecked",
    ]
    expect report_on("b", run.stdout).last() == "b finished 7 cues: 4 passed, 1 failed, 2 unchecked"
  })
}

test "each language gives up by its own cues alone" {
  with_tool(() => {
    // French has answers all through German's timeouts, and a failure between each two.
    write_file("de.srt", well_timed(List.filled(10, "silent")))
    write_file("fr.srt", well_timed(List.filled_by(20, at => ["broken", "slow"][at % 2])))
    options = "--calls 1 --attempts 1 --give-up 2"
    together = subcheck("{options} -l de 17 de.srt -l fr 17 fr.srt").stdout
    expect questions_about("de").size == 2 and questions_about("fr").size == 20
    for language in ["de", "fr"] {
      alone = subcheck("{options} -l {language} 17 {language}.srt").stdout
      expect report_on(language, together) == report_on(language, alone)
    }
  })
}

test "when the glossary hangs, a film waits for just two rounds of cues" {
  with_tool(() => {
    write_file("en.srt", well_timed(List.filled(200, "silent")))
    process = start_subcheck("--give-up 3 -l en 17 en.srt")

    // A round takes up to 6.6 s. The first two cues to end make way for two more.
    expect process.wait_for_exit(14s) == 3
    expect Peers.asked.size == 6 * 3 and process.stdout().count(not_asked) == 194
  })
}

test "when the glossary hangs, 30 languages give up as quickly as one" {
  with_tool(() => {
    write_file("a.srt", well_timed(List.filled(20, "silent")))
    tracks = List.filled_by(30, index => "-l x{index} 17 a.srt").join(" ")
    expect start_subcheck("--give-up 3 {tracks}").wait_for_exit(14s) == 3
    expect Peers.asked.size == 30 * 6 * 3
  })
}

test "a canceled language that gives up still reports the cues in its pipeline, and no others" {
  with_tool(() => {
    write_file("en.srt", well_timed(["silent", "B", "C", "D", "E"]))
    process = start_subcheck("--calls 1 --queue-size 1 --give-up 1 -l en 17 en.srt")
    wait(1s)
    process.type_text("cancel en\n")
    expect process.wait_for_exit(1m) == 3
    expect process.stdout().lines()[1..] == [
      "en cue 2 at 00:02:00,000 unchecked: {not_asked}",
      "en cue 3 at 00:03:00,000 unchecked: {not_asked}",
      "en cue 4 at 00:04:00,000 unchecked: {not_asked}",
      "en canceled before cue 5 at 00:05:00,000, after 4 of 5 cues: 0 passed, 0 failed, 4 unchecked",
    ]
    expect Peers.asked.size == 3
  })
}
