// Offering and accepting faults, with --offer and --accept.
import server/scenarios { Behavior, CommandResult, Peers, set_peer_behavior, wait, write_file }
import ../cues
import ../scene {
  FakeGlossary, incomplete, lines, no_answer, refusal, srt_file, start_subcheck, subcheck,
  subcheck_without_glossary, well_timed, with_tool,
}

with scenarios
with Peers = FakeGlossary {}

const french_overlap = `accept fr overlap 00:00:02,000 --> 00:00:06,000 "{\\an8}LONDRES\nen hiver" with 00:00:01,000 --> 00:00:03,500 "Où est-il ?"`
const french_brevity = `accept fr brevity 00:00:07,000 --> 00:00:07,400 "<i>Dis \"non\" !</i>"`
const french_speed = `accept fr speed 00:00:07,000 --> 00:00:07,400 "<i>Dis \"non\" !</i>"`

fn french_cues() -> List<(cues.Time, cues.Time, Str)> {
  [
    (1000, 3500, "Où est-il ?"),
    (2000, 6000, "\{\\an8\}LONDRES\nen hiver"),
    (7000, 7400, `<i>Dis "non" !</i>`),
  ]
}

fn broken_file() -> Text {
  srt_file([(9000, 8000, "Hi"), (5000, 7000, "<i></i>"), (10_000, 10_000, "Go")])
}

const darn = `00:00:01,000 --> 00:00:01,400 "Darn it, run!"`

// ## Offering

test "each fault is offered just after its cue's line, even if the cue is unchecked" {
  with_tool(() => {
    write_file("fr.srt", srt_file(french_cues()))
    expect subcheck_without_glossary("--offer -l fr 17 fr.srt") == incomplete([
      "fr cue 1 at 00:00:01,000 unchecked: {no_answer}",
      "fr cue 2 at 00:00:02,000 unchecked: overlaps cue 1; {no_answer}",
      french_overlap,
      "fr cue 3 at 00:00:07,000 unchecked: too brief to see at 400 ms; too fast at 27.5 characters a second (limit 17.0); {no_answer}",
      french_brevity,
      french_speed,
      "fr finished 3 cues: 0 passed, 0 failed, 3 unchecked",
    ])
  })
}

test "a fault that can't be accepted isn't offered" {
  with_tool(() => {
    write_file("en.srt", broken_file())
    expect subcheck_without_glossary("--offer -l en 17 en.srt") == incomplete([
      "en cue 1 at 00:00:09,000 unchecked: ends before it starts; no time to read it; {no_answer}",
      "en cue 2 at 00:00:05,000 unchecked: starts before cue 1; has no text; {no_answer}",
      "en cue 3 at 00:00:10,000 unchecked: too brief to see at 0 ms; no time to read it; {no_answer}",
      `accept en brevity 00:00:10,000 --> 00:00:10,000 "Go"`,
      "en finished 3 cues: 0 passed, 0 failed, 3 unchecked",
    ])
  })
}

test "each of the glossary's terms is offered exactly, and can't forge a line" {
  with_tool(() => {
    set_peer_behavior("glossary", Behavior {
      body: `{"unapproved":[{"term":"a\nb\u001b"},{"term":"Hello","approved":"Hi"}]}`,
    })

    expect subcheck("--offer -l en 17 good.srt").stdout == lines([
      "en cue 1 at 00:00:01,000 failed: \"a\u{fffd}b\u{fffd}\" isn't approved; \"Hello\" should be \"Hi\"",
      `accept en term "a\nb\u001b" 00:00:01,000 --> 00:00:03,000 "Hello."`,
      `accept en term "Hello" 00:00:01,000 --> 00:00:03,000 "Hello."`,
      "en finished 1 cue: 0 passed, 1 failed, 0 unchecked",
    ])
  })
}

// ## Hiding

test "accepted faults are left off an unchecked cue's line, whatever its number and the limit" {
  with_tool(() => {
    write_file("fr.srt", srt_file([(0, 900, "Paris.")] + french_cues()).replace("\n", "\r\n"))
    accepted = [french_overlap, french_brevity, french_speed, french_brevity]
    write_file("ok.txt", "\u{feff}# Signs and quick lines\r\n\r\n{accepted.join("\r\n")}\r\n")
    expect subcheck_without_glossary("--accept ok.txt --offer -l fr 12 fr.srt") == incomplete([
      "fr cue 1 at 00:00:00,000 unchecked: {no_answer}",
      "fr cue 2 at 00:00:01,000 unchecked: {no_answer}",
      "fr cue 3 at 00:00:02,000 unchecked: {no_answer}",
      "fr cue 4 at 00:00:07,000 unchecked: {no_answer}",
      "fr finished 4 cues: 0 passed, 0 accepted, 0 failed, 4 unchecked",
    ])
  })
}

test "an answered cue whose faults are all accepted is counted apart, and the run succeeds" {
  with_tool(() => {
    write_file("fr.srt", srt_file(french_cues()))
    write_file("ok.txt", lines([french_overlap, french_brevity, french_speed]))
    expect subcheck("--accept ok.txt -l fr 17 fr.srt") == CommandResult {
      stdout: "fr finished 3 cues: 1 passed, 2 accepted, 0 failed, 0 unchecked\n",
    }

    expect Peers.asked.size == 3
  })
}

test "an accepted sign can't hide two lines of dialogue that collide" {
  with_tool(() => {
    write_file("en.srt", srt_file([
      (1000, 4500, "Where is it?"),
      (2000, 6000, `{\an8}LONDON`),
      (4000, 6000, "Here."),
    ]))
    question = `00:00:01,000 --> 00:00:04,500 "Where is it?"`
    sign = `00:00:02,000 --> 00:00:06,000 "{\\an8}LONDON"`
    answer = `00:00:04,000 --> 00:00:06,000 "Here."`
    write_file("ok.txt", lines([
      "accept en overlap {question} with {sign}",
      "accept en overlap {answer} with {sign}",
    ]))
    expect subcheck_without_glossary("--accept ok.txt --offer -l en 17 en.srt") == incomplete([
      "en cue 1 at 00:00:01,000 unchecked: {no_answer}",
      "en cue 2 at 00:00:02,000 unchecked: {no_answer}",
      "en cue 3 at 00:00:04,000 unchecked: overlaps cue 1; {no_answer}",
      "accept en overlap {answer} with {question}",
      "en finished 3 cues: 0 passed, 0 accepted, 0 failed, 3 unchecked",
    ])
  })
}

test "a line accepts just its own fault, in its own language" {
  with_tool(() => {
    write_file("en.srt", srt_file([(1000, 1400, "Darn it, run!")]))
    write_file("ok.txt", lines([
      "accept en speed {darn}",
      "accept fr brevity {darn}",
      "accept en term \"Darn\" {darn}",
    ]))
    expect subcheck_without_glossary("--accept ok.txt -l en 17 en.srt") == incomplete([
      "en cue 1 at 00:00:01,000 unchecked: too brief to see at 400 ms; {no_answer}",
      "en finished 1 cue: 0 passed, 0 accepted, 0 failed, 1 unchecked",
    ])
  })
}

test "a term has to match exactly, and leaves the cue's other terms" {
  with_tool(() => {
    write_file("ja.srt", well_timed(["lazer メール"]))
    cue = `00:01:00,000 --> 00:01:05,000 "lazer メール"`
    terms = ["メール", "Lazer", "laze", "lazer ", "laser"]
    write_file("ok.txt", terms.map(term => "accept ja term \"{term}\" {cue}\n").join(""))
    expect subcheck("--accept ok.txt -l ja 17 ja.srt") == CommandResult {
      exit_code: 1,
      stdout: lines([
        `ja cue 1 at 00:01:00,000 failed: "lazer" should be "laser"`,
        "ja finished 1 cue: 0 passed, 0 accepted, 1 failed, 0 unchecked",
      ]),
    }
  })
}

test "a line that was never offered can't hide a fault that can't be accepted" {
  with_tool(() => {
    write_file("en.srt", broken_file())
    broken = [
      `00:00:09,000 --> 00:00:08,000 "Hi"`,
      `00:00:05,000 --> 00:00:07,000 "<i></i>"`,
      `00:00:10,000 --> 00:00:10,000 "Go"`,
    ]
    write_file(
      "ok.txt",
      broken.map(cue => "accept en brevity {cue}\naccept en speed {cue}\n").join(""),
    )
    expect subcheck("--accept ok.txt -l en 17 en.srt").stdout == lines([
      "en cue 1 at 00:00:09,000 failed: ends before it starts; no time to read it",
      "en cue 2 at 00:00:05,000 failed: starts before cue 1; has no text",
      "en cue 3 at 00:00:10,000 failed: no time to read it",
      "en finished 3 cues: 0 passed, 0 accepted, 3 failed, 0 unchecked",
    ])
  })
}

// ## The --accept file

test "an empty file of acceptances changes only the summary" {
  with_tool(() => {
    write_file("ok.txt", "")
    expect subcheck("--accept ok.txt -l en 17 good.srt") == CommandResult {
      stdout: "en finished 1 cue: 1 passed, 0 accepted, 0 failed, 0 unchecked\n",
    }
  })
}

test "a file of acceptances that can't be read, or has a bad line in any language, is refused" {
  with_tool(() => {
    write_file("ok.txt", "# Kept\naccept en speed {darn}\naccept de everything {darn}\n")
    write_file("latin1.txt", concat(["# ", [0xe9]]))
    expect subcheck("--accept ok.txt -l en 17 good.srt")
      == refusal("ok.txt:3: expected an acceptance, as --offer prints it")
    expect subcheck("--accept gone.txt -l en 17 good.srt")
      == refusal("gone.txt: no such file or folder")
    expect subcheck("--accept latin1.txt -l en 17 good.srt")
      == refusal("latin1.txt: it isn't UTF-8 text")
    expect Peers.asked.is_empty()
  })
}

test "a second --accept is refused before any call" {
  with_tool(() => {
    write_file("en.srt", srt_file([(1000, 1400, "Hi"), (4000, 4400, "Yo")]))
    write_file("a.txt", `accept en brevity 00:00:01,000 --> 00:00:01,400 "Hi"`)
    write_file("b.txt", `accept en brevity 00:00:04,000 --> 00:00:04,400 "Yo"`)
    expect subcheck("--accept a.txt --accept {each("b.txt", "a.txt")} -l en 17 en.srt")
      == refusal("--accept can only be given once (see --help)")
    expect Peers.asked.is_empty()
  })
}

test "no file that the command line names is ignored, so a missing one always stops the run" {
  with_tool(() => {
    write_file("ok.txt", "")
    var arguments = [
      "-l en 17 good.srt",
      each("", "--accept ok.txt", "--accept=ok.txt", "-l de 17 good.srt"),
    ].map(argument => "{argument}")
    missing = each("--accept gone", "--accept=gone", "-l en 17 gone", "-l fr 17 gone")
    arguments.insert(each(0..=2), missing)

    run = subcheck(arguments.join(" "))
    expect run.exit_code == 2 and run.stdout == "" and Peers.asked.is_empty()
  })
}

// ## Stale lines

test "once a cue's tags or times change, its faults return and its lines are stale" {
  with_tool(() => {
    write_file("fr.srt", srt_file([
      (1000, 3500, "Où est-il ?"),
      (2000, 6000, "LONDRES\nen hiver"),
      (7000, 7401, `<i>Dis "non" !</i>`),
    ]))
    german = `accept de speed 00:00:01,000 --> 00:00:02,000 "Weg"`
    write_file("ok.txt", lines([french_overlap, french_brevity, french_speed, german]))
    expect subcheck_without_glossary("--accept ok.txt -l fr 17 fr.srt") == incomplete([
      "fr cue 1 at 00:00:01,000 unchecked: {no_answer}",
      "fr cue 2 at 00:00:02,000 unchecked: overlaps cue 1; {no_answer}",
      "fr cue 3 at 00:00:07,000 unchecked: too brief to see at 401 ms; too fast at 27.5 characters a second (limit 17.0); {no_answer}",
      "fr acceptance on line 1 matches no cue",
      "fr acceptance on line 2 matches no cue",
      "fr acceptance on line 3 matches no cue",
      "fr finished 3 cues: 0 passed, 0 accepted, 0 failed, 3 unchecked",
    ])
  })
}

test "each copy of a stale line is reported, for either cue of a pair, and the run still succeeds" {
  with_tool(() => {
    hello = `00:00:01,000 --> 00:00:03,000 "Hello."`
    write_file("ok.txt", lines([
      "# Old",
      "accept en overlap {hello} with {darn}",
      "accept en speed {hello}",
      "accept en overlap {hello} with {hello}",
      "accept en overlap {darn} with {hello}",
      "accept en overlap {darn} with {hello}",
    ]))
    expect subcheck("--accept ok.txt -l en 17 good.srt") == CommandResult {
      stdout: lines([
        "en acceptance on line 2 matches no cue",
        "en acceptance on line 5 matches no cue",
        "en acceptance on line 6 matches no cue",
        "en finished 1 cue: 1 passed, 0 accepted, 0 failed, 0 unchecked",
      ]),
    }
  })
}

test "a line isn't stale if only its fault is gone, or if its language is in another case" {
  with_tool(() => {
    write_file("en.srt", srt_file([(1000, 3000, "Hi")]))
    hi = `00:00:01,000 --> 00:00:03,000 "Hi"`
    write_file("ok.txt", lines([
      "accept en speed {hi}",
      "accept en overlap {hi} with {hi}",
      `accept EN speed 00:00:04,000 --> 00:00:06,000 "Bye"`,
      "accept en overlap {hi} with 00:00:02,000 --> 00:00:06,000 \"Bye\"",
    ]))
    expect subcheck_without_glossary("--accept ok.txt -l en 17 en.srt") == incomplete([
      "en cue 1 at 00:00:01,000 unchecked: {no_answer}",
      "en acceptance on line 4 matches no cue",
      "en finished 1 cue: 0 passed, 0 accepted, 0 failed, 1 unchecked",
    ])
  })
}

test "a canceled summary counts accepted cues, and a cue that's left out isn't stale" {
  with_tool(() => {
    write_file("en.srt", well_timed(List.filled(5, "slow lazer")))
    write_file("ok.txt", lines([
      `accept en term "lazer" 00:02:00,000 --> 00:02:05,000 "slow lazer"`,
      `accept en term "lazer" 00:05:00,000 --> 00:05:05,000 "slow lazer"`,
      `accept en term "lazer" 00:06:00,000 --> 00:06:05,000 "slow lazer"`,
    ]))
    process = start_subcheck("--accept ok.txt -l en 17 en.srt --queue-size 1 --calls 1")
    wait(500ms)
    process.type_text("cancel en\n")
    expect process.wait_for_exit(1m) == 3
    expect process.stdout().lines()[3..] == [
      "en acceptance on line 3 matches no cue",
      "en canceled before cue 5 at 00:05:00,000, after 4 of 5 cues: 0 passed, 1 accepted, 3 failed, 0 unchecked",
    ]
  })
}
