// How cues move through the pipelines: in order, a limited number at a time, and only while the
// report can be written.
import unix { FakeProcess, Process }
import server/scenarios { Peers, wait, write_file }
import ../scene {
  FakeGlossary, lines, refusal, srt_file, start_subcheck, subcheck, well_timed, with_tool,
}

with scenarios
with Peers = FakeGlossary {}
with Process = FakeProcess.new()

// ## Order and room

test "findings are in cue order, though the glossary answers the first cue last" {
  with_tool(() => {
    write_file("en.srt", srt_file([
      (0, 2000, "slow lazer"),
      (1000, 3000, "B"),
      (4000, 5000, "lazer"),
    ]))
    process = start_subcheck("-l en 17 en.srt")
    wait(500ms)
    expect Peers.asked.size == 3 and process.stdout() == ""
    expect process.wait_for_exit(1s) == 1
    expect process.stdout() == lines([
      `en cue 1 at 00:00:00,000 failed: "lazer" should be "laser"`,
      "en cue 2 at 00:00:01,000 failed: overlaps cue 1",
      `en cue 3 at 00:00:04,000 failed: "lazer" should be "laser"`,
      "en finished 3 cues: 0 passed, 3 failed, 0 unchecked",
    ])
  })
}

test "only a limited number of cues get past one that's stuck" {
  with_tool(() => {
    write_file("en.srt", well_timed(List.filled_by(40, index => if index == 0 {
      "silent"
    } else {
      "A"
    })))

    process = start_subcheck("-l en 17 en.srt --queue-size 2 --calls 3")
    wait(1s)
    expect Peers.asked.size == 9
    expect process.wait_for_exit(1m) == 3
    expect process.stdout().ends_with("en finished 40 cues: 39 passed, 0 failed, 1 unchecked\n")
  })
}

test "each language makes as many calls at once as the editor allows" {
  with_tool(() => {
    write_file("a.srt", well_timed(List.filled(10, "slow")))
    process = start_subcheck("-l en 17 a.srt -l fr 17 a.srt --calls 3")
    wait(500ms)
    expect Peers.asked.map(asked => asked.language).sorted() == ["en", "en", "en", "fr", "fr", "fr"]
    expect process.wait_for_exit(1m) == 0
  })
}

test "a language that's held up doesn't hold up another" {
  with_tool(() => {
    write_file("de.srt", well_timed(List.filled(40, "silent")))
    write_file("fr.srt", well_timed(List.filled(40, "Oui.")))
    process = start_subcheck("-l de 17 de.srt -l fr 17 fr.srt")
    wait(1s)
    expect process.stdout() == "fr finished 40 cues: 40 passed, 0 failed, 0 unchecked\n"
    expect process.wait_for_exit(10m) == 3
  })
}

// ## Open files

type Cues = Int where 1 <= it <= 6
type CueCounts = List<Cues> where 1 <= it.size <= 4
type Calls = Int where 1 <= it <= 8
type FileLimit = Int where 12 <= it <= 64

// The simulated machine enforces no limit, so this counts the calls that are open at once, and
// holds them to README.md's rule. test/open_files.py tries that rule on real limits.
test "a run is refused just when its calls might not fit, and is told the most that would" (
  cue_counts: CueCounts,
  calls: Calls,
  limit: FileLimit,
) {
  with_tool(() => {
    Process.limits[:files] = (limit, limit)
    var arguments = "--calls {calls}"
    for index, count in cue_counts {
      write_file("{index}.srt", well_timed(List.filled(count, "slow")))
      arguments.add(" -l x{index} 17 {index}.srt")
    }

    // Round n gives each language its nth call, if it has that many cues.
    var needed = 16, fitting_rounds = 0
    for round in 1..=calls {
      needed += 2 * cue_counts.count(count => count >= round)
      if needed <= limit { fitting_rounds = round }
    }

    run = subcheck(arguments)
    at_once = Peers.asked.count(asked => asked.at - Peers.asked[0].at < 500ms)
    if needed <= limit {
      expect run.exit_code == 0 and 16 + 2 * at_once == needed
    } else {
      expect at_once == 0
      expect run == refusal(
        if fitting_rounds == 0 {
          "no value of --calls would fit the limit on open files (ulimit -Hn), so raise it or give fewer languages"
        } else {
          "--calls is too high for the limit on open files (ulimit -Hn), and the largest value that would fit is {fitting_rounds}"
        }
      )
    }
  })
}

// ## Lost output

test "if nobody reads the report, every language stops" {
  with_tool(() => {
    write_file("de.srt", well_timed(List.filled(40, "silent")))
    write_file("fr.srt", well_timed(List.filled(40, "slow lazer")))
    process = start_subcheck("-l de 17 de.srt -l fr 17 fr.srt")
    process.close_output()
    expect process.wait_for_exit(2s) == 4
    expect process.stderr().starts_with("subcheck: the report is incomplete")
  })
}

test "a run isn't a success if only its summary is lost" {
  with_tool(() => {
    write_file("en.srt", well_timed(["slow"]))
    process = start_subcheck("-l en 17 en.srt")
    process.close_output()
    expect process.wait_for_exit(2s) == 4
  })
}
