// The approved wording check, with its timeouts and retries.
import server/scenarios {
  Behavior, CommandResult, Peers, set_peer, set_peer_behavior, wait, write_file,
}
import ../scene { FakeGlossary, lines, srt_file, start_subcheck, subcheck, well_timed, with_tool }

with scenarios
with Peers = FakeGlossary {}

// ## Answers

test "a cue passes only if the glossary answers, and approves" {
  with_tool(() => {
    write_file("en.srt", well_timed(["A\n<i>lazer</i>", "flaky", "silent", "slow"]))
    expect subcheck("-l en 17 en.srt") == CommandResult {
      exit_code: 3,
      stdout: lines([
        `en cue 1 at 00:01:00,000 failed: "lazer" should be "laser"`,
        "en cue 3 at 00:03:00,000 unchecked: no answer from the glossary (no response in time)",
        "en finished 4 cues: 2 passed, 1 failed, 1 unchecked",
      ]),
    }

    expect Peers.asked.map(asked => asked.text).sorted()
      == ["A\nlazer", "flaky", "flaky", "silent", "silent", "silent", "slow"]
  })
}

test "an unchecked cue's other faults are still listed" {
  with_tool(() => {
    set_peer("glossary", each(:down, :drop, :stall, :status(503)))
    write_file("en.srt", srt_file([(0, 500, "A")]))
    run = subcheck("-l en 17 en.srt")
    expect run.exit_code == 3 and run.stderr == ""
    expect run.stdout.starts_with(
      "en cue 1 at 00:00:00,000 unchecked: too brief to see at 500 ms; no answer"
    )
  })
}

test "the glossary can't forge a line of the report" {
  with_tool(() => {
    set_peer_behavior("glossary", Behavior { body: `{"unapproved":[{"term":"a\nb\u001b"}]}` })
    expect subcheck("-l en 17 good.srt").stdout == lines([
      "en cue 1 at 00:00:01,000 failed: \"a\u{fffd}b\u{fffd}\" isn't approved",
      "en finished 1 cue: 0 passed, 1 failed, 0 unchecked",
    ])
  })
}

// ## Timeouts and retries

test "the editor chooses the timeout and the number of attempts" {
  with_tool(() => {
    write_file("en.srt", well_timed(["slow"]))
    expect subcheck("-l en 17 en.srt --timeout 500ms --attempts 2").exit_code == 3
    expect Peers.asked.size == 2
  })
}

test "a reply that starts but takes too long to finish times out, and is retried" {
  with_tool(() => {
    set_peer_behavior("glossary", Behavior {
      body: `{"unapproved":[]}`,
      send_duration: each(1s, 1h),
    })

    process = start_subcheck("-l en 17 good.srt --timeout 500ms")
    expect process.wait_for_exit(1500ms) is none
    expect process.wait_for_exit(700ms) == 3
    expect process.stdout() == lines([
      "en cue 1 at 00:00:01,000 unchecked: no answer from the glossary (the reply didn't finish in time)",
      "en finished 1 cue: 0 passed, 0 failed, 1 unchecked",
    ])
  })
}

test "by default a call has 2 seconds" {
  with_tool(() => {
    (delay, exit_code) = each((1900ms, 0), (2100ms, 3))
    set_peer("glossary", :slow(delay))
    expect subcheck("-l en 17 good.srt").exit_code == exit_code
  })
}

test "a request to wait is obeyed, but only for 30 seconds" {
  with_tool(() => {
    write_file("en.srt", well_timed(["busy"]))
    expect subcheck("-l en 17 en.srt").exit_code == 0
    expect 30s <= Peers.asked[1].at - Peers.asked[0].at < 31s
  })
}

test "a request to wait is obeyed, even if its body never finishes" {
  with_tool(() => {
    set_peer_behavior("glossary", Behavior {
      response: :status(each(429, 503)),
      headers: [("retry-after", "10")],
      body: "Please come back in ten seconds.",
      send_duration: 1h,
    })

    process = start_subcheck("-l en 17 good.srt")
    wait(9s)
    set_peer_behavior("glossary", Behavior {})
    expect process.wait_for_exit(1m) == 0
  })
}

test "the wait before a retry starts at up to 200 ms and doubles, but never passes 30 seconds" {
  with_tool(() => {
    write_file("en.srt", well_timed(["broken"]))
    expect subcheck("-l en 17 en.srt --attempts 12").exit_code == 3
    expect Peers.asked.size == 12
    for retry in 0..11 {
      longest = min(200ms * (1 << retry), 30s)
      waited = Peers.asked[retry + 1].at - Peers.asked[retry].at
      expect longest / 2 <= waited <= longest + 20ms  // A call takes a moment too.
    }
  })
}
