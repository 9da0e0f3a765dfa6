// The claims take the words of each finding as given, so these spell them out.
import ./cues { Span }

fn faulty_cue(take wording: glossary.Answer) -> Checked {
  Checked {
    cue: Cue {
      number: 1204,
      span: Span { start: 3_723_004, end: 3_723_104 },
      text: "Hi",
      written: "Hi",
    },
    timing: timing.Findings { starts_before: 1203, overlaps: 1201, length: :too_brief },
    reading: :too_fast(speed.TooFast { speed: 20, limit: 17.5 }),
    wording,
  }
}

const faults = "starts before cue 1203; overlaps cue 1201; too brief to see at 100 ms; too fast at 20.0 characters a second (limit 17.5)"

test "a cue with every fault gets one line that lists them all" {
  terms: List<glossary.Term> = [
    glossary.Term { term: "メール", approved: "Eメール" },
    glossary.Term { term: "darn", approved: none },
  ]
  expect faulty_cue(:answered(terms)).line("ja")
    == "ja cue 1204 at 01:02:03,004 failed: {faults}; \"メール\" should be \"Eメール\"; \"darn\" isn't approved\n"
  expect faulty_cue(:unanswered("status 503")).line("ja")
    == "ja cue 1204 at 01:02:03,004 unchecked: {faults}; no answer from the glossary (status 503)\n"
  expect faulty_cue(:not_asked).line("ja")
    == "ja cue 1204 at 01:02:03,004 unchecked: {faults}; not asked, since the glossary wasn't answering\n"
}

fn tally_of(cue_count: Size, verdicts: [Verdict]) -> Tally {
  var tally = Tally.new(cue_count)
  for verdict in verdicts { tally.add(verdict) }
  tally
}

test "a cue that's unchecked or left out outweighs a failure in another language" {
  (passed, failed) = (tally_of(1, [:passed]), tally_of(2, [:passed, :failed]))
  incomplete = each(tally_of(1, [:unchecked]), tally_of(2, [:passed]), tally_of(1, []))
  expect exit_code([passed, passed]) == 0
  expect exit_code([passed, failed]) == 1
  expect exit_code([failed, incomplete]) == 3 and exit_code([incomplete, passed]) == 3
}
