const hello = `00:00:01,000 --> 00:00:03,000 "Hello."`

fn saying(written: Str) -> Identity { Identity { span: Span { start: 1000, end: 3000 }, written } }

fn expect_to_read_back(acceptance: Acceptance) {
  line = acceptance.line("pt-BR")
  expect line.char_list().filter(c => c.is_unsafe_to_print()) == ['\n']
  expect parse(line) == [Line { number: 1, language: "pt-BR", acceptance }]
}

test "any acceptance is one safe line, and reads back as it was" (acceptance: Acceptance) {
  expect_to_read_back(acceptance)
}

test "a text or a term reads back, even if it looks like the rest of a line" {
  pieces = ["", " ", "\"", `\`, `\"`, `\ud800`, "\n", "\r", "#", "\u{feff}", " with ", hello]
  for first in pieces {
    for second in pieces {
      text = first + second
      expect_to_read_back(Acceptance { cue: saying(text), fault: :term(text) })
      expect_to_read_back(Acceptance { cue: saying(text), fault: :overlap(saying(text)) })
    }
  }
}

test "every character reads back" {
  set_time_limit(120s)
  var text = ""
  for code in 0..=0x10ffff {
    if Char.of(u32(code)) is some(c) { text.push_char(c) }
  }

  expect_to_read_back(Acceptance { cue: saying(text), fault: :speed })
}

test "comments, blank lines and the spaces around a line are skipped, but its number counts them" {
  file = "\u{feff}# Signs\r\n\r\n \taccept en speed {hello}\u{a0} \r\n  # More\n \naccept fr brevity {hello}"
  cue = saying("Hello.")
  expect parse(file) == [
    Line { number: 3, language: "en", acceptance: Acceptance { cue, fault: :speed } },
    Line { number: 6, language: "fr", acceptance: Acceptance { cue, fault: :brevity } },
  ]
  expect parse(each("", "\u{feff}", "\n\n", "#")).is_empty()
}

test "a string may use any of JSON's escapes" {
  expect parse(
    `accept en speed 00:00:01,000 --> 00:00:03,000 "\u00C9\/\ud83d\ude80"`
  )[0].acceptance.cue == saying("É/🚀")
}

test "a line that isn't an acceptance is refused by its number" {
  times = "00:00:01,000 --> 00:00:03,000"
  line = each(
    "en cue 1 at 00:00:01,000 failed: overlaps cue 1",
    "Accept en speed {hello}",
    "accept speed {hello}",
    "accept  speed {hello}",
    "accept e/n speed {hello}",
    "accept en everything {hello}",
    "accept en  speed {hello}",
    "accept en speed {hello} # Quick",
    "accept en speed {hello} with {hello}",
    "accept en overlap {hello}",
    "accept en overlap {hello} and {hello}",
    "accept en term {hello}",
    "accept en term darn {hello}",
    "accept en term \"darn\"{hello}",
    "accept en speed {times} Hello.",
    "accept en speed {times} X1:40 \"Hello.\"",
    "accept en speed {times} \"Say \"no\"\"",
    "accept en speed {times} \"\{\\an8\}Up\"",
    "accept en speed {times} \"\\ud83d\"",
    "accept en speed {times} \"a\tb\"",
    `accept en speed 00:00:01.000 --> 00:00:03,000 "Hello."`,
    `accept en speed 00:00:01,000 --> 00:00:60,000 "Hello."`,
    `accept en speed 00:00:01,000 -> 00:00:03,000 "Hello."`,
  )
  expect parse("# Kept\naccept en speed {hello}\n{line}\n") fails Invalid { line_number: 3 }
}

test "a line that's cut short anywhere is refused" {
  fault = each(Fault.overlap(saying(`"\`)), :brevity, :speed, :term(`"\`))
  line = Acceptance { cue: saying(`"\`), fault }.line("en").trim()
  for size in 1..line.size { expect parse(line[..size]) fails Invalid { line_number: 1 } }
}
