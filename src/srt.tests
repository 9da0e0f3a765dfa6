test parse_time {
  "00:00:00,000"  => 0
  "01:02:03,004"  => 3_723_004
  "01:02:03.004"  => 3_723_004
  "99:59:59,999"  => 359_999_999
  "00:60:00,000"  => none
  "00:00:60,000"  => none
  "00:00:01,5"    => none
  "00:00:-1,000"  => none
  "100:00:00,000" => none
  "00:01,000"     => none
}

test without_tags {
  "<i>Go</i> <B>now</B>"               => "Go now"
  `{\an8}<font color="red"> Up</font>` => "Up"
  "<s>No</s> <u>yes</u>\u{a0}"         => "No yes"
  "1 < 2 and 3 > 2"                    => "1 < 2 and 3 > 2"
  "<é> \{sighs\} <i"                   => "<é> \{sighs\} <i"
}

test "a file from another editor is read, and its cues are numbered by position" {
  file = "\u{feff}7\r\n00:00:01,000 --> 00:00:02,500 X1:40\r\n<i>Où ?</i> \r\n12\r\n \r\n\r\n"
    + "7\r\n00:00:04,000-->00:00:03,000"
  expect parse(file) == [
    Cue {
      number: 1,
      span: Span { start: 1000, end: 2500 },
      text: "Où ?\n12",
      written: "<i>Où ?</i>\n12",
    },
    Cue { number: 2, span: Span { start: 4000, end: 3000 }, text: "", written: "" },
  ]
}

test "a cue's written text keeps its tags and the spaces in them, but not those around its lines" {
  [cue] = parse("1\n00:00:01,000 --> 00:00:02,000\n\u{a0} <i> Up </i>\t\n <b></b>\u{3000}\n")
    else panic("there's one cue")
  expect (cue.written, cue.text) == ("<i> Up </i>\n<b></b>", "Up\n")
}

test "a line of only spaces separates cues, whichever spaces they are" {
  cue = "1\n00:00:01,000 --> 00:00:02,000\nHi\n"
  expect parse("{cue}{each("\t", "\u{a0}", "\u{3000}")}\n{cue}").size == 2
}

test "a damaged file is refused at the line that's wrong" {
  times = "00:00:01,000 --> 00:00:02,000"
  expect parse(" \n") fails Invalid { line_number: 1, problem: :no_cues }
  expect parse("{times}\nHi") fails Invalid { line_number: 1, problem: :no_number }
  expect parse("\n1") fails Invalid { line_number: 3, problem: :no_times }
  expect parse("1\n00:00:01,000 -->\nHi") fails Invalid { line_number: 2, problem: :no_times }
  expect parse("1\n{times}\nHi\n\nthere") fails Invalid { line_number: 5, problem: :no_number }
  expect parse("1\n{times}\nHi\n2\n{times}") fails Invalid {
    line_number: 5,
    problem: :no_blank_line,
  }

  expect parse("1\n{times}\n2\n0:0:3 --> 00:00:04,000") fails Invalid {
    problem: :no_blank_line,
    ..,
  }
}

test "a cue that lacks its blank line isn't taken for text, even if its times are mistyped" {
  times = each(
    "00:00:02,000 -> 00:00:02,100",
    "00:00:02,000 -- > 00:00:02,100",
    "00:00:02,000 -\n> 00:00:02,100",
    "00:00:02,000 --\n00:00:02,100",
    "00:00:02,000→00:00:02,100",
    "00:00:02,000 00:00:02,100",
    "00:00:02,000 to 00:00:02,100",
    "0:00:02,000 --> 0:00:02,100",
    "0:00:02.0 —> 0:00:02.1",
    "00:02,000 --> 00:02,100",
    "<i>00:00:02,000 --> 00:00:02,100</i>",
  )
  before = each("Hello\n2\n", "2\n", "Hello\n", "Hello 2 ", "Hello\r\r2\r", "")
  expect parse("1\n00:00:01,000 --> 00:00:03,000\n{before}{times}\nHi\n") fails Invalid {
    problem: :no_blank_line,
    ..,
  }
}

// The claims rely on `looks_like_times`, and this doesn't. `before` is what's left of the blank
// line and the number.
test "with any one slip in its times, a cue is read or the file is refused" {
  times = "00:00:02,000 --> 00:00:02,100"
  for before in ["\n\n2\n", "\n2\n", "\n\n", "\n", " 2\n", "\n\n2 ", " 2 "] {
    for at in 0..times.size {
      for typed in ["", "0", "O", " ", ":", ";", "-", "\n", "，"] {
        for replaced in [0, 1] {
          mistyped = "{times[..at]}{typed}{times[at + replaced..]}"
          found = parse("1\n00:00:01,000 --> 00:00:03,000\nHello{before}{mistyped}\nHi\n") catch _ {
            continue
          }

          expect found.map(cue => cue.text) == ["Hello", "Hi"]
        }
      }
    }
  }
}

test "after a number, less is needed to show that a line is a cue's times" {
  times = each("00:00:02,000", "0:00:02 - 0:00:03", "00:02 --> 00:03", "-->")
  expect parse("1\n00:00:01,000 --> 00:00:03,000\nHello\n2\n{times}\nHi\n") fails Invalid {
    line_number: 5,
    problem: :no_blank_line,
  }
}

test "text or a cue that has run into a line of times isn't dropped" {
  rest = each(
    " Hello",
    " ANN: Hello",
    "\rHello",
    " 00:00:04,000",
    " X1:40 2 00:00:02,000 --> 00:00:04,000",
  )
  expect parse("1\n00:00:01,000 --> 00:00:03,000{rest}\n") fails Invalid {
    line_number: 2,
    problem: :no_times,
  }
}

test "text may have numbers, arrows and times of day" {
  text = each(
    "3\n2\n1",
    "Exit --> left",
    "12\nParis -> Lyon",
    "12\n10:30:00",
    "10:30 -> 11:00",
    "From 10:30:00 to 11:00:00.",
    "Lap: 00:01:23,456",
    "1,000,000 --> 2,000,000",
  )
  expect parse("1\n00:00:01,000 --> 00:00:03,000\n{text}\n").map(cue => cue.text) == [text]
}

// The claims take on trust what `without_tags` and `is_setting` drop, and the next two tests don't.
// Each phrase is two words, most of which could also be part of a tag or a setting.
fn phrases() -> List<Text> {
  words = ["I", "b", "s", "u", "font", "color", "A", "JOHN", "line", "7", "lazer", "メール"]
  var all = List<Text>()
  for first in words {
    for between in [" ", ", ", ":", ": "] {
      for second in words { all.push("{first}{between}{second}") }
    }
  }

  all.filter(phrase => phrase != "line:7")  // That one really is a setting.
}

test "a cue's text is all of its words, in any brackets, and none of its formatting" {
  (start_tag, end_tag) = each(
    ("", ""),
    ("<i>", "</i>"),
    ("<B ><u>", "</u></B >"),
    (`<s class="old">`, "</s>"),
    (`<font color = "#ff0000" face=Times New Roman>`, "</font>"),
    (`{\an8}{\pos(10, 20)}`, ""),
  )
  for (opening, closing) in [("", ""), ("<", ">"), ("</", ">"), ("<<", ">>"), ("\{", "\}")] {
    for phrase in phrases() {
      seen = "{opening}{phrase}{closing}"
      line = "{start_tag}{seen}{end_tag}"
      expect parse("1\n00:00:01,000 --> 00:00:03,000\n{line}\n{line}")[0].text == "{seen}\n{seen}"
    }
  }
}

test "settings may follow a cue's times, but no words may" {
  settings = each(
    "",
    " X1:40 X2:600 Y1:020 Y2:50",
    " x1:-4",
    " align:start position:0%",
    " vertical:rl line:-1,end position:12.5%,line-left size:50%",
  )
  times = "1\n00:00:01,000 --> 00:00:03,000{settings}"
  expect parse(times)
    == [Cue { number: 1, span: Span { start: 1000, end: 3000 }, text: "", written: "" }]
  for phrase in phrases() {
    expect parse("{times} {phrase}") fails Invalid { line_number: 2, problem: :no_times }
  }
}

test "a time reads back as it was written" (time: Time) {
  expect parse_time(cues.time_text(time)) == time
}

test "a long line of unclosed tags is read quickly, as text" {
  line = each("<", "<i x", `{\`).repeat(200_000)
  expect without_tags(line).size == line.size
}
