test character_count {
  ""                     => 0
  "Hi, you.\nGo."        => 11
  "e\u{301}té"           => 3
  "こんにちは"           => 5
  "\u{202b}שלום\u{202c}" => 4
  "👩\u{200d}🚀"         => 1
}

// The claims take the count on trust. These lines are built from parts whose count is known.
table Glyph | text: Str {
  letter    | "a"
  accented  | "e\u{301}"
  hebrew    | "ש"
  kana      | "メ"
  astronaut | "👩\u{200d}🚀"
  heart     | "❤\u{fe0f}"
}

table Filler     | text: Str  | is_space: Bool {
  space          | " "        | true
  no_break_space | "\u{a0}"   | true
  wide_space     | "\u{3000}" | true
  tab            | "\t"       | true
  blank_braille  | "\u{2800}" | true
  end_of_file    | "\u{1a}"   | false
  high_control   | "\u{9d}"   | false
  direction_mark | "\u{200f}" | false
  embedding      | "\u{202b}" | false
  zero_width     | "\u{200b}" | false
}

table LineBreak | text: Str {
  lf            | "\n"
  cr            | "\r"
  cr_lf         | "\r\n"
  vertical_tab  | "\u{b}"
  form_feed     | "\u{c}"
  next_line     | "\u{85}"
  line          | "\u{2028}"
  paragraph     | "\u{2029}"
}

data Line { indent: List<Filler>, glyphs: List<(Glyph, List<Filler>)>, ending: LineBreak }

test "the count is a cue's glyphs, and the spaces between those on one line" (lines: List<Line>) {
  var text = "", seen = 0
  for Line { indent, glyphs, ending } in lines {
    for filler in indent { text.add(filler.text) }
    for index, (glyph, fillers) in glyphs {
      text.add(glyph.text)
      for filler in fillers { text.add(filler.text) }
      seen += 1
      if index + 1 < glyphs.size { seen += fillers.count(filler => filler.is_space) }
    }

    text.add(ending.text)
  }

  expect character_count(text) == seen
}

type Look = seen | gap | nothing | new_line

// How a character looks on screen, going by Unicode's categories and README.md.
fn look(c: Char) -> Look {
  if LineBreak.all.any(ending => ending.text == "{c}") { return :new_line }
  if c is '\t' | '\u{2800}' { return :gap }

  match unicode.category(c) {
    :space_separator => :gap
    :control => :nothing
    else => if unicode.is_default_ignorable(c) { :nothing } else { :seen }
  }
}

test "of all characters, just those that can be seen are text, and no other adds to a line's ends" {
  set_time_limit(120s)
  for code in 0..=0x10ffff {
    c = Char.of(u32(code)) else continue
    if look(c) is :seen {
      expect (c, character_count("{c}")) == (c, 1)
    } else {
      expect (c, character_count("{c} {c}")) == (c, 0)
      expect (c, character_count("{c} Go {c}")) == (c, 2)
      expect (c, character_count("G{c}o")) == (c, if look(c) is :gap { 3 } else { 2 })
    }
  }
}

test compare {
  34, 2000, 17   => none
  34, 1999, 17   => :too_fast(TooFast { speed: 17.1, limit: 17 })
  35, 2000, 17.5 => none
  36, 2000, 17.5 => :too_fast(TooFast { speed: 18, limit: 17.5 })
  1, 0, 17       => :no_time
  1, -5, 17      => :no_time
  0, -5, 17      => :no_text
  0, 2000, 17    => :no_text
}
