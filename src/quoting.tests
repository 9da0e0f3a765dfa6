test quote {
  ""                             => `""`
  "Dis \"non\" !"                => `"Dis \"non\" !"`
  "\{\\an8\}Où\nメール</i>"      => `"{\\an8}Où\nメール</i>"`
  "a\tb\rc\u{0}\u{1b}[2J"        => `"a\tb\rc\u0000\u001b[2J"`
  "\u{7f}\u{85}\u{2028}\u{200f}" => `"\u007f\u0085\u2028\u200f"`
  "\u{10fe80}"                   => `"\udbff\ude80"`
  "👩\u{200d}🚀\u{a0}"           => "\"👩\u{200d}🚀\u{a0}\""
}
