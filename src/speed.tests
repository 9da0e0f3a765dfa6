test character_count {
  ""                     => 0
  "Hi, you.\nGo."        => 11
  "e\u{301}té"           => 3
  "こんにちは"           => 5
  "\u{202b}שלום\u{202c}" => 4
  "👩\u{200d}🚀"         => 1
}

test compare {
  34, 2000, 17   => none
  34, 1999, 17   => TooFast { speed: 17.1, limit: 17 }
  35, 2000, 17.5 => none
  36, 2000, 17.5 => TooFast { speed: 18, limit: 17.5 }
  1, 0, 17       => TooFast { speed: none, limit: 17 }
  1, -5, 17      => TooFast { speed: none, limit: 17 }
  0, -5, 17      => none
}
