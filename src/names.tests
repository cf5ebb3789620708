expect foreign_twins.char_count() == latin_twins.size

test look_alike {
  "Bo", " BO"                => true
  "Bo", "B\u{200b}o"         => true  // a space with no width
  "Bo", "Bo\u{3164}"         => true  // a letter with no ink
  "Bo", "Bo\u{1d159}"        => true  // a musical symbol with none
  "Bo", "\u{ff22}\u{1d5c8}"  => true  // a wide B, and a mathematician's o
  "Bo", "\u{412}\u{43e}"     => true  // Cyrillic
  "Bo", "\u{392}\u{39f}"     => true  // Greek capitals
  "Jo Ann", "Jo  Ann."       => true
  "Zo\u{eb}", "Zoe\u{308}"   => true
  "Вера", "вера"             => true
  "Bill", "BiI1"             => true
  "Amy", "Arny"              => true
  "Bo", "Bob"                => false
  "Lisa", "Ilsa"             => false
  "René", "Rene"             => false
  "Вера", "Вика"             => false
  "राम", "रमा"               => false
  "Moderator", "Moderator 2" => false
}

test is_plain {
  " Mary-Jo O’Neil " => true
  "Nguyễn Thị Ánh"   => true
  "Вера (Vera)"      => true
  "山田\u{3000}はな" => true
  "علی\u{200c}رضا"   => true  // Persian needs this joiner.
  "B\u{200b}o"       => false
  "\u{202e}oB"       => false
  "B\u{585}"         => false  // with an Armenian o
  "\u{2800}"         => false
  "..."              => false
}

test "nothing that's hidden inside a name makes it a new one" {
  for code in 0..=0xe0fff {
    hidden = Char.of(code) else continue
    if unicode.is_default_ignorable(hidden) or hidden.is_space() {
      expect look_alike("Bo", "B{hidden}o")
    }
  }
}

test "it doesn't matter who had a name first" (first: Text, second: Text) {
  expect look_alike(first, first) and look_alike(first, second) == look_alike(second, first)
}
