expect foreign_twins.char_count() == twins.size == latin_twins.size

test look_alike {
  "Bo", " BO"                              => true
  "Bo", "B\u{200b}o"                       => true  // a space with no width
  "Bo", "Bo\u{3164}"                       => true  // a letter with no ink
  "Bo", "Bo\u{1d159}"                      => true  // a musical symbol with none
  "Bo", "\u{ff22}\u{1d5c8}"                => true  // a wide B, and a mathematician's o
  "Bo", "\u{412}\u{43e}"                   => true  // Cyrillic
  "Bo", "\u{392}\u{39f}"                   => true  // Greek capitals
  "Jo Ann", "Jo  Ann."                     => true
  "Zo\u{eb}", "Zoe\u{308}"                 => true
  "Вера", "вера"                           => true
  "Bill", "BiI1"                           => true
  "Bo", "B0"                               => true
  "Ðan", "Đan"                             => true
  "D’Arcy", "D\u{2bc}Arcy"                 => true  // Unicode calls these two apostrophes letters.
  "Parent's funds", "Parent\u{2bb}s funds" => true
  "Amy", "Arny"                            => true
  "Bo", "Bob"                              => false
  "Lisa", "Ilsa"                           => false
  "René", "Rene"                           => false
  "Вера", "Вика"                           => false
  "राम", "रमा"                             => false
  "Moderator", "Moderator 2"               => false
}

test is_plain {
  " Mary-Jo O’Neil "   => true
  "Nguyễn Thị Ánh"     => true
  "Вера (Vera)"        => true
  "山田\u{3000}はな"   => true
  "علی\u{200c}رضا"     => true  // Persian needs this joiner.
  "B\u{200b}o"         => false
  "\u{202e}oB"         => false
  "B\u{585}"           => false  // with an Armenian o
  "\u{2800}"           => false
  "Rene\u{301}\u{301}" => false
  "..."                => false
}

test "nothing that's hidden inside a name makes it a new one" {
  for code in 0..=0xe0fff {
    hidden = Char.of(code) else continue
    if unicode.is_default_ignorable(hidden) or hidden.is_space() {
      expect look_alike("Bo", "B{hidden}o")
    }
  }
}

test "it doesn't matter who had a name first" (first: Text, second: Text) {
  expect look_alike(first, first) and look_alike(first, second) == look_alike(second, first)
}

// What a reader could take for each letter. This is by eye, and isn't taken from names.stet.
const stand_ins: List<(Text, List<Text>)> = [
  ("A", ["Α", "А", "Ꭺ", "ꓮ", "𝐀"]),
  ("B", ["Ꞵ", "Β", "Ᏼ", "ꓐ", "Ⲃ"]),
  ("I", ["l", "1", "|", "Ɩ", "ǀ", "Ӏ", "Ⅰ", "ꞁ", "∣"]),
  ("J", ["Ʝ", "Ϳ", "Ꭻ"]),
  ("M", ["Ϻ", "Ꮇ", "Ⅿ"]),
  ("T", ["⊤", "⟙", "Ꭲ"]),
  ("a", ["ɑ", "а", "α", "⍺"]),
  ("e", ["ꬲ", "е", "ҽ", "℮"]),
  ("g", ["ɡ", "ƍ", "ᶃ", "ց"]),
  ("i", ["i\u{307}", "ı\u{307}", "ɩ", "ɪ", "і", "⍳"]),
  ("j", ["j\u{307}", "ȷ\u{307}", "ϳ"]),
  ("l", ["I", "1", "|", "ǀ", "∣", "│", "⏽", "ו", "ا"]),
  ("m", ["rn", "ⅿ"]),
  ("n", ["ո", "ռ"]),
  ("o", ["0", "ᴏ", "ꬽ", "օ", "ס", "०", "○", "∘"]),
  ("s", ["ꜱ", "ƽ", "ѕ"]),
  ("u", ["ᴜ", "ʋ", "ꞟ", "ս"]),
  ("v", ["ᴠ", "ν", "∨"]),
  ("y", ["ʏ", "ỿ", "у"]),
]

test "no name can be taken again with one letter swapped for its double" {
  name: Text = each("Amy", "Bill", "Ian", "Jo", "Meg", "Raj", "Tomas", "Sue-Eva")
  gap: Text = each("", "\u{200a}", "\u{202f}")  // spaces too thin to notice
  var let_through = List<Text>()
  for (letter, doubles) in stand_ins {
    for disguise in doubles.map(double => name.replace(letter, "{gap}{double}{gap}")) {
      if is_plain(disguise) and not look_alike(name, disguise) { let_through.push(disguise) }
    }
  }

  expect let_through == []
}

test "people's real names are accepted, and told apart" {
  real: List<Text> = [
    "Søren", "Þóra Guðrún", "Łukasz", "Đorđe", "Işık", "İpek", "Məmməd", "Groß", "Chloë", "Lætitia",
    "Ħamsa", "Ọláọ́lú", "Kwabena Ɔpɔku", "Ɗanjuma", "Eŋo", "Kaʻiulani", "Gal·la", "Mª José",
    "Ștefan", "D'Arcy", "Ann (Mom's sister)", "Robert “Bob” Jr.", "Jo 🌻", "Son #2", "Νίκος", "Անի",
    "שרה", "فاطمة", "प्रिया", "민준", "美咲",
  ]

  expect real.filter(name => not is_plain(name)) == []
  expect real.filter(name => real.count(other => look_alike(name, other)) != 1) == []
}

fn chars_with(property: Str) -> List<Char> {
  var found = List<Char>()
  for range in (unicode.property_ranges(property) else never).chunks(2) {
    for code in range[0]..=range[1] { found.push(Char.of(code) else never) }
  }

  found
}

// These are the forms in Unicode's report on emoji (UTS 51).
test "any emoji can have a word of its own, however it's put together" {
  var emoji: List<Text> = ["#\u{fe0f}\u{20e3}", "*\u{fe0f}\u{20e3}", "\u{1f1ec}\u{1f1e7}"]
  for digit in 0..10 { emoji.push("{digit}\u{fe0f}\u{20e3}") }
  for country in ["gbeng", "gbsct", "gbwls"] {
    tags = country.bytes.map(letter => "{Char.of(0xe0000 + Int(letter)) else never}").join("")
    emoji.push("\u{1f3f4}{tags}\u{e007f}")
  }

  parts = chars_with("Emoji_Component")
  for c in chars_with("Emoji") {
    if parts.has(c) { continue }
    emoji.extend(["{c}", "{c}\u{fe0f}", "{c}\u{fe0e}", "{c}\u{fe0f}{c}\u{fe0f}"])
    if c is '™' | 'ℹ' | 'Ⓜ' { continue }  // These are Latin letters, which no emoji joins.
    emoji.extend(["{c}\u{fe0f}\u{200d}\u{1f525}", "\u{1f469}\u{1f3fd}\u{200d}{c}\u{fe0f}"])
  }

  expect emoji.filter(it => not is_plain("Ann {it}") or not is_plain("{it} 美咲")) == []
}

test "a hidden character is refused unless it's part of an emoji" {
  var let_through = List<Text>()
  for c in chars_with("Default_Ignorable_Code_Point") {
    names = [
      "B{c}o",
      "Bo{c}",
      "Bo {c}",
      "B1{c}",
      "Bo 1{c}",
      "Bo {c}❤",
      "Bo ❤\u{fe0f}{c}",
      "Bo 🏴{c}\u{e007f}",
    ]
    let_through.extend(names.filter(name => is_plain("{name} K")))
  }

  expect let_through == []
}
