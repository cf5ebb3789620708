// How a name looks to a reader. The page shows people by name alone, so two whose names look alike
// could speak for each other.
import unicode
import server/account

// Whether a name can be judged by its letters. A hidden character can turn "oB" around to show as
// "Bo", and many alphabets have a letter that would pass in the middle of a Latin word.
pub fn is_plain(name: Str) -> Bool {
  // A thinner space than these could hide the join between two alphabets.
  words = unicode
    .split_where(unicode.trim(name), c => c is ' ' | '\u{a0}' | '\u{3000}')
    .filter(word => not word.is_empty())
    .map(word => without_emoji_marks(word))
  account.is_visible_name(words.join(" "))
    and not letters(name).is_empty()
    and words.all(word => is_plain_word(unicode.nfkd(word)))
}

// The flags of England, Scotland and Wales are a black flag, and then a code in hidden letters.
const hidden_flag_codes = [
  "\u{e0067}\u{e0062}\u{e0065}\u{e006e}\u{e0067}\u{e007f}",
  "\u{e0067}\u{e0062}\u{e0073}\u{e0063}\u{e0074}\u{e007f}",
  "\u{e0067}\u{e0062}\u{e0077}\u{e006c}\u{e0073}\u{e007f}",
]

// Takes out the hidden characters that are part of an emoji: those codes, the selector that says
// how to draw one, and the joiner that makes two into one.
fn without_emoji_marks(word: Str) -> Text {
  var text = word.replace("\u{fe0f}\u{20e3}", "\u{20e3}")  // a key, as with a digit on it
  for code in hidden_flag_codes { text = text.replace("🏴{code}", "🏴") }
  chars = text.chars.list()
  var kept = "", follows_emoji = false
  for i, c in chars {
    is_mark = match c {
      '\u{fe0e}' | '\u{fe0f}' => i > 0 and is_emoji(chars[i - 1])
      '\u{200d}' => follows_emoji and chars.get(i + 1) is some(next) and is_emoji(next)
      else => false
    }

    if not is_mark {
      kept.push_char(c)
      follows_emoji = is_emoji(c)
    }
  }

  kept
}

const emoji_ranges: List<Int> = unicode.property_ranges("Emoji") else panic("Unicode has that")

// Unicode counts the digits, # and * too, since they can go on a key.
fn is_emoji(c: Char) -> Bool {
  c > '~' and emoji_ranges.chunks(2).any(range => range[0] <= Int(c) <= range[1])
}

// Too many letters and symbols look Latin to list them, so this lists what a Latin word may have,
// besides ASCII and accents.
const extra_letters = "ÆæØøẞßÐðÞþĐđŁłĦħıŒœŊŋŦŧƏəƐɛƆɔƁɓƊɗƉɖƘƙƳƴƝɲƔɣƗɨɄʉƷʒǤǥ"
const extra_punctuation = "‘’ʻʼ“”‐–—·"

fn is_plain_word(word: Str) -> Bool {
  var has_latin = false, has_oddity = false, letter = ' ', previous = ' '
  for c in word.chars {
    if unicode.script(c) is :latin { has_latin = true }
    if c is '\u{300}'..='\u{36f}' {
      // An accent can't be seen on top of the same one, and nor can a dot on an i's own.
      if c == previous or (c is '\u{307}' and letter is 'i' | 'ı' | 'j') { has_oddity = true }
    } else {
      letter = c
      is_ordinary = (c is ' '..='~' and c is not '|')
        or extra_letters.contains("{c}")
        or extra_punctuation.contains("{c}")
      if not is_ordinary { has_oddity = true }
    }

    previous = c
  }

  not (has_latin and has_oddity)
}

// Capitals and shapes are compared separately. Together, they'd make Lisa and Ilsa one name.
pub fn look_alike(first: Str, second: Str) -> Bool {
  (a, b) = (letters(first), letters(second))
  (latin_a, latin_b) = (as_latin(a), as_latin(b))
  unicode.name_key(a) == unicode.name_key(b)
    or unicode.name_key(latin_a) == unicode.name_key(latin_b)
    or shape(latin_a) == shape(latin_b)
}

// The letters, accents and digits that show, each in its ordinary form.
fn letters(name: Str) -> Text {
  var kept = ""
  for c in unicode.nfkd(name).chars {
    if c is 'ʻ' | 'ʼ' { continue }  // Unicode calls these apostrophes letters.
    if unicode.is_word_char(c) and not unicode.is_default_ignorable(c) { kept.push_char(c) }
  }

  kept
}

// Digits, and Greek and Cyrillic letters, and below each, the Latin one that it looks like.
const foreign_twins = "01ΑΒΕΖΗΙΚΜΝΟΡΤΥΧαικνορυАВЕКМНОРСТУХЅІЈӀԚԜаеорсухѕіјһӏԁԛԝ"
const latin_twins = "OlABEZHIKMNOPTYXaikvopuABEKMHOPCTYXSIJIQWaeopcyxsijhldqw"

const twins = pair_up_twins()

fn pair_up_twins() -> Map<Char, Char> {
  var pairs = Map<Char, Char>()
  for c in foreign_twins.chars { pairs[c] = Char(latin_twins[pairs.size]) }
  pairs
}

fn as_latin(name: Str) -> Text {
  var latin = ""
  for c in name.chars { latin.push_char(twins.get(c) else c) }
  latin
}

fn shape(name: Str) -> Text {
  name.replace("I", "l").replace("Ð", "Đ").replace("Ɖ", "Đ").replace("rn", "m")
}
