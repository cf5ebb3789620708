// How a name looks to a reader. The page shows people by name alone, so two whose names look alike
// could speak for each other.
import unicode
import server/account

// Whether a name can be judged by its letters. A hidden character can turn "oB" around to show as
// "Bo", and many alphabets have a letter that would pass in the middle of a Latin word.
pub fn is_plain(name: Str) -> Bool {
  // A thinner space than these could hide the join between two alphabets.
  words = unicode
    .split_where(unicode.trim(name), c => c is ' ' | '\u{a0}' | '\u{3000}')
    .filter(word => not word.is_empty())
  account.is_visible_name(words.join(" "))
    and not letters(name).is_empty()
    and words.all(word => is_plain_word(unicode.nfkd(word)))
}

// Too many letters and symbols look Latin to list them, so this lists what a Latin word may have,
// besides ASCII and accents.
const extra_letters = "ÆæØøẞßÐðÞþĐđŁłĦħıŒœŊŋŦŧƏəƐɛƆɔƁɓƊɗƉɖƘƙƳƴƝɲƔɣƗɨɄʉƷʒǤǥʻʼ"
const extra_punctuation = "‘’“”‐–—·"

fn is_plain_word(word: Str) -> Bool {
  var has_latin = false, has_oddity = false, letter = ' ', previous = ' '
  for c in word.chars {
    if unicode.script(c) is :latin { has_latin = true }
    if c is '\u{300}'..='\u{36f}' {
      // An accent can't be seen on top of the same one, and nor can a dot on an i's own.
      if c == previous or (c is '\u{307}' and letter is 'i' | 'ı' | 'j') { has_oddity = true }
    } else {
      letter = c
      is_ordinary = (c is ' '..='~' and c is not '|')
        or extra_letters.contains("{c}")
        or extra_punctuation.contains("{c}")
      if not is_ordinary { has_oddity = true }
    }

    previous = c
  }

  not (has_latin and has_oddity)
}

// Capitals and shapes are compared separately. Together, they'd make Lisa and Ilsa one name.
pub fn look_alike(first: Str, second: Str) -> Bool {
  (a, b) = (letters(first), letters(second))
  (latin_a, latin_b) = (as_latin(a), as_latin(b))
  unicode.name_key(a) == unicode.name_key(b)
    or unicode.name_key(latin_a) == unicode.name_key(latin_b)
    or shape(latin_a) == shape(latin_b)
}

// The letters, accents and digits that show, each in its ordinary form.
fn letters(name: Str) -> Text {
  var kept = ""
  for c in unicode.nfkd(name).chars {
    if unicode.is_word_char(c) and not unicode.is_default_ignorable(c) { kept.push_char(c) }
  }

  kept
}

// Digits, and Greek and Cyrillic letters, and below each, the Latin one that it looks like.
const foreign_twins = "01ΑΒΕΖΗΙΚΜΝΟΡΤΥΧαικνορυАВЕКМНОРСТУХЅІЈӀԚԜаеорсухѕіјһӏԁԛԝ"
const latin_twins = "OlABEZHIKMNOPTYXaikvopuABEKMHOPCTYXSIJIQWaeopcyxsijhldqw"

const twins = pair_up_twins()

fn pair_up_twins() -> Map<Char, Char> {
  var pairs = Map<Char, Char>()
  for c in foreign_twins.chars { pairs[c] = Char(latin_twins[pairs.size]) }
  pairs
}

fn as_latin(name: Str) -> Text {
  var latin = ""
  for c in name.chars { latin.push_char(twins.get(c) else c) }
  latin
}

fn shape(name: Str) -> Text {
  name.replace("I", "l").replace("Ð", "Đ").replace("Ɖ", "Đ").replace("rn", "m")
}
