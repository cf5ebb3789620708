// How a name looks to a reader. The page shows people by name alone, so two whose names look alike
// could speak for each other.
import unicode
import server/account

// Whether a name can be judged by its letters. A hidden character can turn "oB" around to show as
// "Bo", and many alphabets have a letter that would pass in the middle of a Latin word.
pub fn is_plain(name: Str) -> Bool {
  words = unicode.words(name)
  account.is_visible_name(words.join(" "))
    and not letters(name).is_empty()
    and not words.any(word => mixes_alphabets(word))
}

fn mixes_alphabets(word: Str) -> Bool {
  var has_latin = false, has_other = false
  for c in letters(word).chars {
    match unicode.script(c) {
      :latin => has_latin = true
      :common | :inherited => continue
      else => has_other = true
    }
  }

  has_latin and has_other
}

// Capitals and shapes are compared separately. Together, they'd make Lisa and Ilsa one name.
pub fn look_alike(first: Str, second: Str) -> Bool {
  (a, b) = (letters(first), letters(second))
  (latin_a, latin_b) = (as_latin(a), as_latin(b))
  unicode.name_key(a) == unicode.name_key(b)
    or unicode.name_key(latin_a) == unicode.name_key(latin_b)
    or shape(latin_a) == shape(latin_b)
}

// The letters, accents and digits that show, each in its ordinary form.
fn letters(name: Str) -> Text {
  var kept = ""
  for c in unicode.nfkd(name).chars {
    if unicode.is_word_char(c) and not unicode.is_default_ignorable(c) { kept.push_char(c) }
  }

  kept
}

// Greek and Cyrillic letters, and below each, the Latin one that it looks like.
const foreign_twins = "ΑΒΕΖΗΙΚΜΝΟΡΤΥΧαικνορυАВЕКМНОРСТУХЅІЈӀԚԜаеорсухѕіјһӏԁԛԝ"
const latin_twins = "ABEZHIKMNOPTYXaikvopuABEKMHOPCTYXSIJIQWaeopcyxsijhldqw"

const twins = pair_up_twins()

fn pair_up_twins() -> Map<Char, Char> {
  var pairs = Map<Char, Char>()
  for c in foreign_twins.chars { pairs[c] = Char(latin_twins[pairs.size]) }
  pairs
}

fn as_latin(name: Str) -> Text {
  var latin = ""
  for c in name.chars { latin.push_char(twins.get(c) else c) }
  latin
}

fn shape(name: Str) -> Text {
  name.replace("I", "l").replace("1", "l").replace("0", "O").replace("rn", "m")
}
