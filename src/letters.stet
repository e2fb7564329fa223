// Splits text into the letters that a person sees.

import unicode

// `text` is the letter as it was written. `key` is the same whatever its case, and whether its
// accent was typed as a part of it or as a second character.
pub data Letter { text: Text, key: Text }

// In Turkish and the alphabets that follow it, I is the capital of ı and not of i.
pub type Casing = usual | turkish

// Only such an alphabet has ı or İ among its vowels.
pub fn casing_of(vowels: Str) -> Casing {
  if unicode.nfc(vowels).chars.any(c => c is 'ı' | 'İ') { :turkish } else { :usual }
}

pub spec fn bytes_of(letters: [Letter]) -> [u8] { letters.flat_map(letter => letter.text.bytes) }

// Whether these are the letters that `of` finds in the text that they spell.
pub spec fn are_as_written(letters: [Letter], casing: Casing) -> Bool {
  any text: Text { of(text, casing) returns _ and of(text, casing) == letters }
}

pub fn of(text: Str, casing: Casing) -> List<Letter> {
  claim terminates
  claim bytes_of(result) == text.bytes
  claim every letter in result { letter.key == key_of(letter.text, casing) }

  var letters = List<Letter>(), rest = text
  while not rest.is_empty() {
    size = first(rest).size
    letters.push(Letter { text: rest[..size], key: key_of(rest[..size], casing) })
    rest = rest[size..]
  }

  letters
}

// A text's first grapheme, except that an invisible character always stands alone. Unicode attaches
// some of those to their neighbors, as it does accents.
pub fn first(text: Str) -> Str {
  claim text.starts_with(result) and (text.size == 0 or result.size > 0)

  // A grapheme may hold any number of invisibles, so finding its end for each would be quadratic.
  var reach = 16
  while reach < text.size {
    decreases text.size - reach

    start = text.first_bytes(reach)
    letter = cut_at_invisible(unicode.first_graphemes(start, 1))
    if letter.size < start.size { return letter }
    reach *= 2
  }

  cut_at_invisible(unicode.first_graphemes(text, 1))
}

// What comes before a grapheme's first invisible character, or that character if nothing does.
fn cut_at_invisible(grapheme: Str) -> Str {
  claim grapheme.starts_with(result) and (grapheme.size == 0 or result.size > 0)

  if grapheme.size == 1 { return grapheme }

  var size = 0
  for c in grapheme.chars {
    if unicode.is_default_ignorable(c) {
      return grapheme[..if size == 0 { c.utf8_size() } else { size }]
    }

    size += c.utf8_size()
  }

  grapheme
}

pub fn count(text: Str) -> Int { of(text, :usual).size }

spec fn is_digit_code(code: Int) -> Bool {
  any c: Char { Int(c) == code and unicode.is_digit(c) }
}

pub spec fn includes_digit(text: [u8]) -> Bool {
  any code in utf8_chars(text) { is_digit_code(code) }
}

pub fn has_digit(text: Str) -> Bool {
  claim result == includes_digit(text)

  for c in text.chars {
    if unicode.is_digit(c) { return true }
  }

  false
}

pub fn key_of(letter: Str, casing: Casing) -> Text {
  if letter.bytes.is_ascii() and letter != "I" { return letter.lower_ascii() }

  var caseless = ""
  for c in unicode.nfc(letter).chars { caseless.push_char(without_case(c, casing)) }
  unicode.nfc(caseless)
}

const iota_subscript: Char = '\u{345}'

fn without_case(c: Char, casing: Casing) -> Char {
  if c == 'I' and casing == :turkish { return 'ı' }

  // This accent would fold to the letter ι, and give its vowel the key of a pair.
  if c == iota_subscript { return c }

  // Folding alone would keep the Turkish İ apart from i, and lowering alone ς from σ.
  unicode.fold_char(unicode.lower_char(c))
}

pub fn keys(letters: [Letter]) -> List<Text> { letters.map(letter => letter.key) }
pub fn keys_in(text: Str, casing: Casing) -> List<Text> { keys(of(text, casing)) }

const brackets = ascii_set("[]")

// The keys of the letters before, inside and after a pair of square brackets, if there's just one.
pub fn cut_at_brackets(text: Str, casing: Casing) -> (List<Text>, List<Text>, List<Text>)? {
  if text.bytes.filter(byte => brackets.has(byte)) != "[]" { return none }
  pieces = text.split_in(brackets).map(piece => keys_in(piece, casing))
  (pieces[0], pieces[1], pieces[2])
}

pub fn spelled(letters: [Letter]) -> Text {
  claim result.bytes == bytes_of(letters)

  var text = ""
  for letter in letters { text.add(letter.text) }
  text
}
