// Splits text into the letters that a person sees.

import unicode

// `text` is the letter as it was written. `key` is the same whatever its case, and whether its
// accent was typed as a part of it or as a second character.
pub data Letter { text: Text, key: Text }

pub spec fn bytes_of(letters: [Letter]) -> [u8] { letters.flat_map(letter => letter.text.bytes) }

pub fn of(text: Str) -> List<Letter> {
  claim bytes_of(result) == text.bytes

  var letters = List<Letter>(), rest = text
  while not rest.is_empty() {
    invariant bytes_of(letters) + rest.bytes == text.bytes

    size = unicode.graphemes(rest).first()?.size else panic("any text begins with a grapheme")
    letters.push(Letter { text: rest[..size], key: key_of(rest[..size]) })
    rest = rest[size..]
  }

  letters
}

pub fn key_of(letter: Str) -> Text {
  if letter.bytes.is_ascii() { return letter.lower_ascii() }

  // Folding alone would keep the Turkish İ apart from i, and lowering alone ς from σ.
  unicode.nfc(unicode.fold_simple(unicode.lower_simple(unicode.nfc(letter))))
}

// The key that a run of letters is looked up by.
pub fn key(letters: [Letter]) -> Text { letters.map(letter => letter.key).join("") }

pub fn spelled(letters: [Letter]) -> Text {
  claim result.bytes == bytes_of(letters)

  var text = ""
  for letter in letters { text.add(letter.text) }
  text
}
