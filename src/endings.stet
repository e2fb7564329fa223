// Finds the syllable that a word's ending stresses, such as the "men" of fácilmente.

import ./boundaries { Part }
import ./description { Description, Entry, entries }
import ./letters { Letter }
import ./shapes { Shape }
import ./sounds { Alphabet, Sound }

// `listed` has the keys of each ending's letters.
pub type Endings { listed: List<List<Text>> }

pub fn Endings.new(described: Description, alphabet: Alphabet) -> Endings {
  listed = entries("stressed_endings", described.stressed_endings)
  Endings { listed: listed.map(entry => read_ending(entry, alphabet)) }
}

fn read_ending(entry: Entry, alphabet: Alphabet) -> List<Text> {
  keys = letters.keys(letters.of(entry.text, alphabet.casing))
  if not keys.all(key => alphabet.has_letter(key)) { fail entry.error(:unknown_letter) }
  if not keys.any(key => alphabet.is_vowel(key)) { fail entry.error(:no_vowel) }
  keys
}

// The index of the syllable that has the first vowel of the longest ending that fits, if any does.
// `word` is the syllables that `parts` were divided into.
pub fn Endings.find(self, parts: [Part], word: [Shape], alphabet: Alphabet) -> Size? {
  if @listed.is_empty() { return none }

  // Most words are one part, whose letters needn't be copied.
  if parts is [whole] { return @find_in(whole.letters, word, alphabet) }
  @find_in(parts.flat_map(part => part.letters), word, alphabet)
}

fn Endings.find_in(self, written: [Letter], word: [Shape], alphabet: Alphabet) -> Size? {
  start = try @longest_start(written)
  vowel = written[start..].find_where(letter => alphabet.is_vowel(letter.key))
    else panic("an ending has a vowel")
  syllable_with_byte(word, letters.spelled(written[..start + vowel]).size)
}

// How many letters come before the longest ending that fits.
fn Endings.longest_start(self, written: [Letter]) -> Size? {
  var earliest: Size? = none
  for ending in @listed {
    start = Size.of(written.size - ending.size) else continue
    if earliest is some(best) and best <= start { continue }
    if are_spelled(written[start..], ending) { earliest = start }
  }

  earliest
}

fn are_spelled(written: [Letter], keys: [Text]) -> Bool {
  require written.size == keys.size

  for at, letter in written {
    if letter.key != keys[at] { return false }
  }

  true
}

// The index of the syllable that has the byte with `count` others before it.
fn syllable_with_byte(word: [Shape], count: Size) -> Size {
  var end = 0
  for at, shape in word {
    end += size_of(shape.opening) + shape.core.text.size + size_of(shape.closing)
    if count < end { return at }
  }

  panic("the syllables spell the word")
}

fn size_of(run: [Sound]) -> Int { run.sum(sound => sound.text.size) }
