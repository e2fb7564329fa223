// Finds the syllable that a word's ending stresses, such as the "men" of fácilmente.

import ./alphabet { Alphabet }
import ./boundaries { Part, letters_of }
import ./description { Description, Entry, entries }
import ./letters { Letter }
import ./shapes { Shape, sounds_of }
import ./sounds { byte_size }

// `listed` has the keys of each ending's letters.
pub type Endings { listed: List<List<Text>> }

pub fn Endings.new(described: Description, alphabet: Alphabet) -> Endings {
  listed = entries("stressed_endings", described.stressed_endings)
  Endings { listed: listed.map(entry => read_ending(entry, alphabet)) }
}

fn read_ending(entry: Entry, alphabet: Alphabet) -> List<Text> {
  keys = alphabet.entry_as_letters(entry)
  if not keys.any(key => alphabet.is_vowel(key)) { fail entry.error(:no_vowel) }
  keys
}

spec fn spells(written: [Letter], keys: [Text]) -> Bool {
  written.size == keys.size and every at, letter in written { letter.key == keys[at] }
}

// Whether the letters from `start` on are a listed ending.
spec fn Endings.fits_at(self, written: [Letter], start: Int) -> Bool {
  0 <= start <= written.size and any ending in @listed { spells(written[start..], ending) }
}

spec fn Endings.longest_fits_at(self, written: [Letter], start: Int) -> Bool {
  @fits_at(written, start) and every earlier in 0..start { not @fits_at(written, earlier) }
}

spec fn Endings.none_fits(self, written: [Letter]) -> Bool {
  every start in 0..=written.size { not @fits_at(written, start) }
}

spec fn is_first_vowel(written: [Letter], start: Int, at: Int, alphabet: Alphabet) -> Bool {
  0 <= start <= at < written.size
    and alphabet.is_vowel(written[at].key)
    and every earlier in start..at { not alphabet.is_vowel(written[earlier].key) }
}

spec fn bytes_in(word: [Shape]) -> Int { sounds.bytes_of(sounds_of(word)).size }

// Whether the syllable at `at` has the byte with `count` others before it.
spec fn has_byte(word: [Shape], at: Int, count: Int) -> Bool {
  0 <= at < word.size and bytes_in(word[..at]) <= count < bytes_in(word[..at + 1])
}

// Whether `found` is the syllable with the longest ending's first vowel, or none if no ending fits.
pub spec fn Endings.choose(
  self,
  written: [Letter],
  word: [Shape],
  alphabet: Alphabet,
  found: Size?,
) -> Bool {
  at = found else return @none_fits(written)
  any start in 0..=written.size {
    @longest_fits_at(written, start) and any vowel in start..written.size {
      is_first_vowel(written, start, vowel, alphabet)
        and has_byte(word, at, letters.bytes_of(written[..vowel]).size)
    }
  }
}

// The index of the syllable that has the first vowel of the longest ending that fits, if any does.
// `word` is the syllables that `parts` were divided into.
pub fn Endings.find(self, parts: [Part], word: [Shape], alphabet: Alphabet) -> Size? {
  claim @choose(letters_of(parts), word, alphabet, result)

  if @listed.is_empty() { return none }

  // Most words are one part, whose letters needn't be copied.
  if parts is [whole] { return @find_in(whole.letters, word, alphabet) }
  @find_in(parts.flat_map(part => part.letters), word, alphabet)
}

fn Endings.find_in(self, written: [Letter], word: [Shape], alphabet: Alphabet) -> Size? {
  claim @choose(written, word, alphabet, result)

  start = try @longest_start(written)
  vowel = written[start..].find_where(letter => alphabet.is_vowel(letter.key))
    else panic("an ending has a vowel")
  syllable_with_byte(word, letters.spelled(written[..start + vowel]).size)
}

// How many letters come before the longest ending that fits.
fn Endings.longest_start(self, written: [Letter]) -> Size? {
  claim if result is some(start) { @longest_fits_at(written, start) } else { @none_fits(written) }

  var earliest: Size? = none
  for ending in @listed {
    start = Size.of(written.size - ending.size) else continue
    if earliest is some(best) and best <= start { continue }
    if are_spelled(written[start..], ending) { earliest = start }
  }

  earliest
}

fn are_spelled(written: [Letter], keys: [Text]) -> Bool {
  require written.size == keys.size
  claim result == spells(written, keys)

  for at, letter in written {
    if letter.key != keys[at] { return false }
  }

  true
}

// The index of the syllable that has the byte with `count` others before it.
fn syllable_with_byte(word: [Shape], count: Size) -> Size {
  claim has_byte(word, result, count)

  var end = 0
  for at, shape in word {
    invariant end == bytes_in(word[..at]) and end <= count

    end += byte_size(shape.opening) + shape.core.text.size + byte_size(shape.closing)
    if count < end { return at }
  }

  panic("the syllables spell the word")
}
