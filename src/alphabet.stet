// A language's letters, and the vowel pairs and letter groups that they make.

part alphabet/building, alphabet/entries, alphabet/reading, alphabet/rules, alphabet/lemmas

import ./clusters { Clusters }
import ./description { Description, Entry, entries }
import ./fixed_sounds { FixedSound }
import ./letters { Casing, Letter }
import ./sounds { Kind, Sound, bytes_of, has_unknown, letters_of }

// The letters with these keys are one consonant if the letter after them has the key `next`.
data ConditionalGroup { keys: List<Text>, next: Text }

// `kinds` finds a sound by its letters' keys, and `longest` is the most letters that any one has.
// The sets hold letters' keys, and `letters` has those of all the sounds.
pub type Alphabet {
  pub readonly casing: Casing,
  kinds: Map<List<Text>, Kind> = Map(),
  conditional: List<ConditionalGroup> = [],
  longest: Size = 1,
  letters: Set<Text> = Set(),
  long: Set<Text> = Set(),
  accented: Set<Text> = Set(),
  syllabic: Set<Text> = Set(),
}
  claim every keys, kind in @kinds { keys.size <= @longest and kind is not :syllabic | :unknown }
  claim every group in @conditional { group.keys.size <= @longest }

  // No consonant or letter group hides an accent.
  claim every key in @accented { @kinds.get([key]) == :vowel }
  claim every keys, kind in @kinds {
    kind != :consonant or every key in keys { not @accented.has(key) }
  }

  claim every group in @conditional {
    every key in group.keys { not @accented.has(key) }
  }

pub fn Alphabet.is_vowel(self, key: Text) -> Bool { @kinds.get([key]) == :vowel }
pub fn Alphabet.has_accent(self, keys: [Text]) -> Bool { keys.any(key => @accented.has(key)) }

// Whether the description has this sign, either as it is or without its accents.
pub fn Alphabet.uses_sign(self, sign: Str) -> Bool {
  key = letters.key_of(sign, @casing)
  @letters.has(key) or (key.chars.first() is some(bare) and @letters.has(key[..bare.utf8_size()]))
}

// The keys of all the consonants, including the letter groups.
pub fn Alphabet.consonants(self) -> List<Text> {
  @kinds.filter_map((keys, kind) => if kind == :consonant { keys.join("") } else { none })
    + Set.of(@conditional.map(group => group.keys.join(""))).keys()
}
