// What a user relies on, put without the package's rules, which the model and the claims restate.

import syllables { Language }
import ./made_up { Made, Vowel }

fn openings(language: Language, word: Str) -> List<Text> {
  language.divide(word).syllables.map(syllable => syllable.opening)
}

test "a listed opening is kept whole, at a word's start or after a bar" (made: Made, core: Vowel) {
  described = Made { ..made, beginnings: [] }.described()
  language = Language(described)
  for listed in "{described.opening_clusters} {described.word_openings}".words() {
    expect openings(language, "{listed}{core.text}") == [listed]
    expect openings(language, "a|{listed}{core.text}") == ["", listed]
  }
}
