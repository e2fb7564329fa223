// What a user relies on, put without the package's rules, which the model and the claims restate.

import syllables { Description, Language }
import unicode
import ./made_up { Made, Vowel }

fn openings(language: Language, word: Str) -> List<Text> {
  language.divide(word).syllables.map(syllable => syllable.opening)
}

test "a listed opening is kept whole, at a word's start or after a bar" (made: Made, core: Vowel) {
  described = Made { ..made, beginnings: [] }.described()
  language = Language(described)
  for listed in "{described.opening_clusters} {described.word_openings}".words() {
    expect openings(language, "{listed}{core.text}") == [listed]
    expect openings(language, "a|{listed}{core.text}") == ["", listed]
  }
}

test "any small letter that's described is known by its capital" {
  ranges = unicode.category_ranges("Ll") else panic("Unicode has small letters")
  var unknown = List<Char>()
  for range in ranges.chunks(2) {
    for code in range[0]..=range[1] {
      small = Char.of(u32(code)) else panic("a letter is a character")
      described = Description { vowels: "{small}", consonants: "", default_stress: :from_end(1) }
      text = "{small} {unicode.upper_char(small)} {unicode.title_char(small)}"
      if Language(described).mark_and_report(text).undivided.size > 0 { unknown.push(small) }
    }
  }

  expect unknown == []
}
