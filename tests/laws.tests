// What a user relies on, put without the package's rules, which the model and the claims restate.

import random
import syllables { Description, DescriptionError, Language, ScanMarks, Syllable, Undivided }
import unicode
import ../samples
import ./helpers { openings }
import ./made_up { Made, Vowel }

test "a listed opening is kept whole, at a word's start or after a bar" (made: Made, core: Vowel) {
  described = Made { ..made, beginnings: [] }.described()
  language = Language(described)
  for listed in "{described.opening_clusters} {described.word_openings}".words() {
    expect openings(language, "{listed}{core.text}") == [listed]
    expect openings(language, "a|{listed}{core.text}") == ["", listed]
  }
}

// There's no syllabic consonant, since a bar may rightly make one a core by cutting off its vowel.
test "typing a boundary that a word already has changes nothing" (made: Made, seed: Int) {
  described = Made { ..made, syllabic: none }.described()
  language = Language(described)
  var rng = random.new(seed)
  for _ in 0..40 {
    word = language.divide(made_up.word(edit rng, described).replace("|", "")) catch _ { continue }
    var typed = ""
    for syllable in word.syllables {
      typed.add(syllable.text())
      if rng.chance(0.5) { typed.add("|") }
    }

    expect language.divide(typed).syllables == word.syllables
  }
}

test "a bar does the same however much of the word's rest its entry spells out" (
  made: Made,
  seed: Int,
) {
  var rng = random.new(seed)
  described = made_up.with_fixed_sounds(edit rng, made.described())
  for _ in 0..20 {
    letters = made_up.known_letters(edit rng, described)
    if letters.size < 3 { continue }

    size = rng.between(2, letters.size - 1)
    cut = rng.between(1, size)
    word = with_bar(letters, rng.between(1, size - 1))
    short = Language(Description { ..described, fixed_boundaries: with_bar(letters[..size], cut) })
    whole = Language(Description { ..described, fixed_boundaries: with_bar(letters, cut) })
    expect short.divide_text(word) == whole.divide_text(word)
  }
}

fn with_bar(letters: [Text], at: Int) -> Text {
  "{letters[..at].join("")}|{letters[at..].join("")}"
}

test "bracketed letters stay together in a core, or else out of every core" (
  made: Made,
  seed: Int,
) {
  var rng = random.new(seed)
  plain = Made { ..made, beginnings: [] }.described()
  for entry in made_up.with_fixed_sounds(edit rng, plain).fixed_sounds.words() {
    [before, inside, after] =
      entry.split_in(ascii_set("[]")).list() else panic("it has two brackets")
    language = Language(Description { ..plain, fixed_sounds: entry })
    word = language.divide("{before}{inside}{after}a") catch _ { continue }
    is_pair = Vowel.all.any(vowel => inside.starts_with(vowel.text))
    var start = 0
    for syllable in word.syllables {
      for at, piece in [syllable.opening, syllable.core, syllable.closing] {
        if start <= before.size < start + piece.size {
          expect piece[before.size - start..].starts_with(inside)
          expect if at == 1 { is_pair and piece == inside } else { not is_pair }
        }

        start += piece.size
      }
    }
  }
}

test "fixed sounds change no word that doesn't begin with an entry" (made: Made, seed: Int) {
  var rng = random.new(seed)
  described = made_up.with_fixed_sounds(edit rng, made.described())
  beginnings = made_up.without_brackets(described.fixed_sounds)
  (fixed, plain) = (Language(described), Language(made.described()))
  for _ in 0..40 {
    word = made_up.word(edit rng, made.described()) + made_up.word(edit rng, described)
    if beginnings.words().any(beginning => word.replace("|", "").starts_with(beginning)) {
      continue
    }

    expect fixed.mark_and_report(word) == plain.mark_and_report(word)
  }
}

test "an ending changes only stresses, and only in a word that has it" (made: Made, seed: Int) {
  var rng = random.new(seed)
  described = made_up.with_endings(edit rng, made.described())
  (listed, plain) = (Language(described), Language(made.described()))
  for _ in 0..40 {
    word = made_up.word(edit rng, described)
    before = plain.divide(word) catch undivided {
      expect listed.divide(word) fails Undivided(same) and same == undivided
      continue
    }

    after = listed.divide(word).syllables
    expect unstressed(after) == unstressed(before.syllables)
    expect after.all(syllable => syllable.is_stressed or not syllable.is_accented)
    expect after.any(syllable => syllable.is_accented)
      or after.count(syllable => syllable.is_stressed) == 1
    expect after == before.syllables
      or described.stressed_endings.words().any(ending => word.replace("|", "").ends_with(ending))
  }
}

fn unstressed(word: [Syllable]) -> List<Syllable> {
  word.map(syllable => Syllable { ..syllable, is_stressed: false })
}

test "any small letter that's described is known by its capital" {
  ranges = unicode.category_ranges("Ll") else panic("Unicode has small letters")
  var unknown = List<Char>()
  for range in ranges.chunks(2) {
    for code in range[0]..=range[1] {
      small = Char.of(u32(code)) else panic("a letter is a character")
      described = Description { vowels: "{small}", consonants: "", default_stress: :from_end(1) }
      text = "{small} {unicode.upper_char(small)} {unicode.title_char(small)}"
      if Language(described).mark_and_report(text).undivided.size > 0 { unknown.push(small) }
    }
  }

  expect unknown == []
}

// The description with each of its lists in turn replaced by `list`, and that list's field.
fn with_each_list(described: Description, list: Text) -> List<(Text, Description)> {
  [
    ("vowels", Description { ..described, vowels: list }),
    ("long_vowels", Description { ..described, long_vowels: list }),
    ("accented_vowels", Description { ..described, accented_vowels: list }),
    ("vowel_pairs", Description { ..described, vowel_pairs: list }),
    ("consonants", Description { ..described, consonants: list }),
    ("syllabic_consonants", Description { ..described, syllabic_consonants: list }),
    ("letter_groups", Description { ..described, letter_groups: list }),
    ("conditional_groups", Description { ..described, conditional_groups: list }),
    ("opening_clusters", Description { ..described, opening_clusters: list }),
    ("closing_only", Description { ..described, closing_only: list }),
    ("word_openings", Description { ..described, word_openings: list }),
    ("closings", Description { ..described, closings: list }),
    ("fixed_boundaries", Description { ..described, fixed_boundaries: list }),
    ("fixed_sounds", Description { ..described, fixed_sounds: list }),
    ("stressed_endings", Description { ..described, stressed_endings: list }),
    ("silent_letters", Description { ..described, silent_letters: list }),
    ("unjoined_beginnings", Description { ..described, unjoined_beginnings: list }),
    ("linking_words", Description { ..described, linking_words: list }),
    ("weak_words", Description { ..described, weak_words: list }),
    (
      "stress_rules",
      Description { ..described, stress_rules: [:if_word_ends_in(list, :from_end(1))] },
    ),
  ]
}

test "no list takes a separator for a letter" (made: Made, before: Vowel?, after: Vowel?) {
  (sign, name) = each((",", "comma"), (";", "semicolon"))
  entry = "{before?.text else ""}{sign}{after?.text else ""}"
  for (field, described) in with_each_list(made.described(), entry) {
    expect Language(described) fails DescriptionError(error)
      and error.field == field
      and error.entry == entry
      and error.mistake.message.contains(name)
  }
}

fn expect_scan_to_lose_nothing(language: Language, text: Str) {
  var written = List<Text>(), owners = List<Int>(), kept = ""
  for at, piece in language.divide_text(text) {
    kept.add(if piece is :word(word) { word.written.replace("|", "") } else { piece.written() })
    :word(word) = piece else continue
    for syllable in word.syllables {
      written.push(syllable.text())
      owners.push(at)
    }
  }

  var done = 0
  for sung in language.scan(text).flat_map(line => line.sung) {
    end = done + sung.syllables.size
    expect end > done and sung.syllables.map(syllable => syllable.text()) == written[done..end]
    expect Set.of(owners[done..end]).size == sung.syllables.size
    expect sung.syllables.all(syllable => syllable.is_stressed or not syllable.is_accented)
    done = end
  }

  expect done == written.size
  report = language.mark_scan(text) catch found {
    expect "·ˈ‿".char_list().has(found.mark) and text.char_list().has(found.mark)
    return
  }

  expect ScanMarks {}.remove(report.marked) == kept
  expect report.undivided == language.mark_and_report(text).undivided
}

test "a scan loses no syllable, accent or character of a poem" (made: Made, seed: Int) {
  var rng = random.new(seed)
  (described, poem) = made_up.poem(edit rng, made.described())
  expect_scan_to_lose_nothing(Language(described), poem)
}

test "a scan loses nothing, whatever is between the words" (gaps: List<Text>) {
  expect_scan_to_lose_nothing(Language(samples.spanish), gaps.join(" la ho|ra él "))
}

test "the rules for verse change no other call's answer" (made: Made, seed: Int) {
  var rng = random.new(seed)
  (described, poem) = made_up.poem(edit rng, made.described())
  (verse, prose) = (Language(described), Language(made.described()))
  expect verse.divide_text(poem) == prose.divide_text(poem)
  expect verse.mark_and_report("{poem}‿") == prose.mark_and_report("{poem}‿")
}
