import ../tests/helpers { mistake_in }
import ./description { DescriptionError }

const sample = Description {
  vowels: "a e i u",
  vowel_pairs: "ai ia iai ij",
  consonants: "c h j s",
  letter_groups: "ch sch qu",
  default_stress: :from_start(1),
}

fn texts(word: Str) -> List<Text> {
  Alphabet(sample).read(letters.of(word, :usual)).map(sound => sound.text)
}

test "the longest pair or group is read, from the left" {
  expect texts("Schiaich") == ["Sch", "iai", "ch"]
  expect texts("aia") == ["ai", "a"]
  expect texts("scijae") == ["s", "c", "ij", "a", "e"]
}

test "a group's vowel isn't a core, and a letter that's only in a group is unknown outside it" {
  kinds = Alphabet(sample).read(letters.of("queqai", :usual)).map(sound => sound.kind)
  expect kinds == [:consonant, :vowel, :unknown, :vowel_pair]
}

fn texts_with(fixed: FixedSound, word: Str) -> List<Text> {
  Alphabet(sample).read_around(letters.of(word, :usual), fixed).map(sound => sound.text)
}

test "pairs and groups are read on each side of a fixed sound, and none reaches into it" {
  expect texts_with(FixedSound { start: 2, end: 4, is_pair: true }, "cheuia") == ["ch", "eu", "ia"]
  expect texts_with(FixedSound { start: 1, end: 3, is_pair: true }, "iaai") == ["i", "aa", "i"]
  expect texts_with(FixedSound { start: 1, end: 3, is_pair: false }, "chsch") == ["c", "hs", "ch"]
}

test "a mistake is reported with its field and entry" {
  expect Alphabet(Description { ..sample, vowels: "a eiu" }) fails DescriptionError {
    field: "vowels",
    entry: "eiu",
    mistake: :not_one_letter,
  }
}

test "mistakes in an alphabet" {
  expect mistake_in(Description { ..sample, vowels: " " }) == :empty
  expect mistake_in(Description { ..sample, consonants: "j A" }) == :vowel_and_consonant
  expect mistake_in(Description { ..sample, letter_groups: "ai" }) == :vowel_and_consonant
  expect mistake_in(Description { ..sample, letter_groups: "ch, qu" }) == :has_comma
  expect mistake_in(Description { ..sample, letter_groups: "c|h" }) == :has_bar
  expect mistake_in(Description { ..sample, letter_groups: "c" }) == :only_one_letter
  expect mistake_in(Description { ..sample, vowel_pairs: "a" }) == :only_one_letter
  expect mistake_in(Description { ..sample, vowel_pairs: "ao" }) == :unknown_letter
  expect mistake_in(Description { ..sample, vowel_pairs: "cj" }) == :no_vowel
  expect mistake_in(Description { ..sample, accented_vowels: "u" }) == :hides_accent
  expect mistake_in(Description { ..sample, vowels: "a e i u A" }) is none
}
