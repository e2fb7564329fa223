// What a user says about a language, and what can be wrong with it.

import unicode

// Fixes a boundary, in a word or in a description.
pub const bar: u8 = '|'

// Each list is a text with spaces between its entries, such as "a e i o u". Case doesn't matter.
pub data Description {
  vowels: Text,

  // More vowels, which are long, such as "ā ē". They needn't be in `vowels` too.
  long_vowels: Text = "",

  // More vowels, which carry a written stress accent, such as "á é". They override the stress
  // rules.
  accented_vowels: Text = "",

  // Runs of two or more letters that make one core, such as "ai" or "uai". Any other neighboring
  // vowels are in different syllables. A pair with an accent, such as "ái", needs its own entry.
  vowel_pairs: Text = "",

  consonants: Text,

  // More consonants, which are a syllable's core when no other core is next to them, such as the
  // Spanish "y" or the Czech "r l". One isn't a core in a listed opening that begins a word and is
  // followed by a vowel, such as the "rt" of rty.
  syllabic_consonants: Text = "",

  // Runs of two or more letters that make one consonant, such as "ch" or "qu".
  letter_groups: Text = "",

  // Letter groups that are only one consonant before some letter. Each is in square brackets, and
  // followed by that letter, such as "[gu]e [gu]i". "[gu]é" needs its own entry.
  conditional_groups: Text = "",

  // The clusters that may open a syllable, such as "pr bl chr". Single consonants and letter groups
  // needn't be listed.
  opening_clusters: Text = "",

  // The consonants and letter groups that can't open a syllable alone, such as the Latin "x".
  closing_only: Text = "",

  // What may open a word but no later syllable, such as the "ps" of psicología and not of cápsula.
  word_openings: Text = "",

  // All that may close a syllable, including single consonants, such as "n s ns". It only decides
  // what's reported, and never moves a boundary. If it's left out, any consonants may.
  closings: Text? = none,

  // The beginnings of words, with a bar at each boundary that's fixed, such as "sub|ray des|h".
  fixed_boundaries: Text = "",

  // The beginnings of words, with square brackets around letters that make one sound there, such as
  // "lin[gu]a [eu]r". It's a vowel pair if its first letter is a vowel, and otherwise a group.
  fixed_sounds: Text = "",

  // A syllable is heavy if it has any of these.
  heavy_with: List<Weight> = [:long_vowel, :vowel_pair, :closing],

  // These are tried in order, and the first that applies places the stress.
  stress_rules: List<StressRule> = [],

  // Where the stress falls if no rule applies. A word that's too short takes the nearest syllable.
  default_stress: Place,

  // Endings that stress the syllable with their first vowel, such as "mente". Only the longest that
  // fits applies. It takes the place of the stress rules, but a written accent is stressed too.
  stressed_endings: Text = "",

  // The rest only matter to a scan.

  // Whether a word's last syllable is sung with the next word's first, where their vowels meet.
  joins_words: Bool = false,

  // The consonants and letter groups that don't keep two words' vowels apart, such as "h".
  silent_letters: Text = "",

  // The beginnings of words that never join the word before them, such as "hie hue". One with an
  // accent, such as "hié", needs its own entry.
  unjoined_beginnings: Text = "",

  // Words that don't join the word before them when they join the one after, such as "y o".
  linking_words: Text = "",

  // Words that have no stress unless they end a line, such as "el de que". None has an accent.
  weak_words: Text = "",

  // A line's measure is the position of its last stressed sung syllable, plus this. If it's left
  // out, the measure is the line's count.
  count_past_stress: Size? = none,
}

pub type Weight = long_vowel | vowel_pair | closing

// The first syllable is `:from_start(1)`, and the last but one is `:from_end(2)`.
pub type Place = from_start(Ordinal) | from_end(Ordinal)
pub type Ordinal = Int where it >= 1

// A rule doesn't apply to a word that's too short to have its place.
pub type StressRule =
  | if_heavy(Place)                        // That syllable, if it's heavy.
  | if_word_ends_in(endings: Text, Place)  // That syllable, after any of these, such as "a as an".
  | first_heavy                            // The first heavy syllable, if there is one.
  | last_heavy                             // The last heavy syllable, if there is one.

// `field` names one of Description's fields, and `entry` is the part of it that's wrong.
pub data DescriptionError { field: Text, entry: Text, mistake: Mistake }

pub table Mistake     | message: Str {
  empty               | "is empty, and a language needs at least one"
  has_comma           | "has a comma, but entries are separated by spaces"
  has_semicolon       | "has a semicolon, but entries are separated by spaces"
  has_bar             | "has a bar, which only fixes a boundary"
  not_one_letter      | "isn't a single letter"
  only_one_letter     | "needs at least two letters"
  vowel_and_consonant | "is listed both as a vowel and as a consonant"
  unknown_letter      | "has a letter that isn't listed as a vowel or a consonant"
  no_vowel            | "has no vowel"
  has_vowel           | "has a vowel, and a cluster has only consonants"
  not_one_consonant   | "isn't a single consonant or letter group"
  hides_accent        | "has an accented vowel, whose stress a consonant couldn't take"
  no_boundary         | "needs a bar, with a letter before each one"
  two_ways            | "divides the same letters as an earlier entry, but differently"
  no_sound            | "needs exactly one pair of brackets, around two or more letters"
  two_sounds          | "brackets the same letters as an earlier entry, but differently"
  no_condition        | "needs two or more letters in brackets, and then exactly one letter"
  weak_with_accent    | "has an accented vowel, and a written accent is always stressed"
}

DescriptionError is Shown {
  fn text(self) -> Text { "{@field}: \"{@entry}\" {@mistake.message}" }
}

// One entry of a list. It knows its field, so that an error can say where it is.
pub data Entry { field: Str, text: Str }

pub fn Entry.error(self, mistake: Mistake) -> DescriptionError {
  DescriptionError { field: @field, entry: @text, mistake }
}

pub fn entries(field: Str, list: Str, allows_bars: Bool = false) -> List<Entry> {
  found = unicode.words(list).map(text => Entry { field, text })

  for entry in found {
    // Otherwise "ch, ll" would quietly describe the group "ch,", and c and h would be divided.
    if entry.text.has(',') { fail entry.error(:has_comma) }
    if entry.text.has(';') { fail entry.error(:has_semicolon) }
    if entry.text.has(bar) and not allows_bars { fail entry.error(:has_bar) }
  }

  found
}
