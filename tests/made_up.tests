// Made-up languages, and words to try in them.

import random { Rng }
import syllables { Description, Place, StressRule, Weight }
import unicode
import ./model { Typed }

// There are few letters, so that a word often has the clusters and pairs that its language lists.
pub table Vowel | text: Str {
  a             | "a"
  i             | "i"
  long          | "ā"
  accented      | "á"
}

pub table Consonant | text: Str {
  h                 | "h"
  r                 | "r"
  s                 | "s"
}

pub type Sign = vowel(Vowel) | consonant(Consonant) | cluster(Consonant, Consonant) | bar
pub type Nth = Int where 1 <= it <= 3
pub data Spot { nth: Nth, is_from_end: Bool }
pub type Rule = if_heavy(Spot) | if_ends_in(Vowel?, Consonant?, Spot) | first_heavy | last_heavy

// A described beginning is some of these, with a bar after each, and then perhaps more letters.
pub data Prefix { vowel: Vowel, consonant: Consonant? }
pub data Beginning { first: Prefix, second: Prefix?, next: Consonant?, last: Prefix? }

pub data Made {
  pairs: List<(Vowel, Vowel)>,
  long_cores: List<(Vowel, Vowel, Vowel)> = [],
  mixed_pair: (Vowel, Consonant)? = none,
  syllabic: Consonant? = none,
  has_sh: Bool,
  doubles: List<(Consonant, Consonant)>,
  triples: List<(Consonant, Consonant, Consonant)>,
  word_openings: List<(Consonant, Consonant?)> = [],
  closing_only: Consonant?,
  only_one_may_close: Bool,
  beginnings: List<Beginning> = [],
  weighs: [Bool; 3] = [true; 3],  // One for each Weight.
  rules: List<Rule>,
  default: Spot,
}

fn Spot.place(self) -> Place {
  if @is_from_end { :from_end(@nth) } else { :from_start(@nth) }
}

fn Rule.described(self) -> StressRule {
  match self {
    :if_heavy(spot) => :if_heavy(spot.place())
    :if_ends_in(vowel, consonant, spot) => {
      :if_word_ends_in("{vowel?.text else ""}{consonant?.text else ""}", spot.place())
    }
    :first_heavy => :first_heavy
    :last_heavy => :last_heavy
  }
}

fn Prefix.text(self) -> Text { "{@vowel.text}{@consonant?.text else ""}" }

fn Beginning.text(self) -> Text {
  second = @second.map(prefix => "{prefix.text()}|") else ""
  "{@first.text()}|{second}{@next?.text else ""}{@last?.text() else ""}"
}

fn Made.vowel_pairs(self) -> List<Text> {
  @pairs.map(((x, y)) => x.text + y.text)
    + @long_cores.map(((x, y, z)) => x.text + y.text + z.text)
    + [@mixed_pair.map(((x, y)) => x.text + y.text) else ""]
}

fn Made.clusters(self) -> List<Text> {
  @doubles.map(((a, b)) => a.text + b.text) + @triples.map(((a, b, c)) => a.text + b.text + c.text)
}

// A description may divide the same letters in only one way.
fn Made.fixed_boundaries(self) -> List<Text> {
  var by_letters = Map<Text, Text>()
  for beginning in @beginnings {
    by_letters[beginning.text().replace("|", "")] = beginning.text()
  }

  by_letters.values()
}

pub fn Made.described(self) -> Description {
  groups = if @has_sh { "sh" } else { "" }
  Description {
    vowels: "a i",
    long_vowels: "ā",
    accented_vowels: "á",
    vowel_pairs: @vowel_pairs().join(" "),
    consonants: "h r s",
    syllabic_consonants: @syllabic?.text else "",
    letter_groups: groups,
    opening_clusters: @clusters().join(" "),
    closing_only: @closing_only?.text else "",
    word_openings: @word_openings.map(((a, b)) => a.text + (b?.text else "")).join(" "),
    closings: if @only_one_may_close { "h r s {groups}" } else { none },
    fixed_boundaries: @fixed_boundaries().join(" "),
    heavy_with: Weight.all.filter(weight => @weighs[Int(weight)]),
    stress_rules: @rules.map(rule => rule.described()),
    default_stress: @default.place(),
  }
}

pub fn Sign.text(self) -> Text {
  match self {
    :vowel(vowel) => vowel.text
    :consonant(consonant) => consonant.text
    :cluster(a, b) => a.text + b.text
    :bar => "|"
  }
}

fn one_of(edit rng: Rng, list: Str) -> Text {
  rng.choice(list.words().map(entry => Text(entry))) else ""
}

// Strings together a description's own entries, so that most words use several, and many fit.
pub fn word(edit rng: Rng, described: Description) -> Text {
  var plain = ""
  if rng.chance(0.1) { plain.add("|") }
  if rng.chance(0.3) {
    plain.add(one_of(edit rng, described.fixed_boundaries).replace("|", ""))
  } else if rng.chance(0.5) {
    for letter in without_brackets(one_of(edit rng, described.fixed_sounds)).chars {
      plain.push_char(letter)
      if rng.chance(0.1) { plain.add("|") }
    }
  }

  if rng.chance(0.2) { plain.add(one_of(edit rng, described.word_openings)) }
  conditional = without_brackets(described.conditional_groups)
  for _ in 0..rng.between(1, 4) {
    for (chance, list) in [
      (0.2, described.opening_clusters[..]),
      (0.2, conditional[..]),
      (0.4, described.vowels[..]),
      (0.4, described.vowel_pairs[..]),
      (0.2, described.long_vowels[..]),
      (0.05, described.accented_vowels[..]),
      (0.5, described.consonants[..]),
      (0.2, described.syllabic_consonants[..]),
      (0.2, described.letter_groups[..]),
      (0.15, "|"),
      (0.03, "ж"),
    ] {
      if rng.chance(chance) { plain.add(one_of(edit rng, list)) }
    }
  }

  if not described.stressed_endings.is_empty() and rng.chance(0.5) {
    for letter in one_of(edit rng, described.stressed_endings).chars {
      if rng.chance(0.1) { plain.add("|") }
      plain.push_char(letter)
    }
  }

  plain
}

// A made-up word's letters, less any that an entry couldn't have.
pub fn known_letters(edit rng: Rng, described: Description) -> List<Text> {
  word(edit rng, described).char_list().filter(c => c is not '|' | 'ж').map(c => "{c}")
}

// Lists the ends of some made-up words, so that they often start inside a pair or a group, and one
// is often the end of another.
pub fn with_endings(edit rng: Rng, described: Description) -> Description {
  vowels = "{described.vowels} {described.long_vowels} {described.accented_vowels}"
  var endings = List<Text>()
  for _ in 0..4 {
    letters = known_letters(edit rng, described)
    for _ in 0..2 {
      ending = letters.last_items(rng.between(1, 6))
      if ending.any(letter => vowels.contains(letter)) { endings.push(ending.join("")) }
    }
  }

  Description { ..described, stressed_endings: endings.join(" ") }
}

pub fn without_brackets(entry: Str) -> Text { entry.replace("[", "").replace("]", "") }

// Brackets letters in the beginnings of some made-up words, so that they often overlap a listed
// pair or group, a fixed boundary or each other.
pub fn with_fixed_sounds(edit rng: Rng, described: Description) -> Description {
  vowels = "{described.vowels} {described.long_vowels} {described.accented_vowels}"
  var by_letters = Map<List<Text>, Text>()
  for _ in 0..8 {
    var letters = known_letters(edit rng, described)
    letters.truncate(rng.between(2, 7))
    if letters.size < 2 { continue }

    start = rng.between(0, letters.size - 2)
    end = rng.between(start + 2, letters.size)
    has_accent = letters[start..end].any(letter => described.accented_vowels.contains(letter))
    if has_accent and not vowels.contains(letters[start]) { continue }
    by_letters[letters] =
      "{letters[..start].join("")}[{letters[start..end].join("")}]{letters[end..].join("")}"
  }

  Description { ..described, fixed_sounds: by_letters.values().join(" ") }
}

// There are few letters, so these often overlap a listed pair, group or cluster, or each other.
pub fn with_conditional_groups(edit rng: Rng, made: Made) -> Description {
  groups = List.filled_by(rng.between(1, 8), _ => {
    inside = one_of(edit rng, "h r s") + one_of(edit rng, "a i h r s hi ia")
    "[{inside}]{one_of(edit rng, "a i ā á h r")}"
  })

  Description { ..made.described(), conditional_groups: groups.join(" ") }
}

// Words, with any separators and joiners around them.
pub fn passage(edit rng: Rng, described: Description) -> Text {
  signs = "   {model.separators}{model.joiners}".char_list()
  var plain = ""
  for _ in 0..rng.below(30) {
    if rng.chance(0.5) { plain.add(word(edit rng, described)) }
    if rng.chance(0.9) { plain.push_char(signs[rng.below(signs.size)]) }
  }

  plain
}

fn some_of(edit rng: Rng, entries: [Text]) -> Text {
  entries.filter(_ => rng.chance(0.3)).join(" ")
}

// Rules for verse, and a poem. Both draw on the same few words, so that the rules often apply.
pub fn poem(edit rng: Rng, described: Description) -> (Description, Text) {
  var vocabulary = List<Text>()
  for _ in 0..4 {
    vocabulary.push(word(edit rng, described))
    edges =
      List.filled_by(2, _ => if rng.chance(0.3) { one_of(edit rng, "h r s sh hh") } else { "" })
    vocabulary.push(edges.join(one_of(edit rng, "a i ai aha a|sa isi")))
  }

  listable = vocabulary.map(it => it.replace("|", "")).filter(it => not it.contains("ж"))
  accents = described.accented_vowels.words().list()
  consonants = "{described.consonants} {described.syllabic_consonants} {described.letter_groups}"
  rules = Description {
    ..described,
    joins_words: rng.chance(0.9),
    silent_letters: some_of(edit rng, consonants.words().map(it => Text(it))),
    unjoined_beginnings: some_of(
      edit rng,
      listable.map(it => Text(unicode.first_graphemes(it, 3))),
    ),
    linking_words: some_of(edit rng, listable),
    weak_words: some_of(
      edit rng,
      listable.filter(it => not accents.any(vowel => it.contains(vowel))),
    ),
    count_past_stress: if rng.chance(0.7) { rng.below(3) } else { none },
  }

  signs = "\r\n\n{model.separators}{model.joiners}".char_list()
  var plain = ""
  for _ in 0..rng.below(30) {
    if rng.chance(0.9) { plain.add(vocabulary[rng.below(vocabulary.size)]) }
    while rng.chance(0.3) { plain.push_char(signs[rng.below(signs.size)]) }
    if rng.chance(0.9) { plain.add(" ") }
  }

  (rules, plain)
}

fn typed_by(plain: Str, type_letter: fn(Text) -> Text) -> List<Typed> {
  var letters = List<Typed>(), at = 0
  for c in plain.chars {
    text = type_letter("{c}")
    letters.push(Typed { plain: c, text, at })
    at += text.size
  }

  letters
}

pub fn typed_plainly(plain: Str) -> List<Typed> { typed_by(plain, letter => letter) }

// Types some letters as capitals, and some accents separately.
pub fn typed_anyhow(edit rng: Rng, plain: Str) -> List<Typed> {
  typed_by(plain, letter => {
    cased = if rng.chance(0.3) { unicode.upper(letter) } else { letter }
    if rng.chance(0.3) { unicode.nfd(cased) } else { cased }
  })
}

// The same description, in capitals and with its accents typed separately.
pub fn retyped(described: Description) -> Description {
  Description {
    ..described,
    vowels: shouted(described.vowels),
    long_vowels: shouted(described.long_vowels),
    accented_vowels: shouted(described.accented_vowels),
    vowel_pairs: shouted(described.vowel_pairs),
    consonants: shouted(described.consonants),
    syllabic_consonants: shouted(described.syllabic_consonants),
    letter_groups: shouted(described.letter_groups),
    conditional_groups: shouted(described.conditional_groups),
    opening_clusters: shouted(described.opening_clusters),
    closing_only: shouted(described.closing_only),
    word_openings: shouted(described.word_openings),
    closings: described.closings.map(list => shouted(list)),
    fixed_boundaries: shouted(described.fixed_boundaries),
    fixed_sounds: shouted(described.fixed_sounds),
    stress_rules: described.stress_rules.map(rule => match rule {
      :if_word_ends_in(endings, place) => StressRule.if_word_ends_in(shouted(endings), place)
      else => rule
    }),
    stressed_endings: shouted(described.stressed_endings),
    silent_letters: shouted(described.silent_letters),
    unjoined_beginnings: shouted(described.unjoined_beginnings),
    linking_words: shouted(described.linking_words),
    weak_words: shouted(described.weak_words),
  }
}

fn shouted(list: Str) -> Text { unicode.nfd(unicode.upper(list)) }
