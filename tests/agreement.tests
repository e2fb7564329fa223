// Compares the package with the model.

import syllables { Description, Language, Marks, Place, StressRule, Undivided }
import ./model { Typed }

// There are few letters, so that a word often has the clusters and pairs that its language lists.
table Vowel | text: Str {
  a         | "a"
  i         | "i"
  long      | "ā"
  accented  | "á"
}

table Consonant | text: Str {
  h             | "h"
  r             | "r"
  s             | "s"
}

type Sign = vowel(Vowel) | consonant(Consonant) | cluster(Consonant, Consonant) | bar
type Nth = Int where 1 <= it <= 3
data Spot { nth: Nth, is_from_end: Bool }
type Rule = if_heavy(Spot) | if_ends_in(Consonant, Spot) | first_heavy | last_heavy

data Made {
  pairs: List<(Vowel, Vowel)>,
  has_sh: Bool,
  doubles: List<(Consonant, Consonant)>,
  triples: List<(Consonant, Consonant, Consonant)>,
  closing_only: Consonant?,
  only_one_may_close: Bool,
  rules: List<Rule>,
  default: Spot,
}

fn Made.pair_texts(self) -> List<Text> { @pairs.map(pair => pair.0.text + pair.1.text) }

fn Made.singles(self) -> List<Text> {
  if @has_sh { ["h", "r", "s", "sh"] } else { ["h", "r", "s"] }
}

fn Made.clusters(self) -> List<Text> {
  @doubles.map(((a, b)) => a.text + b.text) + @triples.map(((a, b, c)) => a.text + b.text + c.text)
}

fn Spot.place(self) -> Place {
  if @is_from_end { :from_end(@nth) } else { :from_start(@nth) }
}

fn Rule.described(self) -> StressRule {
  match self {
    :if_heavy(spot) => :if_heavy(spot.place())
    :if_ends_in(consonant, spot) => :if_word_ends_in(consonant.text, spot.place())
    :first_heavy => :first_heavy
    :last_heavy => :last_heavy
  }
}

fn Made.described(self) -> Description {
  Description {
    vowels: "a i",
    long_vowels: "ā",
    accented_vowels: "á",
    vowel_pairs: @pair_texts().join(" "),
    consonants: "h r s",
    letter_groups: if @has_sh { "sh" } else { "" },
    opening_clusters: @clusters().join(" "),
    closing_only: @closing_only?.text else "",
    closings: if @only_one_may_close { @singles().join(" ") } else { none },
    stress_rules: @rules.map(rule => rule.described()),
    default_stress: @default.place(),
  }
}

fn Sign.text(self) -> Text {
  match self {
    :vowel(vowel) => vowel.text
    :consonant(consonant) => consonant.text
    :cluster(a, b) => a.text + b.text
    :bar => "|"
  }
}

fn typed(plain: Str) -> List<Typed> {
  var letters = List<Typed>(), at = 0
  for c in plain.chars {
    letters.push(Typed { plain: c, text: "{c}", at })
    at += c.utf8_size()
  }

  letters
}

fn expect_agreement(described: Description, language: Language, letters: [Typed]) {
  written = model.text_of(letters)
  problems = model.problems(described, letters)
  word = language.divide(written) catch undivided {
    expect undivided == Undivided { written, problems } and not problems.is_empty()
    return
  }

  expect problems == []
  expect word.syllables == model.divide(described, letters)
  expect word.marked() == model.marked(word.syllables)
  expect Marks {}.remove(word.marked()) == written.replace("|", "")
}

test "any word in any language agrees with the model" (made: Made, signs: List<Sign>) {
  language = Language(made.described())
  written = signs.map(sign => sign.text()).join("")
  expect_agreement(made.described(), language, typed(written))

  // Most long words are reported, so this tries one that's more likely to be divided too.
  expect_agreement(made.described(), language, typed("a{written.replace("|", "i|i")}a"))
}

test "every word of up to five letters agrees with the model" {
  made = Made {
    pairs: [(:a, :i), (:i, :accented)],
    has_sh: true,
    doubles: [(:h, :r)],
    triples: [(:s, :r, :r), (:s, :h, :r)],
    closing_only: :h,
    only_one_may_close: each(false, true),
    rules: [:if_heavy(Spot { nth: 2, is_from_end: true })],
    default: Spot { nth: 3, is_from_end: true },
  }

  language = Language(made.described())
  var words: List<Text> = [""]
  for _ in 0..5 {
    words = words.flat_map(word => "aiáhrs|".char_list().map(c => "{word}{c}"))
    for word in words { expect_agreement(made.described(), language, typed(word)) }
  }
}
