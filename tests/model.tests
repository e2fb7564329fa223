// Compares the package with a slow, plain reading of the spec, on made-up languages. The model
// works on plain strings, and calls nothing of the package's.

import syllables { Description, Language, Marks, Place, StressRule }

// There are few letters, so that a word often has the clusters and pairs that its language lists.
table Vowel | text: Str {
  a         | "a"
  i         | "i"
  long      | "ā"
  accented  | "á"
}

table Consonant | text: Str {
  h             | "h"
  r             | "r"
  s             | "s"
}

type Sign = vowel(Vowel) | consonant(Consonant) | cluster(Consonant, Consonant) | bar
type Nth = Int where 1 <= it <= 3
data Spot { nth: Nth, is_from_end: Bool }
type Rule = if_heavy(Spot) | if_ends_in(Consonant, Spot) | first_heavy | last_heavy

data Made {
  pairs: List<(Vowel, Vowel)>,
  has_sh: Bool,
  doubles: List<(Consonant, Consonant)>,
  triples: List<(Consonant, Consonant, Consonant)>,
  closing_only: Consonant?,
  only_one_may_close: Bool,
  rules: List<Rule>,
  default: Spot,
}

fn Made.pair_texts(self) -> List<Text> { @pairs.map(pair => pair.0.text + pair.1.text) }

fn Made.singles(self) -> List<Text> {
  if @has_sh { ["h", "r", "s", "sh"] } else { ["h", "r", "s"] }
}

fn Made.clusters(self) -> List<Text> {
  @doubles.map(((a, b)) => a.text + b.text) + @triples.map(((a, b, c)) => a.text + b.text + c.text)
}

fn Spot.place(self) -> Place {
  if @is_from_end { :from_end(@nth) } else { :from_start(@nth) }
}

fn Rule.described(self) -> StressRule {
  match self {
    :if_heavy(spot) => :if_heavy(spot.place())
    :if_ends_in(consonant, spot) => :if_word_ends_in(consonant.text, spot.place())
    :first_heavy => :first_heavy
    :last_heavy => :last_heavy
  }
}

fn Made.described(self) -> Description {
  Description {
    vowels: "a i",
    long_vowels: "ā",
    accented_vowels: "á",
    vowel_pairs: @pair_texts().join(" "),
    consonants: "h r s",
    letter_groups: if @has_sh { "sh" } else { "" },
    opening_clusters: @clusters().join(" "),
    closing_only: @closing_only?.text else "",
    closings: if @only_one_may_close { @singles().join(" ") } else { none },
    stress_rules: @rules.map(rule => rule.described()),
    default_stress: @default.place(),
  }
}

fn Sign.text(self) -> Text {
  match self {
    :vowel(vowel) => vowel.text
    :consonant(consonant) => consonant.text
    :cluster(a, b) => a.text + b.text
    :bar => "|"
  }
}

// The model.

data Plain { text: Text, is_heavy: Bool }

fn is_core(sound: Str) -> Bool { Vowel.all.any(vowel => sound.contains(vowel.text)) }

fn Made.sounds(self, part: Str) -> List<Text> {
  var sounds = List<Text>()
  for c in part.chars {
    joined = "{sounds.last() else "-"}{c}"
    if @pair_texts().has(joined) or @singles().has(joined) {
      sounds[sounds.size - 1] = joined
    } else {
      sounds.push("{c}")
    }
  }

  sounds
}

fn Made.may_open(self, run: [Text]) -> Bool {
  text = run.join("")
  text == "" or @clusters().has(text) or (run.size == 1 and @closing_only?.text != text)
}

// A syllable starts at the first place, after the core before it, from which it may open.
fn Made.syllables(self, part: Str) -> List<Plain>? {
  sounds = @sounds(part)
  var cores = List<Int>(), starts = List<Int>()
  for at, sound in sounds {
    if not is_core(sound) { continue }
    var start = (cores.last() else -1) + 1
    while not @may_open(sounds[start..at]) { start += 1 }
    cores.push(at)
    starts.push(start)
  }

  if starts.first() != 0 { return none }
  var found = List<Plain>()
  for n, core in cores {
    end = starts.get(n + 1) else sounds.size
    if @only_one_may_close and end - core > 2 { return none }
    is_heavy = end - core > 1 or sounds[core] == "ā" or sounds[core].char_count() == 2
    found.push(Plain { text: sounds[starts[n]..end].join(""), is_heavy })
  }

  found
}

fn Spot.index(self, count: Int) -> Int {
  if @is_from_end { count - @nth } else { @nth - 1 }
}

fn Rule.stresses(self, word: [Plain], at: Int) -> Bool {
  match self {
    :if_heavy(spot) => at == spot.index(word.size) and word[at].is_heavy
    :if_ends_in(consonant, spot) => {
      at == spot.index(word.size) and word[word.size - 1].text.ends_with(consonant.text)
    }
    :first_heavy => word[at].is_heavy and word[..at].all(other => not other.is_heavy)
    :last_heavy => word[at].is_heavy and word[at + 1..].all(other => not other.is_heavy)
  }
}

fn Made.stressed(self, word: [Plain]) -> Int {
  for rule in @rules {
    for at in 0..word.size {
      if rule.stresses(word, at) { return at }
    }
  }

  @default.index(word.size).clamp(0, word.size - 1)
}

// Returns none for a word that has to be reported.
fn Made.marked(self, written: Str) -> Text? {
  var word = List<Plain>()
  for part in written.split('|') {
    if part != "" { word.append(try @syllables(part)) }
  }

  if word.is_empty() { return none }
  var texts = List<Text>()
  for at, syllable in word {
    is_stressed = if written.contains("á") {
      syllable.text.contains("á")
    } else {
      at == @stressed(word)
    }

    texts.push(if is_stressed { "ˈ{syllable.text}" } else { syllable.text })
  }

  texts.join("·")
}

fn expect_agreement(made: Made, language: Language, written: Str) {
  word = language.divide(written) catch undivided {
    expect made.marked(written) is none
    for problem in undivided.problems { expect written[problem.at..].starts_with(problem.cluster) }
    return
  }

  expect word.marked() == made.marked(written)
  expect Marks {}.remove(word.marked()) == written.replace("|", "")
}

test "any word in any language agrees with the model" (made: Made, signs: List<Sign>) {
  language = Language(made.described())
  written = signs.map(sign => sign.text()).join("")
  expect_agreement(made, language, written)

  // Most long words are reported, so this tries one that's more likely to be divided too.
  expect_agreement(made, language, "a{written.replace("|", "i|i")}a")
}

test "every word of up to five letters agrees with the model" {
  made = Made {
    pairs: [(:a, :i), (:i, :accented)],
    has_sh: true,
    doubles: [(:h, :r)],
    triples: [(:s, :r, :r), (:s, :h, :r)],
    closing_only: :h,
    only_one_may_close: each(false, true),
    rules: [:if_heavy(Spot { nth: 2, is_from_end: true })],
    default: Spot { nth: 3, is_from_end: true },
  }

  language = Language(made.described())
  var words: List<Text> = [""]
  for _ in 0..5 {
    words = words.flat_map(word => "aiáhrs|".char_list().map(c => "{word}{c}"))
    for word in words { expect_agreement(made, language, word) }
  }
}
