// Weighs syllables, and chooses the one that's stressed.

import ./description { Description, Place, StressRule, Weight, entries }
import ./shapes { Shape }
import ./sounds { Alphabet, Sound }

// A StressRule whose endings have been checked, and turned into keys.
type Rule = if_heavy(Place) | if_word_ends_in(List<Text>, Place) | first_heavy | last_heavy

pub type Stress { heavy_with: List<Weight>, rules: List<Rule>, default: Place }

pub fn Stress.new(described: Description, alphabet: Alphabet) -> Stress {
  rules = described.stress_rules.map(rule => read_rule(rule, alphabet))
  Stress { heavy_with: described.heavy_with, rules, default: described.default_stress }
}

fn read_rule(rule: StressRule, alphabet: Alphabet) -> Rule {
  match rule {
    :if_heavy(place) => :if_heavy(place)
    :if_word_ends_in(list, place) => {
      endings = entries("stress_rules", list).map(entry => key_of(alphabet.read_entry(entry)))
      :if_word_ends_in(endings, place)
    }
    :first_heavy => :first_heavy
    :last_heavy => :last_heavy
  }
}

fn key_of(run: [Sound]) -> Text { run.map(sound => sound.key).join("") }

fn key_of_word(word: [Shape]) -> Text {
  var key = ""
  for shape in word {
    for sound in shape.opening { key.add(sound.key) }
    key.add(shape.core.key)
    for sound in shape.closing { key.add(sound.key) }
  }

  key
}

pub fn Stress.is_heavy(self, shape: Shape) -> Bool {
  @heavy_with.any(weight => match weight {
    :long_vowel => shape.core.is_long
    :vowel_pair => shape.core.kind == :vowel_pair
    :closing => not shape.closing.is_empty()
  })
}

// The index of the syllable that the language's rules stress.
pub fn Stress.by_rules(self, word: [Shape]) -> Size {
  require not word.is_empty()
  claim result < word.size

  for rule in @rules {
    if @choice(rule, word) is some(at) { return at }
  }

  index_of(@default, word.size) else if @default is :from_start(_) { word.size - 1 } else { 0 }
}

// Returns none if the rule doesn't apply to the word.
fn Stress.choice(self, rule: Rule, word: [Shape]) -> Size? {
  claim if result is some(at) { at < word.size }

  match rule {
    :if_heavy(place) => {
      at = try index_of(place, word.size)
      if @is_heavy(word[at]) { at } else { none }
    }
    :if_word_ends_in(endings, place) => {
      key = key_of_word(word)
      if endings.any(ending => key.ends_with(ending)) { index_of(place, word.size) } else { none }
    }
    :first_heavy => word.find_where(shape => @is_heavy(shape))
    :last_heavy => word.find_last_where(shape => @is_heavy(shape))
  }
}

// Returns none if a word of `count` syllables has no such place.
fn index_of(place: Place, count: Size) -> Size? {
  match place {
    :from_start(nth) if nth <= count => nth - 1
    :from_end(nth) if nth <= count => count - nth
    else => none
  }
}
