// Weighs syllables, and chooses the one that's stressed.

import ./alphabet { Alphabet }
import ./description { Description, Entry, Place, StressRule, Weight, entries }
import ./shapes { Shape, sounds_of }
import ./sounds { Sound }

// A StressRule whose endings have been checked, and turned into keys.
type Rule = if_heavy(Place) | if_word_ends_in(List<Text>, Place) | first_heavy | last_heavy

pub type Stress { heavy_with: List<Weight>, rules: List<Rule>, default: Place }

pub fn Stress.new(described: Description, alphabet: Alphabet) -> Stress {
  rules = described.stress_rules.map(rule => read_rule(rule, alphabet))
  Stress { heavy_with: described.heavy_with, rules, default: described.default_stress }
}

fn read_rule(rule: StressRule, alphabet: Alphabet) -> Rule {
  match rule {
    :if_heavy(place) => :if_heavy(place)
    :if_word_ends_in(list, place) => {
      endings = entries("stress_rules", list).map(entry => key_of_ending(entry, alphabet))
      :if_word_ends_in(endings, place)
    }
    :first_heavy => :first_heavy
    :last_heavy => :last_heavy
  }
}

fn key_of_ending(entry: Entry, alphabet: Alphabet) -> Text {
  alphabet.entry_as_sounds(entry).map(sound => sound.key).join("")
}

spec fn key_bytes(run: [Sound]) -> [u8] { run.flat_map(sound => sound.key.bytes) }

fn key_of_word(word: [Shape]) -> Text {
  claim result.bytes == key_bytes(sounds_of(word))

  var key = ""
  for shape in word {
    add_keys(edit key, shape.opening)
    key.add(shape.core.key)
    add_keys(edit key, shape.closing)
  }

  key
}

fn add_keys(edit key: Text, run: [Sound]) {
  claim key.bytes == (old key).bytes + key_bytes(run)

  for sound in run { key.add(sound.key) }
}

pub spec fn Stress.has_weight(self, shape: Shape) -> Bool {
  (@heavy_with.has(:long_vowel) and shape.core.is_long)
    or (@heavy_with.has(:vowel_pair) and shape.core.kind == :vowel_pair)
    or (@heavy_with.has(:closing) and shape.closing.size > 0)
}

pub fn Stress.is_heavy(self, shape: Shape) -> Bool {
  claim result == @has_weight(shape)

  @heavy_with.any(weight => match weight {
    :long_vowel => shape.core.is_long
    :vowel_pair => shape.core.kind == :vowel_pair
    :closing => not shape.closing.is_empty()
  })
}

// This is outside a word that's too short to have the place.
spec fn position(place: Place, count: Int) -> Int {
  match place {
    :from_start(nth) => nth - 1
    :from_end(nth) => count - nth
  }
}

// Whether a rule, taken alone, would stress the syllable at `at`.
spec fn Stress.points_to(self, rule: Rule, word: [Shape], at: Int) -> Bool {
  0 <= at < word.size and match rule {
    :if_heavy(place) => at == position(place, word.size) and @has_weight(word[at])
    :if_word_ends_in(endings, place) => {
      at == position(place, word.size)
        and any ending in endings { key_bytes(sounds_of(word)).ends_with(ending) }
    }
    :first_heavy => @has_weight(word[at]) and every other in 0..at { not @has_weight(word[other]) }
    :last_heavy => {
      @has_weight(word[at]) and every other in at + 1..word.size { not @has_weight(word[other]) }
    }
  }
}

spec fn Stress.applies(self, rule: Rule, word: [Shape]) -> Bool {
  any at in 0..word.size { @points_to(rule, word, at) }
}

// Whether the first rule that applies, or else the default, stresses the syllable at `at`.
pub spec fn Stress.chooses(self, word: [Shape], at: Int) -> Bool {
  first = @rules.find_where(rule => @applies(rule, word))
    else return at == max(0, min(position(@default, word.size), word.size - 1))
  @points_to(@rules[first], word, at)
}

// The index of the syllable that the language's rules stress.
pub fn Stress.by_rules(self, word: [Shape]) -> Size {
  require not word.is_empty()
  claim result < word.size and @chooses(word, result)

  for tried, rule in @rules {
    invariant every earlier in 0..tried { not @applies(@rules[earlier], word) }

    if @choice(rule, word) is some(at) { return at }
  }

  index_of(@default, word.size) else if @default is :from_start(_) { word.size - 1 } else { 0 }
}

// Returns none if the rule doesn't apply to the word.
fn Stress.choice(self, rule: Rule, word: [Shape]) -> Size? {
  claim if result is some(at) { @points_to(rule, word, at) }
  claim (result is not none) == @applies(rule, word)

  match rule {
    :if_heavy(place) => {
      at = try index_of(place, word.size)
      if @is_heavy(word[at]) { at } else { none }
    }
    :if_word_ends_in(endings, place) => {
      key = key_of_word(word)
      if endings.any(ending => key.ends_with(ending)) { index_of(place, word.size) } else { none }
    }
    :first_heavy => word.find_where(shape => @is_heavy(shape))
    :last_heavy => word.find_last_where(shape => @is_heavy(shape))
  }
}

// Returns none if a word of `count` syllables has no such place.
fn index_of(place: Place, count: Size) -> Size? {
  match place {
    :from_start(nth) if nth <= count => nth - 1
    :from_end(nth) if nth <= count => count - nth
    else => none
  }
}
