// How a language's words are sung in a line of verse.

import ./alphabet { Alphabet }
import ./description { Description, Entry, bar, entries }
import ./letters { Casing }
import ./words { Word }

// The keys of some letters, which don't depend on their case or on how their accents are typed.
type Spelling = List<Text>

pub type Verse {
  casing: Casing,
  joins_words: Bool,
  silent: Set<Spelling>,
  unjoined: List<Spelling>,
  linking: Set<Spelling>,
  weak: Set<Spelling>,
  pub readonly count_past_stress: Size?,
}

pub fn Verse.new(described: Description, alphabet: Alphabet) -> Verse {
  silent = entries("silent_letters", described.silent_letters)
  unjoined = entries("unjoined_beginnings", described.unjoined_beginnings)
  linking = entries("linking_words", described.linking_words)
  weak = entries("weak_words", described.weak_words)
  Verse {
    casing: alphabet.casing,
    joins_words: described.joins_words,
    silent: Set.of(silent.map(entry => read_silent(entry, alphabet))),
    unjoined: unjoined.map(entry => alphabet.entry_as_letters(entry)),
    linking: Set.of(linking.map(entry => alphabet.entry_as_letters(entry))),
    weak: Set.of(weak.map(entry => read_weak(entry, alphabet))),
    count_past_stress: described.count_past_stress,
  }
}

fn read_silent(entry: Entry, alphabet: Alphabet) -> Spelling {
  [sound] = alphabet.entry_as_sounds(entry) else fail entry.error(:not_one_consonant)
  if sound.kind != :consonant { fail entry.error(:not_one_consonant) }
  letters.keys_in(entry.text, alphabet.casing)
}

fn read_weak(entry: Entry, alphabet: Alphabet) -> Spelling {
  spelling = alphabet.entry_as_letters(entry)
  if alphabet.has_accent(spelling) { fail entry.error(:weak_with_accent) }
  spelling
}

// Leaves out any bars.
fn spelling_of(written: Str, casing: Casing) -> Spelling {
  written.split(bar).list().flat_map(part => letters.keys_in(part, casing))
}

spec fn Verse.lists(self, list: Set<Spelling>, written: Str) -> Bool {
  spelling_of(written, @casing) returns _ and list.has(spelling_of(written, @casing))
}

pub spec fn Verse.is_weak(self, word: Word) -> Bool { @lists(@weak, word.written) }
pub spec fn Verse.is_linking(self, word: Word) -> Bool { @lists(@linking, word.written) }

spec fn Verse.is_unjoined(self, word: Word) -> Bool {
  if not (spelling_of(word.written, @casing) returns _) { return false }
  spelling = spelling_of(word.written, @casing)
  any beginning in @unjoined {
    beginning.size <= spelling.size and spelling[..beginning.size] == beginning
  }
}

spec fn is_space_code(code: Int) -> Bool {
  any c: Char { Int(c) == code and c.is_space() }
}

spec fn includes_space(text: [u8]) -> Bool {
  any code in utf8_chars(text) { is_space_code(code) }
}

// All that a join needs, apart from the rule for linking words.
pub spec fn Verse.permits_join(self, first: Word, gap: Str, second: Word) -> Bool {
  last = first.syllables.last() else return false
  next = second.syllables.first() else return false
  @joins_words
    and (last.closing == "" or @lists(@silent, last.closing))
    and (next.opening == "" or @lists(@silent, next.opening))
    and includes_space(gap)
    and not gap.has('|')
    and not letters.includes_digit(gap)
    and not @is_unjoined(second)
}

pub fn Verse.lists_as_weak(self, word: Word) -> Bool {
  claim result == @is_weak(word)

  @weak.has(spelling_of(word.written, @casing))
}

pub fn Verse.lists_as_linking(self, word: Word) -> Bool {
  claim result == @is_linking(word)

  @linking.has(spelling_of(word.written, @casing))
}

// Whether two words are joined across a gap, unless the second is a linking word that's taken.
pub fn Verse.may_join(self, first: Word, gap: Str, second: Word) -> Bool {
  claim result == @permits_join(first, gap, second)

  @joins_words
    and @is_silent(first.syllables[first.syllables.size - 1].closing)
    and @is_silent(second.syllables[0].opening)
    and has_space(gap)
    and not gap.has(bar)
    and not letters.has_digit(gap)
    and not @begins_unjoined(second)
}

fn has_space(text: Str) -> Bool {
  claim result == includes_space(text)

  for c in text.chars {
    invariant includes_space(text) == includes_space(_rest)

    if c.is_space() { return true }
  }

  false
}

fn Verse.is_silent(self, consonants: Str) -> Bool {
  consonants.is_empty() or @silent.has(spelling_of(consonants, @casing))
}

fn Verse.begins_unjoined(self, word: Word) -> Bool {
  claim result == @is_unjoined(word)

  spelling = spelling_of(word.written, @casing)
  @unjoined.any(beginning => spelling.first_items(beginning.size) == beginning)
}
