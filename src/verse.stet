// How a language's words are sung in a line of verse.

import ./description { Description, Entry, bar, entries }
import ./letters { Casing }
import ./sounds { Alphabet }
import ./words { Word }

// The keys of some letters, which don't depend on their case or on how their accents are typed.
type Spelling = List<Text>

pub type Verse { casing: Casing, weak: Set<Spelling>, pub readonly count_past_stress: Size? }

pub fn Verse.new(described: Description, alphabet: Alphabet) -> Verse {
  weak = entries("weak_words", described.weak_words).map(entry => read_weak(entry, alphabet))
  Verse {
    casing: alphabet.casing,
    weak: Set.of(weak),
    count_past_stress: described.count_past_stress,
  }
}

fn read_weak(entry: Entry, alphabet: Alphabet) -> Spelling {
  spelling = read_letters(entry, alphabet)
  if alphabet.has_accent(spelling) { fail entry.error(:weak_with_accent) }
  spelling
}

fn read_letters(entry: Entry, alphabet: Alphabet) -> Spelling {
  spelling = spelling_of(entry.text, alphabet.casing)
  if not spelling.all(key => alphabet.has_letter(key)) { fail entry.error(:unknown_letter) }
  spelling
}

// Leaves out any bars.
fn spelling_of(written: Str, casing: Casing) -> Spelling {
  written.split(bar).list().flat_map(part => letters.keys(letters.of(part, casing)))
}

pub fn Verse.lists_as_weak(self, word: Word) -> Bool {
  @weak.has(spelling_of(word.written, @casing))
}
