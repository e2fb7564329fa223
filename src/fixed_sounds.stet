// Finds the letters of a word that the user has bracketed as one sound.

import ./boundaries { Part, letters_of }
import ./description { Description, Entry, entries }
import ./letters
import ./sounds { Alphabet, FixedSound }

const brackets = ascii_set("[]")

// `sounds` finds an entry by the keys of its letters. `longest` is the most letters that one has.
pub type FixedSounds { sounds: Map<List<Text>, FixedSound> = Map(), longest: Size = 0 }

pub fn FixedSounds.new(described: Description, alphabet: Alphabet) -> FixedSounds {
  var fixed = FixedSounds {}
  for entry in entries("fixed_sounds", described.fixed_sounds) { fixed.add(entry, alphabet) }
  fixed
}

fn FixedSounds.add(edit self, entry: Entry, alphabet: Alphabet) {
  pieces =
    entry.text.split_in(brackets).map(piece => letters.keys(letters.of(piece, alphabet.casing)))
  [before, inside, after] = pieces else fail entry.error(:no_sound)
  if entry.text.bytes.filter(byte => brackets.has(byte)) != "[]" or inside.size < 2 {
    fail entry.error(:no_sound)
  }

  beginning = before + inside + after
  if not beginning.all(key => alphabet.has_letter(key)) { fail entry.error(:unknown_letter) }

  is_pair = alphabet.is_vowel(inside[0])
  if not is_pair and alphabet.has_accent(inside) { fail entry.error(:hides_accent) }

  sound = FixedSound { start: before.size, end: before.size + inside.size, is_pair }
  @longest = max(@longest, beginning.size)
  if @sounds.get_or_insert(beginning, sound) != sound { fail entry.error(:two_sounds) }
}

// The keys of the letter groups that are bracketed, each one once.
pub fn FixedSounds.groups(self) -> List<Text> {
  var groups = Set<Text>()
  for keys, sound in @sounds {
    if not sound.is_pair { _ = groups.add(keys[sound.start..sound.end].join("")) }
  }

  groups.keys()
}

// The sounds that may be fixed among these letters, in some word that begins with them.
pub fn FixedSounds.possible_in(self, beginning: [Text]) -> List<FixedSound> {
  @sounds.filter_map((keys, sound) => {
    shared = min(keys.size, beginning.size)
    if sound.end <= shared and keys[..shared] == beginning[..shared] { sound } else { none }
  })
}

// The sound of the longest entry that these keys begin with.
spec fn FixedSounds.sound_for(self, keys: [Text]) -> FixedSound? {
  if keys.size == 0 { return none }
  @sounds.get(keys) else @sound_for(keys[..keys.size - 1])
}

// A word's fixed sound. It has none if a part starts inside the brackets, or just after a group.
pub spec fn FixedSounds.sound_in(self, parts: [Part]) -> FixedSound? {
  sound = try @sound_for(letters_of(parts).map(letter => letter.key))
  is_overridden = any at in 0..parts.size {
    before = letters_of(parts[..at]).size
    sound.start < before < sound.end or (before == sound.end and not sound.is_pair)
  }

  if is_overridden { none } else { sound }
}

// The sound of the longest entry that a word begins with, unless a fixed boundary wins over it.
pub fn FixedSounds.find(self, parts: [Part]) -> FixedSound? {
  claim result == @sound_in(parts)

  if @sounds.is_empty() { return none }

  sound = try @longest_entry(parts.flat_map(part => letters.keys(part.letters)))
  var before = 0
  for part in parts {
    if sound.gives_way_to(before) { return none }
    before += part.letters.size
  }

  sound
}

fn FixedSounds.longest_entry(self, keys: [Text]) -> FixedSound? {
  for size in reverse 1..=min(@longest, keys.size) {
    if @sounds.get(keys[..size]) is some(found) { return found }
  }

  none
}
