// Finds the letters of a word that the user has bracketed as one sound.

import ./alphabet { Alphabet }
import ./beginnings { Beginnings }
import ./boundaries { Part, letters_of }
import ./description { Description, Entry, entries }
import ./letters

// The letters from `start` up to `end` make a vowel pair or else a letter group, listed or not.
pub data FixedSound { start: Size, end: Size, is_pair: Bool } where start < end

// Whether a boundary after `count` letters wins over the sound.
pub fn FixedSound.gives_way_to(self, count: Int) -> Bool {
  @start < count < @end or (count == @end and not @is_pair)
}

// Where the sound is in a part of `size` letters that has `before` others before it, if it's there.
pub fn FixedSound.in_part(self, before: Size, size: Size) -> FixedSound? {
  if @start < before or @end > before + size { return none }
  FixedSound { ..self, start: @start - before, end: @end - before }
}

pub type FixedSounds { listed: Beginnings<FixedSound> = Beginnings() }
  claim every keys, sound in @listed.entries { sound.end <= keys.size }

// Whether no bracketed group hides an accent.
pub spec fn FixedSounds.fit(self, alphabet: Alphabet) -> Bool {
  every keys, sound in @listed.entries { alphabet.can_fix(keys, sound) }
}

pub fn FixedSounds.new(described: Description, alphabet: Alphabet) -> FixedSounds {
  claim if succeeds { result.fit(alphabet) }

  var fixed = FixedSounds {}
  for entry in entries("fixed_sounds", described.fixed_sounds) { fixed.add(entry, alphabet) }
  fixed
}

fn FixedSounds.add(edit self, entry: Entry, alphabet: Alphabet) {
  claim if (old self).fit(alphabet) { @fit(alphabet) }

  (before, inside, after) =
    letters.cut_at_brackets(entry.text, alphabet.casing) else fail entry.error(:no_sound)
  if inside.size < 2 { fail entry.error(:no_sound) }

  beginning = before + inside + after
  alphabet.require_used_letters(entry, beginning)

  is_pair = alphabet.is_vowel(inside[0])
  if not is_pair and alphabet.has_accent(inside) { fail entry.error(:hides_accent) }

  sound = FixedSound { start: before.size, end: before.size + inside.size, is_pair }
  if not @listed.add(beginning, sound) { fail entry.error(:two_sounds) }
}

// The keys of the letter groups that are bracketed, each one once.
pub fn FixedSounds.groups(self) -> List<Text> {
  var groups = Set<Text>()
  for keys, sound in @listed.entries {
    if not sound.is_pair { _ = groups.add(keys[sound.start..sound.end].join("")) }
  }

  groups.keys()
}

// Whether a boundary after `count` letters is inside the brackets, or just after a bracketed group.
spec fn wins_over(sound: FixedSound, count: Int) -> Bool {
  sound.start < count and if sound.is_pair { count < sound.end } else { count <= sound.end }
}

// A word's fixed sound. Each part starts at a boundary, so one at the word's end doesn't count.
pub spec fn FixedSounds.sound_in(self, parts: [Part]) -> FixedSound? {
  sound = try @listed.longest_entry(letters_of(parts).map(letter => letter.key))
  is_overridden = any at in 0..parts.size { wins_over(sound, letters_of(parts[..at]).size) }
  if is_overridden { none } else { sound }
}

// The sound of the longest entry that a word begins with, unless a fixed boundary wins over it.
pub fn FixedSounds.find(self, parts: [Part]) -> FixedSound? {
  claim result == @sound_in(parts)

  sound = try @listed.find(parts)
  var before = 0
  for at, part in parts {
    invariant before == letters_of(parts[..at]).size
    invariant every earlier in 0..at { not wins_over(sound, letters_of(parts[..earlier]).size) }

    if sound.gives_way_to(before) { return none }
    before += part.letters.size
  }

  sound
}

// The place of a word's fixed sound in the part at `at`, or none if it isn't in that part.
pub spec fn place_in_part(fixed: FixedSound?, parts: [Part], at: Int) -> FixedSound? {
  part = try parts.get(at)
  sound = try fixed
  before = letters_of(parts[..at]).size
  if sound.start < before or sound.end > before + part.letters.size { return none }
  FixedSound { start: sound.start - before, end: sound.end - before, is_pair: sound.is_pair }
}

pub proof fn sound_fits_its_part(fixed: FixedSounds, alphabet: Alphabet, parts: [Part], at: Int) {
  require fixed.fit(alphabet), 0 <= at < parts.size
  claim if place_in_part(fixed.sound_in(parts), parts, at) is some(sound) {
    alphabet.can_fix(parts[at].letters.map(letter => letter.key), sound)
  }

  prove letters_of(parts)
    == letters_of(parts[..at]) + parts[at].letters + letters_of(parts[at + 1..])
}
