// Reads letters as sounds, of which each is a consonant or a syllable's core.

import ./clusters { Clusters }
import ./description { Description, Entry, entries }
import ./letters { Casing, Letter }

pub table Kind | is_core: Bool {
  vowel        | true
  vowel_pair   | true
  syllabic     | true
  consonant    | false
  unknown      | false
}

// One letter, vowel pair or letter group. `text` and `key` are as for a Letter.
pub data Sound {
  text: Text,
  key: Text,
  kind: Kind,
  is_long: Bool,
  is_accented: Bool,
  letters: ProofOnly<List<Letter>>,
}

// The letters from `start` up to `end` make a vowel pair or else a letter group, listed or not.
pub data FixedSound { start: Size, end: Size, is_pair: Bool } where start < end

// Whether a boundary after `count` letters wins over the sound.
pub fn FixedSound.gives_way_to(self, count: Int) -> Bool {
  @start < count < @end or (count == @end and not @is_pair)
}

// Where the sound is in a part of `size` letters that has `before` others before it, if it's there.
pub fn FixedSound.in_part(self, before: Size, size: Size) -> FixedSound? {
  if @start < before or @end > before + size { return none }
  FixedSound { ..self, start: @start - before, end: @end - before }
}

pub spec fn letters_of(sounds: [Sound]) -> [Letter] { sounds.flat_map(sound => sound.letters) }
pub spec fn bytes_of(sounds: [Sound]) -> [u8] { sounds.flat_map(sound => sound.text.bytes) }

pub fn spelled(sounds: [Sound]) -> Text {
  claim result.bytes == bytes_of(sounds)

  var text = ""
  for sound in sounds { text.add(sound.text) }
  text
}

// The letters with these keys are one consonant if the letter after them has the key `next`.
data ConditionalGroup { keys: List<Text>, next: Text }

// `kinds` finds a sound by its letters' keys, and `longest` is the most letters that any one has.
// The sets hold letters' keys, and `letters` has those of all the sounds.
pub type Alphabet {
  pub readonly casing: Casing,
  kinds: Map<List<Text>, Kind> = Map(),
  conditional: List<ConditionalGroup> = [],
  longest: Size = 1,
  letters: Set<Text> = Set(),
  long: Set<Text> = Set(),
  accented: Set<Text> = Set(),
  syllabic: Set<Text> = Set(),
}
  claim every keys, kind in @kinds { keys.size <= @longest and kind is not :syllabic | :unknown }
  claim every group in @conditional { group.keys.size <= @longest }

  // No consonant or letter group hides an accent.
  claim every key in @accented { @kinds.get([key]) == :vowel }
  claim every keys, kind in @kinds {
    kind != :consonant or every key in keys { not @accented.has(key) }
  }

  claim every group in @conditional {
    every key in group.keys { not @accented.has(key) }
  }

pub spec fn Alphabet.is_accented(self, letter: Letter) -> Bool { @accented.has(letter.key) }

// Here and below, `next` is the key of the letter that follows `written`. It's empty at the end of
// a word, and at a fixed boundary.
spec fn Alphabet.kind_of(self, written: [Letter], next: Str) -> Kind {
  keys = written.map(letter => letter.key)
  is_group = any group in @conditional { group.keys == keys and group.next == next }
  @kinds.get(keys) else if is_group { :consonant } else { :unknown }
}

// The key of the letter that follows the first `count`.
spec fn key_after(written: [Letter], next: Str, count: Int) -> Str {
  if 0 <= count < written.size { written[count].key } else { next }
}

// Whether all that a sound says of itself, apart from its kind, is true of its letters.
pub spec fn Alphabet.describes(self, sound: Sound) -> Bool {
  sound.text.bytes == letters.bytes_of(sound.letters)
    and sound.key.bytes == sound.letters.map(letter => letter.key).join("")
    and sound.is_long == (any letter in sound.letters { @long.has(letter.key) })
    and sound.is_accented == (any letter in sound.letters { @is_accented(letter) })
    and not (sound.is_accented and sound.kind == :consonant)
}

// Whether the first `size` letters are the longest sound that fits, or else a single letter.
spec fn Alphabet.is_first_sound(self, written: [Letter], next: Str, size: Int) -> Bool {
  1 <= size <= written.size
    and (size == 1 or @kind_of(written[..size], key_after(written, next, size)) != :unknown)
    and every longer in size + 1..=written.size {
      @kind_of(written[..longer], key_after(written, next, longer)) == :unknown
    }
}

// Whether sounds of these sizes take the longest that fits each time, from the left.
spec fn Alphabet.takes_longest(self, written: [Letter], next: Str, sizes: [Int]) -> Bool {
  every at, size in sizes {
    start = sizes[..at].sum()
    0 <= start <= written.size and @is_first_sound(written[start..], next, size)
  }
}

// A consonant may have become syllabic since, and `is_syllabic_at` says when.
spec fn was_read_as(sound: Sound, kind: Kind) -> Bool {
  sound.kind == kind or (sound.kind == :syllabic and kind == :consonant)
}

// Whether `run` reads some letters by the description's lists alone.
spec fn Alphabet.follows_lists(self, written: [Letter], next: Str, run: [Sound]) -> Bool {
  sizes = run.map(sound => sound.letters.size)
  letters_of(run) == written and @takes_longest(written, next, sizes) and every at, sound in run {
    was_read_as(sound, @kind_of(sound.letters, key_after(written, next, sizes[..at + 1].sum())))
  }
}

// Whether `run[at]` is the fixed sound, and the letters on each side of it are read on their own.
spec fn Alphabet.is_fixed_at(
  self,
  written: [Letter],
  fixed: FixedSound,
  run: [Sound],
  at: Int,
) -> Bool {
  0 <= at < run.size
    and fixed.end <= written.size
    and run[at].letters == written[fixed.start..fixed.end]
    and was_read_as(run[at], if fixed.is_pair { :vowel_pair } else { :consonant })
    and @follows_lists(written[..fixed.start], written[fixed.start].key, run[..at])
    and @follows_lists(written[fixed.end..], "", run[at + 1..])
}

// Whether the letters with these keys have room for a fixed sound, and it hides no accent there.
pub spec fn Alphabet.can_fix(self, keys: [Text], fixed: FixedSound) -> Bool {
  fixed.end <= keys.size
    and (fixed.is_pair or every at in fixed.start..fixed.end { not @accented.has(keys[at]) })
}

// How many sounds come before the first vowel, if they may open a word, and otherwise 0.
spec fn whole_opening(run: [Sound], clusters: Clusters) -> Int {
  vowel = run.find_where(sound => sound.kind is :vowel | :vowel_pair) else return 0
  if clusters.permits_word_opening(run[..vowel]) { vowel } else { 0 }
}

// Of two syllabic consonants in a row, the first is the core. None in the `opening` is one.
spec fn Alphabet.is_syllabic_at(self, run: [Sound], opening: Int, at: Int) -> Bool {
  0 <= opening <= at < run.size
    and run[at].kind is :consonant | :syllabic
    and @syllabic.has(run[at].key)
    and (at == 0 or not run[at - 1].kind.is_core)
    and (at + 1 == run.size or run[at + 1].kind is not :vowel | :vowel_pair)
}

// Whether `run` is the one right way to read some letters of a word.
pub spec fn Alphabet.is_reading(
  self,
  written: [Letter],
  fixed: FixedSound?,
  run: [Sound],
  clusters: Clusters,
) -> Bool {
  letters_of(run) == written
    and bytes_of(run) == letters.bytes_of(written)
    and (every sound in run { @describes(sound) })
    and (if fixed is some(sound) {
      any at in 0..run.size { @is_fixed_at(written, sound, run, at) }
    } else {
      @follows_lists(written, "", run)
    })
    and every at, sound in run {
      (sound.kind == :syllabic) == @is_syllabic_at(run, whole_opening(run, clusters), at)
    }
}

pub fn Alphabet.new(described: Description) -> Alphabet {
  casing =
    letters.casing_of("{described.vowels} {described.long_vowels} {described.accented_vowels}")
  var alphabet = Alphabet { casing }
  for entry in entries("vowels", described.vowels) {
    alphabet.add(entry, [key_of(entry, casing)], :vowel)
  }

  for entry in entries("long_vowels", described.long_vowels) {
    alphabet.add(entry, [key_of(entry, casing)], :vowel)
    alphabet.long.add(key_of(entry, casing))
  }

  for entry in entries("accented_vowels", described.accented_vowels) {
    // The accents come before any consonant, so that each consonant is checked against them all.
    invariant every _, kind in alphabet.kinds { kind == :vowel }

    alphabet.add(entry, [key_of(entry, casing)], :vowel)
    alphabet.accented.add(key_of(entry, casing))
  }

  if alphabet.kinds.is_empty() { fail Entry { field: "vowels", text: "" }.error(:empty) }

  for entry in entries("consonants", described.consonants) {
    alphabet.add(entry, [key_of(entry, casing)], :consonant)
  }

  for entry in entries("syllabic_consonants", described.syllabic_consonants) {
    alphabet.add(entry, [key_of(entry, casing)], :consonant)
    alphabet.syllabic.add(key_of(entry, casing))
  }

  for entry in entries("vowel_pairs", described.vowel_pairs) { alphabet.add_pair(entry) }
  for entry in entries("letter_groups", described.letter_groups) { alphabet.add_group(entry) }
  for entry in entries("conditional_groups", described.conditional_groups) {
    alphabet.add_conditional_group(entry)
  }

  alphabet
}

fn keys_of(entry: Entry, casing: Casing) -> List<Text> {
  letters.keys(letters.of(entry.text, casing))
}

fn key_of(entry: Entry, casing: Casing) -> Text {
  [key] = keys_of(entry, casing) else fail entry.error(:not_one_letter)
  key
}

// A pair may have consonants in it, as the Dutch "ij" does.
fn Alphabet.add_pair(edit self, entry: Entry) {
  keys = keys_of(entry, @casing)
  if keys.size < 2 { fail entry.error(:only_one_letter) }
  if not keys.all(key => @kinds.has([key])) { fail entry.error(:unknown_letter) }
  if not keys.any(key => @is_vowel(key)) { fail entry.error(:no_vowel) }
  @add(entry, keys, :vowel_pair)
}

// A group may have vowels in it, and letters that never stand alone, as "qu" does.
fn Alphabet.add_group(edit self, entry: Entry) {
  keys = keys_of(entry, @casing)
  if keys.size < 2 { fail entry.error(:only_one_letter) }
  if @has_accent(keys) { fail entry.error(:hides_accent) }
  @add(entry, keys, :consonant)
}

fn Alphabet.add_conditional_group(edit self, entry: Entry) {
  (before, keys, after) =
    letters.cut_at_brackets(entry.text, @casing) else fail entry.error(:no_condition)
  if before.size > 0 or keys.size < 2 or after.size != 1 { fail entry.error(:no_condition) }
  if not @has_letter(after[0]) { fail entry.error(:unknown_letter) }
  if @has_accent(keys) { fail entry.error(:hides_accent) }
  if @kinds.get(keys) == :vowel_pair { fail entry.error(:vowel_and_consonant) }
  @longest = max(@longest, keys.size)
  @letters.extend(keys)
  @conditional.push(ConditionalGroup { keys, next: after[0] })
}

fn Alphabet.add(edit self, entry: Entry, keys: [Text], kind: Kind) {
  proved require kind is :vowel | :vowel_pair | :consonant
  proved require kind != :consonant
    or keys.size == 1
    or every key in keys { not @accented.has(key) }

  // A single accented letter is refused as a consonant, since it's already a vowel.
  prove if keys.size == 1 { keys == [keys[0]] }
  @longest = max(@longest, keys.size)
  if @kinds.get_or_insert(keys, kind) != kind { fail entry.error(:vowel_and_consonant) }
  @letters.extend(keys)
}

pub fn Alphabet.has_letter(self, key: Text) -> Bool { @letters.has(key) }
pub fn Alphabet.is_vowel(self, key: Text) -> Bool { @kinds.get([key]) == :vowel }
pub fn Alphabet.has_accent(self, keys: [Text]) -> Bool { keys.any(key => @accented.has(key)) }

// Whether the description has this sign, either as it is or without its accents.
pub fn Alphabet.uses_sign(self, sign: Str) -> Bool {
  key = letters.key_of(sign, @casing)
  @letters.has(key) or (key.chars.first() is some(bare) and @letters.has(key[..bare.utf8_size()]))
}

// The keys of all the consonants, including the letter groups.
pub fn Alphabet.consonants(self) -> List<Text> {
  @kinds.filter_map((keys, kind) => if kind == :consonant { keys.join("") } else { none })
    + Set.of(@conditional.map(group => group.keys.join(""))).keys()
}

// Reads from the left, and each time takes the longest sound that fits.
pub fn Alphabet.read(self, written: [Letter], next: Str = "") -> List<Sound> {
  claim bytes_of(result) == letters.bytes_of(written)
  claim @follows_lists(written, next, result) and every sound in result { @describes(sound) }
  claim every sound in result { sound.kind != :syllabic }

  keys = letters.keys(written)
  var sounds = List<Sound>(), start = 0
  while start < written.size {
    spec sizes = sounds.map(sound => sound.letters.size)

    invariant start <= written.size and bytes_of(sounds) == letters.bytes_of(written[..start])
    invariant letters_of(sounds) == written[..start] and every sound in sounds { @describes(sound) }
    invariant sizes.sum() == start and @takes_longest(written, next, sizes)
    invariant every at, sound in sounds {
      sound.kind == @kind_of(sound.letters, key_after(written, next, sizes[..at + 1].sum()))
        and sound.kind != :syllabic
    }

    end = start + @first_sound_size(keys[start..], next)
    prove @is_first_sound(written[start..], next, end - start)
    kind = @kind_of_first(keys[start..], next, end - start)
    sounds.push(@sound(written[start..end], keys[start..end], kind))
    start = end
  }

  sounds
}

// Each side is read on its own, so that no listed pair or group reaches into the fixed sound.
fn Alphabet.read_around(self, written: [Letter], fixed: FixedSound) -> List<Sound> {
  require fixed.end <= written.size
  proved require @can_fix(written.map(letter => letter.key), fixed)
  claim letters_of(result) == written and bytes_of(result) == letters.bytes_of(written)
  claim every sound in result { @describes(sound) and sound.kind != :syllabic }
  claim any at in 0..result.size { @is_fixed_at(written, fixed, result, at) }

  inside = written[fixed.start..fixed.end]
  var sounds = @read(written[..fixed.start], inside[0].key)
  kind: Kind = if fixed.is_pair { :vowel_pair } else { :consonant }
  sounds.push(@sound(inside, letters.keys(inside), kind))
  sounds.append(@read(written[fixed.end..]))
  sounds
}

// Reads letters that are spoken, and so need cores, as a cluster in the description doesn't.
pub fn Alphabet.read_spoken(
  self,
  written: [Letter],
  fixed: FixedSound?,
  clusters: Clusters,
) -> List<Sound> {
  proved require if fixed is some(sound) { @can_fix(written.map(letter => letter.key), sound) }
  claim @is_reading(written, fixed, result, clusters)

  var sounds = if fixed is some(sound) { @read_around(written, sound) } else { @read(written) }

  // A permitted opening stays whole, so the r of the Czech rty is no core if "rt" is listed.
  vowel = sounds.find_where(sound => sound.kind.is_core) else 0
  opening = if clusters.may_open_word(sounds[..vowel]) { vowel } else { 0 }
  spec plain = sounds
  for at in opening..sounds.size {
    invariant every i, sound in sounds {
      (sound.kind == :syllabic) == (i < at and @is_syllabic_at(sounds, opening, i))
    }

    if sounds[at].kind != :consonant { continue }
    follows_core = at > 0 and sounds[at - 1].kind.is_core
    precedes_core = at + 1 < sounds.size and sounds[at + 1].kind.is_core
    if not follows_core and not precedes_core and @syllabic.has(sounds[at].key) {
      sounds[at].kind = :syllabic
    }
  }

  // The loop changed no vowel and no key, so the opening is the same.
  prove sounds.find_where(sound => sound.kind is :vowel | :vowel_pair)
    == plain.find_where(sound => sound.kind is :vowel | :vowel_pair)
  prove sounds[..vowel].map(sound => sound.key) == plain[..vowel].map(sound => sound.key)
  proof if fixed is some(sound) {
    syllabics_leave_it_fixed(self, written, sound, plain, sounds)
  }

  sounds
}

spec fn only_adds_syllabics(plain: [Sound], run: [Sound]) -> Bool {
  run.size == plain.size and every at, sound in run {
    sound.letters == plain[at].letters and was_read_as(sound, plain[at].kind)
  }
}

proof fn syllabics_follow_lists(
  alphabet: Alphabet,
  written: [Letter],
  next: Str,
  plain: [Sound],
  run: [Sound],
) {
  require only_adds_syllabics(plain, run), alphabet.follows_lists(written, next, plain)
  claim alphabet.follows_lists(written, next, run)

  prove run.map(sound => sound.letters.size) == plain.map(sound => sound.letters.size)
  prove letters_of(run) == letters_of(plain)
}

proof fn syllabics_leave_it_fixed(
  alphabet: Alphabet,
  written: [Letter],
  fixed: FixedSound,
  plain: [Sound],
  run: [Sound],
) {
  require only_adds_syllabics(plain, run)
  claim every at in 0..run.size {
    if alphabet.is_fixed_at(written, fixed, plain, at) {
      alphabet.is_fixed_at(written, fixed, run, at)
    }
  } by {
    if alphabet.is_fixed_at(written, fixed, plain, at) {
      // Each side of the fixed sound is still read by the lists.
      next = written[fixed.start].key
      syllabics_follow_lists(alphabet, written[..fixed.start], next, plain[..at], run[..at])
      syllabics_follow_lists(alphabet, written[fixed.end..], "", plain[at + 1..], run[at + 1..])
    }
  }
}

// Reads an entry of the description, in which an unknown letter is a mistake.
pub fn Alphabet.read_entry(self, entry: Entry) -> List<Sound> {
  run = @read(letters.of(entry.text, @casing))
  if run.any(sound => sound.kind == :unknown) { fail entry.error(:unknown_letter) }
  run
}

// Reads an entry alone, and before each letter that could make a conditional group of its end.
pub fn Alphabet.read_each_way(self, entry: Entry) -> List<List<Sound>> {
  written = letters.of(entry.text, @casing)
  var runs: List<List<Sound>> = [@read(written)]
  for group in @conditional { runs.push(@read(written, group.next)) }
  runs
}

fn Alphabet.first_sound_size(self, keys: [Text], next: Str) -> Size {
  claim result == 1 or (1 < result <= keys.size and @kind_of_first(keys, next, result) != :unknown)
  claim every size in result + 1..=keys.size { @kind_of_first(keys, next, size) == :unknown }

  for size in reverse 2..=min(@longest, keys.size) {
    if @kind_of_first(keys, next, size) != :unknown { return size }
  }

  1
}

// What the first `size` letters make, if they're taken as one sound.
fn Alphabet.kind_of_first(self, keys: [Text], next: Str, size: Size) -> Kind {
  require size <= keys.size

  if @kinds.get(keys[..size]) is some(kind) { return kind }
  following: Str = if size < keys.size { keys[size] } else { next }
  is_group = @conditional.any(
    group => group.keys.size == size and group.next == following and group.keys == keys[..size]
  )
  if is_group { :consonant } else { :unknown }
}

fn Alphabet.sound(self, written: [Letter], keys: [Text], kind: Kind) -> Sound {
  proved require keys == written.map(letter => letter.key)
  proved require kind != :consonant or every key in keys { not @accented.has(key) }
  claim result.letters == written and @describes(result) and result.kind == kind

  Sound {
    text: letters.spelled(written),
    key: keys.join(""),
    kind,
    is_long: keys.any(key => @long.has(key)),
    is_accented: @has_accent(keys),
    letters: proof_only(written),
  }
}
