// What it means for letters to be rightly read as sounds. Only claims use these functions, and they
// call none of reading.stet, so that one slip can't change both.

part of alphabet

pub spec fn Alphabet.is_accented(self, letter: Letter) -> Bool { @accented.has(letter.key) }

// Whether all that a sound says of itself, apart from its kind, is true of its letters.
pub spec fn Alphabet.describes(self, sound: Sound) -> Bool {
  sound.text.bytes == letters.bytes_of(sound.letters)
    and sound.key.bytes == sound.letters.map(letter => letter.key).join("")
    and sound.letter_count == sound.letters.size
    and sound.is_long == (any letter in sound.letters { @long.has(letter.key) })
    and sound.is_accented == (any letter in sound.letters { @is_accented(letter) })
    and not (sound.is_accented and sound.kind == :consonant)
}

// What some letters make as one sound. `next` is the key of the letter after them, if there is one.
spec fn Alphabet.kind_of(self, written: [Letter], next: Str?) -> Kind {
  keys = written.map(letter => letter.key)
  is_group = next is some(following)
    and any group in @conditional { group.keys == keys and group.next == following }
  @kinds.get(keys) else if is_group { :consonant } else { :unknown }
}

// The key of the letter that follows the first `count`.
spec fn key_after(written: [Letter], next: Str?, count: Int) -> Str? {
  if 0 <= count < written.size { written[count].key } else { next }
}

// Whether the first `size` letters are the longest sound that fits, or else a single letter.
spec fn Alphabet.is_first_sound(self, written: [Letter], next: Str?, size: Int) -> Bool {
  1 <= size <= written.size
    and (size == 1 or @kind_of(written[..size], key_after(written, next, size)) != :unknown)
    and every longer in size + 1..=written.size {
      @kind_of(written[..longer], key_after(written, next, longer)) == :unknown
    }
}

// Whether sounds of these sizes take the longest that fits each time, from the left.
spec fn Alphabet.takes_longest(self, written: [Letter], next: Str?, sizes: [Int]) -> Bool {
  every at, size in sizes {
    start = sizes[..at].sum()
    0 <= start <= written.size and @is_first_sound(written[start..], next, size)
  }
}

// A consonant may have become syllabic since, and `is_syllabic_at` says when.
spec fn was_read_as(sound: Sound, kind: Kind) -> Bool {
  sound.kind == kind or (sound.kind == :syllabic and kind == :consonant)
}

// Whether `run` reads some letters by the description's lists alone.
spec fn Alphabet.follows_lists(self, written: [Letter], next: Str?, run: [Sound]) -> Bool {
  sizes = run.map(sound => sound.letters.size)
  letters_of(run) == written and @takes_longest(written, next, sizes) and every at, sound in run {
    was_read_as(sound, @kind_of(sound.letters, key_after(written, next, sizes[..at + 1].sum())))
  }
}

// Whether `run[at]` is the fixed sound, and the letters on each side of it are read on their own.
spec fn Alphabet.is_fixed_at(
  self,
  written: [Letter],
  fixed: FixedSound,
  run: [Sound],
  at: Int,
) -> Bool {
  0 <= at < run.size
    and fixed.end <= written.size
    and run[at].letters == written[fixed.start..fixed.end]
    and was_read_as(run[at], if fixed.is_pair { :vowel_pair } else { :consonant })
    and @follows_lists(written[..fixed.start], written[fixed.start].key, run[..at])
    and @follows_lists(written[fixed.end..], none, run[at + 1..])
}

// Whether the letters with these keys have room for a fixed sound, and it hides no accent there.
pub spec fn Alphabet.can_fix(self, keys: [Text], fixed: FixedSound) -> Bool {
  fixed.end <= keys.size
    and (fixed.is_pair or every at in fixed.start..fixed.end { not @accented.has(keys[at]) })
}

// How many sounds come before the first vowel, if they may open a word, and otherwise 0.
spec fn whole_opening(run: [Sound], clusters: Clusters) -> Int {
  vowel = run.find_where(sound => sound.kind is :vowel | :vowel_pair) else return 0
  if clusters.permits_word_opening(run[..vowel]) { vowel } else { 0 }
}

// Of two syllabic consonants in a row, the first is the core. None in the `opening` is one.
spec fn Alphabet.is_syllabic_at(self, run: [Sound], opening: Int, at: Int) -> Bool {
  0 <= opening <= at < run.size
    and run[at].kind is :consonant | :syllabic
    and @syllabic.has(run[at].key)
    and (at == 0 or not run[at - 1].kind.is_core)
    and (at + 1 == run.size or run[at + 1].kind is not :vowel | :vowel_pair)
}

// Whether `run` is the one right way to read some letters of a word.
pub spec fn Alphabet.is_reading(
  self,
  written: [Letter],
  fixed: FixedSound?,
  run: [Sound],
  clusters: Clusters,
) -> Bool {
  letters_of(run) == written
    and bytes_of(run) == letters.bytes_of(written)
    and (every sound in run { @describes(sound) })
    and (if fixed is some(sound) {
      any at in 0..run.size { @is_fixed_at(written, sound, run, at) }
    } else {
      @follows_lists(written, none, run)
    })
    and every at, sound in run {
      (sound.kind == :syllabic) == @is_syllabic_at(run, whole_opening(run, clusters), at)
    }
}
