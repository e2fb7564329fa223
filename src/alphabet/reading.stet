// Reads letters as sounds. rules.stet says what a right reading is.

part of alphabet

// Reads letters that are spoken, and so need cores, as a cluster in the description doesn't.
pub fn Alphabet.read_spoken(
  self,
  written: [Letter],
  fixed: FixedSound?,
  clusters: Clusters,
) -> List<Sound> {
  proved require if fixed is some(sound) { @can_fix(written.map(letter => letter.key), sound) }
  claim @is_reading(written, fixed, result, clusters)

  var sounds = if fixed is some(sound) { @read_around(written, sound) } else { @read(written) }

  // A permitted opening stays whole, so the r of the Czech rty is no core if "rt" is listed.
  vowel = sounds.find_where(sound => sound.kind.is_core) else 0
  opening = if clusters.may_open_word(sounds[..vowel]) { vowel } else { 0 }
  spec plain = sounds
  for at in opening..sounds.size {
    invariant every i, sound in sounds {
      (sound.kind == :syllabic) == (i < at and @is_syllabic_at(sounds, opening, i))
    }

    if sounds[at].kind != :consonant { continue }
    follows_core = at > 0 and sounds[at - 1].kind.is_core
    precedes_core = at + 1 < sounds.size and sounds[at + 1].kind.is_core
    if not follows_core and not precedes_core and @syllabic.has(sounds[at].key) {
      sounds[at].kind = :syllabic
    }
  }

  // The loop changed no vowel and no key, so the opening is the same.
  prove sounds.find_where(sound => sound.kind is :vowel | :vowel_pair)
    == plain.find_where(sound => sound.kind is :vowel | :vowel_pair)
  prove sounds[..vowel].map(sound => sound.key) == plain[..vowel].map(sound => sound.key)
  proof if fixed is some(sound) {
    syllabics_leave_it_fixed(self, written, sound, plain, sounds)
  }

  sounds
}

// Each side is read on its own, so that no listed pair or group reaches into the fixed sound.
fn Alphabet.read_around(self, written: [Letter], fixed: FixedSound) -> List<Sound> {
  require fixed.end <= written.size
  proved require @can_fix(written.map(letter => letter.key), fixed)
  claim letters_of(result) == written and bytes_of(result) == letters.bytes_of(written)
  claim every sound in result { @describes(sound) and sound.kind != :syllabic }
  claim any at in 0..result.size { @is_fixed_at(written, fixed, result, at) }

  inside = written[fixed.start..fixed.end]
  var sounds = @read(written[..fixed.start], inside[0].key)
  kind: Kind = if fixed.is_pair { :vowel_pair } else { :consonant }
  sounds.push(@sound(inside, letters.keys(inside), kind))
  sounds.append(@read(written[fixed.end..]))
  sounds
}

// Reads from the left, and each time takes the longest sound that fits. `next` is the key of the
// letter after `written`, which may make a conditional group of their end. There's none at the end
// of a word, or at a fixed boundary.
pub fn Alphabet.read(self, written: [Letter], next: Str? = none) -> List<Sound> {
  claim bytes_of(result) == letters.bytes_of(written)
  claim @follows_lists(written, next, result) and every sound in result { @describes(sound) }
  claim every sound in result { sound.kind != :syllabic }

  keys = letters.keys(written)
  var sounds = List<Sound>(), start = 0
  sounds.reserve(written.size)
  while start < written.size {
    spec sizes = sounds.map(sound => sound.letters.size)

    invariant start <= written.size and bytes_of(sounds) == letters.bytes_of(written[..start])
    invariant letters_of(sounds) == written[..start] and every sound in sounds { @describes(sound) }
    invariant sizes.sum() == start and @takes_longest(written, next, sizes)
    invariant every at, sound in sounds {
      sound.kind == @kind_of(sound.letters, key_after(written, next, sizes[..at + 1].sum()))
        and sound.kind != :syllabic
    }

    end = start + @first_sound_size(keys[start..], next)
    prove @is_first_sound(written[start..], next, end - start)
    kind = @kind_of_first(keys[start..], next, end - start)
    sounds.push(@sound(written[start..end], keys[start..end], kind))
    start = end
  }

  sounds
}

fn Alphabet.first_sound_size(self, keys: [Text], next: Str?) -> Size {
  claim result == 1 or (1 < result <= keys.size and @kind_of_first(keys, next, result) != :unknown)
  claim every size in result + 1..=keys.size { @kind_of_first(keys, next, size) == :unknown }

  for size in reverse 2..=min(@longest, keys.size) {
    if @kind_of_first(keys, next, size) != :unknown { return size }
  }

  1
}

// What the first `size` letters make, if they're taken as one sound.
fn Alphabet.kind_of_first(self, keys: [Text], next: Str?, size: Size) -> Kind {
  require size <= keys.size

  if @kinds.get(keys[..size]) is some(kind) { return kind }
  following: Str = if size < keys.size { keys[size] } else { next else return :unknown }
  if @is_group_before(keys[..size], following) { :consonant } else { :unknown }
}

fn Alphabet.is_group_before(self, keys: [Text], next: Str) -> Bool {
  @conditional.any(
    group => group.keys.size == keys.size and group.next == next and group.keys == keys
  )
}

fn Alphabet.sound(self, written: [Letter], keys: [Text], kind: Kind) -> Sound {
  proved require keys == written.map(letter => letter.key)
  proved require kind != :consonant or every key in keys { not @accented.has(key) }
  claim result.letters == written and @describes(result) and result.kind == kind

  Sound {
    text: letters.spelled(written),
    key: if keys is [only] { only } else { keys.join("") },
    letter_count: written.size,
    kind,
    is_long: keys.any(key => @long.has(key)),
    is_accented: @has_accent(keys),
    letters: proof_only(written),
  }
}
