// Shows that making some consonants syllabic leaves the rest of a reading right.

part of alphabet

spec fn only_adds_syllabics(plain: [Sound], run: [Sound]) -> Bool {
  run.size == plain.size and every at, sound in run {
    sound.letters == plain[at].letters and was_read_as(sound, plain[at].kind)
  }
}

proof fn syllabics_follow_lists(
  alphabet: Alphabet,
  written: [Letter],
  next: Str?,
  plain: [Sound],
  run: [Sound],
) {
  require only_adds_syllabics(plain, run), alphabet.follows_lists(written, next, plain)
  claim alphabet.follows_lists(written, next, run)

  prove run.map(sound => sound.letters.size) == plain.map(sound => sound.letters.size)
  prove letters_of(run) == letters_of(plain)
}

proof fn syllabics_leave_it_fixed(
  alphabet: Alphabet,
  written: [Letter],
  fixed: FixedSound,
  plain: [Sound],
  run: [Sound],
) {
  require only_adds_syllabics(plain, run)
  claim every at in 0..run.size {
    if alphabet.is_fixed_at(written, fixed, plain, at) {
      alphabet.is_fixed_at(written, fixed, run, at)
    }
  } by {
    if alphabet.is_fixed_at(written, fixed, plain, at) {
      // The letters before the fixed sound are still read by the lists.
      next = written[fixed.start].key
      syllabics_follow_lists(alphabet, written[..fixed.start], next, plain[..at], run[..at])

      // So are those after it.
      syllabics_follow_lists(alphabet, written[fixed.end..], none, plain[at + 1..], run[at + 1..])
    }
  }
}
