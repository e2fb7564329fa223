// What it means for a word to be rightly divided, as Language.divide claims that it is.

part of language

// What each step made of one part of a word.
spec data Reading { part: Part, fixed: FixedSound?, run: List<Sound>, shapes: List<Shape> }

spec fn parts_of(readings: [Reading]) -> [Part] { readings.map(reading => reading.part) }
spec fn shapes_of(readings: [Reading]) -> [Shape] { readings.flat_map(reading => reading.shapes) }

// Whether a word is cut at just its fixed boundaries, and each part is rightly read as sounds, and
// shared out so that its syllables take the longest permitted openings.
spec fn Language.reads_as(self, written: [u8], readings: [Reading]) -> Bool {
  parts = parts_of(readings)
  fixed = @phonics.fixed_sounds.sound_in(parts)
  @boundaries.are_parts(written, @phonics, parts)
    and (every at, reading in readings { reading.fixed == place_in_part(fixed, parts, at) })
    and every reading in readings { @is_right(reading) }
}

spec fn Language.is_right(self, reading: Reading) -> Bool {
  @phonics.alphabet.is_reading(reading.part.letters, reading.fixed, reading.run, @phonics.clusters)
    and shapes.is_shared_out(reading.run, reading.shapes, @phonics.clusters)
}

spec fn Language.accounts_for(self, readings: [Reading]) -> Bool {
  every reading in readings {
    problems.is_accounted_for(reading.run, reading.shapes, @phonics.clusters)
  }
}

// Whether a word is stressed by its accents and its longest listed ending, or else by the rules.
spec fn Language.is_rightly_stressed(self, readings: [Reading], word: Word) -> Bool {
  written = boundaries.letters_of(parts_of(readings))
  any by_ending: Size? {
    @endings.choose(written, shapes_of(readings), @phonics.alphabet, by_ending)
      and word.is_stressed_by(shapes_of(readings), @stress, by_ending)
  }
}

// Whether any of a syllable's letters has a written accent, in its core or not.
spec fn Language.has_accent(self, shape: Shape) -> Bool {
  any sound in shape.opening + [shape.core] + shape.closing {
    any letter in sound.letters { @phonics.alphabet.is_accented(letter) }
  }
}

spec fn Language.stresses_each_accent(self, shared: [Shape], word: Word) -> Bool {
  shared.size == word.syllables.size
    and every at, shape in shared { word.syllables[at].is_stressed or not @has_accent(shape) }
}

proof fn accents_are_in_cores(language: Language, reading: Reading) {
  require language.is_right(reading), every sound in reading.run { sound.kind != :unknown }
  claim every shape in reading.shapes { language.has_accent(shape) == shape.core.is_accented } by {
    prove every sound in shape.opening + [shape.core] + shape.closing { reading.run.has(sound) }
  }
}

// Whether the word's bracketed letters, if it has any, are exactly one of its sounds.
spec fn Language.keeps_fixed_sound(self, readings: [Reading]) -> Bool {
  parts = parts_of(readings)
  fixed = @phonics.fixed_sounds.sound_in(parts) else return true
  any at, reading in readings {
    has_sound(reading.run, boundaries.letters_of(parts[..at]).size, fixed)
  }
}

// Whether `fixed` is one of the sounds of `run`, which comes after `before` letters of its word.
spec fn has_sound(run: [Sound], before: Int, fixed: FixedSound) -> Bool {
  any at, sound in run {
    before + sounds.letters_of(run[..at]).size == fixed.start
      and sound.letters.size == fixed.end - fixed.start
      and (sound.kind == :vowel_pair) == fixed.is_pair
  }
}

proof fn fixed_sound_is_kept(language: Language, written: [u8], readings: [Reading]) {
  require language.reads_as(written, readings)
  claim language.keeps_fixed_sound(readings)

  parts = parts_of(readings)
  fixed = language.phonics.fixed_sounds.sound_in(parts) else return

  // No part starts inside the brackets, so the one with their first letter has them all.
  at = boundaries.part_with_letter(parts, fixed.start)
  prove readings[at].fixed is not none
}

spec fn keeps_each_bar(written: [u8], word: Word) -> Bool {
  every at in 0..written.size {
    if written[at] == bar { word.has_boundary_after(without_bars(written[..at])) }
  }
}

proof fn bars_are_kept(language: Language, written: [u8], readings: [Reading], word: Word) {
  require language.reads_as(written, readings), language.accounts_for(readings)
  require word.is_made_of(shapes_of(readings), language.stress)
  claim keeps_each_bar(written, word)

  parts = parts_of(readings)
  prove every count in 0..=parts.size {
    word.has_boundary_after(boundaries.bytes_of(parts[..count]))
  } by {
    prove shapes_of(readings) == shapes_of(readings[..count]) + shapes_of(readings[count..])
    shapes_spell_the_parts(language, readings[..count])
    words.shapes_end_at_boundaries(
      word,
      shapes_of(readings),
      language.stress,
      shapes_of(readings[..count]).size,
    )
  }

  prove every at in 0..written.size {
    if written[at] == bar { word.has_boundary_after(without_bars(written[..at])) }
  } by {
    boundaries.each_bar_is_a_cut(language.boundaries, written, language.phonics, parts, at)
  }
}

proof fn shapes_spell_the_parts(language: Language, readings: [Reading]) {
  require language.accounts_for(readings), every reading in readings { language.is_right(reading) }
  claim sounds.bytes_of(sounds_of(shapes_of(readings))) == boundaries.bytes_of(parts_of(readings))

  if readings.size > 0 {
    shapes_spell_the_parts(language, readings[..readings.size - 1])
  }
}
