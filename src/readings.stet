// What it means for a word to be rightly divided, as Language.divide claims that it is.

part of language

// What each step made of one part of a word.
spec data Reading { part: Part, fixed: FixedSound?, run: List<Sound>, shapes: List<Shape> }

spec fn parts_of(readings: [Reading]) -> [Part] { readings.map(reading => reading.part) }
spec fn shapes_of(readings: [Reading]) -> [Shape] { readings.flat_map(reading => reading.shapes) }

// Whether a word is cut at just its fixed boundaries, and each part is rightly read as sounds, and
// shared out so that its syllables take the longest permitted openings.
spec fn Language.reads_as(self, written: [u8], readings: [Reading]) -> Bool {
  @boundaries.are_parts(written, @alphabet.casing, @fixed_sounds, parts_of(readings))
    and every reading in readings { @is_right(reading) }
}

spec fn Language.is_right(self, reading: Reading) -> Bool {
  @alphabet.is_reading(reading.part.letters, reading.fixed, reading.run, @clusters)
    and shapes.is_shared_out(reading.run, reading.shapes, @clusters)
}

spec fn Language.accounts_for(self, readings: [Reading]) -> Bool {
  every reading in readings {
    problems.is_accounted_for(reading.run, reading.shapes, @clusters)
  }
}

// Whether any of a syllable's letters has a written accent, in its core or not.
spec fn Language.has_accent(self, shape: Shape) -> Bool {
  any sound in shape.opening + [shape.core] + shape.closing {
    any letter in sound.letters { @alphabet.is_accented(letter) }
  }
}

spec fn Language.stresses_each_accent(self, shared: [Shape], word: Word) -> Bool {
  shared.size == word.syllables.size
    and every at, shape in shared { word.syllables[at].is_stressed or not @has_accent(shape) }
}

proof fn accents_are_in_cores(language: Language, reading: Reading) {
  require language.is_right(reading), every sound in reading.run { sound.kind != :unknown }
  claim every shape in reading.shapes { language.has_accent(shape) == shape.core.is_accented } by {
    prove every sound in shape.opening + [shape.core] + shape.closing { reading.run.has(sound) }
  }
}

spec fn keeps_each_bar(written: [u8], word: Word) -> Bool {
  every at in 0..written.size {
    if written[at] == bar { word.has_boundary_after(without_bars(written[..at])) }
  }
}

proof fn bars_are_kept(language: Language, written: [u8], readings: [Reading], word: Word) {
  require language.reads_as(written, readings), language.accounts_for(readings)
  require word.is_made_of(shapes_of(readings), language.stress)
  claim keeps_each_bar(written, word)

  parts = parts_of(readings)
  prove every count in 0..=parts.size {
    word.has_boundary_after(boundaries.bytes_of(parts[..count]))
  } by {
    prove shapes_of(readings) == shapes_of(readings[..count]) + shapes_of(readings[count..])
    shapes_spell_the_parts(language, readings[..count])
    words.shapes_end_at_boundaries(
      word,
      shapes_of(readings),
      language.stress,
      shapes_of(readings[..count]).size,
    )
  }

  prove every at in 0..written.size {
    if written[at] == bar { word.has_boundary_after(without_bars(written[..at])) }
  } by {
    boundaries.each_bar_is_a_cut(
      language.boundaries, written, language.alphabet.casing, language.fixed_sounds, parts, at,
    )
  }
}

proof fn shapes_spell_the_parts(language: Language, readings: [Reading]) {
  require language.accounts_for(readings), every reading in readings { language.is_right(reading) }
  claim sounds.bytes_of(sounds_of(shapes_of(readings))) == boundaries.bytes_of(parts_of(readings))

  if readings.size > 0 {
    shapes_spell_the_parts(language, readings[..readings.size - 1])
  }
}
