// A divided word, as callers see it.

import ./boundaries { without_bars }
import ./marks { MarkInText, Marks }
import ./shapes { Shape, sounds_of }
import ./sounds { spelled }
import ./stress { Stress }

// The three texts are as they were written. Only `core` is never empty. `is_accented` says that the
// core has a written stress accent.
pub data Syllable {
  opening: Text,
  core: Text,
  closing: Text,
  is_heavy: Bool,
  is_accented: Bool,
  is_stressed: Bool,
}

pub fn Syllable.text(self) -> Text { @opening + @core + @closing }

pub spec fn bytes_of(syllables: [Syllable]) -> [u8] {
  syllables.flat_map(
    syllable => syllable.opening.bytes + syllable.core.bytes + syllable.closing.bytes
  )
}

// `written` has any bars that were typed in the word, and the syllables don't.
pub type Word { pub readonly written: Text, pub readonly syllables: List<Syllable> }
  // The syllables spell the word.
  claim bytes_of(@syllables) == without_bars(@written)

  // A written accent is stressed, and only an ending adds to it. Any other word has one stress.
  claim if @syllables.any(syllable => syllable.is_accented) {
    (every syllable in @syllables { syllable.is_stressed or not syllable.is_accented })
      and @syllables.count(syllable => syllable.is_stressed and not syllable.is_accented) <= 1
  } else {
    @syllables.count(syllable => syllable.is_stressed) == 1
  }

spec fn shows(syllable: Syllable, shape: Shape, stress: Stress) -> Bool {
  syllable.opening.bytes == sounds.bytes_of(shape.opening)
    and syllable.core == shape.core.text
    and syllable.closing.bytes == sounds.bytes_of(shape.closing)
    and syllable.is_heavy == stress.has_weight(shape)
    and syllable.is_accented == shape.core.is_accented
}

// Whether the syllables are these shapes, weighed.
internal spec fn Word.is_made_of(self, shapes: [Shape], stress: Stress) -> Bool {
  @syllables.size == shapes.size
    and every at, syllable in @syllables { shows(syllable, shapes[at], stress) }
}

// Whether just the accents and the ending are stressed, or else the syllable that the rules choose.
internal spec fn Word.is_stressed_by(
  self,
  shapes: [Shape],
  stress: Stress,
  by_ending: Size?,
) -> Bool {
  if by_ending is not none or any syllable in @syllables { syllable.is_accented } {
    every at, syllable in @syllables {
      syllable.is_stressed == (syllable.is_accented or at == by_ending)
    }
  } else {
    any at, syllable in @syllables { syllable.is_stressed and stress.chooses(shapes, at) }
  }
}

// Whether `start` is spelled by some whole syllables at the start of the word.
internal spec fn Word.has_boundary_after(self, start: [u8]) -> Bool {
  any count in 0..=@syllables.size { bytes_of(@syllables[..count]) == start }
}

internal proof fn shapes_end_at_boundaries(
  word: Word,
  shapes: [Shape],
  stress: Stress,
  count: Int,
) {
  require word.is_made_of(shapes, stress), 0 <= count <= shapes.size
  claim bytes_of(word.syllables[..count]) == sounds.bytes_of(sounds_of(shapes[..count]))

  if count > 0 { shapes_end_at_boundaries(word, shapes, stress, count - 1) }
}

// `by_ending` is the syllable that the word's ending stresses, if it has a listed one.
internal fn Word.new(written: Str, shapes: [Shape], stress: Stress, by_ending: Size?) -> Word {
  require not shapes.is_empty()
  proved require sounds.bytes_of(sounds_of(shapes)) == without_bars(written)
  proved require if by_ending is some(at) { at < shapes.size }
  claim result.written == written and result.is_made_of(shapes, stress)
  claim result.is_stressed_by(shapes, stress, by_ending)

  has_accent = shapes.any(shape => shape.core.is_accented)
  chosen = if has_accent or by_ending is not none { by_ending } else { stress.by_rules(shapes) }
  var syllables = List<Syllable>()
  for at, shape in shapes {
    invariant syllables.size == at
    invariant bytes_of(syllables) == sounds.bytes_of(sounds_of(shapes[..at]))
    invariant every i, syllable in syllables {
      shows(syllable, shapes[i], stress)
        and syllable.is_stressed == (syllable.is_accented or i == chosen)
    }

    syllables.push(Syllable {
      opening: spelled(shape.opening),
      core: shape.core.text,
      closing: spelled(shape.closing),
      is_heavy: stress.is_heavy(shape),
      is_accented: shape.core.is_accented,
      is_stressed: shape.core.is_accented or at == chosen,
    })
  }

  Word { written, syllables }
}

// The characters of some syllables, with their marks.
pub spec fn with_marks(syllables: [Syllable], marks: Marks) -> [Int] {
  last = syllables.last() else return []
  with_marks(syllables[..syllables.size - 1], marks)
    + marks.before_syllable(syllables.size == 1, last.is_stressed)
    + utf8_chars(bytes_of([last]))
}

pub fn Word.marked(self, marks: Marks = Marks {}) -> Text fails MarkInText {
  claim if succeeds { utf8_chars(result) == with_marks(@syllables, marks) }
  claim succeeds == marks.are_absent(without_bars(@written))
  claim if succeeds {
    is_utf8(without_bars(@written)) and marks.unmarked(result) == utf8_chars(without_bars(@written))
  }

  mark(@syllables, marks)
}

pub fn mark(syllables: [Syllable], marks: Marks) -> Text fails MarkInText {
  claim if succeeds { utf8_chars(result) == with_marks(syllables, marks) }
  claim succeeds == marks.are_absent(bytes_of(syllables))
  claim if succeeds {
    is_utf8(bytes_of(syllables)) and marks.unmarked(result) == utf8_chars(bytes_of(syllables))
  }

  var marked = ""
  for at, syllable in syllables {
    invariant marks.are_absent(bytes_of(syllables[..at]))
    invariant utf8_chars(marked) == with_marks(syllables[..at], marks)

    text = syllable.text()
    spec before = bytes_of(syllables[..at])
    spec after = bytes_of(syllables[at + 1..])
    prove bytes_of(syllables) == before + text.bytes + after
    proof utf8_chars_join(before, text)
    proof utf8_join(before, text)
    proof utf8_chars_join(before + text.bytes, after)
    marks.require_absent(text)
    marks.add_before_syllable(edit marked, at == 0, syllable.is_stressed)
    marked.add(text)
  }

  marked
}
