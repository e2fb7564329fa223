// Puts the steps together: a word is cut at its fixed boundaries, each part's letters become
// sounds, the sounds become syllables, and those are stressed.

part readings

import ./boundaries { Boundaries, Part, without_bars }
import ./description { Description, DescriptionError, bar }
import ./endings { Endings }
import ./fixed_sounds { FixedSound, place_in_part }
import ./marked_scans
import ./marks { MarkInText, Marks, ScanMarks }
import ./passages { Piece, Report }
import ./phonics { Phonics }
import ./problems { Problem, Undivided }
import ./scans { Line }
import ./shapes { Shape, sounds_of }
import ./sounds { Sound }
import ./stress { Stress }
import ./verse { Verse }
import ./words { Word }

// A description that has been checked. Make it once, and use it for any number of words.
pub type Language {
  phonics: Phonics,
  boundaries: Boundaries,
  stress: Stress,
  endings: Endings,
  internal verse: Verse,
}

pub fn Language.new(described: Description) -> Language fails DescriptionError {
  phonics = Phonics(described)
  boundaries = Boundaries(described, phonics.alphabet)
  stress = Stress(described, phonics.alphabet)
  endings = Endings(described, phonics.alphabet)
  verse = Verse(described, phonics.alphabet)
  Language { phonics, boundaries, stress, endings, verse }
}

// Divides one word, or fails with all that the description can't account for in it. A bar in the
// word fixes a boundary, as in "sub|rayar".
pub fn Language.divide(self, written: Str) -> Word fails Undivided {
  claim terminates
  claim if succeeds { result.written == written }
  claim if fails Undivided(undivided) {
    undivided.written == written and undivided.problems.size > 0
  }

  // A word is divided just when the description accounts for it, and then as the rules say.
  claim any readings: List<Reading> {
    @reads_as(written, readings)
      and succeeds == (readings.size > 0 and @accounts_for(readings))
      and if succeeds {
        result.is_made_of(shapes_of(readings), @stress)
          and @is_rightly_stressed(readings, result)
          and @stresses_each_accent(shapes_of(readings), result)
          and @keeps_fixed_sound(readings)
      }
  }

  // No syllable reaches across a typed bar.
  claim if succeeds { keeps_each_bar(written, result) }

  parts = @boundaries.parts(written, @phonics)
  fixed = @phonics.fixed_sounds.find(parts)
  runs = @phonics.read(parts, fixed)
  var word = List<Shape>(), found = List<Problem>()
  spec var done = List<Reading>()
  for at, run in take runs {
    invariant found.size > 0 or sounds.bytes_of(sounds_of(word)) == boundaries.bytes_of(parts[..at])
    invariant parts_of(done) == parts[..at] and word == shapes_of(done)

    // Each part is read on its own, so a later one can't undo this.
    invariant every reading in done { @is_right(reading) }
    invariant every i, reading in done { reading.fixed == place_in_part(fixed, parts, i) }
    invariant (found.size == 0) == @accounts_for(done)
    invariant found.size > 0 or every shape in word { @has_accent(shape) == shape.core.is_accented }

    part = parts[at]
    shared = shapes.share_out(run, @phonics.clusters)
    spec done += [Reading { part, fixed: place_in_part(fixed, parts, at), run, shapes: shared }]
    found.append(problems.find(run, shared, @phonics.clusters, part.at))
    proof if found.size == 0 { accents_are_in_cores(self, done[at]) }
    word.append(shared)
  }

  prove @reads_as(written, done)

  // A word with no letters has no parts to find fault with.
  if word.is_empty() and found.is_empty() {
    found.push(Problem { cluster: written, at: 0, reason: :no_core })
  }

  if not found.is_empty() { fail Undivided { written, problems: found } }
  divided = Word(written, word, @stress, @endings.find(parts, word, @phonics.alphabet))
  proof fixed_sound_is_kept(self, written, done)
  proof bars_are_kept(self, written, done, divided)
  divided
}

// Divides each word of a text, and keeps what's between them.
pub fn Language.divide_text(self, text: Str) -> List<Piece> { passages.divide(self, text) }

// Marks each word of a text, or fails at the first that can't be divided.
pub fn Language.mark(self, text: Str, marks: Marks = Marks {}) -> Text
    fails Undivided | MarkInText {
  report = @mark_and_report(text, marks)
  if report.undivided.first() is some(word) { fail word }
  report.marked
}

// Marks the words of a text that can be divided, and lists the others.
pub fn Language.mark_and_report(self, text: Str, marks: Marks = Marks {}) -> Report
    fails MarkInText {
  passages.mark(self, text, marks)
}

// Scans each line of a text as it's sung. A line ends at a line feed, a carriage return or both.
pub fn Language.scan(self, text: Str) -> List<Line> { scans.scan(self, text) }

// Marks a text as `scan` finds that it's sung, and lists the words that can't be divided.
pub fn Language.mark_scan(self, text: Str, marks: ScanMarks = ScanMarks {}) -> Report
    fails MarkInText {
  marked_scans.mark(self, text, marks)
}

internal fn Language.uses_sign(self, sign: Str) -> Bool { @phonics.alphabet.uses_sign(sign) }
