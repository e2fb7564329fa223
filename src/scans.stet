// Scans lines of verse as they're sung.

import ./language { Language }
import ./letters
import ./lines
import ./passages { Piece, pieces_of, undivided_in, undivided_words }
import ./problems { Undivided }
import ./singing { SungSyllable, as_sung, has_stress, sung_pieces, sung_syllables }

// `written` is without its line break. There's no `count` or `measure` if the line has an undivided
// word or a digit, since `sung` then has only a part of what's sung.
pub data Line {
  written: Text,
  sung: List<SungSyllable>,
  count: Int?,
  measure: Int?,
  undivided: List<Undivided>,
  has_digit: Bool,
}

spec fn shows_digit(pieces: [Piece]) -> Bool {
  any piece in pieces {
    piece is not :word(_) and letters.includes_digit(piece.written())
  }
}

spec fn is_measure(measured: Int, sung: [SungSyllable], count_past_stress: Size?) -> Bool {
  past = count_past_stress else return measured == sung.size
  if sung.size == 0 { return measured == 0 }
  last = measured - past - 1
  0 <= last < sung.size
    and has_stress(sung[last].syllables)
    and every later in last + 1..sung.size { not has_stress(sung[later].syllables) }
}

// Whether all that a line says of itself follows from its written text.
pub spec fn is_scanned(language: Language, line: Line) -> Bool {
  pieces = pieces_of(language, line.written)
  singing.sings(line.sung, as_sung(language.verse, pieces))
    and line.undivided == undivided_in(pieces)
    and line.has_digit == shows_digit(pieces)
    and if line.undivided.size > 0 or line.has_digit {
      line.count is none and line.measure is none
    } else {
      line.count == line.sung.size
        and line.measure is some(measured)
        and is_measure(measured, line.sung, language.verse.count_past_stress)
    }
}

spec fn stresses_each_accent(line: Line) -> Bool {
  every syllable in singing.written_in(line.sung) {
    syllable.is_stressed or not syllable.is_accented
  }
}

pub fn scan(language: Language, text: Str) -> List<Line> {
  claim terminates
  claim result.size == lines.of(text).size
  claim every at, line in result { line.written == lines.of(text)[at].text }
  claim every line in result { is_scanned(language, line) and stresses_each_accent(line) }

  lines.of(text).map(line => scan_line(language, line.text))
}

fn scan_line(language: Language, written: Str) -> Line {
  claim result.written == written and is_scanned(language, result) and stresses_each_accent(result)

  pieces = language.divide_text(written)
  sung = sung_syllables(sung_pieces(language.verse, pieces))
  undivided = undivided_words(pieces)

  // In a divided word, a digit is one of the description's letters.
  has_digit = pieces.any(piece => piece is not :word(_) and letters.has_digit(piece.written()))
  is_counted = undivided.is_empty() and not has_digit
  proof singing.accents_stay_stressed(as_sung(language.verse, pieces))
  proof if is_counted { singing.a_line_has_a_stress(language.verse, pieces, sung) }
  Line {
    written,
    sung,
    count: if is_counted { sung.size } else { none },
    measure: if is_counted { measure(sung, language.verse.count_past_stress) } else { none },
    undivided,
    has_digit,
  }
}

fn measure(sung: [SungSyllable], count_past_stress: Size?) -> Int {
  proved require sung.size == 0 or any note in sung { has_stress(note.syllables) }
  claim is_measure(result, sung, count_past_stress)

  past = count_past_stress else return sung.size

  // A line's last word keeps its stress, so only a line with no words has none.
  last = sung.find_last_where(syllable => syllable.is_stressed()) else return 0
  last + 1 + past
}
