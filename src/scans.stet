// Scans lines of verse as they're sung.

import ./language { Language }
import ./letters
import ./lines
import ./marks { MarkInText, ScanMarks }
import ./passages { Report }
import ./problems { Undivided }
import ./singing { SungPiece, SungSyllable, sung_pieces, sung_syllables }
import ./words

// `written` is without its line break. There's no `count` or `measure` if the line has an undivided
// word or a digit, since `sung` then has only a part of what's sung.
pub data Line {
  written: Text,
  sung: List<SungSyllable>,
  count: Int?,
  measure: Int?,
  undivided: List<Undivided>,
  has_digit: Bool,
}

pub fn scan(language: Language, text: Str) -> List<Line> {
  lines.of(text).map(line => scan_line(language, line.text))
}

fn scan_line(language: Language, written: Str) -> Line {
  pieces = language.divide_text(written)
  sung = sung_syllables(sung_pieces(language.verse, pieces))
  undivided = pieces.filter_map(piece => if piece is :undivided(word) { word } else { none })

  // In a divided word, a digit is one of the description's letters.
  has_digit = pieces.any(piece => piece is not :word(_) and letters.has_digit(piece.written()))
  is_counted = undivided.is_empty() and not has_digit
  Line {
    written,
    sung,
    count: if is_counted { sung.size } else { none },
    measure: if is_counted { measure(sung, language.verse.count_past_stress) } else { none },
    undivided,
    has_digit,
  }
}

fn measure(sung: [SungSyllable], count_past_stress: Size?) -> Int {
  past = count_past_stress else return sung.size

  // A line's last word keeps its stress, so only a line with no words has none.
  last = sung.find_last_where(syllable => syllable.is_stressed()) else return 0
  last + 1 + past
}

pub fn mark(language: Language, text: Str, marks: ScanMarks) -> Report fails MarkInText {
  marks.require_absent(text)

  var marked = "", undivided = List<Undivided>()
  for line in lines.of(text) {
    for sung in sung_pieces(language.verse, language.divide_text(line.text)) {
      marked.add(mark_piece(sung, marks))
      if sung.piece is :undivided(word) { undivided.push(word) }
    }

    marked.add(line.line_break)
  }

  Report { marked, undivided }
}

fn mark_piece(sung: SungPiece, marks: ScanMarks) -> Text fails MarkInText {
  if sung.piece is not :word(_) { return sung.piece.written() }

  var marked = words.mark(sung.syllables(), marks.in_words())
  if sung.is_joined { marked.push_char(marks.join) }
  marked
}
