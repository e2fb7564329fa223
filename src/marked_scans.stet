// Shows a scan as marked text.

import ./boundaries { dropping_bars_adds_no_character, without_bars }
import ./description { bar }
import ./language { Language }
import ./lines { WrittenLine }
import ./marks { MarkInText, ScanMarks, nothing_to_remove, unmarking_in_parts }
import ./passages { Piece, Report, pieces_of, undivided_in }
import ./singing { SungPiece, as_sung, sung_pieces }
import ./words

spec fn with_marks(sung: SungPiece, marks: ScanMarks) -> [Int] {
  if sung.piece is not :word(_) { return utf8_chars(sung.piece.written()) }
  words.with_marks(sung.spoken(), marks.in_words())
    + if sung.is_joined { [Int(marks.join)] } else { [] }
}

spec fn line_with_marks(language: Language, line: WrittenLine, marks: ScanMarks) -> [Int] {
  as_sung(language.verse, pieces_of(language, line.text)).flat_map(sung => with_marks(sung, marks))
    + utf8_chars(line.line_break)
}

// A piece's characters, less any bars if it's a divided word.
spec fn kept(piece: Piece) -> [Int] {
  utf8_chars(if piece is :word(word) { without_bars(word.written) } else { piece.written().bytes })
}

spec fn kept_in_line(language: Language, line: WrittenLine) -> [Int] {
  pieces_of(language, line.text).flat_map(piece => kept(piece)) + utf8_chars(line.line_break)
}

// Whether a report marks these lines as they're sung and lists their undivided words, and removing
// the marks only loses the bars in divided words.
spec fn shows(report: Report, language: Language, all: [WrittenLine], marks: ScanMarks) -> Bool {
  utf8_chars(report.marked) == all.flat_map(line => line_with_marks(language, line, marks))
    and report.undivided == all.flat_map(line => undivided_in(pieces_of(language, line.text)))
    and marks.unmarked(report.marked) == all.flat_map(line => kept_in_line(language, line))
}

pub fn mark(language: Language, text: Str, marks: ScanMarks) -> Report fails MarkInText {
  claim terminates
  claim succeeds == marks.are_absent(text)
  claim if succeeds { shows(result, language, lines.of(text), marks) }
  claim if succeeds and not text.has(bar) { marks.unmarked(result.marked) == utf8_chars(text) }

  marks.require_absent(text)

  all = lines.of(text)
  var report = Report { marked: "", undivided: [] }
  for at, line in all {
    spec rest = lines.bytes_of(all[at..])

    // The report shows the lines that are done, and the rest have no marks.
    invariant shows(report, language, all[..at], marks)
    invariant marks.are_absent(rest)
    invariant text.has(bar) or marks.unmarked(report.marked) + utf8_chars(rest) == utf8_chars(text)

    spec after = lines.bytes_of(all[at + 1..])
    prove rest == line.text.bytes + (line.line_break.bytes + after)
    proof utf8_chars_join(line.text, line.line_break.bytes + after)
    proof utf8_chars_join(line.line_break, after)
    proof nothing_to_remove(marks, line.line_break)
    shown = mark_line(language, line.text, marks)
    proof unmarking_in_parts(marks, report.marked, shown.marked)
    report.marked.add(shown.marked)
    report.marked.add(line.line_break)
    report.undivided.append(shown.undivided)
  }

  report
}

fn mark_line(language: Language, text: Str, marks: ScanMarks) -> Report fails MarkInText {
  proved require marks.are_absent(text)

  spec found = pieces_of(language, text)
  claim succeeds
    and utf8_chars(result.marked)
      == as_sung(language.verse, found).flat_map(sung => with_marks(sung, marks))
    and result.undivided == undivided_in(found)
    and marks.unmarked(result.marked) == found.flat_map(piece => kept(piece))
    and (text.has(bar) or marks.unmarked(result.marked) == utf8_chars(text))

  pieces = language.divide_text(text)
  all = sung_pieces(language.verse, pieces)
  var marked = ""
  for at, sung in all {
    spec rest = passages.bytes_of(pieces[at..])

    invariant utf8_chars(marked) == all[..at].flat_map(done => with_marks(done, marks))
    invariant marks.unmarked(marked) == pieces[..at].flat_map(piece => kept(piece))
    invariant marks.are_absent(rest)
    invariant text.has(bar) or not rest.has(bar)
    invariant text.has(bar) or marks.unmarked(marked) + utf8_chars(rest) == utf8_chars(text)

    spec after = passages.bytes_of(pieces[at + 1..])
    prove sung.piece == pieces[at] and rest == sung.piece.written().bytes + after
    proof utf8_chars_join(sung.piece.written(), after)
    marked.add(mark_piece(sung, marks))
  }

  Report { marked, undivided: passages.undivided_words(pieces) }
}

fn mark_piece(sung: SungPiece, marks: ScanMarks) -> Text fails MarkInText {
  proved require marks.are_absent(sung.piece.written())
  claim succeeds
    and utf8_chars(result) == with_marks(sung, marks)
    and marks.unmarked(result) == kept(sung.piece)
  claim sung.piece.written().has(bar) or kept(sung.piece) == utf8_chars(sung.piece.written())

  written = sung.piece.written()
  proof nothing_to_remove(marks, written)
  if sung.piece is not :word(_) { return written }

  proof dropping_bars_adds_no_character(written)
  proof nothing_to_remove(marks, without_bars(written))
  prove words.bytes_of(sung.spoken()) == without_bars(written)
  var marked = words.mark(sung.syllables(), marks.in_words())
  proof utf8_push(marked, Int(marks.join))
  if sung.is_joined { marked.push_char(marks.join) }
  marked
}
