// Laws about several calls. This file has no "pub module" line, so users can't import it.

import ./src/boundaries { without_bars }
import ./src/passages { undivided_in, with_marks }
import ./syllables { Language, Marks, ScanMarks, Undivided }

// Removing the marks gives back the word, less any bars that fixed its boundaries.
pub proof fn unmarking_gives_back_the_word(language: Language, written: Str, marks: Marks) {
  claim if language.divide(written) returns word {
    if word.marked(marks) returns marked { marks.remove(marked).bytes == without_bars(written) }
  }

  if language.divide(written) returns word {
    if word.marked(marks) returns marked { utf8_back(marks.remove(marked), without_bars(written)) }
  }
}

// Removing the marks gives back a text in which no boundary was fixed.
pub proof fn unmarking_gives_back_the_text(language: Language, text: Str, marks: Marks) {
  require not text.has('|')
  claim if language.mark(text, marks) returns marked { marks.remove(marked) == text }
  claim if language.mark_and_report(text, marks) returns report {
    marks.remove(report.marked) == text
  }

  if language.mark_and_report(text, marks) returns report {
    utf8_back(marks.remove(report.marked), text)
  }
}

// A report marks each word that can be divided, and lists all the others, in order.
pub proof fn every_word_is_marked_or_reported(language: Language, text: Str, marks: Marks) {
  claim if language.mark_and_report(text, marks) returns report {
    if language.divide_text(text) returns pieces {
      report.undivided == undivided_in(pieces)
        and utf8_chars(report.marked) == with_marks(pieces, marks)
    }
  }
}

// `mark` never passes over a word that it can't divide.
pub proof fn mark_fails_at_an_undivided_word(language: Language, text: Str, marks: Marks) {
  claim if language.mark_and_report(text, marks) returns report {
    if report.undivided.first() is some(first) {
      language.mark(text, marks) fails Undivided(word) and word == first
    } else {
      language.mark(text, marks) == report.marked
    }
  }
}

// A text is only refused if it has one of the marks.
pub proof fn any_text_without_marks_gets_a_report(language: Language, text: Str, marks: Marks) {
  claim if language.mark_and_report(text, marks) fails { not marks.are_absent(text) }
}

// Removing a scan's marks gives back a text in which no boundary was fixed, with its line breaks.
pub proof fn unmarking_a_scan_gives_back_the_text(language: Language, text: Str, marks: ScanMarks) {
  require not text.has('|')
  claim if language.mark_scan(text, marks) returns report { marks.remove(report.marked) == text }

  if language.mark_scan(text, marks) returns report { utf8_back(marks.remove(report.marked), text) }
}
