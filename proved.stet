// Laws about several calls. This file has no "pub module" line, so users can't import it.

import ./src/boundaries { without_bars }
import ./syllables { Language, Marks }

// Removing the marks gives back the word, less any bars that fixed its boundaries.
pub proof fn unmarking_gives_back_the_word(language: Language, written: Str, marks: Marks) {
  claim if language.divide(written) returns word {
    if word.marked(marks) returns marked { marks.remove(marked).bytes == without_bars(written) }
  }

  if language.divide(written) returns word {
    if word.marked(marks) returns marked { utf8_back(marks.remove(marked), without_bars(written)) }
  }
}

// Removing the marks gives back a text in which no boundary was fixed.
pub proof fn unmarking_gives_back_the_text(language: Language, text: Str, marks: Marks) {
  require not text.has('|')
  claim if language.mark(text, marks) returns marked { marks.remove(marked) == text }
  claim if language.mark_and_report(text, marks) returns report {
    marks.remove(report.marked) == text
  }

  if language.mark_and_report(text, marks) returns report {
    utf8_back(marks.remove(report.marked), text)
  }
}
