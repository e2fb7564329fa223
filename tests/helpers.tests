// Helpers that several files of tests share.

import syllables { Description, DescriptionError, Language, Line, Mistake }
import ../samples { spanish }

pub fn mistake_in(described: Description) -> Mistake? {
  _ = Language(described) catch error { return error.mistake }
  none
}

pub fn expect_refused(described: Description, field: Text, entry: Text, mistake: Mistake) {
  expect Language(described) fails DescriptionError(error)
    and error == DescriptionError { field, entry, mistake }
}

pub fn openings(language: Language, word: Str) -> List<Text> {
  language.divide(word).syllables.map(syllable => syllable.opening)
}

pub fn scanned(text: Str, described: Description = spanish) -> Line {
  [line] = Language(described).scan(text) else panic("the text is one line")
  line
}

// The positions of the stressed sung syllables, counting from 1.
pub fn stresses(line: Line) -> List<Int> {
  List.filled_by(line.sung.size, at => at + 1).filter(nth => line.sung[nth - 1].is_stressed())
}
