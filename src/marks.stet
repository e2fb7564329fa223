// The characters that show a word's syllables and stress.

// `boundary` goes between syllables, and `stress` before each stressed one, as in ca·ˈmi·no.
pub data Marks { boundary: Char = '·', stress: Char = 'ˈ' }

// The text already has one of the marks, so removing them again would damage it.
pub data MarkInText { mark: Char }

MarkInText is Shown {
  fn text(self) -> Text { "the text already has the mark {@mark}, so choose another" }
}

// The characters of a text that aren't marks.
pub spec fn Marks.unmarked(self, text: [u8]) -> [Int] {
  utf8_chars(text).filter(c => c != Int(@boundary) and c != Int(@stress))
}

pub spec fn Marks.are_absent(self, text: [u8]) -> Bool { @unmarked(text) == utf8_chars(text) }

fn Marks.has(self, c: Char) -> Bool { c == @boundary or c == @stress }

// Gives back the text that was marked.
pub fn Marks.remove(self, marked: Str) -> Text {
  claim utf8_chars(result) == @unmarked(marked)

  without_marks(marked, c => @has(c))
}

internal fn Marks.require_absent(self, text: Str) fails MarkInText {
  claim succeeds == @are_absent(text)

  refuse_marks(text, c => @has(c))
}

internal spec fn Marks.before_syllable(self, is_first: Bool, is_stressed: Bool) -> [Int] {
  (if is_first { [] } else { [Int(@boundary)] }) + (if is_stressed { [Int(@stress)] } else { [] })
}

internal fn Marks.add_before_syllable(self, edit marked: Text, is_first: Bool, is_stressed: Bool) {
  claim @unmarked(marked) == @unmarked(old marked)
  claim utf8_chars(marked) == utf8_chars(old marked) + @before_syllable(is_first, is_stressed)

  proof utf8_push(marked, Int(@boundary))
  if not is_first { marked.push_char(@boundary) }

  proof utf8_push(marked, Int(@stress))
  if is_stressed { marked.push_char(@stress) }
}

// The marks of a scan. `join` goes directly after a word that's sung with the next, as in la‿
// ˈho·ra.
pub data ScanMarks { boundary: Char = '·', stress: Char = 'ˈ', join: Char = '‿' }

internal fn ScanMarks.in_words(self) -> Marks { Marks { boundary: @boundary, stress: @stress } }

// The characters of a text that aren't marks.
pub spec fn ScanMarks.unmarked(self, text: [u8]) -> [Int] {
  utf8_chars(text).filter(c => c != Int(@boundary) and c != Int(@stress) and c != Int(@join))
}

pub spec fn ScanMarks.are_absent(self, text: [u8]) -> Bool {
  @in_words().are_absent(text) and not utf8_chars(text).has(Int(@join))
}

internal proof fn nothing_to_remove(marks: ScanMarks, text: [u8]) {
  require marks.are_absent(text)
  claim marks.unmarked(text) == utf8_chars(text)
}

internal proof fn unmarking_in_parts(marks: ScanMarks, first: [u8], second: [u8]) {
  require is_utf8(first)
  claim marks.unmarked(first + second) == marks.unmarked(first) + marks.unmarked(second)
}

fn ScanMarks.has(self, c: Char) -> Bool { @in_words().has(c) or c == @join }

// Gives back the text whose scan was marked.
pub fn ScanMarks.remove(self, marked: Str) -> Text {
  claim utf8_chars(result) == @unmarked(marked)

  without_marks(marked, c => @has(c))
}

internal fn ScanMarks.require_absent(self, text: Str) fails MarkInText {
  claim succeeds == @are_absent(text)

  refuse_marks(text, c => @has(c))
}

fn without_marks(marked: Str, is_mark: pure fn(Char) -> Bool) -> Text {
  var text = ""
  for c in marked.chars {
    if not is_mark(c) { text.push_char(c) }
  }

  text
}

// Fails with the first of a text's characters that's a mark.
fn refuse_marks(text: Str, is_mark: pure fn(Char) -> Bool) fails MarkInText {
  for c in text.chars {
    if is_mark(c) { fail MarkInText { mark: c } }
  }
}
