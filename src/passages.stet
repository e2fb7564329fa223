// Finds the words in running text, such as a lyric, and divides each of them.

import unicode
import ./description { bar }
import ./language { Language }
import ./letters
import ./marks { MarkInText, Marks }
import ./problems { Undivided }
import ./words { Word }

// A gap is all that lies between two words, such as spaces, punctuation and digits.
pub type Piece = word(Word) | undivided(Undivided) | gap(Text)

pub fn Piece.written(self) -> Str {
  match self {
    :word(word) => word.written
    :undivided(undivided) => undivided.written
    :gap(text) => text
  }
}

// The words that are listed in `undivided` are left in `marked` as they were written.
pub data Report { marked: Text, undivided: List<Undivided> }

// Cuts a text into pieces, which spell it when they're put together again.
pub fn divide(language: Language, text: Str) -> List<Piece> {
  claim result.flat_map(piece => piece.written().bytes) == text.bytes

  var pieces = List<Piece>(), rest = text
  while not rest.is_empty() {
    piece = first_piece(language, rest)
    rest = rest[piece.written().size..]
    pieces.push(piece)
  }

  pieces
}

pub fn mark(language: Language, text: Str, marks: Marks) -> Report fails MarkInText {
  claim if succeeds and not text.has(bar) { marks.unmarked(result.marked) == utf8_chars(text) }

  marks.require_absent(text)

  // This takes a piece at a time, since a list of them all is some fifty times the text's size.
  var marked = "", undivided = List<Undivided>(), rest = text
  while not rest.is_empty() {
    invariant marks.unmarked(rest) == utf8_chars(rest)
    invariant text.has(bar) or not rest.has(bar)
    invariant text.has(bar) or marks.unmarked(marked) + utf8_chars(rest) == utf8_chars(text)

    piece = first_piece(language, rest)
    proof utf8_chars_cut(rest, piece.written().size)
    rest = rest[piece.written().size..]
    shown = if piece is :word(word) { word.marked(marks) } else { piece.written() }
    prove text.has(bar) or marks.unmarked(shown) == utf8_chars(piece.written())
    marked.add(shown)
    if piece is :undivided(word) { undivided.push(word) }
  }

  Report { marked, undivided }
}

fn first_piece(language: Language, text: Str) -> Piece {
  claim result.written().size <= text.size and result.written() == text[..result.written().size]

  gap = gap_size(language, text)
  if gap > 0 { return :gap(text[..gap]) }

  written = text[..word_size(language, text)]
  :word(language.divide(written) catch undivided { return :undivided(undivided) })
}

fn gap_size(language: Language, text: Str) -> Size {
  var size = 0
  for grapheme in unicode.graphemes(text) {
    if is_letter(language, grapheme) { break }
    size += grapheme.size
  }

  size
}

// A word ends with its last letter or accent, so a joiner only counts if one comes after it.
fn word_size(language: Language, text: Str) -> Size {
  var size = 0, seen = 0
  for grapheme in unicode.graphemes(text) {
    seen += grapheme.size
    if is_letter(language, grapheme) or is_stray_accent(grapheme) {
      size = seen
    } else if not grapheme.chars.all(is_joiner) {
      break
    }
  }

  size
}

// Any script's letters count, so that a foreign one is reported, and doesn't cut its word in two.
fn is_letter(language: Language, grapheme: Str) -> Bool {
  grapheme.chars.any(unicode.is_letter) or language.uses_letter(letters.key_of(grapheme))
}

// An accent that a joiner has parted from its letter. It stays in the word, so that it's reported.
fn is_stray_accent(grapheme: Str) -> Bool {
  grapheme.chars.all(c => is_joiner(c) or is_combining(c)) and not grapheme.chars.all(is_joiner)
}

fn is_combining(c: Char) -> Bool {
  unicode.category(c) is :nonspacing_mark | :spacing_mark | :enclosing_mark
}

// These don't end a word, or each half would quietly get a stress of its own. A soft hyphen is one
// of the invisible ones, but a zero-width space is meant to separate words.
fn is_joiner(c: Char) -> Bool {
  c == Char(bar) or c is '\'' | '’' or (unicode.is_default_ignorable(c) and c != '\u{200b}')
}
