// Finds the words in running text, such as a lyric, and divides each of them.

import ./description { bar }
import ./edges { gap_size, word_size }
import ./language { Language }
import ./marks { MarkInText, Marks }
import ./problems { Undivided }
import ./words { Word }

// A gap is all that lies between two words, such as spaces, punctuation and digits.
pub type Piece = word(Word) | undivided(Undivided) | gap(Text)

pub fn Piece.written(self) -> Str {
  match self {
    :word(word) => word.written
    :undivided(undivided) => undivided.written
    :gap(text) => text
  }
}

// The words that are listed in `undivided` are left in `marked` as they were written.
pub data Report { marked: Text, undivided: List<Undivided> }

// Cuts a text into pieces, which spell it when they're put together again.
pub fn divide(language: Language, text: Str) -> List<Piece> {
  claim result.flat_map(piece => piece.written().bytes) == text.bytes

  var pieces = List<Piece>(), rest = text
  while not rest.is_empty() {
    piece = first_piece(language, rest)
    rest = rest[piece.written().size..]
    pieces.push(piece)
  }

  pieces
}

pub fn mark(language: Language, text: Str, marks: Marks) -> Report fails MarkInText {
  claim if succeeds and not text.has(bar) { marks.unmarked(result.marked) == utf8_chars(text) }

  marks.require_absent(text)

  // This takes a piece at a time, since a list of them all is some fifty times the text's size.
  var marked = "", undivided = List<Undivided>(), rest = text
  while not rest.is_empty() {
    invariant marks.unmarked(rest) == utf8_chars(rest)
    invariant text.has(bar) or not rest.has(bar)
    invariant text.has(bar) or marks.unmarked(marked) + utf8_chars(rest) == utf8_chars(text)

    piece = first_piece(language, rest)
    proof utf8_chars_cut(rest, piece.written().size)
    rest = rest[piece.written().size..]
    shown = if piece is :word(word) { word.marked(marks) } else { piece.written() }
    prove text.has(bar) or marks.unmarked(shown) == utf8_chars(piece.written())
    marked.add(shown)
    if piece is :undivided(word) { undivided.push(word) }
  }

  Report { marked, undivided }
}

fn first_piece(language: Language, text: Str) -> Piece {
  claim result.written().size <= text.size and result.written() == text[..result.written().size]
  claim text.size == 0 or result.written().size > 0

  // No letter is left in a gap, and no word is cut in two.
  claim if result is :gap(gap) {
    not edges.has_letter(gap)
  } else {
    not edges.continues_a_word(text.bytes[result.written().size..])
  }

  gap = gap_size(language, text)
  if gap > 0 { return :gap(text[..gap]) }

  written = text[..word_size(language, text)]
  :word(language.divide(written) catch undivided { return :undivided(undivided) })
}
