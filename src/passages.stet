// Finds the words in running text, such as a lyric, and divides each of them.

import ./boundaries { dropping_bars_adds_no_character }
import ./description { bar }
import ./edges { gap_size, word_size }
import ./language { Language }
import ./marks { MarkInText, Marks }
import ./problems { Undivided }
import ./words { Word }

// A gap is all that lies between two words, such as spaces, punctuation and digits.
pub type Piece = word(Word) | undivided(Undivided) | gap(Text)

pub fn Piece.written(self) -> Str {
  match self {
    :word(word) => word.written
    :undivided(undivided) => undivided.written
    :gap(text) => text
  }
}

// The words that are listed in `undivided` are left in `marked` as they were written.
pub data Report { marked: Text, undivided: List<Undivided> }

// `divide` and `mark` each claim to follow these pieces, which shows that they agree.
pub spec fn pieces_of(language: Language, text: Str) -> [Piece] {
  decreases text.size

  if text.size > 0 and first_piece(language, text) returns _ {
    piece = first_piece(language, text)
    size = piece.written().size
    if 0 < size <= text.size and text.is_boundary(size) {
      return [piece] + pieces_of(language, text[size..])
    }
  }

  []
}

pub spec fn undivided_in(pieces: [Piece]) -> [Undivided] {
  pieces.flat_map(piece => if piece is :undivided(word) { [word] } else { [] })
}

pub fn undivided_words(pieces: [Piece]) -> List<Undivided> {
  claim result == undivided_in(pieces)

  var undivided = List<Undivided>()
  for piece in pieces {
    if piece is :undivided(word) { undivided.push(word) }
  }

  undivided
}

pub spec fn with_marks(pieces: [Piece], marks: Marks) -> [Int] {
  pieces.flat_map(piece => match piece {
    :word(word) => words.with_marks(word.syllables, marks)
    :undivided(word) => utf8_chars(word.written)
    :gap(text) => utf8_chars(text)
  })
}

pub spec fn is_what_divide_gives(language: Language, piece: Piece) -> Bool {
  match piece {
    :word(word) => language.divide(word.written) returns same and same == word
    :undivided(word) => language.divide(word.written) fails Undivided(same) and same == word
    :gap(_) => true
  }
}

// No letter is left in a gap, and no word is cut in two.
spec fn is_whole(piece: Piece, after: [u8]) -> Bool {
  if piece is :gap(gap) { not edges.has_letter(gap) } else { not edges.continues_a_word(after) }
}

pub spec fn bytes_of(pieces: [Piece]) -> [u8] { pieces.flat_map(piece => piece.written().bytes) }

// Cuts a text into pieces, which spell it when they're put together again.
pub fn divide(language: Language, text: Str) -> List<Piece> {
  claim terminates
  claim bytes_of(result) == text.bytes
  claim every at, piece in result { is_whole(piece, bytes_of(result[at + 1..])) }
  claim result == pieces_of(language, text)
  claim every piece in result { is_what_divide_gives(language, piece) }

  var pieces = List<Piece>(), rest = text
  while not rest.is_empty() {
    decreases rest.size
    invariant bytes_of(pieces) + rest.bytes == text.bytes
    invariant every at, found in pieces { is_whole(found, bytes_of(pieces[at + 1..]) + rest.bytes) }
    invariant pieces + pieces_of(language, rest) == pieces_of(language, text)

    piece = first_piece(language, rest)
    rest = rest[piece.written().size..]
    pieces.push(piece)
  }

  pieces
}

pub fn mark(language: Language, text: Str, marks: Marks) -> Report fails MarkInText {
  claim terminates
  claim if succeeds and not text.has(bar) { marks.unmarked(result.marked) == utf8_chars(text) }
  claim succeeds == marks.are_absent(text)
  claim if succeeds { result.undivided == undivided_in(pieces_of(language, text)) }
  claim if succeeds {
    utf8_chars(result.marked) == with_marks(pieces_of(language, text), marks)
  }

  marks.require_absent(text)

  // This takes a piece at a time, since a list of them all is some fifty times the text's size.
  var marked = "", undivided = List<Undivided>(), rest = text
  spec var done = List<Piece>()
  while not rest.is_empty() {
    decreases rest.size
    invariant marks.are_absent(rest)
    invariant text.has(bar) or not rest.has(bar)
    invariant text.has(bar) or marks.unmarked(marked) + utf8_chars(rest) == utf8_chars(text)
    invariant done + pieces_of(language, rest) == pieces_of(language, text)
    invariant undivided == undivided_in(done) and utf8_chars(marked) == with_marks(done, marks)

    piece = first_piece(language, rest)
    spec done += [piece]
    proof utf8_chars_cut(rest, piece.written().size)
    rest = rest[piece.written().size..]
    proof dropping_bars_adds_no_character(piece.written())
    shown = if piece is :word(word) { word.marked(marks) } else { piece.written() }
    prove text.has(bar) or marks.unmarked(shown) == utf8_chars(piece.written())
    marked.add(shown)
    if piece is :undivided(word) { undivided.push(word) }
  }

  Report { marked, undivided }
}

fn first_piece(language: Language, text: Str) -> Piece {
  claim result.written().size <= text.size and result.written() == text[..result.written().size]
  claim is_what_divide_gives(language, result)
  claim text.size == 0 or result.written().size > 0
  claim is_whole(result, text.bytes[result.written().size..])

  gap = gap_size(language, text)
  if gap > 0 { return :gap(text[..gap]) }

  written = text[..word_size(language, text)]
  :word(language.divide(written) catch undivided { return :undivided(undivided) })
}
