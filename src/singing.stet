// Decides how each word of a line is sung, and gathers the line's sung syllables.

import ./passages { Piece }
import ./verse { Verse }
import ./words { Syllable }

// A piece of a line. Only a divided word can be weak.
pub data SungPiece { piece: Piece, is_weak: Bool }

// The written syllables that are sung on one note.
pub data SungSyllable { syllables: List<Syllable> }

pub fn SungSyllable.is_stressed(self) -> Bool { @syllables.any(syllable => syllable.is_stressed) }

pub fn sung_pieces(verse: Verse, pieces: [Piece]) -> List<SungPiece> {
  last_word = pieces.find_last_where(piece => piece is not :gap(_))
  List.filled_by(pieces.size, at => SungPiece {
    piece: pieces[at],
    is_weak: at != last_word and pieces[at] is :word(word) and verse.lists_as_weak(word),
  })
}

// A divided word's syllables, stressed as they're sung. Any other piece has none.
pub fn SungPiece.syllables(self) -> List<Syllable> {
  :word(word) = @piece else return []
  if not @is_weak { return word.syllables }

  // Only a written accent could keep a stress here, and a description can't give a weak word one.
  word.syllables.map(syllable => Syllable { ..syllable, is_stressed: syllable.is_accented })
}

pub fn sung_syllables(pieces: [SungPiece]) -> List<SungSyllable> {
  var sung = List<SungSyllable>()
  for piece in pieces {
    for syllable in piece.syllables() { sung.push(SungSyllable { syllables: [syllable] }) }
  }

  sung
}
