// Decides how each word of a line is sung, and gathers the line's sung syllables.

import ./passages { Piece }
import ./verse { Verse }
import ./words { Syllable }

// A piece of a line. Only a divided word can be weak, or joined to the next word.
pub data SungPiece { piece: Piece, is_weak: Bool, is_joined: Bool }

// The written syllables that are sung on one note.
pub data SungSyllable { syllables: List<Syllable> }

pub fn SungSyllable.is_stressed(self) -> Bool { @syllables.any(syllable => syllable.is_stressed) }

// Whether the piece at `at` is a word that's joined to the next.
spec fn is_joined_at(verse: Verse, pieces: [Piece], at: Int) -> Bool {
  decreases pieces.size - at

  0 <= at < pieces.size - 2
    and pieces[at] is :word(first)
    and pieces[at + 1] is :gap(gap)
    and pieces[at + 2] is :word(second)
    and verse.permits_join(first, gap, second)
    and not (verse.is_linking(second) and is_joined_at(verse, pieces, at + 2))
}

// Whether the piece at `at` is a weak word, with another word after it in its line.
spec fn is_weak_at(verse: Verse, pieces: [Piece], at: Int) -> Bool {
  0 <= at < pieces.size
    and pieces[at] is :word(word)
    and verse.is_weak(word)
    and any later in at + 1..pieces.size { pieces[later] is not :gap(_) }
}

pub spec fn as_sung(verse: Verse, pieces: [Piece]) -> [SungPiece] {
  range_list(0, pieces.size).map(at => SungPiece {
    piece: pieces[at],
    is_weak: is_weak_at(verse, pieces, at),
    is_joined: is_joined_at(verse, pieces, at),
  })
}

pub fn sung_pieces(verse: Verse, pieces: [Piece]) -> List<SungPiece> {
  claim result == as_sung(verse, pieces)

  last_word = pieces.find_last_where(piece => piece is not :gap(_))
  joined = find_joins(verse, pieces)
  List.filled_by(pieces.size, at => SungPiece {
    piece: pieces[at],
    is_weak: at != last_word and pieces[at] is :word(word) and verse.lists_as_weak(word),
    is_joined: joined[at],
  })
}

// This goes from the right, since a linking word's join to the next word comes first.
fn find_joins(verse: Verse, pieces: [Piece]) -> List<Bool> {
  claim result.size == pieces.size
  claim every at, is_joined in result { is_joined == is_joined_at(verse, pieces, at) }

  var joined = List.filled(pieces.size, false)
  for at in reverse 0..pieces.size {
    invariant joined.size == pieces.size
    invariant every i, is_joined in joined {
      is_joined == (i >= at and is_joined_at(verse, pieces, i))
    }

    [:word(first), :gap(gap), :word(second), ..] = pieces[at..] else continue
    is_taken = joined[at + 2] and verse.lists_as_linking(second)
    joined[at] = verse.may_join(first, gap, second) and not is_taken
  }

  joined
}

// A divided word's syllables, stressed as they're sung. Any other piece has none.
pub fn SungPiece.syllables(self) -> List<Syllable> {
  :word(word) = @piece else return []
  if not @is_weak { return word.syllables }

  // Only a written accent could keep a stress here, and a description can't give a weak word one.
  word.syllables.map(syllable => Syllable { ..syllable, is_stressed: syllable.is_accented })
}

pub fn sung_syllables(pieces: [SungPiece]) -> List<SungSyllable> {
  var sung = List<SungSyllable>(), is_tied = false
  for piece in pieces {
    if piece.piece is :gap(_) { continue }
    add_word(edit sung, piece.syllables(), is_tied)
    is_tied = piece.is_joined
  }

  sung
}

// If `is_tied`, the word's first syllable is sung with the one before it.
fn add_word(edit sung: List<SungSyllable>, syllables: [Syllable], is_tied: Bool) {
  for at, syllable in syllables {
    if at == 0 and is_tied {
      sung[sung.size - 1].syllables.push(syllable)
    } else {
      sung.push(SungSyllable { syllables: [syllable] })
    }
  }
}
