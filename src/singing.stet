// Decides how each word of a line is sung, and gathers the line's sung syllables.

import ./passages { Piece }
import ./verse { Verse }
import ./words { Syllable }

// A piece of a line. Only a divided word can be weak, or joined to the next word.
pub data SungPiece { piece: Piece, is_weak: Bool, is_joined: Bool }

// The written syllables that are sung on one note.
pub data SungSyllable { syllables: List<Syllable> }

pub spec fn has_stress(syllables: [Syllable]) -> Bool {
  any syllable in syllables { syllable.is_stressed }
}

pub fn SungSyllable.is_stressed(self) -> Bool {
  claim result == has_stress(@syllables)

  @syllables.any(syllable => syllable.is_stressed)
}

// Whether the piece at `at` is a word that's joined to the next.
spec fn is_joined_at(verse: Verse, pieces: [Piece], at: Int) -> Bool {
  decreases pieces.size - at

  0 <= at < pieces.size - 2
    and pieces[at] is :word(first)
    and pieces[at + 1] is :gap(gap)
    and pieces[at + 2] is :word(second)
    and verse.permits_join(first, gap, second)
    and not (verse.is_linking(second) and is_joined_at(verse, pieces, at + 2))
}

// Whether the piece at `at` is a weak word, with another word after it in its line.
spec fn is_weak_at(verse: Verse, pieces: [Piece], at: Int) -> Bool {
  0 <= at < pieces.size
    and pieces[at] is :word(word)
    and verse.is_weak(word)
    and any later in at + 1..pieces.size { pieces[later] is not :gap(_) }
}

pub spec fn as_sung(verse: Verse, pieces: [Piece]) -> [SungPiece] {
  range_list(0, pieces.size).map(at => SungPiece {
    piece: pieces[at],
    is_weak: is_weak_at(verse, pieces, at),
    is_joined: is_joined_at(verse, pieces, at),
  })
}

pub fn sung_pieces(verse: Verse, pieces: [Piece]) -> List<SungPiece> {
  claim result == as_sung(verse, pieces)

  last_word = pieces.find_last_where(piece => piece is not :gap(_))
  joined = find_joins(verse, pieces)
  List.filled_by(pieces.size, at => SungPiece {
    piece: pieces[at],
    is_weak: at != last_word and pieces[at] is :word(word) and verse.lists_as_weak(word),
    is_joined: joined[at],
  })
}

// This goes from the right, since a linking word's join to the next word comes first.
fn find_joins(verse: Verse, pieces: [Piece]) -> List<Bool> {
  claim result.size == pieces.size
  claim every at, is_joined in result { is_joined == is_joined_at(verse, pieces, at) }

  var joined = List.filled(pieces.size, false)
  for at in reverse 0..pieces.size {
    invariant every i, is_joined in joined {
      is_joined == (i >= at and is_joined_at(verse, pieces, i))
    }

    [:word(first), :gap(gap), :word(second), ..] = pieces[at..] else continue
    is_taken = joined[at + 2] and verse.lists_as_linking(second)
    joined[at] = verse.may_join(first, gap, second) and not is_taken
  }

  joined
}

// A weak word only loses a stress that isn't written.
pub spec fn SungPiece.spoken(self) -> [Syllable] {
  :word(word) = @piece else return []
  word.syllables.map(syllable => Syllable {
    ..syllable,
    is_stressed: syllable.is_accented or (syllable.is_stressed and not @is_weak),
  })
}

// A divided word's syllables, stressed as they're sung. Any other piece has none.
pub fn SungPiece.syllables(self) -> List<Syllable> {
  claim result == @spoken()

  :word(word) = @piece else return []
  if not @is_weak { return word.syllables }

  // Only a written accent could keep a stress here, and a description can't give a weak word one.
  word.syllables.map(syllable => Syllable { ..syllable, is_stressed: syllable.is_accented })
}

pub spec fn spoken_in(pieces: [SungPiece]) -> [Syllable] {
  pieces.flat_map(piece => piece.spoken())
}

pub spec fn written_in(sung: [SungSyllable]) -> [Syllable] { sung.flat_map(note => note.syllables) }

// For each written syllable, whether it's sung with the one before it.
spec fn ties_in(sung: [SungSyllable]) -> [Bool] {
  sung.flat_map(note => range_list(0, note.syllables.size).map(nth => nth > 0))
}

// Only a word's first syllable may be tied, so two syllables of one word are never sung as one.
spec fn word_ties(count: Int, is_tied: Bool) -> [Bool] {
  range_list(0, count).map(nth => nth == 0 and is_tied)
}

spec fn ties_for(pieces: [SungPiece]) -> [Bool] {
  last = pieces.last() else return []
  follows_join = pieces.size >= 3 and pieces[pieces.size - 3].is_joined
  ties_for(pieces[..pieces.size - 1]) + word_ties(last.spoken().size, follows_join)
}

// Whether `sung` has each of the pieces' syllables once, in order, and ties them at just the joins.
pub spec fn sings(sung: [SungSyllable], pieces: [SungPiece]) -> Bool {
  written_in(sung) == spoken_in(pieces)
    and ties_in(sung) == ties_for(pieces)
    and every note in sung { note.syllables.size > 0 }
}

pub fn sung_syllables(pieces: [SungPiece]) -> List<SungSyllable> {
  claim sings(result, pieces)

  var sung = List<SungSyllable>()
  for at, piece in pieces {
    // A gap is between a joined word and the next.
    add_word(edit sung, piece.syllables(), at >= 2 and pieces[at - 2].is_joined)
  }

  sung
}

// If `is_tied`, the word's first syllable is sung with the one before it.
fn add_word(edit sung: List<SungSyllable>, syllables: [Syllable], is_tied: Bool) {
  proved require every note in sung { note.syllables.size > 0 }
  claim every note in sung { note.syllables.size > 0 }
  claim written_in(sung) == written_in(old sung) + syllables
  claim ties_in(sung) == ties_in(old sung) + word_ties(syllables.size, is_tied)

  for at, syllable in syllables {
    invariant every note in sung { note.syllables.size > 0 }
    invariant written_in(sung) == written_in(old sung) + syllables[..at]
    invariant ties_in(sung) == ties_in(old sung) + word_ties(at, is_tied)

    if at == 0 and is_tied {
      sung[sung.size - 1].syllables.push(syllable)
    } else {
      sung.push(SungSyllable { syllables: [syllable] })
    }
  }
}

pub proof fn accents_stay_stressed(pieces: [SungPiece]) {
  claim every syllable in spoken_in(pieces) { syllable.is_stressed or not syllable.is_accented }

  if pieces.size > 0 { accents_stay_stressed(pieces[..pieces.size - 1]) }
}

// The last word is never weak, so a line whose words are all divided has a stress or no syllables.
pub proof fn a_line_has_a_stress(verse: Verse, pieces: [Piece], sung: [SungSyllable]) {
  require sings(sung, as_sung(verse, pieces)), every piece in pieces { piece is not :undivided(_) }
  claim sung.size == 0 or any note in sung { has_stress(note.syllables) }

  all = as_sung(verse, pieces)
  last = pieces.find_last_where(piece => piece is not :gap(_)) else {
    prove spoken_in(all).size == 0
    return
  }

  prove not all[last].is_weak
  prove has_stress(all[last].spoken())
  prove spoken_in(all) == spoken_in(all[..last]) + all[last].spoken() + spoken_in(all[last + 1..])
  prove has_stress(written_in(sung))
}
