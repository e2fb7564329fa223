// Cuts a word at the boundaries that the user has fixed. Each part is then divided on its own, so
// no cluster, letter group or vowel pair can reach across one.

part cutting

import ./alphabet { Alphabet, require_whole_sounds }
import ./beginnings { Beginnings }
import ./description { Description, Entry, bar, entries }
import ./letters { Casing, Letter }
import ./phonics { Phonics }
import ./sounds { Sound }

// An entry of `size` letters. Each of its `cuts` is how many of them come before a boundary.
data BoundaryEntry { size: Size, cuts: List<Size> }

pub type Boundaries { listed: Beginnings<BoundaryEntry> = Beginnings() }
  claim every keys, entry in @listed.entries { entry.size == keys.size }

pub fn Boundaries.new(described: Description, alphabet: Alphabet) -> Boundaries {
  var boundaries = Boundaries {}
  for entry in entries("fixed_boundaries", described.fixed_boundaries, allows_bars: true) {
    boundaries.add(entry, alphabet)
  }

  boundaries
}

fn Boundaries.add(edit self, entry: Entry, alphabet: Alphabet) {
  pieces = entry.text.split(bar).map(piece => letters.of(piece, alphabet.casing))
  if pieces.size < 2 or pieces[..pieces.size - 1].any(piece => piece.is_empty()) {
    fail entry.error(:no_boundary)
  }

  for piece in pieces { require_whole_sounds(entry, alphabet.read(piece)) }

  var keys = letters.keys(pieces[0]), cuts = List<Size>()
  for piece in pieces[1..] {
    cuts.push(keys.size)
    keys.append(letters.keys(piece))
  }

  if not @listed.add(keys, BoundaryEntry { size: keys.size, cuts }) { fail entry.error(:two_ways) }
}

// Leaves out the bars, and any part that would be empty.
pub fn Boundaries.parts(self, written: Str, phonics: Phonics) -> List<Part> {
  claim bytes_of(result) == without_bars(written)
  claim @are_parts(written, phonics, result)

  typed = cut_at_bars(written, phonics.alphabet.casing)
  cuts = @listed.find(typed)?.kept_cuts(typed, phonics) else []
  if cuts.is_empty() { return typed }

  proof letters_spell_the_parts(typed)
  parts = cut_after_each(typed, cuts)
  proof letters_spell_the_parts(parts)
  parts
}

// Leaves out each cut that a bar has moved. One that's typed among the entry's letters does that if
// there's no core between the two.
fn BoundaryEntry.kept_cuts(self, typed: [Part], phonics: Phonics) -> List<Size> {
  claim terminates
  claim every cut in result { @cuts.has(cut) }

  // A bar that's typed outside an entry's letters never moves its boundaries.
  claim result == @cuts or any place in 1..@size { are_cut_after(typed, place) }

  var bars = List<Size>()
  for place in 1..@size {
    if is_cut(typed, place) { bars.push(place) }
  }

  if bars.is_empty() { return @cuts }

  in_core = @letters_in_cores(typed, phonics)
  @cuts.filter(cut => bars.all(place => in_core[min(cut, place)..max(cut, place)].has(true)))
}

// Whether each of the entry's letters is in a core, when a word is cut at just the entry's
// boundaries. The whole word is read, since later letters can decide that.
fn BoundaryEntry.letters_in_cores(self, typed: [Part], phonics: Phonics) -> List<Bool> {
  proved require letters_of(typed).size > 0

  whole = Part { letters: typed.flat_map(part => part.letters), at: 0 }
  described = cut_after_each([whole], @cuts)

  // A fixed sound only counts if neither a bar nor a described boundary wins over it.
  survives_bars = phonics.fixed_sounds.find(typed) is not none
  fixed = if survives_bars { phonics.fixed_sounds.find(described) } else { none }

  var in_core = List<Bool>(), letters_read = 0
  for at, run in phonics.read(described, fixed) {
    var rest = described[at].letters[..]
    for sound in run {
      if letters_read >= @size { return in_core }

      written = rest[..sound.letter_count]
      rest = rest[sound.letter_count..]
      letters_read += sound.letter_count
      in_core.append(cores_in_sound(sound, written, is_cut(typed, letters_read), phonics.alphabet))
    }
  }

  in_core
}

// Whether each of a sound's `written` letters is in a core. A bar just after a conditional group
// undoes it, so the u of sigu|e is one.
fn cores_in_sound(
  sound: Sound,
  written: [Letter],
  is_cut_off: Bool,
  alphabet: Alphabet,
) -> List<Bool> {
  heard = if is_cut_off and sound.kind == :consonant { alphabet.read(written) } else { [sound] }
  heard.flat_map(piece => List.filled(piece.letter_count, piece.kind.is_core))
}

// Whether `cuts` are those of a word's longest entry that no bar has moved.
spec fn Boundaries.keeps(self, typed: List<Part>, phonics: Phonics, cuts: [Size]) -> Bool {
  entry =
    @listed.longest_entry(letters_of(typed).map(letter => letter.key)) else return cuts.size == 0
  entry.kept_cuts(typed, phonics) returns _ and entry.kept_cuts(typed, phonics) == cuts
}

// Whether a word is cut at each fixed boundary, typed or described, and nowhere else.
pub spec fn Boundaries.are_parts(self, written: [u8], phonics: Phonics, parts: [Part]) -> Bool {
  any typed: List<Part> {
    are_typed(written, phonics.alphabet.casing, typed) and any cuts: List<Size> {
      @keeps(typed, phonics, cuts) and adds_cuts(typed, cuts, parts)
    }
  }
}

pub proof fn each_bar_is_a_cut(
  boundaries: Boundaries,
  written: [u8],
  phonics: Phonics,
  parts: [Part],
  at: Int,
) {
  require boundaries.are_parts(written, phonics, parts), 0 <= at < written.size, written[at] == bar
  claim has_cut_after(parts, without_bars(written[..at]))

  prove every typed: List<Part>, cuts: List<Size> {
    if are_typed(written, phonics.alphabet.casing, typed) and adds_cuts(typed, cuts, parts) {
      has_cut_after(parts, without_bars(written[..at]))
    }
  } by {
    if are_typed(written, phonics.alphabet.casing, typed) and adds_cuts(typed, cuts, parts) {
      bar_ends_typed_parts(written, phonics.alphabet.casing, typed, at)
      adding_cuts_loses_none(typed, cuts, parts, between_bars(written[..at]).size)
    }
  }
}

proof fn adding_cuts_loses_none(typed: [Part], cuts: [Size], parts: [Part], whole: Int) {
  require adds_cuts(typed, cuts, parts), 0 <= whole <= typed.size
  claim has_cut_after(parts, bytes_of(typed[..whole]))

  start = letters_of(typed[..whole])
  prove letters_of(typed) == start + letters_of(typed[whole..])
  prove are_cut_after(parts, start.size)
  letters_spell_the_parts(typed[..whole])
  prove every count in 0..=parts.size {
    if letters_of(parts[..count]).size == start.size {
      bytes_of(parts[..count]) == bytes_of(typed[..whole])
    }
  } by {
    letters_spell_the_parts(parts[..count])
  }
}
