// Cuts a word at the boundaries that the user has fixed. Each part is then divided on its own, so
// no cluster, letter group or vowel pair can reach across one.

part cutting

import ./clusters { Clusters }
import ./description { Description, Entry, bar, entries }
import ./fixed_sounds { FixedSounds }
import ./letters { Casing, Letter }
import ./sounds { Alphabet, FixedSound, Sound }

// A described boundary, which has `after` letters before it. It gives way to a bar that's typed at
// one of its `rivals`, which are the places in its entry that have no core between them and it.
data Cut { after: Size, rivals: List<Size> }

// An entry's boundaries. A fixed sound can add a core or take one away, and so change their rivals.
data Cuts { plain: List<Cut>, with_sound: Map<FixedSound, List<Cut>> }

fn Cuts.given(self, fixed: FixedSound?) -> [Cut] {
  if fixed is some(sound) and @with_sound.get(sound) is some(cuts) { cuts } else { @plain }
}

// `cuts` finds an entry by the keys of its letters. `longest` is the most letters that any one has.
pub type Boundaries { cuts: Map<List<Text>, Cuts> = Map(), longest: Size = 0 }
  claim every keys, cuts in @cuts {
    keys.size <= @longest and every fixed: FixedSound? { are_within(cuts.given(fixed), keys.size) }
  }

// A bar that's typed outside an entry's letters never moves its boundaries.
spec fn are_within(cuts: [Cut], size: Int) -> Bool {
  every cut in cuts {
    cut.after <= size and every rival in cut.rivals { 0 < rival < size }
  }
}

pub fn Boundaries.new(
  described: Description,
  alphabet: Alphabet,
  fixed_sounds: FixedSounds,
  clusters: Clusters,
) -> Boundaries {
  proved require fixed_sounds.fit(alphabet)

  var boundaries = Boundaries {}
  for entry in entries("fixed_boundaries", described.fixed_boundaries, allows_bars: true) {
    boundaries.add(entry, alphabet, fixed_sounds, clusters)
  }

  boundaries
}

fn Boundaries.add(
  edit self,
  entry: Entry,
  alphabet: Alphabet,
  fixed_sounds: FixedSounds,
  clusters: Clusters,
) {
  proved require fixed_sounds.fit(alphabet)

  pieces = entry.text.split(bar).map(piece => letters.of(piece, alphabet.casing))
  if pieces.size < 2 or pieces[..pieces.size - 1].any(piece => piece.is_empty()) {
    fail entry.error(:no_boundary)
  }

  if pieces.any(piece => alphabet.read(piece).any(sound => sound.kind == :unknown)) {
    fail entry.error(:unknown_letter)
  }

  beginning = letters.keys(pieces.flat_map(piece => piece))
  var cuts = Cuts { plain: cuts_between(pieces, none, alphabet, clusters), with_sound: Map() }
  for sound in fixed_sounds.possible_in(beginning) {
    if cuts.plain.any(cut => sound.gives_way_to(cut.after)) { continue }
    cuts.with_sound[sound] = cuts_between(pieces, sound, alphabet, clusters)
  }

  @longest = max(@longest, beginning.size)
  if @cuts.get_or_insert(beginning, cuts) != cuts { fail entry.error(:two_ways) }
}

spec fn joined(pieces: [List<Letter>]) -> [Letter] { pieces.flat_map(piece => piece) }

fn cuts_between(
  pieces: [List<Letter>],
  fixed: FixedSound?,
  alphabet: Alphabet,
  clusters: Clusters,
) -> List<Cut> {
  proved require if fixed is some(sound) {
    alphabet.can_fix(joined(pieces).map(letter => letter.key), sound)
  }

  claim are_within(result, joined(pieces).size)

  var runs = List<List<Sound>>(), size: Size = 0
  for at, piece in pieces {
    invariant size == joined(pieces[..at]).size

    prove joined(pieces) == joined(pieces[..at]) + piece + joined(pieces[at + 1..])
    placed = fixed?.in_part(size, piece.size)
    runs.push(alphabet.read_spoken(piece, placed, clusters))
    size += piece.size
  }

  var cuts = List<Cut>(), after: Size = 0
  for at in 1..pieces.size {
    invariant after == joined(pieces[..at - 1]).size and are_within(cuts, size)

    after += pieces[at - 1].size
    earliest = after - letters_before_core(runs[at - 1].reversed())
    latest = after + letters_before_core(runs[at])
    var rivals = List<Size>()
    for place in 1..size {
      if earliest <= place <= latest and place != after { rivals.push(place) }
    }

    cuts.push(Cut { after, rivals })
  }

  cuts
}

fn letters_before_core(run: [Sound]) -> Int {
  core = run.find_where(sound => sound.kind.is_core) else run.size
  run[..core].sum(sound => letters.count(sound.text))
}

// The cuts of the longest entry that these keys begin with.
spec fn Boundaries.longest_entry(self, keys: [Text]) -> Cuts? {
  if keys.size == 0 { return none }
  @cuts.get(keys) else @longest_entry(keys[..keys.size - 1])
}

spec fn Boundaries.cuts_for(self, typed: [Part], fixed_sounds: FixedSounds) -> [Cut] {
  cuts = @longest_entry(letters_of(typed).map(letter => letter.key)) else return []
  cuts.given(fixed_sounds.sound_in(typed))
}

// Whether one of `cuts` comes after `count` letters, and no bar is typed at any of its rivals.
spec fn keeps_cut(cuts: [Cut], typed: [Part], count: Int) -> Bool {
  any cut in cuts {
    cut.after == count and every rival in cut.rivals { not are_cut_after(typed, rival) }
  }
}

// Whether `parts` are `typed`, cut where `cuts` says too, and nowhere else.
spec fn adds_cuts(typed: [Part], cuts: [Cut], parts: [Part]) -> Bool {
  letters_of(parts) == letters_of(typed)
    and (every part in parts { part.letters.size > 0 })
    and every count in 0..=letters_of(typed).size {
      are_cut_after(parts, count) == (are_cut_after(typed, count) or keeps_cut(cuts, typed, count))
    }
}

// Whether a word is cut at each fixed boundary, typed or described, and nowhere else.
pub spec fn Boundaries.are_parts(
  self,
  written: [u8],
  casing: Casing,
  fixed_sounds: FixedSounds,
  parts: [Part],
) -> Bool {
  any typed: List<Part> {
    are_typed(written, casing, typed) and adds_cuts(typed, @cuts_for(typed, fixed_sounds), parts)
  }
}

pub proof fn each_bar_is_a_cut(
  boundaries: Boundaries,
  written: [u8],
  casing: Casing,
  fixed_sounds: FixedSounds,
  parts: [Part],
  at: Int,
) {
  require boundaries.are_parts(written, casing, fixed_sounds, parts),
    0 <= at < written.size,
    written[at] == bar
  claim has_cut_after(parts, without_bars(written[..at]))

  prove every typed: List<Part> {
    if are_typed(written, casing, typed)
        and adds_cuts(typed, boundaries.cuts_for(typed, fixed_sounds), parts) {
      has_cut_after(parts, without_bars(written[..at]))
    }
  } by {
    cuts = boundaries.cuts_for(typed, fixed_sounds)
    if are_typed(written, casing, typed) and adds_cuts(typed, cuts, parts) {
      bar_ends_typed_parts(written, casing, typed, at)
      adding_cuts_loses_none(typed, cuts, parts, between_bars(written[..at]).size)
    }
  }
}

proof fn adding_cuts_loses_none(typed: [Part], cuts: [Cut], parts: [Part], whole: Int) {
  require adds_cuts(typed, cuts, parts), 0 <= whole <= typed.size
  claim has_cut_after(parts, bytes_of(typed[..whole]))

  start = letters_of(typed[..whole])
  prove letters_of(typed) == start + letters_of(typed[whole..])
  prove are_cut_after(parts, start.size)
  letters_spell_the_parts(typed[..whole])
  prove every count in 0..=parts.size {
    if letters_of(parts[..count]).size == start.size {
      bytes_of(parts[..count]) == bytes_of(typed[..whole])
    }
  } by {
    letters_spell_the_parts(parts[..count])
  }
}

// Leaves out the bars, and any part that would be empty.
pub fn Boundaries.parts(
  self,
  written: Str,
  casing: Casing,
  fixed_sounds: FixedSounds,
) -> List<Part> {
  claim bytes_of(result) == without_bars(written)
  claim @are_parts(written, casing, fixed_sounds, result)

  typed = cut_at_bars(written, casing)
  cuts = @described_cuts(typed, fixed_sounds)
  if cuts.is_empty() { return typed }

  var parts = copy typed
  for at, cut in cuts {
    invariant adds_cuts(typed, cuts[..at], parts)

    if not cut.rivals.any(rival => is_cut(typed, rival)) { cut_after(edit parts, cut.after) }
  }

  proof letters_spell_the_parts(typed)
  proof letters_spell_the_parts(parts)
  parts
}

// The longest beginning that fits wins, so that "su|blim" can be an exception to "sub|l".
fn Boundaries.described_cuts(self, typed: [Part], fixed_sounds: FixedSounds) -> List<Cut> {
  claim result == @cuts_for(typed, fixed_sounds)

  keys = typed.flat_map(part => letters.keys(part.letters))
  prove keys == letters_of(typed).map(letter => letter.key)
  proof no_entry_is_longer(self, keys)
  for size in reverse 1..=min(@longest, keys.size) {
    invariant @longest_entry(keys) == @longest_entry(keys[..size])

    if @cuts.get(keys[..size]) is some(found) { return found.given(fixed_sounds.find(typed)) }
  }

  []
}

proof fn no_entry_is_longer(boundaries: Boundaries, keys: [Text]) {
  claim boundaries.longest_entry(keys)
    == boundaries.longest_entry(keys[..min(keys.size, boundaries.longest)])
  decreases keys.size

  if keys.size > boundaries.longest { no_entry_is_longer(boundaries, keys[..keys.size - 1]) }
}
