// Cuts a word at the boundaries that the user has fixed. Each part is then divided on its own, so
// no cluster, letter group or vowel pair can reach across one.

import ./description { Description, Entry, bar, entries }
import ./letters { Casing, Letter }
import ./sounds { Alphabet }

// Some letters of a word, which start `at` bytes into it.
pub data Part { letters: List<Letter>, at: Size }

// `cuts` maps the keys of a word's first letters to the number of letters before each of its bars,
// from the bar before. `longest` is the most letters that any entry has.
pub type Boundaries { cuts: Map<List<Text>, List<Size>> = Map(), longest: Size = 0 }
  claim every keys, sizes in @cuts {
    keys.size <= @longest and sizes.sum() <= keys.size and not sizes.has(0)
  }

pub fn Boundaries.new(described: Description, alphabet: Alphabet) -> Boundaries {
  var boundaries = Boundaries {}
  for entry in entries("fixed_boundaries", described.fixed_boundaries, allows_bars: true) {
    boundaries.add(entry, alphabet)
  }

  boundaries
}

fn Boundaries.add(edit self, entry: Entry, alphabet: Alphabet) {
  pieces = entry.text.split(bar).map(piece => letters.of(piece, alphabet.casing))
  sizes: List<Size> = pieces[..pieces.size - 1].map(piece => piece.size)
  if sizes.is_empty() or sizes.has(0) { fail entry.error(:no_boundary) }
  if pieces.any(piece => alphabet.read(piece).any(sound => sound.kind == :unknown)) {
    fail entry.error(:unknown_letter)
  }

  beginning = pieces.flat_map(piece => piece.map(letter => letter.key))
  prove beginning.size == pieces.sum(piece => piece.size)
  prove sizes.sum() == pieces[..pieces.size - 1].sum(piece => piece.size)
  prove sizes.sum() <= beginning.size
  @longest = max(@longest, beginning.size)
  if @cuts.get_or_insert(beginning, sizes) != sizes { fail entry.error(:two_ways) }
}

pub spec fn bytes_of(parts: [Part]) -> [u8] {
  parts.flat_map(part => letters.bytes_of(part.letters))
}

pub spec fn without_bars(written: [u8]) -> [u8] { written.filter(byte => byte != bar) }

proof fn splitting_drops_the_bars(written: [u8]) {
  claim written.parts(bar).flat_map(piece => piece) == without_bars(written)
  decreases written.size

  at = written.find_where(byte => byte == bar) else {
    parts_join(written, bar, [])
    return
  }

  prove written == written[..at] + [bar] + written[at + 1..]
  parts_join(written[..at], bar, written[at + 1..])
  splitting_drops_the_bars(written[at + 1..])
}

spec fn letters_of(parts: [Part]) -> [Letter] { parts.flat_map(part => part.letters) }
spec fn spellings(parts: [Part]) -> [[u8]] { parts.map(part => letters.bytes_of(part.letters)) }
spec fn between_bars(written: [u8]) -> [[u8]] { written.parts(bar).filter(piece => piece.size > 0) }

// The cuts of the longest entry that these keys begin with.
spec fn Boundaries.longest_entry(self, keys: [Text]) -> [Size] {
  if keys.size == 0 { return [] }
  @cuts.get(keys) else @longest_entry(keys[..keys.size - 1])
}

// Whether the letters of `parts` are cut where the description says, and nowhere else.
spec fn Boundaries.are_described(self, parts: [Part]) -> Bool {
  sizes = @longest_entry(letters_of(parts).map(letter => letter.key))
  sizes.size <= parts.size <= sizes.size + 1
    and (every at, size in sizes { parts[at].letters.size == size })
    and every part in parts { part.letters.size > 0 }
}

// Whether a word is cut at each fixed boundary, typed or described, and nowhere else.
pub spec fn Boundaries.are_parts(self, written: [u8], casing: Casing, parts: [Part]) -> Bool {
  pieces = between_bars(written)
  if pieces.size == 0 { return parts.size == 0 }
  in_first = parts.size - pieces.size + 1
  in_first >= 1
    and bytes_of(parts[..in_first]) == pieces[0]
    and letters.are_as_written(letters_of(parts[..in_first]), casing)
    and @are_described(parts[..in_first])
    and spellings(parts[in_first..]) == pieces[1..]
    and every part in parts[in_first..] { letters.are_as_written(part.letters, casing) }
}

pub spec fn has_cut_after(parts: [Part], start: [u8]) -> Bool {
  any count in 0..=parts.size { bytes_of(parts[..count]) == start }
}

proof fn spellings_spell_the_parts(parts: [Part]) {
  claim spellings(parts).flat_map(piece => piece) == bytes_of(parts)
}

pub proof fn each_bar_is_a_cut(
  boundaries: Boundaries,
  written: [u8],
  casing: Casing,
  parts: [Part],
  at: Int,
) {
  require boundaries.are_parts(written, casing, parts), 0 <= at < written.size, written[at] == bar
  claim has_cut_after(parts, without_bars(written[..at]))

  before = between_bars(written[..at])
  pieces = between_bars(written)
  prove written == written[..at] + [bar] + written[at + 1..]

  // The pieces before this bar are the word's first pieces, so the parts made of them end at it.
  prove pieces == before + between_bars(written[at + 1..]) by {
    parts_join(written[..at], bar, written[at + 1..])
  }

  splitting_drops_the_bars(written[..at])
  filter_flat_map(written[..at].parts(bar), piece => piece.size > 0, piece => piece)
  prove before.flat_map(piece => piece) == without_bars(written[..at])
  if before.size == 0 {
    prove bytes_of(parts[..0]) == without_bars(written[..at])
    return
  }

  in_first = parts.size - pieces.size + 1
  count = in_first + before.size - 1
  prove spellings(parts[in_first..count]) == before[1..]
  spellings_spell_the_parts(parts[in_first..count])
  prove before == [pieces[0]] + before[1..]
  prove before.flat_map(piece => piece) == pieces[0] + before[1..].flat_map(piece => piece)
}

// Leaves out the bars, and any part that would be empty.
pub fn Boundaries.parts(self, written: Str, casing: Casing) -> List<Part> {
  claim bytes_of(result) == without_bars(written)
  claim @are_parts(written, casing, result)

  // Only the letters before the first typed bar are looked up, so a typed bar has the last word.
  typed = cut_at_bars(written, casing)
  if typed.is_empty() { return typed }
  sizes = @described_cuts(typed[0].letters)
  if sizes.is_empty() { return typed }
  cut(typed[0], sizes) + typed[1..]
}

fn cut_at_bars(written: Str, casing: Casing) -> List<Part> {
  claim bytes_of(result) == without_bars(written)
  claim spellings(result) == between_bars(written)
  claim every part in result {
    part.letters.size > 0 and letters.are_as_written(part.letters, casing)
  }

  proof splitting_drops_the_bars(written)
  var parts = List<Part>(), at = 0
  for piece in written.split(bar) {
    invariant bytes_of(parts) + _rest.remaining().flat_map(left => left) == without_bars(written)
    invariant every part in parts {
      part.letters.size > 0 and letters.are_as_written(part.letters, casing)
    }

    if not piece.is_empty() { parts.push(Part { letters: letters.of(piece, casing), at }) }
    at += piece.size + 1
  }

  parts
}

// Makes a part of each size, and one of any letters that are left.
fn cut(whole: Part, sizes: [Size]) -> List<Part> {
  proved require sizes.sum() <= whole.letters.size and not sizes.has(0)
  claim letters_of(result) == whole.letters and bytes_of(result) == letters.bytes_of(whole.letters)
  claim sizes.size <= result.size <= sizes.size + 1
  claim every at, size in sizes { result[at].letters.size == size }
  claim every part in result { part.letters.size > 0 }

  var parts = List<Part>(), at = whole.at, rest = whole.letters[..]
  for size in sizes {
    invariant letters_of(parts) + rest == whole.letters
    invariant bytes_of(parts) + letters.bytes_of(rest) == letters.bytes_of(whole.letters)

    parts.push(Part { letters: rest[..size], at })
    at += rest[..size].sum(letter => letter.text.size)
    rest = rest[size..]
  }

  if not rest.is_empty() { parts.push(Part { letters: rest, at }) }
  parts
}

// The longest beginning that fits wins, so that "su|blim" can be an exception to "sub|l".
fn Boundaries.described_cuts(self, word: [Letter]) -> List<Size> {
  claim result == @longest_entry(word.map(letter => letter.key))
  claim result.sum() <= word.size and not result.has(0)

  var sizes = List<Size>(), keys = List<Text>()
  for at, letter in word.first_items(@longest) {
    invariant keys == word[..at].map(seen => seen.key) and sizes == @longest_entry(keys)

    keys.push(letter.key)
    if @cuts.get(keys) is some(found) { sizes = found }
  }

  proof no_entry_is_longer(self, word.map(letter => letter.key))
  sizes
}

proof fn no_entry_is_longer(boundaries: Boundaries, keys: [Text]) {
  claim boundaries.longest_entry(keys)
    == boundaries.longest_entry(keys[..min(keys.size, boundaries.longest)])
  decreases keys.size

  if keys.size > boundaries.longest { no_entry_is_longer(boundaries, keys[..keys.size - 1]) }
}
