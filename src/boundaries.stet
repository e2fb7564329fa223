// Cuts a word at the boundaries that the user has fixed. Each part is then divided on its own, so
// no cluster, letter group or vowel pair can reach across one.

import ./description { Description, Entry, bar, entries }
import ./letters { Letter }
import ./sounds { Alphabet }

// Some letters of a word, which start `at` bytes into it.
pub data Part { letters: List<Letter>, at: Size }

// `cuts` maps the keys of a word's first letters to the number of letters before each of its bars,
// from the bar before. `longest` is the most letters that any entry has.
pub type Boundaries { cuts: Map<List<Text>, List<Size>> = Map(), longest: Size = 0 }

pub fn Boundaries.new(described: Description, alphabet: Alphabet) -> Boundaries {
  var boundaries = Boundaries {}
  for entry in entries("fixed_boundaries", described.fixed_boundaries, allows_bars: true) {
    boundaries.add(entry, alphabet)
  }

  boundaries
}

fn Boundaries.add(edit self, entry: Entry, alphabet: Alphabet) {
  pieces = entry.text.split(bar).map(piece => letters.of(piece))
  sizes: List<Size> = pieces[..pieces.size - 1].map(piece => piece.size)
  if sizes.is_empty() or sizes.has(0) { fail entry.error(:no_boundary) }
  if pieces.any(piece => alphabet.read(piece).any(sound => sound.kind == :unknown)) {
    fail entry.error(:unknown_letter)
  }

  beginning = pieces.flat_map(piece => piece.map(letter => letter.key))
  if @cuts.get_or_insert(beginning, sizes) != sizes { fail entry.error(:two_ways) }
  @longest = max(@longest, beginning.size)
}

pub spec fn bytes_of(parts: [Part]) -> [u8] {
  parts.flat_map(part => letters.bytes_of(part.letters))
}

pub spec fn without_bars(written: [u8]) -> [u8] { written.filter(byte => byte != bar) }

proof fn splitting_drops_the_bars(written: [u8]) {
  claim written.parts(bar).flat_map(piece => piece) == without_bars(written)
  decreases written.size

  at = written.find_where(byte => byte == bar) else {
    parts_join(written, bar, [])
    return
  }

  prove written == written[..at] + [bar] + written[at + 1..]
  parts_join(written[..at], bar, written[at + 1..])
  splitting_drops_the_bars(written[at + 1..])
}

// Leaves out the bars, and any part that would be empty.
pub fn Boundaries.parts(self, written: Str) -> List<Part> {
  claim bytes_of(result) == without_bars(written)

  proof splitting_drops_the_bars(written)
  var parts = List<Part>(), at = 0
  for piece in written.split(bar) {
    invariant bytes_of(parts) + _rest.remaining().flat_map(left => left) == without_bars(written)

    spec before = bytes_of(parts)
    all = letters.of(piece)
    var rest = all[..]

    // Only the letters before the first typed bar are looked up, so a typed bar has the last word.
    sizes = if parts.is_empty() { @described_cuts(all) } else { [] }
    for size in sizes {
      invariant bytes_of(parts) + letters.bytes_of(rest) == before + piece.bytes

      parts.push(Part { letters: rest[..size], at })
      at += rest[..size].sum(letter => letter.text.size)
      rest = rest[size..]
    }

    if not rest.is_empty() { parts.push(Part { letters: rest, at }) }
    at += rest.sum(letter => letter.text.size) + 1
  }

  parts
}

// The longest beginning that fits wins, so that "su|blim" can be an exception to "sub|l".
fn Boundaries.described_cuts(self, word: [Letter]) -> List<Size> {
  var sizes = List<Size>(), keys = List<Text>()
  for letter in word.first_items(@longest) {
    keys.push(letter.key)
    if @cuts.get(keys) is some(found) { sizes = found }
  }

  sizes
}
