// Cuts a word into parts, at its bars or after some number of letters.

part of boundaries

// Some letters of a word, which start `at` bytes into it.
pub data Part { letters: List<Letter>, at: Size }

pub spec fn bytes_of(parts: [Part]) -> [u8] {
  parts.flat_map(part => letters.bytes_of(part.letters))
}

pub spec fn without_bars(written: [u8]) -> [u8] { written.filter(byte => byte != bar) }

proof fn splitting_drops_the_bars(written: [u8]) {
  claim written.parts(bar).flat_map(piece => piece) == without_bars(written)
  decreases written.size

  at = written.find_where(byte => byte == bar) else {
    parts_join(written, bar, [])
    return
  }

  prove written == written[..at] + [bar] + written[at + 1..]
  parts_join(written[..at], bar, written[at + 1..])
  splitting_drops_the_bars(written[at + 1..])
}

// So a word that has none of some marks still has none without its bars.
pub proof fn dropping_bars_adds_no_character(written: [u8]) {
  require is_utf8(written)
  claim every code in utf8_chars(without_bars(written)) { utf8_chars(written).has(code) }
  decreases written.size

  at = written.find_where(byte => byte == bar) else return
  utf8_chars_cut(written, at)
  utf8_chars_cut(written[at..], 1)
  dropping_bars_adds_no_character(written[at + 1..])
  prove written == written[..at] + [bar] + written[at + 1..]
  prove without_bars(written) == written[..at] + without_bars(written[at + 1..])
  utf8_chars_join(written[..at], without_bars(written[at + 1..]))
}

pub spec fn letters_of(parts: [Part]) -> [Letter] { parts.flat_map(part => part.letters) }
spec fn spellings(parts: [Part]) -> [[u8]] { parts.map(part => letters.bytes_of(part.letters)) }
spec fn between_bars(written: [u8]) -> [[u8]] { written.parts(bar).filter(piece => piece.size > 0) }

// Whether `count` letters make up some whole parts at the start.
spec fn are_cut_after(parts: [Part], count: Int) -> Bool {
  any whole in 0..=parts.size { letters_of(parts[..whole]).size == count }
}

// The index of the part that has the letter with `count` others before it.
pub spec fn part_with_letter(parts: [Part], count: Int) -> Int {
  claim if 0 <= count < letters_of(parts).size {
    0 <= result < parts.size
      and letters_of(parts[..result]).size <= count < letters_of(parts[..result + 1]).size
  }

  if parts.size == 0 { return 0 }
  earlier = parts[..parts.size - 1]
  if letters_of(earlier).size <= count { earlier.size } else { part_with_letter(earlier, count) }
}

// Whether `typed` is a word cut at just its typed bars.
spec fn are_typed(written: [u8], casing: Casing, typed: [Part]) -> Bool {
  spellings(typed) == between_bars(written) and every part in typed {
    part.letters.size > 0 and letters.are_as_written(part.letters, casing)
  }
}

pub spec fn has_cut_after(parts: [Part], start: [u8]) -> Bool {
  any count in 0..=parts.size { bytes_of(parts[..count]) == start }
}

proof fn letters_spell_the_parts(parts: [Part]) {
  claim letters.bytes_of(letters_of(parts)) == bytes_of(parts)
  claim spellings(parts).flat_map(piece => piece) == bytes_of(parts)

  if parts.size > 0 { letters_spell_the_parts(parts[..parts.size - 1]) }
}

fn cut_at_bars(written: Str, casing: Casing) -> List<Part> {
  claim bytes_of(result) == without_bars(written)
  claim are_typed(written, casing, result)

  proof splitting_drops_the_bars(written)
  var parts = List<Part>(), at = 0
  for piece in written.split(bar) {
    invariant bytes_of(parts) + _rest.remaining().flat_map(left => left) == without_bars(written)
    invariant every part in parts {
      part.letters.size > 0 and letters.are_as_written(part.letters, casing)
    }

    if not piece.is_empty() { parts.push(Part { letters: letters.of(piece, casing), at }) }
    at += piece.size + 1
  }

  parts
}

proof fn bar_ends_typed_parts(written: [u8], casing: Casing, typed: [Part], at: Int) {
  require are_typed(written, casing, typed), 0 <= at < written.size, written[at] == bar

  spec before = between_bars(written[..at])
  claim before.size <= typed.size and bytes_of(typed[..before.size]) == without_bars(written[..at])

  prove written == written[..at] + [bar] + written[at + 1..]

  // The pieces before this bar are the word's first pieces, so the parts made of them end at it.
  prove between_bars(written) == before + between_bars(written[at + 1..])

  splitting_drops_the_bars(written[..at])
  filter_flat_map(written[..at].parts(bar), piece => piece.size > 0, piece => piece)
  prove spellings(typed[..before.size]) == before
  letters_spell_the_parts(typed[..before.size])
}

fn is_cut(parts: [Part], count: Size) -> Bool {
  claim result == are_cut_after(parts, count)

  var before = 0
  for part in parts {
    if before == count { return true }
    before += part.letters.size
  }

  before == count
}

// Whether `parts` are `typed`, cut where `cuts` says too, and nowhere else.
spec fn adds_cuts(typed: [Part], cuts: [Size], parts: [Part]) -> Bool {
  letters_of(parts) == letters_of(typed)
    and (every part in parts { part.letters.size > 0 })
    and every count in 0..=letters_of(typed).size {
      are_cut_after(parts, count)
        == (are_cut_after(typed, count) or any cut in cuts { cut == count })
    }
}

fn cut_after_each(take uncut: List<Part>, cuts: [Size]) -> List<Part> {
  proved require every part in uncut { part.letters.size > 0 }
  claim adds_cuts(old uncut, cuts, result)

  var parts = take uncut
  for cut in cuts { cut_after(edit parts, cut) }

  parts
}

// Does nothing if there's already a cut after `count` letters.
fn cut_after(edit parts: List<Part>, count: Size) {
  proved require every part in parts { part.letters.size > 0 }
  claim letters_of(parts) == letters_of(old parts) and every part in parts { part.letters.size > 0 }
  claim every other in 0..=letters_of(parts).size {
    are_cut_after(parts, other) == (are_cut_after(old parts, other) or other == count)
  }

  var before = 0
  for at in 0..parts.size {
    invariant parts == old parts and before == letters_of(parts[..at]).size
    invariant count > before or are_cut_after(parts, count)

    size = count - before
    if 0 < size < parts[at].letters.size {
      halves = parts[at].halves(size)
      prove parts == parts[..at] + [parts[at]] + parts[at + 1..]
      proof halving_adds_one_cut(parts[..at], parts[at], halves, parts[at + 1..])
      parts = parts[..at] + halves + parts[at + 1..]
      return
    }

    before += parts[at].letters.size
  }
}

fn Part.halves(self, size: Size) -> List<Part> {
  require size <= @letters.size

  first = @letters[..size]
  [
    Part { letters: first, at: @at },
    Part { letters: @letters[size..], at: @at + letters.spelled(first).size },
  ]
}

proof fn halving_adds_one_cut(before: [Part], part: Part, halves: [Part], after: [Part]) {
  require halves.size == 2, halves[0].letters + halves[1].letters == part.letters
  claim every count: Int {
    are_cut_after(before + halves + after, count)
      == (are_cut_after(before + [part] + after, count)
        or count == letters_of(before).size + halves[0].letters.size)
  } by {
    prove halves == [halves[0]] + [halves[1]]
    cuts_join(before + halves, after, count)
    cuts_join(before, halves, count)
    cuts_join([halves[0]], [halves[1]], count - letters_of(before).size)
    cuts_join(before + [part], after, count)
    cuts_join(before, [part], count)
    cuts_of_one(part, count - letters_of(before).size)
    cuts_of_one(halves[0], count - letters_of(before).size)
    cuts_of_one(halves[1], count - letters_of(before).size - halves[0].letters.size)
  }
}

proof fn cuts_of_one(part: Part, count: Int) {
  claim are_cut_after([part], count) == (count == 0 or count == part.letters.size)
}

proof fn cuts_join(first: [Part], second: [Part], count: Int) {
  claim are_cut_after(first + second, count)
    == (are_cut_after(first, count) or are_cut_after(second, count - letters_of(first).size))

  prove every whole in 0..=second.size {
    letters_of((first + second)[..first.size + whole]).size
      == letters_of(first).size + letters_of(second[..whole]).size
  }
}
