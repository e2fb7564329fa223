// A slow, plain reading of the spec, for agreement.tests to compare the package with. It calls
// nothing of the package's, and reads a description whose letters are single, small characters.

import syllables { Description, Place, Problem, Reason, StressRule, Syllable }

// A letter as its description has it, and as it was typed, `at` bytes into its word.
pub data Typed { plain: Char, text: Text, at: Size }

pub fn text_of(letters: [Typed]) -> Text { letters.map(letter => letter.text).join("") }
fn plain_of(letters: [Typed]) -> Text { letters.map(letter => "{letter.plain}").join("") }

data Sound { letters: List<Typed>, is_core: Bool }
data Shape { opening: List<Sound>, core: Sound, closing: List<Sound> }

fn letters_of(run: [Sound]) -> List<Typed> { run.flat_map(sound => sound.letters) }
fn lists(list: Str, letters: [Typed]) -> Bool { list.words().has(plain_of(letters)) }

fn is_vowel(described: Description, letters: [Typed]) -> Bool {
  lists(described.vowels, letters)
    or lists(described.long_vowels, letters)
    or lists(described.accented_vowels, letters)
    or lists(described.vowel_pairs, letters)
}

fn is_consonant(described: Description, letters: [Typed]) -> Bool {
  lists(described.consonants, letters)
    or lists(described.syllabic_consonants, letters)
    or lists(described.letter_groups, letters)
}

fn is_known(described: Description, letters: [Typed]) -> Bool {
  is_vowel(described, letters) or is_consonant(described, letters)
}

fn is_group_before(described: Description, letters: [Typed], next: Char?) -> Bool {
  next is some(c) and described.conditional_groups.words().has("[{plain_of(letters)}]{c}")
}

// A word's letters without its bars, and the number of them that comes before each bar.
fn take_out_bars(word: [Typed]) -> (List<Typed>, List<Int>) {
  var letters = List<Typed>(), bars = List<Int>()
  for letter in word {
    if letter.plain == '|' { bars.push(letters.size) } else { letters.push(letter) }
  }

  (letters, bars)
}

// Cuts a word at its bars, and at those of the longest described beginning. One of those is left
// out if a bar is typed inside the entry, with none of the word's cores between the two.
fn parts(described: Description, word: [Typed]) -> List<List<Typed>> {
  (letters, typed) = take_out_bars(word)
  fitting = described.fixed_boundaries.words()
    .filter(entry => plain_of(letters).starts_with(entry.replace("|", "")))
    .map(entry => entry.char_list().map(c => Typed { plain: c, text: "", at: 0 }))
    .sorted_by(entry => entry.count(letter => letter.plain != '|'))

  (entry, fixed) = take_out_bars(fitting.last() else [])
  one_sound = bracketed(described, letters, typed + fixed)
  in_core = cut_at(letters, fixed)
    .flat_map(piece => sounds(described, piece, one_sound))
    .flat_map(sound => {
      is_before_bar = typed.any(at => at > 0 and sound.letters.last() == letters[at - 1])
      if is_before_bar and not sound.is_core {
        split(described, sound.letters, [], none)
      } else {
        [sound]
      }
    })
    .flat_map(sound => sound.letters.map(_ => sound.is_core))

  kept = fixed.filter(cut => not typed.any(other => {
    0 < other < entry.size and not in_core[min(cut, other)..max(cut, other)].has(true)
  }))

  cut_at(letters, typed + kept)
}

fn cut_at(letters: [Typed], boundaries: [Int]) -> List<List<Typed>> {
  var found = List<List<Typed>>()
  for at, letter in letters {
    if at == 0 or boundaries.has(at) { found.push([]) }
    found[found.size - 1].push(letter)
  }

  found
}

// The letters that the longest fitting entry brackets. There are none if one of the `boundaries` is
// inside the brackets, or between a bracketed group and the next letter.
fn bracketed(described: Description, letters: [Typed], boundaries: [Int]) -> List<Typed> {
  fitting = described.fixed_sounds.words()
    .filter(entry => plain_of(letters).starts_with(entry.replace("[", "").replace("]", "")))
    .map(entry => entry.char_list())

  entry = fitting.max_by(signs => signs.size) else return []
  start = entry.find('[') else panic("an entry has brackets")
  end = (entry.find(']') else panic("an entry has brackets")) - 1
  is_group = not is_vowel(described, [letters[start]])
  if boundaries.any(at => start < at < end or (is_group and at == end and end < letters.size)) {
    return []
  }

  letters[start..end]
}

// The sounds of each part of a word.
fn runs(described: Description, word: [Typed]) -> List<List<Sound>> {
  all = parts(described, word)
  boundaries = List.filled_by(all.size, count => all[..count].sum(part => part.size))
  fixed = bracketed(described, take_out_bars(word).0, boundaries)
  all.map(part => sounds(described, part, fixed))
}

// `fixed` are the letters of the word that are bracketed, which may be in another part. `after` is
// a letter to suppose after the last one.
fn split(described: Description, part: [Typed], fixed: [Typed], after: Char?) -> List<Sound> {
  listed = "{described.vowel_pairs} {described.letter_groups} {described.conditional_groups}"
  longest = listed.words().map(entry => entry.char_count()).max() else 1
  var run = List<Sound>(), rest = part
  while not rest.is_empty() {
    if fixed.has(rest[0]) {
      run.push(Sound { letters: fixed, is_core: is_vowel(described, fixed[..1]) })
      rest = rest[fixed.size..]
      continue
    }

    var size = min(longest, rest.find_where(letter => fixed.has(letter)) else rest.size)
    while size > 1
        and not is_known(described, rest[..size])
        and not is_group_before(described, rest[..size], rest.get(size)?.plain else after) {
      size -= 1
    }

    run.push(Sound { letters: rest[..size], is_core: is_vowel(described, rest[..size]) })
    rest = rest[size..]
  }

  run
}

fn sounds(described: Description, part: [Typed], fixed: [Typed]) -> List<Sound> {
  var run = split(described, part, fixed, none)
  before_vowel = copy run[..run.find_where(sound => sound.is_core) else 0]
  for at in 0..run.size {
    if at < before_vowel.size and may_open_word(described, before_vowel) { continue }
    is_near_core = run[max(at - 1, 0)..min(at + 2, run.size)].any(sound => sound.is_core)
    if lists(described.syllabic_consonants, run[at].letters) and not is_near_core {
      run[at].is_core = true
    }
  }

  run
}

// A fixed sound is only in a cluster whose letters could be read that way without it.
fn lists_cluster(described: Description, list: Str, run: [Sound]) -> Bool {
  lists(list, letters_of(run)) and " {described.conditional_groups}".chars.any(after => {
    unfixed = split(described, letters_of(run), [], after)
    unfixed.map(sound => sound.letters) == run.map(sound => sound.letters)
  })
}

fn may_open(described: Description, run: [Sound]) -> Bool {
  run.is_empty()
    or lists_cluster(described, described.opening_clusters, run)
    or (run.size == 1 and not lists_cluster(described, described.closing_only, run))
}

fn may_open_word(described: Description, run: [Sound]) -> Bool {
  may_open(described, run) or lists_cluster(described, described.word_openings, run)
}

fn may_close(described: Description, run: [Sound]) -> Bool {
  closings = described.closings else return true
  run.is_empty() or lists_cluster(described, closings, run)
}

// A later syllable starts at the first place, after the core before it, from which it may open.
fn shapes(described: Description, run: [Sound]) -> List<Shape> {
  var cores = List<Int>(), starts = List<Int>()
  for at, sound in run {
    if not sound.is_core { continue }
    var start = (cores.last() else -1) + 1
    while start > 0 and not may_open(described, run[start..at]) { start += 1 }
    cores.push(at)
    starts.push(start)
  }

  starts.push(run.size)
  List.filled_by(cores.size, n => Shape {
    opening: run[starts[n]..cores[n]],
    core: run[cores[n]],
    closing: run[cores[n] + 1..starts[n + 1]],
  })
}

fn problem(run: [Sound], reason: Reason) -> Problem {
  Problem { cluster: text_of(letters_of(run)), at: run[0].letters[0].at, reason }
}

fn problems_in_part(described: Description, run: [Sound]) -> List<Problem> {
  unknown = run.filter(sound => sound.letters.size == 1 and not is_known(described, sound.letters))
  if not unknown.is_empty() {
    return unknown.map(sound => problem([sound], :unknown_letter))
  }

  shared = shapes(described, run)
  first = shared.first() else return [problem(run, :no_core)]
  var found = List<Problem>()
  if not may_open_word(described, first.opening) {
    found.push(problem(first.opening, :cannot_open))
  }

  for at, shape in shared {
    if may_close(described, shape.closing) { continue }
    if shared.get(at + 1) is some(next) {
      found.push(problem(shape.closing + next.opening, :cannot_divide))
    } else {
      found.push(problem(shape.closing, :cannot_close))
    }
  }

  found
}

pub fn problems(described: Description, word: [Typed]) -> List<Problem> {
  all = runs(described, word)
  if all.is_empty() {
    return [Problem { cluster: text_of(word), at: 0, reason: :no_core }]
  }

  all.flat_map(run => problems_in_part(described, run))
}

fn Sound.has_one_of(self, list: Str) -> Bool { @letters.any(letter => lists(list, [letter])) }

fn is_heavy(described: Description, shape: Shape) -> Bool {
  weights = described.heavy_with
  (weights.has(:long_vowel) and shape.core.has_one_of(described.long_vowels))
    or (weights.has(:vowel_pair) and shape.core.letters.size > 1)
    or (weights.has(:closing) and shape.closing.size > 0)
}

fn index(place: Place, count: Int) -> Int {
  match place {
    :from_start(nth) => nth - 1
    :from_end(nth) => count - nth
  }
}

// `heavy` says which of the word's syllables are.
fn stresses(rule: StressRule, word: [Typed], heavy: [Bool], at: Int) -> Bool {
  match rule {
    :if_heavy(place) => at == index(place, heavy.size) and heavy[at]
    :if_word_ends_in(endings, place) => {
      plain = plain_of(word).replace("|", "")
      at == index(place, heavy.size) and endings.words().any(ending => plain.ends_with(ending))
    }
    :first_heavy => heavy[at] and not heavy[..at].has(true)
    :last_heavy => heavy[at] and not heavy[at + 1..].has(true)
  }
}

fn stressed_by_rules(described: Description, word: [Typed], heavy: [Bool]) -> Int {
  for rule in described.stress_rules {
    for at in 0..heavy.size {
      if stresses(rule, word, heavy, at) { return at }
    }
  }

  index(described.default_stress, heavy.size).clamp(0, heavy.size - 1)
}

// The first vowel of the longest listed ending that a word has.
fn ending_vowel(described: Description, word: [Typed]) -> Typed? {
  letters = take_out_bars(word).0
  for start in 0..letters.size {
    if lists(described.stressed_endings, letters[start..]) {
      return letters[start..].first_where(letter => is_vowel(described, [letter]))
    }
  }

  none
}

// Divides a word that has no problems.
pub fn divide(described: Description, word: [Typed]) -> List<Syllable> {
  shared = runs(described, word).flat_map(run => shapes(described, run))
  var found = shared.map(shape => Syllable {
    opening: text_of(letters_of(shape.opening)),
    core: text_of(shape.core.letters),
    closing: text_of(letters_of(shape.closing)),
    is_heavy: is_heavy(described, shape),
    is_accented: shape.core.has_one_of(described.accented_vowels),
    is_stressed: shape.core.has_one_of(described.accented_vowels),
  })

  if ending_vowel(described, word) is some(vowel) {
    for at, shape in shared {
      if letters_of(shape.opening + [shape.core] + shape.closing).has(vowel) {
        found[at].is_stressed = true
      }
    }
  } else if not word.any(letter => lists(described.accented_vowels, [letter])) {
    at = stressed_by_rules(described, word, found.map(syllable => syllable.is_heavy))
    found[at].is_stressed = true
  }

  found
}

pub fn marked(word: [Syllable]) -> Text {
  word.map(s => "{if s.is_stressed { "ˈ" } else { "" }}{s.opening}{s.core}{s.closing}").join("·")
}

// The made-up texts have just these signs, and letters.
pub const separators = " -,7\u{200b}"
pub const joiners = "|'’\u{ad}\u{2060}\u{200d}\u{3164}"

// A word, or all that lies between two.
pub data Stretch { is_word: Bool, letters: List<Typed> }

fn begins_with_letter(signs: [Typed]) -> Bool {
  first = signs.first_where(sign => not joiners.contains(sign.text)) else return false
  not separators.contains(first.text)
}

// A sign is in a word if, passing over joiners, it has a letter each way. It may be both itself.
pub fn stretches(text: [Typed]) -> List<Stretch> {
  var found = List<Stretch>(), start = 0
  for at, sign in text {
    is_word = begins_with_letter(text[..at + 1].reversed()) and begins_with_letter(text[at..])
    if found.last()?.is_word != is_word {
      found.push(Stretch { is_word, letters: [] })
      start = sign.at
    }

    found[found.size - 1].letters.push(Typed { ..sign, at: sign.at - start })
  }

  found
}
