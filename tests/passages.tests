import syllables { Description, Language, MarkInText, Marks, Problem, Undivided }
import unicode
import ../samples

const sample = Description {
  vowels: "a e i o u",
  accented_vowels: "é",
  consonants: "b c l m n r s",
  opening_clusters: "br",
  default_stress: :from_end(2),
}

fn pieces_of(language: Language, text: Str) -> List<Text> {
  language.divide_text(text).map(piece => Text(piece.written()))
}

fn chars_with(property: Str) -> List<Char> {
  ranges = unicode.property_ranges(property) else panic("Unicode has no such property")
  var chars = List<Char>()
  for range in ranges.chunks(2) {
    for code in range[0]..=range[1] {
      if Char.of(u32(code)) is some(c) { chars.push(c) }
    }
  }

  chars
}

// Marking a text.

test "what's between the words is kept" {
  expect Language(sample).mark("¿Mirélo?  'Luna', 12\r\nsobre-mesa 🌙")
    == "¿Mi·ˈré·lo?  'ˈLu·na', 12\r\nˈso·bre-ˈme·sa 🌙"
  expect Language(sample).mark("") == ""
}

test "the pieces spell the text" (text: Text) {
  expect pieces_of(Language(sample), text).join("") == text
}

test "a bar fixes a boundary only between letters" {
  expect Language(sample).mark("|sob|re | luna|") == "|ˈsob·re | ˈlu·na|"
  expect Language(samples.spanish).mark("Guiu guau guáu uno|dos") == "ˈGuiu ˈguau ˈguá·u u·ˈno·dos"
}

test "a word that can't be divided is left as it was, and the rest are marked" {
  report = Language(sample).mark_and_report("la mb|ira suena, niño")
  expect report.marked == "ˈla mb|ira su·ˈe·na, niño"
  expect report.undivided.map(word => word.written) == ["mb|ira", "niño"]
  expect Language(sample).mark("la mbira, niño") fails Undivided { written: "mbira", .. }
}

test "every word that can't be divided is listed, each time that it's used" {
  words = List.filled_by(1_000, at => "mb{"a".repeat(at % 7)}")
  report = Language(sample).mark_and_report(words.join(" la "))
  expect report.undivided.map(word => word.written) == words
}

test "a text that has a mark anywhere can only be marked with others" {
  expect Language(sample).mark("luna · sol") fails MarkInText { mark: '·' }
  expect Language(sample).mark("luna · sol", Marks { boundary: '-' }) == "ˈlu-na · ˈsol"
}

// Where a word ends.

test "no letter of any script cuts a word in two" {
  language = Language(sample)
  for run in chars_with("Letter").chunks(100) {
    word = "sa{run.map(c => "{c}").join("")}ma"
    expect language.mark_and_report(word, Marks { stress: '*' }).undivided
        .map(found => found.written)
      == [word]
  }
}

test "a word in which a letter was lost to a wrong encoding is reported" {
  word = each("ma\u{fffd}ana", "mam\u{fffd}", "\u{fffd}nimo")
  expect Language(sample).mark("la {word}.") fails Undivided { problems: [_], .. }
  expect pieces_of(Language(sample), "{word}.") == [word, "."]
}

// Case_Ignorable has the signs that Unicode keeps inside a word, less five of Armenian and Hebrew
// that it counts as letters. Full stops, colons and a zero-width space do end a spoken word.
fn signs_inside_words() -> List<Char> {
  chars_with("Case_Ignorable").filter(c => not ".․﹒．:︓﹕：\u{200b}".char_list().has(c))
    + "\u{55a}\u{55b}\u{55c}\u{55e}\u{5f3}".char_list()
}

test "no sign that Unicode keeps inside a word cuts one in two" {
  language = Language(sample)
  expect signs_inside_words().filter(c => pieces_of(language, "sa{c}ma") != ["sa{c}ma"]) == []
}

test "a space, a digit or any other punctuation ends a word" {
  language = Language(sample)
  inside = signs_inside_words()
  for c in chars_with(each("White_Space", "Decimal_Number", "Punctuation")) {
    if inside.has(c) or c is '‛' | '′' { continue }  // These are typed for an apostrophe.
    expect pieces_of(language, "sa{c}ma") == ["sa", "{c}", "ma"]
  }
}

test "an apostrophe or a soft hyphen doesn't cut a word in two" {
  word = each("sa'ma", "sa’ma", "sa\u{ad}ma")
  expect Language(sample).mark("{word}.") fails Undivided { problems: [_], .. }
  expect pieces_of(Language(sample), "{word}.") == [word, "."]
  expect Language(sample).mark("sa\u{200b}ma") == "ˈsa\u{200b}ˈma"
}

test "a sign that's written inside a word doesn't cut it in two" {
  word = each("sa‘ma", "sa‛ma", "sa′ma", "sa´ma", "sa`ma", "sal·la", "sa՞ma", "sa\u{e000}ma")
  expect pieces_of(Language(sample), "‘{word}’") == ["‘", word, "’"]
  expect Language(sample).mark(word, Marks { boundary: '-' }) fails Undivided { problems: [_], .. }
}

test "no accent cuts a word in two, whether it's alone or on a described sign" {
  language = Language(Description { ..sample, vowels: "a @" })
  before = each("sa", "s@")
  for c in chars_with(each("Mark", "Modifier_Symbol")) {
    expect pieces_of(language, "{before}{c}ma") == ["{before}{c}ma"]
  }
}

test "an accent that's parted from its letter is reported, and neither cuts its word nor is lost" {
  accent = each("\u{301}", "\u{93e}", "\u{20dd}")  // One of each kind of combining mark.
  word = "sa{each("|", "'", "\u{ad}")}{accent}{each("", "bana")}"
  expect pieces_of(Language(sample), "{word} \u{301}") == [word, " \u{301}"]
  expect Language(sample).mark(word) fails Undivided { .. }
}

test "a sign that the description uses is a letter" {
  described = Description { ..sample, consonants: "b c l m n r s 7", letter_groups: "c'" }
  expect Language(described).mark("7ac'a mac'") == "ˈ7a·c'a ˈmac'"
  expect Language(Description { ..sample, letter_groups: "cs-" }).mark("macs-a") == "ˈma·cs-a"
}

test "a described sign with an accent that isn't described is reported" {
  language = Language(Description { ..sample, vowels: "a @" })
  expect language.mark("sam@la") == "sa·ˈm@·la"
  expect language.mark("sam@\u{301}la") fails Undivided { written: "sam@\u{301}la", .. }
}

// Invisible characters.

fn invisibles() -> List<Char> {
  chars_with("Default_Ignorable_Code_Point").filter(c => c != '\u{200b}')
}

test "an invisible character doesn't spoil the letter before it" {
  x = each("\u{200c}", "\u{200d}", "\u{fe0f}", "\u{34f}", "\u{ad}")
  spanish = Language(samples.spanish)
  expect spanish.mark("casa{x} {x}casa{x}") == "ˈca·sa{x} {x}ˈca·sa{x}"
  expect Marks {}.remove(spanish.mark("casa{x} {x}casa{x}")) == "casa{x} {x}casa{x}"
  expect spanish.mark_scan("la casa{x} alta").marked == "la ˈca·sa‿{x} ˈal·ta"
  expect spanish.scan("la casa{x} alta").map(line => (line.count, line.measure)) == [(4, 4)]
  expect spanish.mark("ca{x}sa") fails Undivided(word)
    and word.problems == [Problem { cluster: x, at: 2, reason: :unknown_letter }]

  german = Language(Description {
    vowels: "a e u",
    vowel_pairs: "au",
    consonants: "f g l {x}",
    default_stress: :from_start(1),
  })

  expect german.mark("Auf{x}lage") == "ˈAuf{x}·la·ge"
}

test "every invisible character is punctuation around a word, and is reported inside one" {
  language = Language(sample)
  for x in invisibles() {
    expect language.mark("{x}sal{x} {x} {x}{x}mire\u{301}{x}{x}")
      == "{x}ˈsal{x} {x} {x}{x}mi·ˈre\u{301}{x}{x}"

    problem = Problem { cluster: "{x}", at: 2, reason: :unknown_letter }
    whole = Undivided { written: "sa{x}ma", problems: [problem] }
    expect language.mark("sa{x}ma") fails Undivided(word) and word == whole
    expect language.mark_and_report("sa{x}ma").undivided == [whole]
  }
}

test "every invisible character can be described, alone or in a group" {
  for x in invisibles() {
    alone = Description { ..sample, consonants: "b r {x}" }
    expect Language(alone).mark("{x}ab{x}ra{x}a") == "{x}ab{x}·ˈra·{x}a"

    grouped = Description { ..sample, letter_groups: "s{x}", fixed_boundaries: "a|s{x}a" }
    expect Language(grouped).mark("as{x}a as{x}|a") == "ˈa·s{x}a ˈas{x}·a"
  }
}

test "whatever is beside an invisible character, it's treated as a soft hyphen is" {
  language = Language(sample)

  // Unicode has a different rule for attaching each of these to its neighbors.
  signs = "a |'\u{301}\u{93e}\u{600}\u{1100}\u{11a8}🌙".char_list()
  for x in "\u{200c}\u{200d}\u{fe0f}\u{115f}\u{1160}\u{3164}\u{e0061}".chars {
    for before in signs {
      for after in signs {
        found = language.mark_and_report("sa{before}{x}{after}")
        soft = language.mark_and_report("sa{before}\u{ad}{after}")
        expect found.marked == soft.marked.replace("\u{ad}", "{x}")
        expect found.undivided.map(word => "{word}")
          == soft.undivided.map(word => "{word}".replace("\u{ad}", "{x}"))
      }
    }
  }
}

// Large inputs.

test "a long text, a long word and a long cluster" {
  language = Language(sample)
  expect language.mark("sobre ".repeat(20_000)) == "ˈso·bre ".repeat(20_000)
  expect language.divide("bra".repeat(20_000)).syllables.size == 20_000
  expect language.mark("a{"b".repeat(50_000)}ra") == "ˈa{"b".repeat(49_999)}·bra"
}

test "a long run of accents is one letter, unless invisible characters part them" {
  language = Language(sample)
  expect language.mark("a{"\u{301}".repeat(50_000)}") fails Undivided { problems: [_], .. }
  expect language.mark("a{"\u{200d}\u{301}".repeat(50_000)}") fails Undivided(word)
    and word.problems.size == 100_000
}
