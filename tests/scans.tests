import syllables { Description, DescriptionError, Language, Line, Mistake }
import ../samples { latin, spanish }

fn scanned(text: Str, described: Description = spanish) -> Line {
  [line] = Language(described).scan(text) else panic("the text is one line")
  line
}

fn lines_of(text: Str) -> List<Text> { Language(spanish).scan(text).map(line => line.written) }

// Each sung syllable, with a + between the written ones that make it.
fn sung(line: Line) -> Text {
  line.sung.map(note => note.syllables.map(syllable => syllable.text()).join("+")).join(" ")
}

// The positions of the stressed sung syllables, counting from 1.
fn stresses(line: Line) -> List<Int> {
  List.filled_by(line.sung.size, at => at + 1).filter(nth => line.sung[nth - 1].is_stressed())
}

fn expect_refused(described: Description, field: Text, entry: Text, mistake: Mistake) {
  expect Language(described) fails DescriptionError(error)
    and error == DescriptionError { field, entry, mistake }
}

test "a line ends at a line feed, a carriage return or the pair of them" {
  expect lines_of("uno\ndos\rtres\r\ncuatro") == ["uno", "dos", "tres", "cuatro"]
  expect lines_of("uno\n\rdos\r\r\ntres") == ["uno", "", "dos", "", "tres"]
  expect lines_of("\u{feff}uno\u{c}dos\u{2028}tres") == ["\u{feff}uno\u{c}dos\u{2028}tres"]
}

test "a final line break starts no new line" {
  line_break = each("\n", "\r", "\r\n")
  expect lines_of("sol{line_break}") == ["sol"]
  expect lines_of(line_break) == [""]
  expect lines_of("") == []
}

test "each line has its own count" {
  expect Language(spanish).scan("la casa\r\n\r\nalta\n").map(line => line.count) == [3, 0, 2]
  expect scanned("vīta aeterna est", latin).count == 6
  expect scanned(" ¡...! | ").count == 0
}

test "a line with an undivided word lists it and has no count, but its other words are scanned" {
  line = scanned("mi whisky añejo")
  expect line.undivided.map(word => word.written) == ["whisky"]
  expect line.count is none and line.measure is none and not line.has_digit
  expect sung(line) == "mi a ñe jo"
}

test "a line with a digit of any script has no count, but its words are scanned" {
  line = scanned("tengo {each("3", "٣", "३", "３", "𝟛", "3\u{fe0f}\u{20e3}")} años")
  expect line.has_digit and line.count is none and line.measure is none and line.undivided == []
  expect sung(line) == "ten go a ños"
  expect scanned("1999").count is none
}

test "only a decimal digit that isn't a letter of a divided word is a digit" {
  expect scanned("sol {each("²", "½", "Ⅳ")}").count == 1
  with_seven = Description { ..spanish, consonants: "7 {spanish.consonants}" }
  expect scanned("ma7a", with_seven).count == 2
  expect scanned("ma7a {each("77", "8")}", with_seven).has_digit
}

test "a weak word has no stress, whatever its case or its bars" {
  expect stresses(scanned("en tu balcón sus nidos a colgar,")) == [4, 6, 10]
  expect stresses(scanned("{each("para", "PARA", "pa|ra", "|Pa||ra|")} ti")) == [3]
  expect stresses(scanned("parar té")) == [2, 3]
}

test "a weak word is stressed if it's the last word of its line" {
  expect stresses(scanned("no sé para{each("", "...", " 3")}")) == [1, 2, 3]
  expect stresses(scanned("de whisky")) == []
  expect Language(spanish).scan("de la\nde la").map(line => stresses(line)) == [[2], [2]]
}

test "a weak word matches however its accents are typed, and in the language's own casing" {
  listed = each("dē", "DE\u{304}")
  typed = each("DĒ", "de\u{304}")
  expect stresses(scanned("{typed} de rē", Description { ..latin, weak_words: listed })) == [2, 3]

  turkish = Description { ..latin, vowels: "a e i ı", vowel_pairs: "", weak_words: "MI" }
  described = Description { ..turkish, fixed_boundaries: "", fixed_sounds: "" }
  expect stresses(scanned("mı MI mi Mİ ne", described)) == [3, 4, 5]
}

test "mistakes in weak words" {
  (weak_words, entry, mistake) = each(
    ("él", "él", Mistake.weak_with_accent),
    ("de E\u{301}L", "E\u{301}L", Mistake.weak_with_accent),
    ("de, la", "de,", Mistake.has_comma),
    ("pa|ra", "pa|ra", Mistake.has_bar),
    ("ça", "ça", Mistake.unknown_letter),
  )

  expect_refused(Description { ..spanish, weak_words }, "weak_words", entry, mistake)
}

test "the measure counts past the last stress, if the description says how far" {
  (count_past_stress, sharp, dactylic) = each((some(1), 11, 4), (some(0), 10, 3), (none, 10, 5))
  described = Description { ..spanish, count_past_stress }
  line = scanned("en tu balcón sus nidos a colgar,", described)
  expect line.count == 10 and line.measure == sharp
  bird = scanned("son mil pájaros", described)
  expect bird.count == 5 and bird.measure == dactylic
  expect scanned("vīta aeterna est", latin).measure == 6
}

test "a line with no words or digits measures 0" {
  expect Language(spanish).scan("\n¡...!\nde").map(line => line.measure) == [0, 0, 2]
}

test "the measure can count any distance past the stress" {
  expect scanned("sol", Description { ..spanish, count_past_stress: 1 << 56 }).measure
    == (1 << 56) + 1
}
