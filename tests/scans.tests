import syllables { Description, Language, Line, Mistake }
import ../samples { latin, spanish }
import ./helpers { expect_refused, scanned, stresses }

fn lines_of(text: Str) -> List<Text> { Language(spanish).scan(text).map(line => line.written) }

// Each sung syllable, with a + between the written ones that make it.
fn sung(line: Line) -> Text {
  line.sung.map(note => note.syllables.map(syllable => syllable.text()).join("+")).join(" ")
}

test "a line ends at a line feed, a carriage return or the pair of them" {
  expect lines_of("uno\ndos\rtres\r\ncuatro") == ["uno", "dos", "tres", "cuatro"]
  expect lines_of("uno\n\rdos\r\r\ntres") == ["uno", "", "dos", "", "tres"]
  expect lines_of("\u{feff}uno\u{c}dos\u{2028}tres") == ["\u{feff}uno\u{c}dos\u{2028}tres"]
}

test "a final line break starts no new line" {
  line_break = each("\n", "\r", "\r\n")
  expect lines_of("sol{line_break}") == ["sol"]
  expect lines_of(line_break) == [""]
  expect lines_of("") == []
}

test "each line has its own count" {
  expect Language(spanish).scan("la casa\r\n\r\nalta\n").map(line => line.count) == [3, 0, 2]
  expect scanned("vīta aeterna est", latin).count == 6
  expect scanned(" ¡...! | ").count == 0
}

test "a line with an undivided word lists it and has no count, but its other words are scanned" {
  line = scanned("mi whisky añejo")
  expect line.undivided.map(word => word.written) == ["whisky"]
  expect line.count is none and line.measure is none and not line.has_digit
  expect sung(line) == "mi a ñe jo"
}

test "a line with a digit of any script has no count, but its words are scanned" {
  line = scanned("tengo {each("3", "٣", "३", "３", "𝟛", "3\u{fe0f}\u{20e3}")} años")
  expect line.has_digit and line.count is none and line.measure is none and line.undivided == []
  expect sung(line) == "ten go a ños"
  expect scanned("1999").count is none
}

test "only a decimal digit that isn't a letter of a divided word is a digit" {
  expect scanned("sol {each("²", "½", "Ⅳ")}").count == 1
  with_seven = Description { ..spanish, consonants: "7 {spanish.consonants}" }
  expect scanned("ma7a", with_seven).count == 2
  expect scanned("ma7a {each("77", "8")}", with_seven).has_digit
}

test "a weak word has no stress, whatever its case or its bars" {
  expect stresses(scanned("en tu balcón sus nidos a colgar,")) == [4, 6, 10]
  expect stresses(scanned("{each("para", "PARA", "pa|ra", "|Pa||ra|")} ti")) == [3]
  expect stresses(scanned("parar té")) == [2, 3]
}

test "a weak word is stressed if it's the last word of its line" {
  expect stresses(scanned("no sé para{each("", "...", " 3")}")) == [1, 2, 3]
  expect stresses(scanned("de whisky")) == []
  expect Language(spanish).scan("de la\nde la").map(line => stresses(line)) == [[2], [2]]
}

test "a weak word matches however its accents are typed, and in the language's own casing" {
  listed = each("dē", "DE\u{304}")
  typed = each("DĒ", "de\u{304}")
  expect stresses(scanned("{typed} de rē", Description { ..latin, weak_words: listed })) == [2, 3]

  turkish = Description { ..latin, vowels: "a e i ı", vowel_pairs: "", weak_words: "MI" }
  described = Description { ..turkish, fixed_boundaries: "", fixed_sounds: "" }
  expect stresses(scanned("mı MI mi Mİ ne", described)) == [3, 4, 5]
}

test "mistakes in weak words" {
  (weak_words, entry, mistake) = each(
    ("él", "él", Mistake.weak_with_accent),
    ("de E\u{301}L", "E\u{301}L", Mistake.weak_with_accent),
    ("de, la", "de,", Mistake.has_comma),
    ("pa|ra", "pa|ra", Mistake.has_bar),
    ("ça", "ça", Mistake.unknown_letter),
  )

  expect_refused(Description { ..spanish, weak_words }, "weak_words", entry, mistake)
}

test "the measure counts past the last stress, if the description says how far" {
  (count_past_stress, sharp, dactylic) = each((some(1), 11, 4), (some(0), 10, 3), (none, 10, 5))
  described = Description { ..spanish, count_past_stress }
  line = scanned("en tu balcón sus nidos a colgar,", described)
  expect line.count == 10 and line.measure == sharp
  bird = scanned("canta el pájaro", described)
  expect bird.count == 5 and bird.measure == dactylic
  expect scanned("vīta aeterna est", latin).measure == 6
}

test "a line with no words or digits measures 0" {
  expect Language(spanish).scan("\n¡...!\nde").map(line => line.measure) == [0, 0, 2]
}

test "the measure can count any distance past the stress" {
  expect scanned("sol", Description { ..spanish, count_past_stress: 1 << 56 }).measure
    == (1 << 56) + 1
}

test "vowels that meet across two words are one sung syllable" {
  line = scanned("Puedo escribir los versos más tristes esta noche.")
  expect sung(line) == "Pue do+es cri bir los ver sos más tris tes es ta no che"
  expect line.count == 14 and line.measure == 14 and stresses(line) == [1, 4, 6, 8, 9, 11, 13]
}

test "a joined syllable is stressed if any of its written ones is" {
  line = scanned("EL té es pa|ra él")
  expect sung(line) == "EL té+es pa ra+él"
  expect line.count == 4 and line.measure == 5 and stresses(line) == [2, 4]
}

test "joins chain through words of one syllable" {
  line = scanned("Volvió a Europa")
  expect sung(line) == "Vol vió+a+Eu ro pa" and line.count == 4 and stresses(line) == [2, 3]
}

test "words are only joined if the description says so" {
  expect sung(scanned("vīta aeterna est", latin)) == "vī ta ae ter na est"
  expect sung(scanned("la hora", Description { ..spanish, joins_words: false })) == "la ho ra"
}

test "only a single silent consonant may stand on each side of a join" {
  expect sung(scanned("la Hora")) == "la+Ho ra"
  expect sung(scanned("OH alma, oh hora")) == "OH+al ma+oh+ho ra"
  expect scanned(each("la chica", "hoy es ya", "el alma")).count == 3

  described = Description { ..spanish, silent_letters: "H ll s", closings: none }
  expect sung(scanned("la llama", described)) == "la+lla ma"
  expect scanned(each("la lana", "ohh alma", "ohs alma"), described).count == 3
}

test "a gap needs white space for a join, and punctuation doesn't stop one" {
  expect scanned("en tierra, en humo, en polvo, en sombra, en nada.").count == 11
  expect sung(scanned("la{each("\t", "\u{a0}", "\u{2028}", "» —¿", "' '")}ola")) == "la+o la"
  expect sung(scanned("po-e{each("-", ",", "\u{200b}")}a")) == "po e a"
}

test "a bar, a digit, an undivided word or a line break stops a join" {
  gap = each(" | ", "| ", " |", " 3 ", "٣ ", " whisky ", " ça ")
  expect sung(scanned("la{gap}ola")) == "la o la"
  expect Language(spanish).scan("la {each("\n", "\r")} ola").map(line => line.count) == [1, 2]
}

test "an unjoined beginning keeps a word from the one before it, and not from the one after" {
  word =
    each("hierba", "HIÉRVELO", "hie\u{301}rvelo", "hi|ato", "huerta", "huésped", "huía", "hiato")
  expect scanned("la {word}").count == 1 + Language(spanish).divide(word).syllables.size
  expect sung(scanned("la hierba alta")) == "la hier ba+al ta"
  expect sung(scanned("la hija, la hu")) == "la+hi ja la+hu"
}

test "a linking word joins the word after it if it can, and otherwise the one before" {
  expect sung(scanned("tierra y sol")) == "tie rra+y sol"
  expect sung(scanned("tierra Y agua")) == "tie rra Y+a gua"
  expect sung(scanned("tierra y | agua")) == "tie rra+y a gua"
  expect sung(scanned("tierra y hierba")) == "tie rra+y hier ba"
  expect sung(scanned("tierra y o agua")) == "tie rra+y o+a gua"
  expect sung(scanned("tierra oh agua")) == "tie rra+oh+a gua"

  described = Description { ..spanish, linking_words: "AÚN ahí" }
  expect sung(scanned("va a|hi\u{301} algo", described)) == "va a hi\u{301}+al go"
}

test "mistakes in the lists for joins, whether or not words are joined" {
  described = Description { ..spanish, joins_words: each(true, false) }
  expect_refused(
    Description { ..described, linking_words: "ç" },
    "linking_words",
    "ç",
    :unknown_letter,
  )

  for (entry, mistake) in [("hi|e", Mistake.has_bar), ("hç", Mistake.unknown_letter)] {
    changed = Description { ..described, unjoined_beginnings: entry }
    expect_refused(changed, "unjoined_beginnings", entry, mistake)
  }

  for entry in "a ai hr ç".words() {
    mistake: Mistake = if entry == "ç" { :unknown_letter } else { :not_one_consonant }
    expect_refused(
      Description { ..described, silent_letters: entry },
      "silent_letters",
      entry,
      mistake,
    )
  }
}

test "a listed word or beginning may have a letter that's only in a group" {
  described = Description { ..latin, joins_words: true, silent_letters: "qu", weak_words: "que" }
  expect sung(scanned("ea quae", described)) == "e a+quae"
  expect sung(scanned("ea quae", Description { ..described, unjoined_beginnings: "q" }))
    == "e a quae"
}

test "a long chain of joins, a long run of linking words and a long poem" {
  expect scanned("a ".repeat(20_000)).count == 1
  expect scanned("y ".repeat(20_000)).count == 10_000
  expect Language(spanish).scan("la hora\r".repeat(10_000)).sum(line => line.sung.size) == 20_000
}
