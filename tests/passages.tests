import syllables { Description, Language, MarkInText, Marks, Undivided }

const sample = Description {
  vowels: "a e i o u",
  accented_vowels: "é",
  consonants: "b c l m n r s",
  opening_clusters: "br",
  default_stress: :from_end(2),
}

test "what's between the words is kept" {
  expect Language(sample).mark("¿Mirélo?  'Luna', 12\r\nsobre-mesa 🌙")
    == "¿Mi·ˈré·lo?  'ˈLu·na', 12\r\nˈso·bre-ˈme·sa 🌙"
  expect Language(sample).mark("") == ""
}

test "a bar fixes a boundary only between letters" {
  expect Language(sample).mark("|sob|re | luna|") == "|ˈsob·re | ˈlu·na|"
}

test "a word that can't be divided is left as it was, and the rest are marked" {
  report = Language(sample).mark_and_report("la mb|ira suena, niño")
  expect report.marked == "ˈla mb|ira su·ˈe·na, niño"
  expect report.undivided.map(word => word.written) == ["mb|ira", "niño"]
  expect Language(sample).mark("la mbira, niño") fails Undivided { written: "mbira", .. }
}

test "an apostrophe or a soft hyphen doesn't cut a word in two" {
  word = each("sa'ma", "sa’ma", "sa\u{ad}ma")
  expect Language(sample).mark("{word}.") fails Undivided { problems: [_], .. }
  expect Language(sample).divide_text("{word}.").map(piece => Text(piece.written())) == [word, "."]
  expect Language(sample).mark("sa\u{200b}ma") == "ˈsa\u{200b}ˈma"
}

test "a sign that the description uses is a letter" {
  described = Description { ..sample, consonants: "b c l m n r s 7", letter_groups: "c'" }
  expect Language(described).mark("7ac'a mac'") == "ˈ7a·c'a ˈmac'"
}

test "a text that has a mark anywhere can only be marked with others" {
  expect Language(sample).mark("luna · sol") fails MarkInText { mark: '·' }
  expect Language(sample).mark("luna · sol", Marks { boundary: '-' }) == "ˈlu-na · ˈsol"
}

test "the pieces spell the text" (text: Text) {
  expect Language(sample).divide_text(text).map(piece => Text(piece.written())).join("") == text
}

test "a long text, a long word and a long cluster" {
  language = Language(sample)
  expect language.mark("sobre ".repeat(20_000)) == "ˈso·bre ".repeat(20_000)
  expect language.divide("bra".repeat(20_000)).syllables.size == 20_000
  expect language.mark("a{"b".repeat(50_000)}ra") == "ˈa{"b".repeat(49_999)}·bra"
}
