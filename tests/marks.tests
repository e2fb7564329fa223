import syllables { Description, Language, MarkInText, Marks }

const sample = Description {
  vowels: "a i o",
  accented_vowels: "á",
  consonants: "c l m n",
  letter_groups: "l·l",
  default_stress: :from_end(2),
}

test "a word is marked between its syllables and before its stress" {
  language = Language(sample)
  expect language.divide("Camino").marked() == "Ca·ˈmi·no"
  expect language.divide("mano").marked() == "ˈma·no"
  expect language.divide("con").marked() == "ˈcon"
}

test "the caller may choose the marks" {
  marks = Marks { boundary: '-', stress: '\'' }
  expect Language(sample).divide("camino").marked(marks) == "ca-'mi-no"
  expect marks.remove("ca-'mi-no·") == "camino·"
}

test "removing the marks gives back the same bytes" {
  word = each("MAMÁ", "mama\u{301}", "aLoI")
  expect Marks {}.remove(Language(sample).divide(word).marked()) == word
}

test "a word that has a mark in it can only be marked with others" {
  word = Language(sample).divide("il·la")
  expect word.marked() fails MarkInText { mark: '·' }
  expect word.marked(Marks { boundary: '-', stress: 'a' }) fails MarkInText { mark: 'a' }
  expect word.marked(Marks { boundary: '-' }) == "ˈi-l·la"
}

test "a refusal names the mark" {
  word = Language(sample).divide("il·la")
  message = word.marked() catch e { "{e}" }
  expect message == "the text already has the mark ·, so choose another"
}
