fn key(text: Str, casing: Casing = :usual) -> Text { keys_in(text, casing).join("") }

test "a letter keeps its combining accent" {
  expect of("ca\u{301}s", :usual).map(letter => letter.text) == ["c", "a\u{301}", "s"]
}

test "case and the way that an accent is typed don't change a key" {
  expect key("CAFE\u{301}") == "café"
  expect key("ΟΔΌΣ") == key("οδός")
  expect key("İ") == "i" and key("I\u{307}") == "i"
  expect key("é") != key("e")
}

test "only a plain I has another key in Turkish" {
  expect key("IİÎI\u{307}I\u{302}ıi") == "iiîiîıi"
  expect key("IİÎI\u{307}I\u{302}ıi", :turkish) == "ıiîiîıi"
}

test "no accent becomes a letter of its own in a key" {
  marks = unicode.category_ranges("M") else panic("Unicode has marks")
  for range in marks.chunks(2) {
    for code in range[0]..=range[1] {
      text = "ᾱ{Char.of(u32(code)) else panic("a mark is a character")}"
      expect of(key(text), :usual).size == of(text, :usual).size
    }
  }
}

test "the letters spell the text" (text: Text, casing: Casing) {
  expect spelled(of(text, casing)) == text
}
