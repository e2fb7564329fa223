fn key(letters: [Letter]) -> Text { keys(letters).join("") }

test "a letter keeps its combining accent" {
  expect of("ca\u{301}s").map(letter => letter.text) == ["c", "a\u{301}", "s"]
}

test "case and the way that an accent is typed don't change a key" {
  expect key(of("CAFE\u{301}")) == "café"
  expect key(of("ΟΔΌΣ")) == key(of("οδός"))
  expect key(of("İ")) == "i" and key(of("I\u{307}")) == "i"
  expect key(of("é")) != key(of("e"))
}

test "no accent becomes a letter of its own in a key" {
  marks = unicode.category_ranges("M") else panic("Unicode has marks")
  for range in marks.chunks(2) {
    for code in range[0]..=range[1] {
      text = "ᾱ{Char.of(u32(code)) else panic("a mark is a character")}"
      expect of(key(of(text))).size == of(text).size
    }
  }
}

test "the letters spell the text" (text: Text) { expect spelled(of(text)) == text }
