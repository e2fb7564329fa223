// The characters that show a word's syllables and stress.

// `boundary` goes between syllables, and `stress` before each stressed one, as in ca·ˈmi·no.
pub data Marks { boundary: Char = '·', stress: Char = 'ˈ' }

// The text already has one of the marks, so removing them again would damage it.
pub data MarkInText { mark: Char }

MarkInText is Shown {
  fn text(self) -> Text { "the text already has the mark {@mark}, so choose another" }
}

// Gives back the text that was marked.
pub fn Marks.remove(self, marked: Str) -> Text {
  var text = ""
  for c in marked.chars {
    if c != @boundary and c != @stress { text.push_char(c) }
  }

  text
}

internal fn Marks.require_absent(self, text: Str) fails MarkInText {
  for c in text.chars {
    if c == @boundary or c == @stress { fail MarkInText { mark: c } }
  }
}
