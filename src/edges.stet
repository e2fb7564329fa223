// Finds where a word begins and ends in running text.

import unicode
import ./description { bar }
import ./language { Language }
import ./letters

// The claims say for themselves what a letter and a joiner are, so that a slip in `is_letter` or
// `is_joiner` breaks them.
spec fn is_letter_code(code: Int) -> Bool {
  any c: Char {
    Int(c) == code and unicode.is_letter(c) and not unicode.is_default_ignorable(c)
  }
}

spec fn is_joiner_code(code: Int) -> Bool {
  any c: Char {
    Int(c) == code
      and c != '\u{200b}'
      and (c is '|' | '\'' | '’' | '‘' | '‛' | '′' | '＇' | '·'
        or unicode.is_default_ignorable(c)
        or unicode.category(c) == :modifier_symbol)
  }
}

pub spec fn has_letter(text: [u8]) -> Bool {
  any code in utf8_chars(text) { is_letter_code(code) }
}

// Whether a letter comes next, with nothing but joiners before it.
pub spec fn continues_a_word(text: [u8]) -> Bool {
  codes = utf8_chars(text)
  any at, code in codes {
    is_letter_code(code) and every before in 0..at { is_joiner_code(codes[before]) }
  }
}

pub fn gap_size(language: Language, text: Str) -> Size {
  claim terminates
  claim result <= text.size and not has_letter(text.bytes[..result])
  claim result > 0 or text.size == 0 or is_letter(language, letters.first(text))

  var rest = text
  while not rest.is_empty() {
    grapheme = letters.first(rest)
    if is_letter(language, grapheme) { break }
    spec passed = text.bytes[..text.size - rest.size]
    proof utf8_chars_join(passed, grapheme)
    rest = rest[grapheme.size..]
  }

  text.size - rest.size
}

// A word ends with its last letter or accent, so a joiner only counts if one comes after it.
pub fn word_size(language: Language, text: Str) -> Size {
  claim terminates
  claim result <= text.size and not continues_a_word(text.bytes[result..])
  claim result > 0 or text.size == 0 or not is_letter(language, letters.first(text))

  var after_word = text, rest = text

  // The characters since the word's last letter.
  spec var passed = List<Int>()
  while not rest.is_empty() {
    invariant text.bytes[text.size - rest.size..] == rest.bytes
    invariant text.bytes[text.size - after_word.size..] == after_word.bytes
    invariant utf8_chars(after_word) == passed + utf8_chars(rest)
    invariant every code in passed { not is_letter_code(code) }
    invariant rest.size == text.size
      or after_word.size < text.size
      or not is_letter(language, letters.first(text))

    grapheme = letters.first(rest)
    proof utf8_chars_cut(rest, grapheme.size)
    rest = rest[grapheme.size..]
    spec passed += utf8_chars(grapheme)
    if is_letter(language, grapheme) or is_stray_accent(grapheme) {
      after_word = rest
      spec passed = []
    } else if not is_only_joiners(grapheme) {
      break
    }
  }

  text.size - after_word.size
}

// Any script's letters count, so that a foreign one is reported, and doesn't cut its word in two.
fn is_letter(language: Language, grapheme: Str) -> Bool {
  claim result or not has_letter(grapheme)

  for c in grapheme.chars {
    invariant has_letter(grapheme) == has_letter(_rest)

    // Unicode counts the Hangul fillers as letters, though they're invisible.
    if (unicode.is_letter(c) and not unicode.is_default_ignorable(c)) or c == lost_letter {
      return true
    }
  }

  language.uses_sign(grapheme)
}

// What a wrong encoding leaves in place of a letter.
const lost_letter: Char = '\u{fffd}'

// An accent that a joiner has parted from its letter. It stays in the word, so that it's reported.
fn is_stray_accent(grapheme: Str) -> Bool {
  grapheme.chars.all(c => is_joiner(c) or is_combining(c)) and not is_only_joiners(grapheme)
}

fn is_combining(c: Char) -> Bool {
  unicode.category(c) is :nonspacing_mark | :spacing_mark | :enclosing_mark
}

fn is_only_joiners(grapheme: Str) -> Bool {
  claim result or any code in utf8_chars(grapheme) { not is_joiner_code(code) }

  for c in grapheme.chars {
    if not is_joiner(c) { return false }
  }

  true
}

// These don't end a word, or each half would quietly get a stress of its own.
fn is_joiner(c: Char) -> Bool {
  claim result or not is_joiner_code(Int(c))

  match c {
    '\'' | '’' | '‘' | '‛' | '′' | '＇' => true

    // Middle dots, as in the Catalan l·l.
    '·' | '\u{387}' | '‧' => true

    // Armenian and Hebrew write these marks inside a word.
    '\u{55a}'..='\u{55c}' | '\u{55e}' | '\u{55f}' | '\u{5f3}' | '\u{5f4}' => true

    // A zero-width space is meant to separate words, unlike a soft hyphen or any other invisible.
    '\u{200b}' => false

    // A modifier is an accent that stands alone, such as ´. A private character may be a letter.
    else => {
      c == Char(bar)
        or unicode.is_default_ignorable(c)
        or unicode.category(c) is :modifier_symbol | :format | :private_use
    }
  }
}
