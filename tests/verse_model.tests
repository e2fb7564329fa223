// A slow, plain reading of the rules of scanning, on top of the model of words. Like that one, it
// calls nothing of the package's.

import syllables { Description, Line, SungSyllable, Syllable, Undivided }
import unicode
import ./model { Typed, text_of }

// A word, with all that's between it and the one before. It has no syllables if it's undivided.
data Word { before: Text, written: Text, syllables: List<Syllable> }

fn plain(text: Str) -> Text { unicode.nfc(unicode.lower(text)).replace("|", "") }
fn lists(list: Str, text: Str) -> Bool { list.words().has(plain(text)) }

// Whether the word at `at` is joined to the next.
fn is_joined(described: Description, words: [Word], at: Int) -> Bool {
  first = words.get(at) else return false
  second = words.get(at + 1) else return false
  last = first.syllables.last() else return false
  next = second.syllables.first() else return false
  described.joins_words
    and [last.closing, next.opening].all(met => met == "" or lists(described.silent_letters, met))
    and second.before.has(' ')
    and not second.before.has('|')
    and not second.before.has('7')
    and not described.unjoined_beginnings.words().any(it => plain(second.written).starts_with(it))
    and not (lists(described.linking_words, second.written) and is_joined(described, words, at + 1))
}

// A line's scan, and its marked text.
fn scan_line(described: Description, letters: [Typed]) -> (Line, Text) {
  var words = List<Word>(), undivided = List<Undivided>(), gap = ""
  for stretch in model.stretches(letters) {
    written = text_of(stretch.letters)
    if not stretch.is_word {
      gap = written
      continue
    }

    problems = model.problems(described, stretch.letters)
    if not problems.is_empty() { undivided.push(Undivided { written, problems }) }
    syllables = if problems.is_empty() { model.divide(described, stretch.letters) } else { [] }
    words.push(Word { before: gap, written, syllables })
    gap = ""
  }

  var sung = List<SungSyllable>(), marked = "", last_stress = 0
  for at, word in words {
    is_weak = lists(described.weak_words, word.written) and at < words.size - 1
    spoken =
      word.syllables.map(it => Syllable { ..it, is_stressed: it.is_stressed and not is_weak })
    for nth, syllable in spoken {
      if nth > 0 or not is_joined(described, words, at - 1) {
        sung.push(SungSyllable { syllables: [] })
      }

      sung[sung.size - 1].syllables.push(syllable)
      if syllable.is_stressed { last_stress = sung.size }
    }

    marked.add(word.before + if spoken.is_empty() { word.written } else { model.marked(spoken) })
    if is_joined(described, words, at) { marked.add("‿") }
  }

  written = text_of(letters)
  has_digit = written.has('7')
  var line = Line { written, sung, count: none, measure: none, undivided, has_digit }
  if undivided.is_empty() and not has_digit {
    line.count = sung.size
    line.measure = sung.size
    if described.count_past_stress is some(past) and not words.is_empty() {
      line.measure = last_stress + past
    }
  }

  (line, marked + gap)
}

// A text's lines, and its marked text.
pub fn scan(described: Description, text: [Typed]) -> (List<Line>, Text) {
  var lines = List<Line>(), marked = "", start = 0
  for at in 0..=text.size {
    sign = text.get(at)?.text else ""
    if sign is not "\r" | "\n" | "" { continue }

    is_second_of_pair = sign == "\n" and at > 0 and text[at - 1].text == "\r"
    if not is_second_of_pair and start < text.size {
      (line, shown) = scan_line(described, text[start..at])
      lines.push(line)
      marked.add(shown)
    }

    marked.add(sign)
    start = at + 1
  }

  (lines, marked)
}
