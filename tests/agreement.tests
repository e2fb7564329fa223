// Compares the package with the model.

import random
import syllables { Description, Language, Marks, Report, Undivided }
import ../samples
import ./made_up { Made, Sign, Spot, typed_anyhow, typed_plainly }
import ./model { Typed }
import ./verse_model

fn expect_agreement(described: Description, language: Language, letters: [Typed]) {
  written = model.text_of(letters)
  problems = model.problems(described, letters)
  word = language.divide(written) catch undivided {
    expect undivided == Undivided { written, problems } and not problems.is_empty()
    return
  }

  expect problems == []
  expect word.syllables == model.divide(described, letters)
  expect word.marked() == model.marked(word.syllables)
  expect Marks {}.remove(word.marked()) == written.replace("|", "")
}

test "any word in any language agrees with the model" (made: Made, signs: List<Sign>) {
  language = Language(made.described())
  written = signs.map(sign => sign.text()).join("")
  expect_agreement(made.described(), language, typed_plainly(written))

  // Most long words are reported, so this tries one that's more likely to be divided too.
  expect_agreement(made.described(), language, typed_plainly("a{written.replace("|", "i|i")}a"))
}

fn expect_words_to_agree(described: Description, seed: Int) {
  language = Language(described)
  retyped = Language(made_up.retyped(described))
  var rng = random.new(seed)
  for _ in 0..40 {
    plain = made_up.word(edit rng, described)
    expect_agreement(described, language, typed_anyhow(edit rng, plain))
    expect_agreement(described, retyped, typed_anyhow(edit rng, plain))
  }
}

test "words made of a language's own entries agree, however they're typed" (made: Made, seed: Int) {
  expect_words_to_agree(made.described(), seed)
}

test "made-up Spanish and Latin words agree with the model" {
  expect_words_to_agree(each(samples.spanish, samples.latin), each(0..25))
}

test "words agree with the model in a language with fixed sounds" (made: Made, seed: Int) {
  var rng = random.new(seed)
  expect_words_to_agree(made_up.with_fixed_sounds(edit rng, made.described()), seed)
}

test "Spanish and Latin words agree with the model, with made-up fixed sounds" {
  seed = each(0..25)
  var rng = random.new(seed)
  expect_words_to_agree(
    made_up.with_fixed_sounds(edit rng, each(samples.spanish, samples.latin)),
    seed,
  )
}

test "words agree with the model in a language with conditional groups" (made: Made, seed: Int) {
  var rng = random.new(seed)
  described = made_up.with_conditional_groups(edit rng, made)
  expect_words_to_agree(made_up.with_fixed_sounds(edit rng, described), seed)
}

test "words agree with the model in a language with stressed endings" (made: Made, seed: Int) {
  var rng = random.new(seed)
  described = made_up.with_fixed_sounds(edit rng, made.described())
  expect_words_to_agree(made_up.with_endings(edit rng, described), seed)
}

test "Spanish and Latin words and poems agree with the model, with made-up endings" {
  seed = each(0..25)
  var rng = random.new(seed)
  described = made_up.with_endings(edit rng, each(samples.spanish, samples.latin))
  expect_words_to_agree(described, seed)
  expect_poem_to_agree(described, seed)
}

test "every word of up to five letters agrees with the model" {
  made = Made {
    pairs: [(:a, :i), (:i, :accented)],
    has_sh: true,
    doubles: [(:h, :r)],
    triples: [(:s, :r, :r), (:s, :h, :r)],
    closing_only: :h,
    only_one_may_close: each(false, true),
    rules: [:if_heavy(Spot { nth: 2, is_from_end: true })],
    default: Spot { nth: 3, is_from_end: true },
  }

  language = Language(made.described())
  var words: List<Text> = [""]
  for _ in 0..5 {
    words = words.flat_map(word => "aiáhrs|".char_list().map(c => "{word}{c}"))
    for word in words {
      expect_agreement(made.described(), language, typed_plainly(word))
    }
  }
}

// The word has a vowel in a group, a syllabic consonant and a pair, which brackets can all change.
test "every way to bracket, describe and bar one word agrees with the model" {
  word = "aqurtae"
  start = each(0..word.size - 1)
  end = each(start + 2..word.size + 1)
  cut = each(1..word.size + 1)
  described = Description {
    ..samples.latin,
    consonants: "q {samples.latin.consonants}",
    syllabic_consonants: "r",
    fixed_sounds: "{word[..start]}[{word[start..end]}]{word[end..]}",
    fixed_boundaries: "{word[..cut]}|{word[cut..]}",
  }

  language = Language(described)
  var barred: List<Text> = [""]
  for c in word.chars {
    barred = barred.flat_map(typed => ["{typed}{c}", "{typed}{c}|"])
  }

  for typed in barred { expect_agreement(described, language, typed_plainly(typed)) }
}

fn expect_text_to_agree(described: Description, letters: [Typed]) {
  language = Language(described)
  text = model.text_of(letters)
  stretches = model.stretches(letters)
  pieces = language.divide_text(text)
  expect pieces.map(piece => Text(piece.written()))
    == stretches.map(stretch => model.text_of(stretch.letters))

  var report = Report { marked: "", undivided: [] }
  for at, stretch in stretches {
    written = model.text_of(stretch.letters)
    problems = model.problems(described, stretch.letters)
    if not stretch.is_word {
      expect pieces[at] is :gap(_)
      report.marked.add(written)
    } else if problems.is_empty() {
      divided = model.divide(described, stretch.letters)
      expect pieces[at] is :word(word) and word.syllables == divided
      report.marked.add(model.marked(divided))
    } else {
      expect pieces[at] == :undivided(Undivided { written, problems })
      report.marked.add(written)
      report.undivided.push(Undivided { written, problems })
    }
  }

  expect language.mark_and_report(text) == report
  marked = language.mark(text) catch Undivided(first) {
    expect report.undivided.first() == first
    return
  }

  expect report == Report { marked, undivided: [] }
}

test "running text in any language agrees with the model" (made: Made, seed: Int) {
  var rng = random.new(seed)
  plain = made_up.passage(edit rng, made.described())
  expect_text_to_agree(made.described(), typed_anyhow(edit rng, plain))
}

fn expect_poem_to_agree(described: Description, seed: Int) {
  var rng = random.new(seed)
  (rules, plain) = made_up.poem(edit rng, described)
  letters = typed_anyhow(edit rng, plain)
  text = model.text_of(letters)
  (lines, marked) = verse_model.scan(rules, letters)
  undivided = lines.flat_map(line => line.undivided)
  for language in [Language(rules), Language(made_up.retyped(rules))] {
    expect language.scan(text) == lines
    expect language.mark_scan(text) == Report { marked, undivided }
  }
}

test "a scan in any language agrees with the model" (made: Made, seed: Int) {
  expect_poem_to_agree(made.described(), seed)
}

test "scans of made-up Spanish and Latin poems agree with the model" {
  expect_poem_to_agree(each(samples.spanish, samples.latin), each(0..100))
}
