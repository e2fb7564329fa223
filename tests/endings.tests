import syllables { Description, Language, Marks, Mistake }
import ../samples { latin, spanish }
import ./helpers { expect_refused, scanned, stresses }

fn with_endings(list: Str, described: Description = spanish) -> Language {
  Language(Description { ..described, stressed_endings: list })
}

fn expect_scan(text: Str, marked: Str, size: Int, stressed: [Int]) {
  expect Language(spanish).mark_scan(text).marked == marked
  line = scanned(text)
  expect line.count == size and line.measure == size and stresses(line) == stressed
}

test "an ending is stressed beside a written accent" {
  language = Language(spanish)
  expect language.mark("rápidamente, fácilmente, comúnmente, fríamente")
    == "ˈrá·pi·da·ˈmen·te, ˈfá·cil·ˈmen·te, co·ˈmún·ˈmen·te, ˈfrí·a·ˈmen·te"

  found = language.divide("rápidamente").syllables
  expect found.size == 5 and found[3].is_stressed and not found[3].is_accented
}

test "an ending is matched whatever the case, the bars or the way that accents are typed" {
  language = Language(spanish)
  expect language.mark("FÁCILMENTE") == "ˈFÁ·CIL·ˈMEN·TE"
  expect language.mark("fácil|men|te") == "ˈfá·cil·ˈmen·te"
  expect Marks {}.remove(language.mark("fácil|men|te")) == "fácilmente"
  expect language.divide("|fácil||mente|").marked() == "ˈfá·cil·ˈmen·te"
  expect language.mark("fa\u{301}cilmente") == "ˈfa\u{301}·cil·ˈmen·te"
  expect Marks {}.remove(language.mark("fa\u{301}cilmente")) == "fa\u{301}cilmente"

  tail = each("ría", "ri\u{301}a")
  expect with_endings(each("ería", "ERI\u{301}A")).mark("panade{tail}")
    == "pa·na·ˈde·ˈ{tail.replace("a", "·a")}"
}

test "Spanish words that were rightly stressed or reported still are" {
  language = Language(spanish)
  expect language.mark("lentamente mente demente lamenté dímelo")
    == "len·ta·ˈmen·te ˈmen·te de·ˈmen·te la·men·ˈté ˈdí·me·lo"

  report = language.mark_and_report("whiskymente")
  expect report.marked == "whiskymente"
  expect report.undivided.map(word => word.written) == ["whiskymente"]
}

test "a scan's stresses and measure follow from an ending" {
  expect_scan("y se muere fácilmente", "y se ˈmue·re ˈfá·cil·ˈmen·te", 8, [3, 5, 7])
  expect_scan("la tarde se nos va rápidamente", "la ˈtar·de se nos ˈva ˈrá·pi·da·ˈmen·te", 11, [
    2, 6, 7, 10,
  ])
  expect_scan("difícilmente olvido", "di·ˈfí·cil·ˈmen·te‿ ol·ˈvi·do", 7, [2, 4, 6])
}

test "only the longest ending that fits applies" {
  text = "rápidamente fácilmente"
  expect with_endings(each("mente amente", "amente mente")).mark(text)
    == "ˈrá·pi·ˈda·men·te ˈfá·cil·ˈmen·te"
  expect with_endings("").mark(text) == "ˈrá·pi·da·men·te ˈfá·cil·men·te"
}

test "in a word with no written accent, an ending takes the one stress from the rules" {
  expect with_endings("amente").mark("lentamente amente mente")
    == "len·ˈta·men·te ˈa·men·te ˈmen·te"
  expect with_endings("te").mark("demente") == "de·men·ˈte"
}

test "an ending doesn't stress a weak word in a scan, unless that's the last of its line" {
  expect with_endings("urante").mark_scan("durante durante").marked == "du·ran·te ˈdu·ran·te"
}

test "an ending's first vowel is a letter, which may be in a pair or a group" {
  expect with_endings("ente").mark("árdiente") == "ˈár·ˈdien·te"
  expect with_endings("iente").mark("árdiente árdi|ente") == "ˈár·ˈdien·te ˈár·ˈdi·en·te"
  expect with_endings("ón").mark("canción") == "can·ˈción"
  expect with_endings(each("que", "ue"), latin).mark("itaque") == "i·ta·ˈque"
  expect with_endings("ua", latin).mark("lingua lingu|a") == "lin·ˈgua lin·ˈgu·a"
}

test "an ending's consonants may be in the syllable before, or be a core" {
  expect with_endings("lmente").mark("fácilmente") == "ˈfá·cil·ˈmen·te"
  expect with_endings("he").mark("noche") == "no·ˈche"
  expect with_endings("yta").mark("pepyta") == "pe·py·ˈta"
}

test "an ending is matched by whole letters" {
  described = Description { vowels: "a", consonants: "k t क ष क्ष", default_stress: :from_start(1) }
  expect with_endings("षa", described).mark("taषa taक्षa") == "ta·ˈषa ˈta·क्षa"
}

test "an ending with no vowel, an unknown letter, a bar or a comma is a mistake" {
  (stressed_endings, entry, mistake) = each(
    ("nt", "nt", Mistake.no_vowel),
    ("mente y", "y", Mistake.no_vowel),
    ("mençe", "mençe", Mistake.unknown_letter),
    ("men|te", "men|te", Mistake.has_bar),
    ("mente, ito", "mente,", Mistake.has_comma),
  )

  expect_refused(Description { ..spanish, stressed_endings }, "stressed_endings", entry, mistake)
}
