// A tour of the package: it scans a verse, weighs some syllables, and describes a language of its
// own.

import syllables { Description, Language, Marks }
import ../samples

// A lyric editor shows each line with its marks, and how many syllables there are to sing.
fn show_verse(spanish: Language, verse: Str) {
  for line in spanish.scan(verse) {
    count = line.count.map(sung => "{sung}") else "?"
    Console.print("{spanish.mark_scan(line.written).marked} ({count})")
  }
}

// A reading tutor shows why the stress falls where it does.
fn show_weights(latin: Language, written: Str) {
  word = latin.divide(written)
  weights = word.syllables.map(syllable => if syllable.is_heavy { "heavy" } else { "light" })
  Console.print("{word.marked()}: {weights.join(" ")}")
}

// Finnish stresses the first syllable, and its own words have no opening clusters.
const finnish = Description {
  vowels: "a e i o u y ä ö",
  vowel_pairs: "aa ee ii oo uu yy ää öö ai ei oi ui yi äi öi au eu iu ou äy öy ie uo yö",
  consonants: "d g h j k l m n p r s t v",
  default_stress: :from_start(1),
}

fn main() {
  show_verse(Language(samples.spanish), "Caminante, son tus huellas\nel camino y nada más")

  latin = Language(samples.latin)
  for word in ["amīcus", "dominus", "magister"] { show_weights(latin, word) }

  // The bar fixes the boundary of a compound. "str" isn't described, so its word is reported.
  marks = Marks { boundary: '-', stress: '\'' }
  report = Language(finnish).mark_and_report("Kaunis kansan|edustaja ja strutsi", marks)
  Console.print(report.marked)
  for word in report.undivided { Console.print("{word}") }
}
