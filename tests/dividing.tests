import syllables { Description, Language, Problem, Syllable }
import ../samples { spanish }

const sample = Description {
  vowels: "a e i o u é",
  vowel_pairs: "ai ie",
  consonants: "b c l m n p r s t",
  letter_groups: "ch ll",
  opening_clusters: "bl pr tr",
  word_openings: "ps",
  closings: "l n p r s ns",
  default_stress: :from_start(1),
}

fn divided(word: Str, described: Description = sample) -> Text {
  Language(described).divide(word).syllables.map(syllable => syllable.text()).join("-")
}

fn problems(word: Str, described: Description = sample) -> List<Problem> {
  language = Language(described)
  _ = language.divide(word) catch undivided { return undivided.problems }
  []
}

test "a syllable has an opening, a core and a closing" {
  expect Language(sample).divide("Trains").syllables == [
    Syllable {
      opening: "Tr",
      core: "ai",
      closing: "ns",
      is_heavy: true,
      is_accented: false,
      is_stressed: true,
    },
  ]
}

test "consonants go to the later syllable where they can" {
  expect divided("instrumento") == "ins-tru-men-to"
  expect divided("CHIcharo") == "CHI-cha-ro"
  expect divided("psicopsis") == "psi-cop-sis"
  expect divided("ae\u{301}reo") == "a-e\u{301}-re-o"
}

test "a syllabic consonant is a core only when no core is next to it" {
  czech = Description {
    vowels: "a e u ý",
    consonants: "b k m t v",
    syllabic_consonants: "r l",
    opening_clusters: "br tr",
    default_stress: :from_start(1),
  }

  expect divided("vlk", czech) == "vlk"
  expect divided("Vltava", czech) == "Vl-ta-va"
  expect divided("bratr", czech) == "bra-tr"
  expect divided("karta", czech) == "kar-ta"
  expect divided("umrlk", czech) == "u-mrlk"
}

test "a syllabic consonant isn't a core in an opening that's listed" {
  czech = Description {
    vowels: "a e i o y á í",
    consonants: "b c h m s t ž",
    syllabic_consonants: "r l",
    opening_clusters: "lh",
    word_openings: "lž rt",
    default_stress: :from_start(1),
  }

  expect divided("rty", czech) == "rty"
  expect divided("Lžíce", czech) == "Lží-ce"
  expect divided("lhát", czech) == "lhát"
  expect divided("ob|lhat", czech) == "ob-lhat"

  // These don't begin with a listed opening and a vowel.
  expect divided("mlha", czech) == "ml-ha"
  expect divided("rtsa", czech) == "rt-sa"
  expect divided("rt", czech) == "rt"
}

test "every cluster that doesn't fit is reported, with its place" {
  expect problems("Mbélstramp") == [
    Problem { cluster: "Mb", at: 0, reason: :cannot_open },
    Problem { cluster: "lstr", at: 4, reason: :cannot_divide },
    Problem { cluster: "mp", at: 9, reason: :cannot_close },
  ]
}

test "closings are only checked if they're listed" {
  expect divided("alstramp", Description { ..sample, closings: none }) == "als-tramp"
  expect problems("pan", Description { ..sample, closings: "" })
    == [Problem { cluster: "n", at: 2, reason: :cannot_close }]
}

test "a word needs a core" {
  expect problems("psst") == [Problem { cluster: "psst", at: 0, reason: :no_core }]
  expect problems("") == [Problem { cluster: "", at: 0, reason: :no_core }]
}

test "an unknown letter is reported, and not the cluster that it seems to make" {
  expect problems("müll2") == [
    Problem { cluster: "ü", at: 1, reason: :unknown_letter },
    Problem { cluster: "2", at: 5, reason: :unknown_letter },
  ]
}

test "an unknown letter only hides the clusters of its own part of the word" {
  expect problems("mbaç|mba", spanish) == [
    Problem { cluster: "ç", at: 3, reason: :unknown_letter },
    Problem { cluster: "mb", at: 6, reason: :cannot_open },
  ]
}

test "a Greek vowel with an iota under it isn't taken for a vowel pair" {
  greek = Description {
    vowels: "ᾱ ι ο",
    accented_vowels: "ᾱ\u{301}",
    vowel_pairs: "ᾱι ᾱ\u{301}ι",
    consonants: "δ",
    default_stress: :from_end(1),
  }

  expect problems("ᾱ\u{301}\u{345}δο", greek)
    == [Problem { cluster: "ᾱ\u{301}\u{345}", at: 0, reason: :unknown_letter }]

  with_iota = Language(Description { ..greek, accented_vowels: "ᾱ\u{301} ᾱ\u{301}\u{345} ᾴ" })
  vowel = each("ᾱ\u{301}\u{345}", "Ᾱ\u{345}\u{301}", "ᾴ", "Ά\u{345}")
  expect with_iota.mark("{vowel}δο") == "ˈ{vowel}·δο"
}

test "a mistake in a description reads as a sentence" {
  described = Description { ..sample, letter_groups: "ch, ll" }
  message = Language(described).mark("") catch e { "{e}" }
  expect message == `letter_groups: "ch," has a comma, but entries are separated by spaces`
}

test "a semicolon in a list is refused by name" {
  described = Description {
    ..sample,
    consonants: "b c h l m p r s t",
    letter_groups: "ch; ll",
    closings: none,
  }

  message = Language(described).mark("mucho") catch e { "{e}" }
  expect message == `letter_groups: "ch;" has a semicolon, but entries are separated by spaces`
}

test "a report reads as a sentence" {
  language = Language(sample)
  message = { language.divide("mbamp").written } catch undivided { "{undivided}" }
  expect message == `mbamp: "mb" can't open a syllable, and "mp" can't close a syllable`
}
