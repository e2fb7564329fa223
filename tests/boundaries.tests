import syllables { Description, Language, Problem, Undivided }
import ./helpers { mistake_in }

const sample = Description {
  vowels: "a e i o u",
  accented_vowels: "í",
  vowel_pairs: "ai ia",
  consonants: "b c d h l m n p r s",
  letter_groups: "ch",
  opening_clusters: "bl br",
  word_openings: "ps",
  stress_rules: [:if_heavy(:from_end(2))],
  default_stress: :from_end(3),
}

fn with_boundaries(fixed_boundaries: Str) -> Description {
  Description { ..sample, fixed_boundaries }
}

fn marked(word: Str, fixed_boundaries: Str = "") -> Text {
  Language(with_boundaries(fixed_boundaries)).divide(word).marked()
}

test "a bar divides a cluster, a letter group or a vowel pair" {
  expect marked("abra") == "ˈa·bra" and marked("ab|ra") == "ˈab·ra"
  expect marked("acha") == "ˈa·cha" and marked("ac|ha") == "ˈac·ha"
  expect marked("siade") == "ˈsia·de" and marked("si|ade") == "ˈsi·a·de"
}

test "a fixed boundary changes a syllable's weight, and so the stress" {
  expect marked("colubra") == "ˈco·lu·bra"
  expect marked("colub|ra") == "co·ˈlub·ra"
}

test "what may open a word may follow a fixed boundary" {
  expect marked("para|psico") == "pa·ˈra·psi·co"
}

test "a bar that adds nothing is ignored" {
  expect marked(each("|a|bra", "a||bra|")) == "ˈa·bra"
  expect marked("|sublunar", "sub|l") == "ˈsub·lu·nar"
}

test "a boundary that leaves a cluster unexplained is reported, and not moved" {
  expect marked("í|mba|s") fails Undivided {
    written: "í|mba|s",
    problems: [
      Problem { cluster: "mb", at: 3, reason: :cannot_open },
      Problem { cluster: "s", at: 7, reason: :no_core },
    ],
  }

  expect marked("|") fails Undivided { problems: [Problem { reason: :no_core, .. }], .. }
  expect marked("Ínmba", "ín|m") fails Undivided { problems: [Problem { at: 3, .. }], .. }
  expect marked("|Ínmba", "ín|m") fails Undivided { problems: [Problem { at: 4, .. }], .. }
}

test "a description fixes boundaries in the words that begin with its entry" {
  expect marked("Sublunar", "sub|l") == "ˈSub·lu·nar"
  expect marked("insublune", "sub|l") == "in·ˈsu·blu·ne"
  expect marked("desabrir", "des|ab|r") == "des·ˈab·rir"
  expect marked("desa", "des|") == "ˈdes·a" and marked("des", "des|") == "ˈdes"
}

test "the longest entry wins, in whichever order they're listed" {
  expect marked("sublime", each("sub|l su|blim", "su|blim sub|l")) == "ˈsu·bli·me"
}

test "an entry doesn't match a word whose characters make up different letters" {
  described = Description {
    ..sample,
    consonants: "b c h l p r s \u{301}",
    fixed_boundaries: "b|\u{301}|",
  }

  expect Language(described).divide("b\u{301}") fails Undivided {
    problems: [Problem { reason: :unknown_letter, .. }],
    ..,
  }
}

test "a typed bar moves a described boundary only if it's among the same consonants" {
  expect marked("su|blunar", "sub|l") == "ˈsu·blu·nar"
  expect marked("sublun|ar", "sub|l") == "sub·ˈlun·ar"
  expect marked("subl|unar", "sub|l") fails Undivided {
    problems: [Problem { cluster: "l", .. }],
    ..,
  }

  expect marked("sub|lime", "su|blim") == "ˈsub·li·me"
  expect marked("desa|brir", "des|ab|r") == "ˈdes·a·brir"
  expect marked("ma|chle", "mach|l") fails Undivided {
    problems: [Problem { cluster: "chl", .. }],
    ..,
  }

  expect marked("mach|le", "ma|chle") == "ˈmach·le"
}

test "a bar that's typed at another boundary leaves a described one where it is" {
  expect marked("sublu|nar", "sub|lun") == "ˈsub·lu·nar"
  expect marked("des|abrir", "des|ab|r") == "des·ˈab·rir"
  expect marked("in|sublune", "insub|l") == "in·ˈsub·lu·ne"
  expect marked("subli|me", "sub|l su|blim") == "ˈsu·bli·me"
}

test "a syllabic consonant stands between two boundaries only where it's a core" {
  czech = Language(Description {
    vowels: "a e o",
    consonants: "h p t z",
    syllabic_consonants: "l r",
    opening_clusters: "tr ztr",
    fixed_boundaries: "roz|trh pol|",
    default_stress: :from_start(1),
  })

  expect czech.mark("roztr|hat po|le") == "ˈroz·tr·hat ˈpo·le"
}

fn with_syllabic_l(fixed_boundaries: Str) -> Language {
  Language(Description {
    vowels: "a e i o u y",
    consonants: "b h k m n p s t v z",
    syllabic_consonants: "r l",
    word_openings: "lh rt ht",
    fixed_boundaries,
    default_stress: :from_start(1),
  })
}

test "the letters after an entry help to decide whether a consonant in it is a core" {
  expect with_syllabic_l(each("za|lh", "za|lha")).mark("zalhat zal|hat") == "ˈza·lhat ˈzal·hat"
  expect with_syllabic_l("za|lh").mark("zalhta zal|hta") == "ˈza·lh·ta ˈza·l·hta"
  expect with_syllabic_l(each("zat|lh", "zat|lha")).mark("zatl|hat") == "ˈza·tl·hat"
}

test "mistakes in fixed boundaries" {
  expect mistake_in(with_boundaries(each("sub", "|sub", "sub||l"))) == :no_boundary
  expect mistake_in(with_boundaries("sub|x")) == :unknown_letter
  expect mistake_in(with_boundaries("sub|l SU|BL")) == :two_ways
  expect mistake_in(with_boundaries("sub|l SUB|L")) is none
}
