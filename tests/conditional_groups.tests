import syllables { Description, Language, Mistake }
import ../samples { spanish }
import ./helpers { expect_refused, openings }

fn with_boundaries(fixed_boundaries: Str) -> Language {
  Language(Description { ..spanish, fixed_boundaries })
}

fn with_sounds(fixed_sounds: Str) -> Language { Language(Description { ..spanish, fixed_sounds }) }

test "a described boundary inside a group or just after it undoes it, and one before it doesn't" {
  expect openings(with_boundaries("sig|ue"), "sigue") == ["s", ""]
  expect openings(with_boundaries("sigu|"), "sigue") == ["s", "g", ""]
  expect openings(with_boundaries("si|g"), "sigue") == ["s", "gu"]
}

test "a vowel that a bar takes out of a group stands between that bar and a described boundary" {
  described = Description {
    ..spanish,
    opening_clusters: "sg",
    fixed_boundaries: each("des|gu", "des|gue"),
  }

  expect Language(described).mark("desgu|e") == "des·ˈgu·e"
}

test "the letter after a group may begin a fixed sound, but the group can't reach into one" {
  expect openings(with_sounds("pagu[ea]"), "paguea") == ["p", "gu"]
  expect openings(with_sounds("pag[ue]"), "pague") == ["p", "g"]
}

test "a cluster may end in a group, and its letters are still a cluster where they aren't one" {
  described = Description { ..spanish, word_openings: "ngu" }
  expect openings(Language(described), "Nguema") == ["Ngu", "m"]

  italian = Description { ..spanish, conditional_groups: "[sc]e [sci]a", opening_clusters: "sc" }
  expect openings(Language(italian), "ascescascia") == ["", "sc", "sc", "sci"]
}

test "a group may be kept from opening a syllable" {
  described = Description { ..spanish, closing_only: "gu", closings: "gu" }
  expect Language(described).mark("sigue agua") == "ˈsigu·e ˈa·gua"
}

test "mistakes in conditional groups" {
  (entries, mistake) = each(
    ("gue [gu] [g]e [gu]ei a[gu]e [gue ]gu[e [gu][e]", Mistake.no_condition),
    ("[gu]ж", Mistake.unknown_letter),
    ("[gú]e", Mistake.hides_accent),
    ("[ui]a", Mistake.vowel_and_consonant),
    ("[gu]|e", Mistake.has_bar),
  )

  for entry in entries.words() {
    described = Description { ..spanish, conditional_groups: entry }
    expect_refused(described, "conditional_groups", entry, mistake)
  }
}
