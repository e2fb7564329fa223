import syllables { Description, DescriptionError, Language, Mistake }
import ../samples { spanish }

fn openings(described: Description, word: Str) -> List<Text> {
  Language(described).divide(word).syllables.map(syllable => syllable.opening)
}

test "a described boundary inside a group or just after it undoes it, and one before it doesn't" {
  expect openings(Description { ..spanish, fixed_boundaries: "sig|ue" }, "sigue") == ["s", ""]
  expect openings(Description { ..spanish, fixed_boundaries: "sigu|" }, "sigue") == ["s", "g", ""]
  expect openings(Description { ..spanish, fixed_boundaries: "si|g" }, "sigue") == ["s", "gu"]
}

test "a vowel that a bar takes out of a group stands between that bar and a described boundary" {
  described = Description {
    ..spanish,
    opening_clusters: "sg",
    fixed_boundaries: each("des|gu", "des|gue"),
  }

  expect Language(described).mark("desgu|e") == "des·ˈgu·e"
}

test "the letter after a group may begin a fixed sound, but the group can't reach into one" {
  expect openings(Description { ..spanish, fixed_sounds: "pagu[ea]" }, "paguea") == ["p", "gu"]
  expect openings(Description { ..spanish, fixed_sounds: "pag[ue]" }, "pague") == ["p", "g"]
}

test "a cluster may end in a group, and its letters are still a cluster where they aren't one" {
  expect openings(Description { ..spanish, word_openings: "ngu" }, "Nguema") == ["Ngu", "m"]

  italian = Description { ..spanish, conditional_groups: "[sc]e [sci]a", opening_clusters: "sc" }
  expect openings(italian, "ascescascia") == ["", "sc", "sc", "sci"]
}

test "a group may be kept from opening a syllable" {
  described = Description { ..spanish, closing_only: "gu", closings: "gu" }
  expect Language(described).mark("sigue agua") == "ˈsigu·e ˈa·gua"
}

fn expect_refused(entries: Str, mistake: Mistake) {
  for entry in entries.words() {
    expect Language(Description { ..spanish, conditional_groups: entry }) fails DescriptionError(
      error
    ) and error == DescriptionError { field: "conditional_groups", entry, mistake }
  }
}

test "mistakes in conditional groups" {
  expect_refused("gue [gu] [g]e [gu]ei a[gu]e [gue ]gu[e [gu][e]", :no_condition)
  expect_refused("[gu]ж", :unknown_letter)
  expect_refused("[gú]e", :hides_accent)
  expect_refused("[ui]a", :vowel_and_consonant)
  expect_refused("[gu]|e", :has_bar)
}
