import syllables { Description, Language, Mistake, Problem, Syllable, Undivided }
import ../samples { latin }
import ./helpers { expect_refused }

fn marked(fixed_sounds: Str, text: Str, described: Description = latin) -> Text {
  Language(Description { ..described, fixed_sounds }).mark(text)
}

const accented = Description { ..latin, accented_vowels: "í ú" }

test "bracketed letters are a vowel pair if the first is a vowel, and otherwise a group" {
  pair = Language(Description { ..latin, fixed_sounds: "alic[ui]" }).divide("alicuine")
  expect pair.marked() == "a·li·ˈcui·ne"
  expect pair.syllables[2] is Syllable { opening: "c", core: "ui", is_heavy: true, .. }

  group = Language(Description { ..latin, fixed_sounds: "ali[cu]i" }).divide("alicuine")
  expect group.marked() == "a·ˈli·cui·ne"
  expect group.syllables[2] is Syllable { opening: "cu", core: "i", is_heavy: false, .. }
}

test "a bracketed pair is long or accented if any of its letters is" {
  by_length = Description { ..latin, heavy_with: [:long_vowel] }
  expect marked("ad[eō] ad[eo]", "adeōne adeone", by_length) == "a·ˈdeō·ne ˈa·deo·ne"
  expect marked("d[eí]", "deíncepsque", accented) == "ˈdeín·ceps·que"
}

test "no listed pair or group reaches into the brackets" {
  expect marked("r[ea]", "reaeta") == "ˈrea·e·ta"
  expect marked("ra[ei]", "raeita") == "ra·ˈei·ta"
  expect marked("at[hu]", "athua") == "ˈat·hua"
}

test "only the longest entry that a word begins with applies" {
  expect marked(each("r[ea] re[ai]t", "re[ai]t r[ea]"), "reala reaita") == "ˈrea·la re·ˈai·ta"
  expect marked("[eu] eul[ia]", "eulia deus") == "ˈe·u·lia ˈde·us"
}

test "an entry applies whatever the case, the bars or the way that accents are typed" {
  entry = each("lin[gu]ā", "LIN[GU]A\u{304}")
  expect marked(entry, "Linguā LINGUA\u{304} lin|guā") == "ˈLin·guā ˈLIN·GUA\u{304} ˈlin·guā"
}

test "a group that isn't listed opens a syllable alone, and is in no cluster or closing" {
  expect marked("[gu]a a[st]", "gua astra") == "ˈgua ˈast·ra"
  expect marked("[st]", "strāta") fails Undivided {
    problems: [Problem { cluster: "str", at: 0, reason: :cannot_open }],
    ..,
  }

  expect marked("a[ns]", "ans", Description { ..latin, closings: "n s ns" }) fails Undivided {
    problems: [Problem { cluster: "ns", at: 1, reason: :cannot_close }],
    ..,
  }
}

test "a group that's listed keeps its clusters and its limits" {
  described = Description { ..latin, closing_only: "th", closings: "th" }
  expect marked("a[ch] a[th]", "achra atha", described) == "ˈa·chra ˈath·a"
}

test "the first letter decides what a sound is, even if it's listed as the other kind" {
  described = Description { ..latin, vowel_pairs: "ja", letter_groups: "il {latin.letter_groups}" }
  expect marked("a[ja] t[il]", "ajao tila", described) == "ˈa·jao ˈtil·a"
}

test "a syllabic consonant is a core beside a bracketed group, and not beside a pair" {
  described = Description { ..latin, syllabic_consonants: "r" }
  expect marked("tr[gu] tr[ua] t[ua]r", "trgua trua tuar", described) == "ˈtr·gua ˈtrua ˈtuar"
}

test "a fixed boundary wins inside the brackets, or just after a group" {
  expect marked("lin[gu]a", "lin|gua ling|ua lingu|a") == "ˈlin·gua ˈling·u·a ˈlin·gu·a"
  expect marked("lin[gu]a", "lingua", Description { ..latin, fixed_boundaries: "lingu|" })
    == "ˈlin·gu·a"

  described = Description { ..latin, fixed_boundaries: "cu|iu" }
  expect marked("c[ui]", "cui cu|i cuius cui|que", described) == "ˈcui ˈcu·i ˈcu·i·us ˈcui·que"
}

test "no shorter entry applies once a boundary has won" {
  expect marked("r[ea] re[ai]t", "rea|ita") == "re·ˈa·i·ta"
}

test "a boundary doesn't win at the word's end, or once a bar has moved it" {
  described = Description {
    ..latin,
    fixed_sounds: "a[gu] lin[gu]a",
    fixed_boundaries: "agu| ling|ua",
  }

  expect Language(described).divide(each("agu", "agu|")).marked() == "ˈagu"
  expect Language(described).mark("lingua lin|gua") == "ˈling·u·a ˈlin·gua"
}

test "a word has both its fixed sound and its described boundaries" {
  described = Description { ..latin, fixed_boundaries: "sub|l eub|r" }
  expect marked("sublin[gu] [eu]", "sublingua eubra", described) == "sub·ˈlin·gua ˈeub·ra"
}

test "a fixed sound decides whether there's a core between a bar and a described boundary" {
  described = Description { ..latin, fixed_boundaries: "acqut|a a|gura" }

  // The u of qu has become a core, so the described boundary stays.
  expect marked("a[cq]", "acquta a|cquta", described) == "a·ˈcqut·a a·ˈcqut·a"

  // This u is no longer a core, so the bar moves it, unless another bar wins over the sound.
  expect marked("a[gu]", "agur|a", described) == "ˈagur·a"
  expect marked("a[gu]", "agu|ra", described) == "ˈa·gu·ra"
}

test "brackets in a text are punctuation" {
  expect marked("lin[gu]a", "[lingua] lin[gu]a") == "[ˈlin·gua] ˈlin[ˈgu]ˈa"
}

test "mistakes in fixed sounds" {
  (entries, mistake) = each(
    ("lingua lin[gua lingu]a [li]n[gu]a lin]gu[a l[[in]] l[in[a", Mistake.no_sound),
    ("lin[g]ua [] [a\u{304}]", Mistake.no_sound),
    ("lin|[gu]a", Mistake.has_bar),
    ("[wu]a w[ua] [ua]w", Mistake.unknown_letter),
    ("lin[gú]a lin[GU\u{301}]a", Mistake.hides_accent),
    ("ling[ua] LIN[GUA]", Mistake.two_sounds),
  )

  for entry in entries.words() {
    described = Description { ..accented, fixed_sounds: "lin[gu]a {entry}" }
    expect_refused(described, "fixed_sounds", entry, mistake)
  }
}

test "an entry may be repeated, and may have a letter that's only in a group" {
  expect marked("lin[gu]a LIN[GU]A", "lingua") == "ˈlin·gua"
  expect marked("c[ui]q", "cuique") == "ˈcui·que"
}
