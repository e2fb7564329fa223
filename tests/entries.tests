// How the description's lists differ in reading an entry, and in matching it to a word.

import syllables { Description, Language, Problem, Undivided }
import ./helpers { expect_refused }

// The letter q is only in a group.
const sample = Description {
  vowels: "a e i o u",
  accented_vowels: "é",
  consonants: "b c d g h l m n r s t",
  letter_groups: "ch qu",
  conditional_groups: "[gu]e",
  opening_clusters: "br",
  default_stress: :from_start(1),
}

test "a stressed ending, a weak word or a fixed sound may have a part of a group" {
  described = Description {
    ..sample,
    stressed_endings: "aq",
    weak_words: "aq",
    fixed_sounds: "[ai]q",
  }

  expect Language(described).mark("aiqua") == "ˈai·qua"
}

test "a fixed boundary or a stress rule needs the whole group" {
  by_boundary = Description { ..sample, fixed_boundaries: "a|q" }
  expect_refused(by_boundary, "fixed_boundaries", "a|q", :unknown_letter)

  by_rule = Description { ..sample, stress_rules: [:if_word_ends_in("aq", :from_end(1))] }
  expect_refused(by_rule, "stress_rules", "aq", :unknown_letter)
}

test "a group that's only conditional can't be silent" {
  described = Description { ..sample, silent_letters: "gu" }
  expect_refused(described, "silent_letters", "gu", :not_one_consonant)
}

test "an opening doesn't match a part of a conditional group" {
  language = Language(Description { ..sample, word_openings: "ng" })
  expect language.mark("Ngoma") == "ˈNgo·ma"
  expect language.mark("Nguema") fails Undivided(word)
    and word.problems == [Problem { cluster: "Ngu", at: 0, reason: :cannot_open }]
}

test "a longer entry of fixed boundaries hides a shorter one" {
  language = Language(Description { ..sample, fixed_boundaries: "des| desab|r" })
  expect language.mark("desabrir desatar") == "ˈde·sab·rir ˈdes·a·tar"
}

test "a stress rule's ending matches the end of a group" {
  described = Description { ..sample, stress_rules: [:if_word_ends_in("h", :from_end(1))] }
  expect Language(described).mark("tatach tatac") == "ta·ˈtach ˈta·tac"
}

test "an unjoined beginning matches the start of a group, but not a letter with an accent" {
  lines = "la chica\nla hebra\nla hébra"
  joining = Description { ..sample, joins_words: true, silent_letters: "ch h" }
  expect Language(joining).mark_scan(lines).marked == "ˈla‿ ˈchi·ca\nˈla‿ ˈhe·bra\nˈla‿ ˈhé·bra"

  unjoined = Description { ..joining, unjoined_beginnings: "c he" }
  expect Language(unjoined).mark_scan(lines).marked == "ˈla ˈchi·ca\nˈla ˈhe·bra\nˈla‿ ˈhé·bra"
}
