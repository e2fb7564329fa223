import ../tests/helpers { mistake_in }
import ./letters

const sample = Description {
  vowels: "a",
  consonants: "c h p r s t x",
  letter_groups: "ch",
  opening_clusters: "pr str hr",
  closing_only: "x",
  word_openings: "ps",
  default_stress: :from_start(1),
}

fn clusters_of(described: Description) -> Clusters { Clusters(described, Alphabet(described), []) }
fn run_of(text: Str) -> List<Sound> { Alphabet(sample).read(letters.of(text, :usual)) }
fn longest(text: Str) -> Size { clusters_of(sample).longest_opening(run_of(text)) }

test "the longest opening is found even if a shorter part of it isn't permitted" {
  expect longest("pstr") == 3
  expect longest("tr") == 1
  expect longest("spr") == 2
}

test "an opening may be empty" {
  expect longest("") == 0
  expect longest("sx") == 0
}

test "an opening never begins inside a letter group" {
  expect longest("hr") == 2
  expect longest("chr") == 1
}

test "some clusters only open a word" {
  expect longest("ps") == 1
  expect clusters_of(sample).may_open_word(run_of(each("", "ch", "pr", "PS")))
  expect not clusters_of(sample).may_open_word(run_of(each("x", "tr", "spr")))
}

test "mistakes in clusters" {
  expect mistake_in(Description { ..sample, opening_clusters: "pl" }) == :unknown_letter
  expect mistake_in(Description { ..sample, word_openings: "pa" }) == :has_vowel
  expect mistake_in(Description { ..sample, closing_only: "st" }) == :not_one_consonant
  expect mistake_in(Description { ..sample, closing_only: "ch" }) is none
}
