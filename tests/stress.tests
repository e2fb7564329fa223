import syllables { Description, DescriptionError, Language, StressRule }
import unicode

const sample = Description {
  vowels: "a i u",
  long_vowels: "ā ī",
  accented_vowels: "á í",
  vowel_pairs: "ai āu ái",
  consonants: "k n r s t",
  opening_clusters: "tr",
  default_stress: :from_start(1),
}

// Writes the stressed syllable in capitals.
fn stressed(described: Description, word: Str) -> Text {
  Language(described)
    .divide(word).syllables
    .map(s => if s.is_stressed { unicode.upper(s.text()) } else { unicode.lower(s.text()) })
    .join("-")
}

fn with_rules(rules: List<StressRule>) -> Description {
  Description { ..sample, stress_rules: rules }
}

fn weights(described: Description, word: Str) -> Text {
  Language(described).divide(word).syllables.map(s => if s.is_heavy { "H" } else { "L" }).join("")
}

test "a long vowel, a pair or a closing makes a syllable heavy, and an opening doesn't" {
  expect weights(sample, "trakātaitantatra") == "LHHHLL"
}

test "a language chooses what's heavy" {
  expect weights(Description { ..sample, heavy_with: [:long_vowel] }, "kātaitāutan") == "HLHL"
  expect weights(Description { ..sample, heavy_with: [:vowel_pair] }, "kātaitāutan") == "LHHL"
  expect weights(Description { ..sample, heavy_with: [:closing] }, "kātaitāutan") == "LLLH"
}

test "a long vowel makes a syllable heavy wherever it is in the core" {
  core = each("āi", "aī", "āia", "aīa", "aiā", "aiaī")
  described = Description { ..sample, vowel_pairs: "{core} aia", heavy_with: [:long_vowel] }
  expect weights(described, "t{core}taia") == "HL"
}

test "the default place is counted from either end, or is the nearest that the word has" {
  third_last = Description { ..sample, default_stress: :from_end(3) }
  expect stressed(third_last, "katanaru") == "ka-TA-na-ru"
  expect stressed(third_last, "kata") == "KA-ta"

  third = Description { ..sample, default_stress: :from_start(3) }
  expect stressed(third, "katanaru") == "ka-ta-NA-ru"
  expect stressed(third, "kata") == "ka-TA"

  expect stressed(Description { ..sample, default_stress: :from_end(Int.max_value()) }, "ka")
    == "KA"
}

test "the first rule that applies wins" {
  described = with_rules([:if_heavy(:from_end(1)), :if_heavy(:from_end(2))])
  expect stressed(described, "katānas") == "ka-tā-NAS"
  expect stressed(described, "katāna") == "ka-TĀ-na"
  expect stressed(described, "katana") == "KA-ta-na"
}

test "a rule is passed over if the word is too short for it" {
  described =
    with_rules([:if_word_ends_in("a as", :from_end(3)), :if_heavy(:from_start(3)), :last_heavy])
  expect stressed(described, "tāntāna") == "TĀN-tā-na"
  expect stressed(described, "tākas") == "tā-KAS"
}

test "an ending may cross syllables, in any case" {
  described = with_rules([:if_word_ends_in("ika US", :from_end(2))])
  expect stressed(described, "TANIKA") == "ta-NI-ka"
  expect stressed(described, "tanikus") == "ta-NI-kus"
  expect stressed(described, "tanīka") == "TA-nī-ka"
}

test "the capital I is an ı in a language that has one, and İ is its i" {
  turkish = Language(Description {
    vowels: each("a e ı i", "A E I İ", "A E I I\u{307}"),
    consonants: "d l m n s ş",
    fixed_boundaries: "ıs|",
    stress_rules: [:if_word_ends_in("nasıl şimdi", :from_end(2))],
    default_stress: :from_end(1),
  })

  expect turkish.mark("nasıl NASIL şimdi ŞİMDİ") == "ˈna·sıl ˈNA·SIL ˈşim·di ˈŞİM·Dİ"
  expect turkish.mark("nasil NASİL NASI\u{307}L") == "na·ˈsil NA·ˈSİL NA·ˈSI\u{307}L"
  expect turkish.mark("ısın Isın İsin") == "ıs·ˈın Is·ˈın İ·ˈsin"
}

test "the capital I is an ı even if the language's ı or İ is a long or accented vowel" {
  plain = Description {
    vowels: "a i",
    consonants: "l n s",
    heavy_with: [:long_vowel],
    stress_rules: [:first_heavy],
    default_stress: :from_start(1),
  }

  list = each("ı", "I İ")
  expect Language(Description { ..plain, long_vowels: list }).mark("NASIL") == "NA·ˈSIL"
  expect Language(Description { ..plain, accented_vowels: list }).mark("NASIL") == "NA·ˈSIL"
}

test "the first or last heavy syllable may be anywhere" {
  expect stressed(with_rules([:first_heavy]), "katānatāka") == "ka-TĀ-na-tā-ka"
  expect stressed(with_rules([:last_heavy]), "katānatāka") == "ka-tā-na-TĀ-ka"
  expect stressed(with_rules([each(:first_heavy, :last_heavy)]), "katana") == "KA-ta-na"
}

test "a written accent overrides every rule" {
  described =
    with_rules([each(:last_heavy, :if_heavy(:from_end(1)), :if_word_ends_in("s", :from_end(1)))])
  expect stressed(described, "katánās") == "ka-TÁ-nās"
  expect stressed(described, "KATÁINĀS") == "ka-TÁI-nās"
  expect stressed(described, "kata\u{301}nās") == "ka-TA\u{301}-nās"
  expect stressed(described, "kaínās") == "ka-Í-nās"
}

test "a written accent is stressed wherever it is in the core" {
  core = each("ÁI", "AÍ", "ÁIA", "AÍA", "AIÁ", "AIAÍ")
  expect stressed(Description { ..sample, vowel_pairs: core }, "kat{core}") == "ka-T{core}"
}

test "each of two written accents is stressed" {
  expect stressed(sample, "katánarí") == "ka-TÁ-na-RÍ"
}

test "an ending that no word could have is a mistake" {
  expect Language(with_rules([:if_word_ends_in("a os", :from_end(2))])) fails DescriptionError {
    field: "stress_rules",
    entry: "os",
    mistake: :unknown_letter,
  }
}
