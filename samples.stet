// Descriptions of two languages, to use as they are or to copy.

pub module

import ./syllables { Description }

// Spelling doesn't settle everything: "uí" is one core, as in cuídate, so construía needs a bar.
pub const spanish: Description = Description {
  vowels: "a e i o u ü",
  accented_vowels: "á é í ó ú",
  vowel_pairs: """
    ai au ei eu oi ou ia ie io iu ua ue ui uo üe üi
    ái áu éi éu ói iá ié ió iú uá ué uí uó üé üí
    iai iau iei ieu ioi uai uau uei üei iái iáu iéi iéu uái uéi üéi
    uia uie uio uiai uiei uiá uié uió uiái uiéi
    """,
  consonants: "b c d f g h j k l m n ñ p q r s t v w x z",
  syllabic_consonants: "y",
  letter_groups: "ch ll rr qu",
  conditional_groups: "[gu]e [gu]é [gu]i [gu]í",
  opening_clusters: "bl br cl cr dr fl fr gl gr kl kr pl pr tr",
  word_openings: "gn mn pn ps pt tl",
  closings: "b c ch d f g h j k l m n p r s t x y z bs ck cs ds ls ms nc ngs ns ps rs st ts",
  fixed_boundaries: "ab|rog sub|lin sub|lun sub|ray sub|rog ab|róg sub|lín sub|lún sub|ráy sub|róg",
  fixed_sounds: "des[ahu]ci des[áhu]ci tr[uha]n",
  stress_rules: [:if_word_ends_in("a e i o u an en in on un as es is os us", :from_end(2))],
  default_stress: :from_end(1),
  stressed_endings: "mente",
  joins_words: true,
  silent_letters: "h",
  unjoined_beginnings: "hia hiá hie hié hue hué hui huí",
  linking_words: "y e o u",
  weak_words: """
    el la lo los las al del
    a ante bajo con contra de desde durante en entre hacia hasta mediante para por sin sobre tras
    y e ni o u que pero mas sino aunque porque pues si como cuando donde mientras conque
    me te se nos os le les quien quienes cuanto cuanta cuantos cuantas cuyo cuya cuyos cuyas
    mi mis tu tus su sus nuestro nuestra nuestros nuestras vuestro vuestra vuestros vuestras
    """,
  count_past_stress: 1,
}

// For text that has its macrons, and writes j and v for the consonants. Spelling doesn't show where
// gu, su, ui or eu is one sound, so it only knows that of the common words in `fixed_sounds`.
pub const latin: Description = Description {
  vowels: "a e i o u y ë",
  long_vowels: "ā ē ī ō ū ȳ",
  vowel_pairs: "ae au oe",
  consonants: "b c d f g h j k l m n p r s t v x z",
  letter_groups: "ch ph rh th qu",
  opening_clusters: "bl br chl chr cl cr dr fl fr gl gr phl phr pl pr thr tr",
  closing_only: "x z",
  word_openings: "gn mn ps pt sc sch scr sm sp sph spl spr squ st str x z",
  fixed_boundaries: "ab|l ab|r ob|l ob|r per|h post|h sub|l sub|r",
  fixed_sounds: """
    an[gu]e an[gu]ē an[gu]i an[gu]ī lin[gu]a lin[gu]ā lin[gu]ī
    pin[gu]e pin[gu]ē pin[gu]i pin[gu]ī san[gu]e san[gu]i san[gu]ī un[gu]ent
    per[su]ā [su]āv c[ui] h[ui] [eu]r h[eu] s[eu]
    """,
  stress_rules: [:if_heavy(:from_end(2))],
  default_stress: :from_end(3),
}
