// The expected answers are the ones that dictionaries and school grammars give.

import unicode
import ./syllables { Language, Marks, ScanMarks, Syllable }

fn expect_marked(described: Description, words: Str) {
  language = Language(described)
  for marked in words.words() { expect language.mark(Marks {}.remove(marked)) == marked }
}

// Spanish consonants and prefixes.

test "Spanish clusters and letter groups" {
  expect_marked(spanish, "ins·tru·ˈmen·to ˈpe·rro ca·ˈba·llo mu·ˈcha·cho at·ˈle·ta ˈist·mo")
  expect_marked(
    spanish,
    "psi·co·lo·ˈgí·a ˈcáp·su·la des·ha·ˈcer abs·ˈtrac·to sub·ra·ˈyar su·ˈbli·me",
  )
}

test "Spanish y" {
  expect_marked(spanish, "ˈy ˈrey ˈre·yes U·ru·ˈguay ˈbuey ˈcón·yu·ge")
}

// Each syllable's opening, core and closing, and its weight.
fn spanish_shapes(word: Str) -> List<Text> {
  Language(spanish)
    .divide(word).syllables
    .map(it => "{it.opening}/{it.core}/{it.closing} {if it.is_heavy { "heavy" } else { "light" }}")
}

test "Spanish gu is one consonant before e or i" {
  expect spanish_shapes("guerra")[0] == "gu/e/ light"
  expect spanish_shapes("guitarra")[0] == "gu/i/ light"
  expect spanish_shapes("guía")[0] == "gu/í/ light"
  expect spanish_shapes("sigue").last() == "gu/e/ light"
  expect spanish_shapes("PAGUÉ").last() == "GU/É/ light"
  expect spanish_shapes("PAGUE\u{301}").last() == "GU/E\u{301}/ light"
  expect spanish_shapes("siguió").last() == "gu/ió/ heavy"
  expect spanish_shapes("paguéis").last() == "gu/éi/s heavy"
  expect spanish_shapes("guerreguerre").count(shape => shape == "gu/e/ light") == 2

  first = Language(spanish).divide("guía").syllables[0]
  expect first.is_accented and first.is_stressed
}

test "any other Spanish u after g is a vowel, and so is one beside a bar" {
  expect spanish_shapes("agua").last() == "g/ua/ heavy"
  expect spanish_shapes("desagüe").last() == "g/üe/ heavy"
  expect spanish_shapes("gusto")[0] == "g/u/s heavy"
  expect Language(spanish).mark("guerra seguía siguiente guion maguey según sigu|e sig|ue")
    == "ˈgue·rra se·ˈguí·a si·ˈguien·te ˈguion ma·ˈguey se·ˈgún si·ˈgu·e ˈsig·ue"
}

test "wherever it is, Spanish gu is read like qu before e or i, and otherwise like bu" {
  language = Language(spanish)
  vowels = "a e i o u á é í ó ú e\u{301} I".words().list()
  for start in ["", "a", "al", "an|", "rey", "pro|si"] {
    for next in vowels + ["", "s", "y", "he", "|e", "|í"] {
      like = if next is "e" | "i" | "é" | "í" | "e\u{301}" | "I" { "q" } else { "b" }
      for end in if next == "" { [""] } else { vowels + ["", "rra", "ais", "éis", "mente"] } {
        expected = language.divide("{start}{like}u{next}{end}").syllables
          .map(it => Syllable { ..it, opening: it.opening.replace(like, "g") })
        expect language.divide("{start}gu{next}{end}").syllables == expected
      }
    }
  }
}

fn without_accents(text: Str) -> Text { unicode.nfc(unicode.nfd(text).replace("\u{301}", "")) }

test "a Spanish prefix or triphthong is the same with an accent or without" {
  expect_marked(spanish, "sub·ˈrá·ya·lo ab·ˈró·gue·se sub·ˈlí·ne·a ˈguiais ˈguieis")
}

test "no Spanish prefix is lost to an accent after it" {
  language = Language(spanish)
  for entry in spanish.fixed_boundaries.words() {
    [prefix, stem] = entry.split('|').list() else panic("each entry has one bar")
    plain = without_accents(stem)
    vowel = plain.find_in(ascii_set("aeiou")) else panic("each stem has a vowel")
    word = "{prefix}{plain[..vowel + 1]}\u{301}{plain[vowel + 1..]}ala"
    expect language.divide(word).syllables[0].text() == prefix
  }
}

// Spanish cores.

test "Spanish diphthongs, triphthongs and hiatus" {
  expect_marked(spanish, "ciu·ˈdad pa·ˈís po·ˈe·ta a·ˈé·re·o mur·ˈcié·la·go pin·ˈgüi·no ˈbú·ho")
  expect_marked(spanish, "a·ve·ri·ˈguáis si·ˈguien·te ˈguí·a ˈquie·ro ve·ˈí·ais ˈcuí·da·te")
}

test "a Spanish accent may be on any letter of a core" {
  expect_marked(spanish, "ˈnáu·ti·co tam·ˈbién si·ˈguió")
}

test "no Spanish core falls apart without its accent" {
  language = Language(spanish)
  pairs = spanish.vowel_pairs.words().map(pair => without_accents(pair))
  expect pairs.filter(pair => language.divide(pair).syllables.size > 1) == []
}

test "Spanish ieu, iéu and iáu are each one core, as iau is" {
  expect_marked(spanish, "an·tieu·ro·ˈpe·o ha·ˈliéu·ti·ca se·ˈmiáu·re·o se·miau·to·ˈmá·ti·co")
}

test "only the triphthongs that the Spanish sample lists are one core" {
  expect_marked(spanish, "ˈGuiu ˈguau ˈguá·u")
  unlisted = each("iou", "ueu", "uoi", "uou", "iói", "uáu", "uéu", "uói")
  expect Language(spanish).divide("t{unlisted}").syllables.size == 2
}

test "the i of a Spanish prefix joins any diphthong that begins with a or e" {
  diphthong = "{each("a", "á", "e", "é")}{each("i", "u")}"
  word = Language(spanish).divide("{each("anti", "semi")}{diphthong}to")
  expect word.syllables[1..].map(syllable => syllable.core) == ["i{diphthong}", "o"]
}

test "the h of desahucio and truhan is inside a core" {
  expect_marked(spanish, "de·ˈsahu·cio de·ˈsahu·cian de·sahu·ˈciar de·ˈsáhu·cia·lo")
  expect_marked(spanish, "ˈtruhan ˈtruha·nes")
  expect_marked(spanish, "re·ˈhú·so pro·hi·ˈbi·do a·hu·ˈmar a·hue·ˈcar de·sa·ˈho·go tru·ˈhán")
}

fn without_h(text: Str) -> Text { text.replace("h", "").replace("H", "") }

test "every form of desahuciar and truhan is marked as it would be without its h" {
  language = Language(spanish)
  for (stem, endings) in [
    ("desahuci", "o os a as amos áis an e es emos éis en é aste ó aron aba ábamos aría ado ándolo"),
    ("desáhuci", "alo ala ame enlos ese"),
    ("truhan", "a as es ear ería esco escamente"),
  ] {
    for ending in endings.words() {
      for word in [stem + ending, unicode.nfd(unicode.upper(stem + ending))] {
        expect without_h(language.mark(word)) == language.mark(without_h(word))
      }
    }
  }
}

test "in any other Spanish word, an h parts two vowels" {
  vowels = "aeiouáéíóú".char_list()
  (start, end) = each(("des", "go"), ("tr", "la"), ("redes", "cio"), ("atr", "n"))
  (before, after) = (vowels[each(0..vowels.size)], vowels[each(0..vowels.size)])
  word = Language(spanish).divide("{start}{before}h{after}{end}")
  expect word.syllables.any(syllable => syllable.opening == "h")
}

test "the hiatus of Spanish huía, or of a poet's ü, needs a bar" {
  expect_marked(spanish, "ˈhuí·a ˈfluí·a ˈrüi·do")
  expect Language(spanish).mark("hu|ía flu|ía rü|ido") == "hu·ˈí·a flu·ˈí·a rü·ˈi·do"
}

// Spanish stress.

test "Spanish stress" {
  expect_marked(spanish, "e·ˈxa·men e·ˈxá·me·nes can·ˈción can·ˈcio·nes re·ˈloj ˈár·bol ro·ˈbots")
}

test "a Spanish adverb has two stresses only if it has a written accent" {
  expect_marked(spanish, "ˈfá·cil·ˈmen·te len·ta·ˈmen·te")
}

test "a Spanish word that ends in a consonant and y is stressed on the y" {
  expect_marked(spanish, "rug·ˈby")
}

// Spanish scans.

test "a Spanish stanza scans as README.md shows" {
  marked = """
    En ˈtan·to que de ˈro·sa y‿ a·zu·ˈce·na
    se ˈmues·tra la co·ˈlor en vues·tro ˈges·to,
    y que vues·tro mi·ˈrar ar·ˈdien·te‿, ho·ˈnes·to,
    en·ˈcien·de‿ al co·ra·ˈzón y lo re·ˈfre·na
    """

  language = Language(spanish)
  stanza = ScanMarks {}.remove(marked)
  expect language.mark_scan(stanza).marked == marked
  expect language.scan(stanza).map(line => line.measure) == [11, 11, 11, 11]
}

test "the Spanish linking words, and the commonest weak ones" {
  language = Language(spanish)
  linking = each("y", "e", "o", "u")
  expect language.mark_scan("una {linking} otra").marked == "ˈu·na {linking}‿ ˈo·tra"

  weak = "el la lo los las al del a con de en por sin que ni si me te se nos le mi tus su"
  expect language.mark_scan("{weak} sol").marked.count("ˈ") == 1
}

test "Spanish hia, hie, hue and hui are unjoined, unless an accent makes the first a full vowel" {
  [first, second] = each("ia", "ie", "ue", "ui").char_list() else panic("each is two vowels")
  (early, late) = each(("", ""), ("\u{301}", ""), ("", "\u{301}"))
  word = "h{first}{early}{second}{late}la"
  expect Language(spanish).mark_scan("la {word}").marked.contains("‿") == (early != "")
}

test "oh Híades is joined, and la hiena isn't" {
  language = Language(spanish)
  expect language.mark_scan("oh Híades\nla hiena").marked == "ˈoh‿ ˈHí·a·des\nla ˈhie·na"
  expect language.scan("oh Híades\nla hiena").map(line => (line.count, line.measure))
    == [(3, 2), (3, 3)]
}

test "Spanish gu is one consonant in a scan too" {
  language = Language(spanish)
  expect language.mark_scan("sigue el águila").marked == "ˈsi·gue‿ el ˈá·gui·la"
  expect language.scan("sigue el águila").map(line => (line.count, line.measure)) == [(5, 4)]
}

test "the ahu of desahucio and the iéu of haliéutica each count once in a line" {
  expect Language(spanish).scan("llegó el desahucio").map(line => (line.count, line.measure))
    == [(5, 5)]
  expect Language(spanish).scan("la haliéutica").map(line => (line.count, line.measure)) == [(4, 3)]
}

test "a poet's hiatus needs a bar, and the verb para is weak" {
  language = Language(spanish)
  expect language.scan("río de oro\nrío de | oro\nsuave\nsu|ave").map(line => line.count)
    == [4, 5, 2, 3]
  expect language.mark_scan("el tren para ya").marked == "el ˈtren pa·ra ˈya"
}

test "a Roman numeral is scanned as a word, and a sign such as & isn't counted" {
  expect Language(spanish).scan("Felipe II\ntú & yo").map(line => line.count) == [4, 2]
}

// Latin.

test "Latin stress follows the weight of the last syllable but one" {
  expect_marked(latin, "a·ˈmī·cus ˈdo·mi·nus pu·ˈel·la ma·ˈgis·ter ˈte·ne·brae ˈa·qua ˈrēx")
  expect_marked(latin, "phi·lo·ˈso·phi·a the·ˈsau·rus con·ˈnex·us ˈre·li·quus ab·ˈrum·pō ˈXan·thus")
}

test "a Latin prefix doesn't make a letter group with the h after it" {
  expect_marked(latin, "ˈper·hi·bet per·hor·ˈrēs·cō ˈpost·hāc post·ˈha·be·ō")
}

test "Latin gu, su, ui and eu are one sound in some common words" {
  expect_marked(
    latin,
    "ˈlin·gua ˈlin·guae lin·ˈguā·rum ˈSAN·GUI·NE ˈan·guis ˈpin·guis un·ˈguen·tum",
  )
  expect_marked(latin, "ˈsuā·vis per·ˈsuā·de·ō ˈcui ˈhuic ˈseu ˈheu Eu·ˈrō·pa")
}

test "the same Latin letters are two sounds in other words" {
  expect_marked(latin, "ˈlin·gu·la ˈan·gu·lus ˈpin·gunt su·ˈā·rum ˈdo·cu·it ˈde·us ˈe·um")
  expect_marked(latin, "ˈun·gu·la an·ˈgus·tus ˈar·gu·it ˈsu·ā ˈsu·ās ˈfu·it ˈe·unt")
}

test "those Latin words keep their one sound in each inflected form" {
  first = "a ae am ā ārum ās īs"
  third = "is em ī e ēs īs ium ibus"
  adjective = "{third} ia ior ius iōris issimus"
  language = Language(latin)

  // Each stem has this many syllables, and its ending adds as many as it has alone.
  for (stem, count, endings) in [
    ("lingu", 1, first),
    ("sangu", 1, "is īs en inis inī inem ine inēs inum inibus"),
    ("angu", 1, third),
    ("pingu", 1, adjective[..]),
    ("ungu", 1, "entum entī entō enta entōrum entīs"),
    ("suāv", 1, adjective[..]),
    ("persu", 1, "ādeō ādēs ādēre ādēbam āsī āsit āserat āsum āsūrus"),
    ("cui", 1, "que dam quam libet"),
    ("huic", 1, "ine"),
    ("Eurōp", 2, "{first} ē ēn ēs"[..]),
  ] {
    for ending in endings.words() {
      word = language.divide(stem + ending)
      expect word.syllables.size == count + language.divide(ending).syllables.size
    }
  }
}

test "a word can be added to the Latin sample, as README.md shows" {
  fixed_sounds = "{latin.fixed_sounds} lan[gu]o lan[gu]ō"
  expect_marked(latin, "ˈlan·gu·or")
  expect_marked(Description { ..latin, fixed_sounds }, "ˈlan·guor lan·ˈguō·ris ˈlin·gua")
}

test "Latin needs its macrons and its j, and every oe is one core" {
  expect_marked(latin, "ˈa·mi·cus ˈi·am ˈcoe·unt")
}
