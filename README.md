# syllables
This Stet package divides words into syllables and marks their stress, so that *camino* becomes
ca·ˈmi·no. It's for programs such as reading tutors and lyric editors, in languages whose spelling
follows their sound. You [describe a language](#describing-a-language), or use the Spanish or Latin
sample. The package then marks each word of a text, and reports any that the description can't
account for. It can also [scan verse](#scanning-verse) as it's sung.

Its main rules are [proved](#whats-proved-and-whats-tested). Reading your description is only
tested, and so is how well the samples follow their languages.

## Getting started
Make a program, and add the package to it. Put the path of this folder in the last command.

```sh
stet new tutor tool empty
cd tutor
stet add PATH/TO/THIS/FOLDER local/syllables
```

Replace the program's src/main.stet with this, which describes a small part of Spanish:

```stet
import local/syllables { Description, Language }

fn main() {
  language = Language(Description {
    vowels: "a e i o u",
    accented_vowels: "á é í ó ú",
    vowel_pairs: "ia ie ió ue",
    consonants: "b c d l m n p r s t y",
    letter_groups: "ch ll rr",
    opening_clusters: "bl br cl cr dr pl pr tr",
    stress_rules: [:if_word_ends_in("a e o as es os an en", :from_end(2))],
    default_stress: :from_end(1),
  })

  Console.print(language.mark("Nuestra canción"))  // ˈNues·tra can·ˈción
  Console.print(language.mark("sub|rayar"))        // sub·ra·ˈyar

  report = language.mark_and_report("la mbira suena")
  Console.print(report.marked)                               // ˈla mbira ˈsue·na
  for word in report.undivided { Console.print("{word}") }  // mbira: "mb" can't open a syllable
}
```

Then run it, and it prints the four lines that its comments show.

```sh
stet run
```

The mark · goes between syllables, and ˈ goes before a stressed one. The bar in `sub|rayar` fixes a
boundary that the rules would put elsewhere. *mbira* is reported and left unmarked, since the
description doesn't let a syllable begin with mb.

demo/main.stet is a longer example. To see what it prints, run `stet run demo/main.stet` in this
package's folder.

## How a word is divided
A syllable has up to three pieces. In *trans*, they're tr, a and ns.
- Its **core** is the sound at its center, and every syllable has exactly one. That's usually a
  vowel, or a **vowel pair** such as the ue of *nuestra*.
- Its **opening** is the consonants before the core, if there are any.
- Its **closing** is the consonants after the core, if there are any.

A **cluster** is a run of consonants. A **letter group**, such as ch, counts as one consonant.

The package reads a word's letters from the left, taking the longest pair or group each time, and so
finds its cores. Between two cores, the later syllable takes the longest opening that the language
permits, and the rest of the cluster closes the earlier one. So if tr may open a syllable and str
may not, *nuestra* is nues·tra. A **fixed boundary** overrides that. You can fix one by typing a bar
in a word, or by listing it in the description, and the **parts** on each side are divided alone.

A syllable with a written accent is always stressed. Otherwise the description places the stress.
Its rules can ask whether a syllable is **heavy**, which by default means that it has a long vowel,
a vowel pair or a closing.

## Describing a language
`import local/syllables/samples` gives you two descriptions, `samples.spanish` and `samples.latin`,
to use as they are or to copy. They misdivide some words whose spelling doesn't show their sound,
with no report, as [Limits](#limits) says.

A `Description` only requires `vowels`, `consonants` and `default_stress`. Each list is a text with
spaces between its entries, and a comma or a semicolon in one is refused. Case doesn't matter, and
nor does whether an accent is typed as part of its letter. The fields for verse are
[further down](#scanning-verse).

### Letters and sounds
| Field | What it says |
|-|-|
| `vowels`, `long_vowels`, `accented_vowels` | Each entry is a single letter. An accented vowel carries a written stress accent. |
| `vowel_pairs` | Each entry is two or more letters that make one core. `ái` needs its own entry beside `ai`. |
| `consonants` | Each entry is a single letter, and may open a syllable. |
| `syllabic_consonants` | These consonants are a core when no other is next to them, as in the Czech *vlk*. To keep the r of *rty* from being one, list `rt` as an opening. |
| `letter_groups` | Each entry is two or more letters that make one consonant, such as `ch` or `qu`. |
| `conditional_groups` | These groups are only one consonant before some letter. Each is in square brackets, followed by that letter, such as `[gu]e`. `[gu]é` needs its own entry. |

A conditional group applies anywhere in a word, unless a fixed boundary is inside it or just after
it. So with `[gu]e`, *sigue* ends in the opening gu and the core e, while the u is a vowel in
*agua*, `sig|ue` and `sigu|e`. As with any group, a cluster names all of it: *Nguema* needs the
opening `ngu`, and not `ng`.

An invisible character, such as a soft hyphen or U+200C, is a consonant if you list it as one. If
you don't describe it, it's punctuation at either end of a word in a text, and is reported between
letters. The exception is a zero-width space, which then ends a word.

### Clusters
| Field | What it says |
|-|-|
| `opening_clusters` | These clusters may open a syllable. |
| `closing_only` | These consonants can't open a syllable alone, as the Latin `x` can't. |
| `word_openings` | These may only open a word or follow a fixed boundary, as `ps` may in Spanish. |
| `closings` | Only these may close a syllable, so list single consonants too. If it's left out, anything may. |

### Exceptions for some words
| Field | What it says |
|-|-|
| `fixed_boundaries` | Each entry is the beginning of a word, with a bar at each boundary, such as `sub\|ray`. `sub\|ráy` needs its own entry. |
| `fixed_sounds` | Each entry is the beginning of a word, with square brackets around two or more letters that make one sound there, such as `lin[gu]a` or `[eu]r`. |

A fixed sound is a vowel pair if its first letter is a vowel, and otherwise a letter group. It's
weighed and accented as a listed one would be, and no other pair or group reaches into its brackets.
A group that no other field lists may open a syllable alone, and is in no cluster or closing. Only
the longest entry that a word begins with applies. A fixed boundary wins if it's inside the brackets
or just after a bracketed group, so `lingu|a` has three syllables.

### Stress
| Field | What it says |
|-|-|
| `heavy_with` | A syllable is heavy if it has any of these. Choose from `:long_vowel`, `:vowel_pair` and `:closing`. All three count by default. |
| `stress_rules` | Each rule is `:if_heavy(place)`, `:if_word_ends_in(endings, place)`, `:first_heavy` or `:last_heavy`. The first that applies wins. |
| `default_stress` | The stress falls at this place if no rule applies. A place is `:from_start(n)` or `:from_end(n)`, counting syllables from 1. |
| `stressed_endings` | These endings of words, such as `mente`, stress the syllable with their first vowel. Each needs a vowel. There are none by default. |

A stressed ending is matched by letters, whatever the word's case or bars, so `mente` doesn't match
*lamenté*. It may be the whole word, and only the longest that fits applies. A written accent keeps
its stress too, as in ˈfá·cil·ˈmen·te. A word without one still has exactly one stress, which the
ending places instead of `stress_rules` or `default_stress`. In a scan, a weak word stays weak.

## Dividing and marking
Make a `Language` once, and use it for any number of texts. Words are divided one by one, and only a
scan joins vowels that are sung together across two words.

| Call | What it does |
|-|-|
| `Language(description)` | Checks a description, and fails with the field and entry of a mistake. |
| `language.mark(text)` | Marks every word, or fails at the first that it can't divide. |
| `language.mark_and_report(text)` | Marks the words that it can, and lists the others. |
| `language.divide(word)` | Returns a `Word`, whose syllables each have an `opening`, a `core`, a `closing`, `is_heavy`, `is_accented` and `is_stressed`. Or it fails with each cluster that doesn't fit, its byte offset in the word, and why. |
| `language.divide_text(text)` | Returns a text's pieces in order: each is a `:word`, an `:undivided` word or a `:gap`. |
| `language.scan(text)` | Returns a text's lines as they're sung, each as a `Line`. |
| `language.mark_scan(text)` | Marks a text as it's sung, and lists the words that it can't divide. |
| `word.marked()` | Marks a divided word. |
| `Marks {}.remove(marked)` | Takes the marks out again. |
| `ScanMarks {}.remove(marked)` | Takes a scan's marks out again. |

The calls that mark also take other marks, such as `Marks { boundary: '-', stress: '\'' }`. They
refuse a text that already has one of the marks, since it couldn't be told from theirs.

## Scanning verse
To **scan** a line is to find its syllables and stresses as it's sung. Vowels that meet across two
words may then be joined in one syllable, and small words such as *de* lose their stress.

```stet
import local/syllables { Language }
import local/syllables/samples { spanish }

const stanza = """
  En tanto que de rosa y azucena
  se muestra la color en vuestro gesto,
  y que vuestro mirar ardiente, honesto,
  enciende al corazón y lo refrena
  """

fn main() {
  language = Language(spanish)
  Console.print(language.mark_scan(stanza).marked)
  // En ˈtan·to que de ˈro·sa y‿ a·zu·ˈce·na
  // se ˈmues·tra la co·ˈlor en vues·tro ˈges·to,
  // y que vues·tro mi·ˈrar ar·ˈdien·te‿, ho·ˈnes·to,
  // en·ˈcien·de‿ al co·ra·ˈzón y lo re·ˈfre·na

  for line in language.scan(stanza) {
    measure = line.measure else continue
    beats = line.sung.map(syllable => if syllable.is_stressed() { "/" } else { "x" })
    Console.print("{beats.join("")} {measure}")  // The first line is x/xxx/xxx/x 11.
  }
}
```

These fields of a `Description` only matter to a scan. The Spanish sample sets them all.

| Field | What it says |
|-|-|
| `joins_words` | If it's true, a scan joins vowels across words. It's false by default. |
| `silent_letters` | These single consonants or letter groups, such as `h`, don't stop a join. |
| `unjoined_beginnings` | A word that begins with one of these, such as `hie`, never joins the word before. `hié` needs its own entry. |
| `linking_words` | These words, such as `y`, don't join the word before when they join the one after. |
| `weak_words` | These words have no stress in a scan, unless they're the last of their line. None may have an accented vowel. |
| `count_past_stress` | A line's measure counts this many syllables after its last stress, from 0 up. |

A line ends at a line feed, a carriage return or the pair of them, and a final one starts no line.

| A `Line` has | What it is |
|-|-|
| `written` | This is the line, without its line break. |
| `sung` | These are its sung syllables. Each has the written `syllables` that make it, and `is_stressed()` if any of those is. |
| `count` | This is how many sung syllables it has. |
| `measure` | This is its length as a poet counts it: the position of the last stressed sung syllable, counting from 1, plus `count_past_stress`. Without that, it's the count. Both are 0 for a line with no words or digits. |
| `undivided`, `has_digit` | These give its undivided words, and say whether it has a digit of any script. With either, `count` and `measure` are `none`, and `sung` has just the divided words. |

With `joins_words`, a word's last syllable and the next word's first are sung as one if:
- both words are divided, and are on the same line
- the closing and the opening that meet are each empty, or one of `silent_letters`
- the gap between them has white space, and no bar or digit, so punctuation doesn't stop a join
- the second word doesn't begin with one of `unjoined_beginnings`
- the second word isn't one of `linking_words` that's itself joined to the word after it.

Joins chain through words of one syllable, as in Vol·ˈvió‿ a‿ Eu·ˈro·pa. `mark_scan` puts ‿ directly
after each joined word, and leaves an undivided word as it was written. It takes other marks, such
as `ScanMarks { join: '_' }`, and refuses a text that has one of the three.

## Limits
- A poet's hiatus needs a bar. A scan joins every two words that it may, so *río de oro* has four
  sung syllables, and `río de | oro` has five. Inside a word, write `su|ave`.
- A scan knows a weak word by its spelling alone, so the verb *para* is weak like the preposition.
  So are *como*, *sobre*, *bajo* and *nuestro* where speech would stress them.
- A word with no written accent has one stress, so *lentamente* is len·ta·ˈmen·te, though speech may
  stress *len* too.
- A scan reads a Roman numeral, such as II, as a word, and doesn't count a sign such as &.
- A scan holds a whole line's words at once, which takes over a hundred times the line's size.
- In a text, a bar between letters is always a fixed boundary, so a table's `uno|dos` is marked as
  one word and loses its bar. A hyphen ends a word, so each piece of *ca-mi-no* is a word.
- Only the longest entry of `fixed_boundaries` that a word begins with applies. With `des|` and
  `desab|r`, *desabrir* is de·sab·rir, so write `des|ab|r` to keep both.
- A sign that's in a letter group is a letter everywhere. With the Breton `c'h`, the quoted *'mor'*
  is reported.
- The Spanish sample needs a bar in *construía*, as `constru|ía`. Without one it gives cons·ˈtruí·a,
  and no report. Other imperfects, such as *huía* and *fluía*, need one too. So does a poet's ü, as
  in `rü|ido`.
- Only the triphthongs that the Spanish sample lists are one core. The rare iou, ueu, uoi, uou, iói,
  uáu, uéu and uói are each two, so *guáu* is ˈguá·u.
- A Spanish word that ends in a consonant and y, such as *rugby*, is stressed on the y.
- A Spanish h parts the vowels on each side of it, as in pro·hi·ˈbi·do and a·hu·ˈmar.
  The three are one core only in a word that begins with *desahuci*, *desáhuci* or *truhan*.
- The Latin sample needs macrons, j and v, so *amicus* is ˈa·mi·cus and *iam* is ˈi·am. It reads
  every oe as one core, so *coeunt* is ˈcoe·unt.
- The Latin sample only knows that gu, su, ui or eu is one sound in *anguis*, *lingua*, *pinguis*,
  *sanguis*, *unguentum*, *persuādeō*, *suāvis*, *cui*, *huic*, *Eurōpa*, *heu* and *seu*, in their
  inflected forms, and in words that begin the same way. Elsewhere it reads two sounds, with no
  report, so *languor* is ˈlan·gu·or. To add a word, add its beginning, with enough letters to tell
  it from other words. A long vowel needs its own entry:

```stet
import local/syllables { Description, Language }
import local/syllables/samples { latin }

fn main() {
  fixed_sounds = "{latin.fixed_sounds} lan[gu]o lan[gu]ō"
  language = Language(Description { ..latin, fixed_sounds })
  Console.print(language.mark("languor languōris"))  // ˈlan·guor lan·ˈguō·ris
}
```

## What's proved and what's tested
The proofs hold for any `Language`, and they all share two gaps:
- Reading your description is only tested. So is splitting a word into letters, and that case and
  separately typed accents make no difference. The proofs start after those steps.
- No proof rules out a panic. Some indexes and offsets are checked on every call instead, and so is
  finding an ending's vowel in one of the word's syllables.

### What's proved of a divided word
These hold for every answer that `divide` gives.
- A word is divided exactly when it has letters, and each part between its fixed boundaries has a
  core, no unknown letter, and only permitted openings and closings. Otherwise it fails, with at
  least one problem.
- Every typed bar is kept as a boundary. So is each boundary of the longest entry of
  `fixed_boundaries` that fits, unless a bar that's typed among those letters overrides it.
- The bracketed letters of the longest entry of `fixed_sounds` that fits are one sound, unless a
  fixed boundary is inside them or just after a bracketed group. Then the word has no fixed sound.
- Between fixed boundaries, and on each side of a fixed sound, letters are read from the left as the
  longest pair or group. A conditional group counts just where its letter comes next, with no fixed
  boundary between them.
- A syllabic consonant is a core just when no other core is next to it in its part of the word. The
  exception is when all the consonants before the part's first vowel make a permitted opening, and
  then none of them is.
- Every syllable has exactly one core.
- Between two cores with no fixed boundary, the later syllable takes the longest permitted opening.
- A syllable with a written accent is stressed. So is the syllable with the first vowel of the
  longest entry of `stressed_endings` that fits. A word with either has no other stress.
- Any other word has exactly one stress, placed by the first stress rule that applies, or else by
  the default.
- A syllable is heavy exactly when it has something that the language counts: a long vowel anywhere
  in its core, a vowel pair or a closing.

### What's proved of marks and of running text
- Removing the marks gives back the word, byte for byte, less any bars that were typed in it. The
  same goes for a whole text that has no bars, and a text's pieces always spell it.
- There's a mark between each two syllables of a word and before each stressed one, and no other.
- No visible letter of any script is left in a gap between words.
- A word is never cut in two between visible letters, even where a bar, an apostrophe, a middle dot,
  a loose accent such as ´ or an invisible character parts them. A zero-width space is the
  exception.
- Each word of a text gets the answer that `divide` gives it. `mark_and_report` marks those that are
  divided and lists all the others, in order, and it only refuses a text that has one of the marks.
  `mark` fails at the first undivided word.
- Dividing and marking never loop forever.

### What's proved of a scan
These proofs start from the words and gaps that `divide_text` finds in each line. Looking things up
in `weak_words`, `linking_words`, `unjoined_beginnings` and `silent_letters` is only tested.
- The lines and their breaks spell the text. Each ends at its first line feed, carriage return or
  pair of them, and a final break starts no line.
- Every syllable of every divided word is in exactly one sung syllable, in order, and two syllables
  of one word never share one.
- Two words are joined just when `joins_words` is on and the five conditions under
  [Scanning verse](#scanning-verse) hold.
- A word keeps its stresses unless it's weak and isn't the last of its line. A written accent is
  always stressed.
- A sung syllable is stressed just when one of its written syllables is.
- A line lists its undivided words. It has no count or measure just when it has one of those, or a
  digit outside its divided words. Otherwise they're as the table for a `Line` says.
- `mark_scan` marks just those syllables, stresses and joins, lists the undivided words, and only
  refuses a text that has one of its marks. Removing the marks gives back the text, less any bars
  inside its divided words.
- Scanning and marking a scan never loop forever.

### What's only tested
These are tested by examples. Most are also compared with a slow, plain model, on made-up languages,
words, running text and poems (tests/agreement.tests).
- A description is read as this page says, and its mistakes are found. That includes whether a fixed
  sound is a pair or a group, and that an unlisted group may open a syllable alone and is in no
  cluster or closing.
- The two samples divide and stress words as Spanish and Latin do, within the limits above.
- The fields for verse change no answer but a scan's.
- Listing an ending changes nothing but stresses. The rules of division that are proved above don't
  depend on endings, but two descriptions are only compared by tests.
- A typed bar overrides a described boundary just when there's no core between them.
- A word in a text does end at a space, a digit or punctuation. It keeps a stray accent, a sign that
  the description uses, or one that another script writes inside words.
- An invisible character is never part of the letter beside it, and is punctuation at a word's ends
  unless it's described.
- A report gives the right clusters, offsets and reasons for a word.
