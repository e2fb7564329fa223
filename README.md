# syllables
Marks syllables and stress in words, for languages whose spelling follows their sound. You describe
a language's vowels, consonant clusters and stress rules. The package finds each syllable's core,
shares out the consonants between cores and places the stress, and it reports any cluster that your
description can't account for. It also [scans verse](#scanning-verse) as it's sung.

## Using it
Add it to your program with `stet add PATH/TO/THIS/FOLDER local/syllables`.

```stet
import local/syllables { Description, Language }

fn main() {
  language = Language(Description {
    vowels: "a e i o u",
    accented_vowels: "á é í ó ú",
    vowel_pairs: "ia ie ió ue",
    consonants: "b c d l m n p r s t y",
    letter_groups: "ch ll rr",
    opening_clusters: "bl br cl cr dr pl pr tr",
    stress_rules: [:if_word_ends_in("a e o as es os an en", :from_end(2))],
    default_stress: :from_end(1),
  })

  Console.print(language.mark("Nuestra canción"))  // ˈNues·tra can·ˈción
  Console.print(language.mark("sub|rayar"))        // sub·ra·ˈyar

  report = language.mark_and_report("la mbira suena")
  Console.print(report.marked)                               // ˈla mbira ˈsue·na
  for word in report.undivided { Console.print("{word}") }  // mbira: "mb" can't open a syllable
}
```

`import local/syllables/samples` has fuller descriptions, `samples.spanish` and `samples.latin`.
They misdivide some words whose spelling doesn't show their sound, as [Limits](#limits) says.
demo/main.stet is a longer program to start from.

| Call | What it does |
|-|-|
| `Language(description)` | Checks a description, and fails with the field and entry of a mistake. |
| `language.mark(text)` | Marks every word, or fails at the first that it can't divide. |
| `language.mark_and_report(text)` | Marks the words that it can, and lists the others. |
| `language.divide(word)` | Returns a `Word`, whose syllables each have an `opening`, a `core`, a `closing`, `is_heavy`, `is_accented` and `is_stressed`. Or it fails with each cluster that doesn't fit, its byte offset in the word, and why. |
| `language.divide_text(text)` | Returns a text's pieces in order: each is a `:word`, an `:undivided` word or a `:gap`. |
| `language.scan(text)` | Returns a text's lines as they're sung, each as a `Line`. |
| `language.mark_scan(text)` | Marks a text as it's sung, and lists the words that it can't divide. |
| `word.marked()` | Marks a divided word. |
| `Marks {}.remove(marked)` | Takes the marks out again. |
| `ScanMarks {}.remove(marked)` | Takes a scan's marks out again. |

The calls that mark also take other marks, such as `Marks { boundary: '-', stress: '\'' }`. They
refuse a text that already has one of the marks, since it couldn't be told from theirs.

## Scanning verse
```stet
import local/syllables { Language }
import local/syllables/samples { spanish }

const stanza = """
  En tanto que de rosa y azucena
  se muestra la color en vuestro gesto,
  y que vuestro mirar ardiente, honesto,
  enciende al corazón y lo refrena
  """

fn main() {
  language = Language(spanish)
  Console.print(language.mark_scan(stanza).marked)
  // En ˈtan·to que de ˈro·sa y‿ a·zu·ˈce·na
  // se ˈmues·tra la co·ˈlor en vues·tro ˈges·to,
  // y que vues·tro mi·ˈrar ar·ˈdien·te‿, ho·ˈnes·to,
  // en·ˈcien·de‿ al co·ra·ˈzón y lo re·ˈfre·na

  for line in language.scan(stanza) {
    measure = line.measure else continue
    beats = line.sung.map(syllable => if syllable.is_stressed() { "/" } else { "x" })
    Console.print("{beats.join("")} {measure}")  // The first line is x/xxx/xxx/x 11.
  }
}
```

A line ends at a line feed, a carriage return or the pair of them, and a final one starts no line.

| A `Line` has | What it is |
|-|-|
| `written` | The line, without its line break. |
| `sung` | Its sung syllables. Each has the written `syllables` that make it, and `is_stressed()` if any of those is. |
| `count` | How many sung syllables it has. |
| `measure` | The position of the last stressed one, counting from 1, plus `count_past_stress`. Without that, it's the count. Both are 0 for a line with no words or digits. |
| `undivided`, `has_digit` | Its undivided words, and whether it has a digit of any script. With either, `count` and `measure` are `none`, and `sung` has just the divided words. |

With `joins_words`, a word's last syllable and the next word's first are sung as one if:
- both words are divided, and are on the same line
- the closing and the opening that meet are each empty, or one of `silent_letters`
- the gap between them has white space, and no bar or digit, so punctuation doesn't stop a join
- the second word doesn't begin with one of `unjoined_beginnings`
- the second word isn't one of `linking_words` that's itself joined to the word after it.

Joins chain through words of one syllable, as in Vol·ˈvió‿ a‿ Eu·ˈro·pa. `mark_scan` puts ‿ directly
after each joined word, and leaves an undivided word as it was written. It takes other marks, such
as `ScanMarks { join: '_' }`, and refuses a text that has one of the three.

## Describing a language
Each list is a text with spaces between its entries, and a comma or a semicolon in one is refused.
Case doesn't matter, and nor does whether an accent is typed as part of its letter. Only `vowels`,
`consonants` and `default_stress` are required.

| Field | What it lists |
|-|-|
| `vowels`, `long_vowels`, `accented_vowels` | Single letters. An accented vowel carries a written stress accent. |
| `vowel_pairs` | Two or more letters that make one core. `ái` needs its own entry beside `ai`. |
| `consonants` | Single letters. Each may open a syllable. |
| `syllabic_consonants` | Consonants that are a core when no other is next to them, as in the Czech *vlk*. To keep the r of *rty* from being one, list `rt` as an opening. |
| `letter_groups` | Two or more letters that make one consonant, such as `ch` or `qu`. |
| `conditional_groups` | Letter groups that are only one consonant before some letter. Each is in square brackets, followed by that letter, such as `[gu]e`. `[gu]é` needs its own entry. |
| `opening_clusters` | The clusters that may open a syllable. |
| `closing_only` | Consonants that can't open a syllable alone, such as the Latin `x`. |
| `word_openings` | What may only open a word, or follow a fixed boundary, such as `ps`. |
| `closings` | All that may close a syllable, single consonants included. If it's left out, anything may. |
| `fixed_boundaries` | Beginnings of words with a bar at each boundary, such as `sub\|ray`. `sub\|ráy` needs its own entry. A bar can also be typed in a word. |
| `fixed_sounds` | Beginnings of words with square brackets around two or more letters that make one sound there, such as `lin[gu]a` or `[eu]r`. |
| `heavy_with` | What makes a syllable heavy: any of `:long_vowel`, `:vowel_pair` and `:closing`. All three, by default. |
| `stress_rules` | `:if_heavy(place)`, `:if_word_ends_in(endings, place)`, `:first_heavy` and `:last_heavy`. The first that applies wins. |
| `default_stress` | The place if no rule applies: `:from_start(n)` or `:from_end(n)`, counting from 1. |
| `stressed_endings` | Endings of words that stress the syllable with their first vowel, such as `mente`. Each needs a vowel. There are none by default. |
| `joins_words` | Whether a scan joins vowels across words. It's off by default. |
| `silent_letters` | Single consonants or letter groups that don't stop a join, such as `h`. |
| `unjoined_beginnings` | Beginnings of words that never join the word before, such as `hie`. `hié` needs its own entry. |
| `linking_words` | Words that don't join the word before when they join the one after, such as `y`. |
| `weak_words` | Words that have no stress in a scan, unless they're the last of their line. None may have an accented vowel. |
| `count_past_stress` | How many syllables a line's measure counts after its last stress, from 0 up. |

Letters are read from the left, taking the longest pair or group each time. Words are divided one
by one, and only a scan joins vowels that are sung together across two words.

A conditional group applies anywhere in a word, unless a fixed boundary is inside it or just after
it. So with `[gu]e`, *sigue* ends in the opening gu and the core e, while the u is a vowel in
*agua*, `sig|ue` and `sigu|e`. As with any group, a cluster names all of it: *Nguema* needs the
opening `ngu`, and not `ng`.

An invisible character, such as a soft hyphen or U+200C, is a consonant if you list it as one. If
you don't describe it, it's punctuation at either end of a word in a text, and is reported between
letters. The exception is a zero-width space, which then ends a word.

A stressed ending is matched by letters, whatever the word's case or bars, so `mente` doesn't match
*lamenté*. It may be the whole word, and only the longest that fits applies. A written accent keeps
its stress too, as in ˈfá·cil·ˈmen·te. A word without one still has exactly one stress, which the
ending places instead of `stress_rules` or `default_stress`. In a scan, a weak word stays weak.

A fixed sound is a vowel pair if its first letter is a vowel, and otherwise a letter group. It's
weighed and accented as a listed one would be, and no other pair or group reaches into its brackets.
A group that no other field lists may open a syllable alone, and is in no cluster or closing. Only
the longest entry that a word begins with applies. A fixed boundary wins if it's inside the brackets
or just after a bracketed group, so `lingu|a` has three syllables.

## Limits
- A poet's hiatus needs a bar. A scan joins every two words that it may, so *río de oro* has four
  sung syllables, and `río de | oro` has five. Inside a word, write `su|ave`.
- A scan knows a weak word by its spelling alone, so the verb *para* is weak like the preposition.
  So are *como*, *sobre*, *bajo* and *nuestro* where speech would stress them.
- A word with no written accent has one stress, so *lentamente* is len·ta·ˈmen·te, though speech may
  stress *len* too.
- A scan reads a Roman numeral, such as II, as a word, and doesn't count a sign such as &.
- A scan holds a whole line's words at once, which takes over a hundred times the line's size.
- In a text, a bar between letters is always a fixed boundary, so a table's `uno|dos` is marked as
  one word and loses its bar. A hyphen ends a word, so each piece of *ca-mi-no* is a word.
- Only the longest entry of `fixed_boundaries` that a word begins with applies. With `des|` and
  `desab|r`, *desabrir* is de·sab·rir, so write `des|ab|r` to keep both.
- A sign that's in a letter group is a letter everywhere. With the Breton `c'h`, the quoted *'mor'*
  is reported.
- The Spanish sample needs a bar in *construía*, as `constru|ía`. Without one it gives cons·ˈtruí·a,
  and no report. Other imperfects, such as *huía* and *fluía*, need one too. So does a poet's ü, as
  in `rü|ido`.
- Only the triphthongs that the Spanish sample lists are one core. The rare iou, ueu, uoi, uou, iói,
  uáu, uéu and uói are each two, so *guáu* is ˈguá·u.
- A Spanish word that ends in a consonant and y, such as *rugby*, is stressed on the y.
- A Spanish h parts the vowels on each side of it, as in pro·hi·ˈbi·do and a·hu·ˈmar.
  The three are one core only in a word that begins with *desahuci*, *desáhuci* or *truhan*.
- The Latin sample needs macrons, j and v, so *amicus* is ˈa·mi·cus and *iam* is ˈi·am. It reads
  every oe as one core, so *coeunt* is ˈcoe·unt.
- The Latin sample only knows that gu, su, ui or eu is one sound in *anguis*, *lingua*, *pinguis*,
  *sanguis*, *unguentum*, *persuādeō*, *suāvis*, *cui*, *huic*, *Eurōpa*, *heu* and *seu*, in their
  inflected forms, and in words that begin the same way. Elsewhere it reads two sounds, with no
  report, so *languor* is ˈlan·gu·or. To add a word, add its beginning, with enough letters to tell
  it from other words. A long vowel needs its own entry:

```stet
import local/syllables { Description, Language }
import local/syllables/samples { latin }

fn main() {
  fixed_sounds = "{latin.fixed_sounds} lan[gu]o lan[gu]ō"
  language = Language(Description { ..latin, fixed_sounds })
  Console.print(language.mark("languor languōris"))  // ˈlan·guor lan·ˈguō·ris
}
```

## What's proved and what's tested
The proofs hold for any `Language`, and they all share two gaps:
- Reading your description is only tested. So is splitting a word into letters, and that case and
  separately typed accents make no difference. The proofs start after those steps.
- No proof rules out a panic. Some indexes and offsets are checked on every call instead, and so is
  finding an ending's vowel in one of the word's syllables.

Proved of what `divide` returns:
- A word is divided exactly when it has letters, and each part between its fixed boundaries has a
  core, no unknown letter, and only permitted openings and closings. Otherwise it fails, with at
  least one problem.
- Every typed bar is kept as a boundary. So is each boundary of the longest entry of
  `fixed_boundaries` that fits, unless a bar that's typed among those letters overrides it.
- The bracketed letters of the longest entry of `fixed_sounds` that fits are one sound, unless a
  fixed boundary is inside them or just after a bracketed group. Then the word has no fixed sound.
- Between fixed boundaries, and on each side of a fixed sound, letters are read from the left as the
  longest pair or group. A conditional group counts just where its letter comes next, with no fixed
  boundary between them.
- A syllabic consonant is a core just when no other core is next to it in its part of the word. The
  exception is when all the consonants before the part's first vowel make a permitted opening, and
  then none of them is.
- Every syllable has exactly one core.
- Between two cores with no fixed boundary, the later syllable takes the longest permitted opening.
- A syllable with a written accent is stressed. So is the syllable with the first vowel of the
  longest entry of `stressed_endings` that fits. A word with either has no other stress.
- Any other word has exactly one stress, placed by the first stress rule that applies, or else by
  the default.
- A syllable is heavy exactly when it has something that the language counts: a long vowel anywhere
  in its core, a vowel pair or a closing.

Proved of marks and of running text:
- Removing the marks gives back the word, byte for byte, less any bars that were typed in it. The
  same goes for a whole text that has no bars, and a text's pieces always spell it.
- There's a mark between each two syllables of a word and before each stressed one, and no other.
- No visible letter of any script is left in a gap between words.
- A word is never cut in two between visible letters, even where a bar, an apostrophe, a middle dot,
  a loose accent such as ´ or an invisible character parts them. A zero-width space is the
  exception.
- Each word of a text gets the answer that `divide` gives it. `mark_and_report` marks those that are
  divided and lists all the others, in order, and it only refuses a text that has one of the marks.
  `mark` fails at the first undivided word.
- Dividing and marking never loop forever.

Proved of a scan, given the words and gaps that `divide_text` finds in each line. Looking things up
in `weak_words`, `linking_words`, `unjoined_beginnings` and `silent_letters` is only tested.
- The lines and their breaks spell the text. Each ends at its first line feed, carriage return or
  pair of them, and a final break starts no line.
- Every syllable of every divided word is in exactly one sung syllable, in order, and two syllables
  of one word never share one.
- Two words are joined just when `joins_words` is on and the five conditions under
  [Scanning verse](#scanning-verse) hold.
- A word keeps its stresses unless it's weak and isn't the last of its line. A written accent is
  always stressed.
- A sung syllable is stressed just when one of its written syllables is.
- A line lists its undivided words. It has no count or measure just when it has one of those, or a
  digit outside its divided words. Otherwise they're as the table for a `Line` says.
- `mark_scan` marks just those syllables, stresses and joins, lists the undivided words, and only
  refuses a text that has one of its marks. Removing the marks gives back the text, less any bars
  inside its divided words.
- Scanning and marking a scan never loop forever.

Only tested, by examples and mostly against a plain model too, on made-up languages, words,
running text and poems (tests/agreement.tests):
- Reading a description, and finding its mistakes. That includes whether a fixed sound is a pair or
  a group, and that an unlisted group may open a syllable alone and is in no cluster or closing.
- The two samples. No proof says that they divide or stress a word as Spanish or Latin does.
- That the fields for verse change no answer but a scan's.
- That listing an ending changes nothing but stresses. The rules of division that are proved above
  don't depend on endings, but two descriptions are only compared by tests.
- That a typed bar overrides a described boundary just when there's no core between them.
- That a word in a text does end at a space, a digit or punctuation, and that it keeps a stray
  accent, a sign that the description uses, or one that another script writes inside words.
- That an invisible character is never part of the letter beside it, and is punctuation at a word's
  ends unless it's described.
- Which clusters, offsets and reasons a report gives for a word.
