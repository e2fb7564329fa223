# Reviews

## 2027-01-08, after stressed endings
I found three small bugs, two of them in the Spanish sample. I found no panic, no lost text, and no
wrong answer from `stressed_endings`.

### What I tried
I called the package from a program that isn't committed.
- Over 200 hard Spanish and Latin words, and lines of verse with odd gaps and line breaks.
- 90,000 words built from known syllables, in 1,500 languages with random endings. Their case, their
  bars and the typing of their accents were mixed. Each got the known answer.
- 60,000 texts of stray accents, invisible characters, emoji and other scripts, with each sample.
  Only bars were ever lost, and typing the accents separately changed no scan.
- 6,000 random descriptions that mix fixed boundaries, fixed sounds, syllabic consonants and
  endings. Scanning with them never panicked.
- Words of up to 1 MB, and long runs of bars, apostrophes and accents: at most 0.5 s each. Scanning
  4 MB of verse took 3 s, as many lines or as one.

### Bugs, worst first
1. **The Spanish sample stresses the wrong vowel where an h is inside a diphthong.**
   - Input: `mark("desahucio truhan")`, and `scan("llegó el desahucio")`.
   - Right: de·ˈsahu·cio and ˈtruhan, both stressed on the a, and a line of 5. The spelling shows
     it: an h doesn't break a diphthong, and a stressed u there would be written ú, as in *rehúso*.
   - Got: de·sa·ˈhu·cio and ˈtru·han, and a count and measure of 6, with no report. *desahucia* and
     *desahucian* are wrong too.
2. **The Spanish sample parts the e from the u in ieu and iéu, and the á from the u in iáu.**
   - Input: `mark("antieuropeo haliéutica semiáureo")`.
   - Right: an·tieu·ro·ˈpe·o, ha·ˈliéu·ti·ca and se·ˈmiáu·re·o. Each has a triphthong, like the
     sample's own se·miau·to·ˈmá·ti·co. Even a speaker who parts the i keeps eu and au whole, as in
     eu·ro·ˈpe·o.
   - Got: an·tie·u·ro·ˈpe·o, ha·ˈlié·u·ti·ca and se·ˈmiá·u·re·o, with no report. "la haliéutica"
     has a count of 5, and not 4.
3. **Some invisible characters spoil the letter before them.** I saw it with the zero-width
   non-joiner and joiner (U+200C and U+200D), U+FE0F and U+034F.
   - Input: `mark("casa\u{200c}")` with the Spanish sample.
   - Right: ˈca·sa and then that character, as with a soft hyphen or U+2060. NOTES.md says that an
     invisible character at either end of a word is punctuation.
   - Got: the word is reported, as its last a "isn't a letter of the language". So `mark` fails, and
     a scan of its line has no count.
   - NOTES.md also says that one between letters is "reported unless it's described". With U+200C
     among the consonants, `Auf\u{200c}lage` is still reported, though a soft hyphen works that way.

### For the owner to decide
None of these gives a report. README.md or NOTES.md allows each, or an owner could fairly want it.
- **Should -uía be left to a bar?** README.md names only *construía*, but it's the imperfect of most
  verbs in -uir: *huía*, *fluía*, *incluía*, *destruía*. "el agua fluía" measures 5, and not 6.
- **Should an h part an unstressed Spanish diphthong?** The sample gives pro·hi·ˈbi·do and
  a·hu·ˈmar. The Academy counts one syllable fewer in each, though many speakers don't.
- **Should the Latin sample know more words?** It gives dis·ˈtin·gu·ō, su·ˈā·de·ō and ˈun·gu·is, as
  README.md warns. It also joins every oe, as in ˈcoe·unt and coer·ˈcē·ō, which Limits doesn't say.
- **Should a scan count a line with a Roman numeral or a spoken sign?** "Felipe II" has a count of
  4, with II read as two vowels, and "tú & yo" has 2. A digit would leave the line uncounted.
- **Should a letter group be allowed any sign?** With `letter_groups: "ch/ll rr qu"`, or with a byte
  order mark before `ch`, the description is accepted, and *muchacho* is muc·ˈhac·ho.
- **Should a bar in a table be lost?** `uno|dos` is marked u·ˈno·dos.
- **Should a long list of endings be fast?** Marking 200,000 words takes 0.5 s with the sample's one
  ending, 4 s with 2,000 and 56 s with 20,000. It only matters if the list is used as a dictionary.

## 2027-01-08, a second look
I found two more small bugs, and no panic or lost text. The three above are still open.

### What I tried
I added the package to a separate program with `stet add`, and looked where the last review hadn't.
- 150,000 words in 2,500 random languages, against a model of my own. It compared each opening,
  core, closing, weight and stress, and each report's clusters, offsets and reasons. The languages
  mixed stress rules, fixed boundaries, fixed sounds and syllabic consonants. All agreed, but the
  model finds an entry's cores as the code does, so it couldn't see bug 1.
- Classical Spanish verse, loanwords, Latin as it's usually printed, and other kinds of line break.
- Small descriptions of Turkish, Greek, Russian, Czech, Hawaiian and Guarani, and malformed entries.
- Long lists, with a text of 100,000 words. 20,000 fixed boundaries, fixed sounds, weak words,
  unjoined beginnings or endings in a stress rule each took under 1 s. `Language(…)` is slow only
  with both of the first two: 2 s for 20,000 of each, and 12 s for 50,000.

### Bugs, worst first
1. **A typed bar can add a syllable where it should move a described boundary.**
   - Input: `mark("zalhat zal|hat")` with `vowels: "a e i o u y"`,
     `consonants: "b h k m n p s t v z"`, `syllabic_consonants: "r l"`, `word_openings: "lh rt"`,
     `fixed_boundaries: "za|lh"` and `default_stress: :from_start(1)`.
   - Right: ˈza·lhat ˈzal·hat. NOTES.md says that a bar inside an entry's letters moves its boundary
     if there's no core between the two. The l is a core in neither za·lhat nor zal·hat. The program
     does give this answer if the entry is `za|lha`.
   - Got: ˈza·lhat ˈza·l·hat, with three syllables and no report.
2. **The Spanish sample takes the silent u of gue and gui for half of a diphthong.**
   - Input: `divide` of *guerra*, *guitarra* and *sigue*.
   - Right: the opening gu and the core e or i, in a light syllable, as the sample gives qu and e in
     *queso*. The spelling shows it, since a spoken u there is written ü.
   - Got: the opening g and the core ue or ui, with `is_heavy` true, just as for the real diphthong
     of *desagüe*. The marks and counts are right, but a tutor that shows cores teaches a diphthong
     that isn't there. Neither README.md nor NOTES.md warns of it.

### For the owner to decide
Only ï and the last item give a report. README.md or NOTES.md allows each, or an owner could fairly
want it.
- **Should a poet's ü part a diphthong?** "la del que huye del mundanal rüido" measures 10, and not
  11. *crüel*, *jüez* and *rüina* lose a syllable too, though *süave* is right and *vïuda* is
  reported. README.md says that a hiatus needs a bar, but editions print it this way.
- **Should README.md say which spelling the Latin sample needs?** Only a comment in samples.stet
  says that it needs macrons, j and v. It gives ˈi·am, I·ˈū·li·us and ˈTrō·i·ae, each a syllable too
  long, and without its macron *amicus* is ˈa·mi·cus.
- **Should a Spanish word that ends in a consonant and y be stressed as if it ended in i?** The
  sample gives se·ˈxy, rug·ˈby, cu·ˈrry and Ga·ˈby, so "se llama Gaby" measures 6, and not 5.
- **Should hua be unjoined, like hue?** "la huasteca" and "mi huapango" are joined, and count 3.
- **Should U+2028 and a vertical tab end a line?** Some word processors put them between lines of
  verse. With either, "la casa" and "alta" are one line of 4, joined across the break.
- **Should a loose ´ at either end of a word be reported?** `canto´` is ˈcan·to´ and `´arbol` is
  ´ar·ˈbol, each stressed against the accent that was meant. `cancio´n` is reported.
- **Should an i or u between two vowels go with the later one?** The sample gives pa·ra·ˈnoi·a,
  ha·wai·ˈa·no and a·lau·ˈi·ta, but se·ˈcuo·ia. No count or stress changes.
- **Should the Spanish sample divide *ovni*, *récord*, *golf* and *tsunami*?** Each is reported, so
  `mark` fails and its line has no count.
