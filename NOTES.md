# Notes

## Open questions about the spec
- Should every Spanish strong vowel between two weak ones make a triphthong? For now only those that
  the sample lists do, since no others were asked for. So the rare iou, ueu, uoi, uou, iói, uáu,
  uéu and uói are each two cores, and guáu is ˈguá·u.
- Should a bar move a described boundary across a consonant that only the move makes a core? For now
  it does. With a syllabic l, the opening "lh" and the entry `zat|lh`, `zatl|hat` is za·tl·hat.

## Rules that always hold
1. Removing the marks gives me back my word or my text, just as I wrote it, with every invisible
   character where I had it, less any bars that I typed inside divided words.
2. Every syllable has exactly one core.
3. Each syllable takes the longest opening cluster that I permitted, unless I fixed a boundary.
4. A boundary that I fixed is always kept, unless I override it with a longer entry or a typed bar.
5. A written accent always gets the stress. A word without one has exactly one stressed syllable,
   which my rules choose, and a listed ending comes first among them. Only in a scan, a weak word
   has none, unless it's the last of its line.
6. A cluster that my description can't account for is reported, and never guessed at.
7. Every word of my text is marked or reported, and none is cut in two.
8. Letters that I bracketed are one sound in each word that my entry applies to, unless a boundary
   that I fixed wins. Any other word is read as if I had fixed no sounds.
9. In a scan, every syllable of every divided word is in exactly one sung syllable, in order, and
   two syllables of one word never share one.
10. Removing a scan's marks gives me back my text, with its line breaks, less any bars that I typed
    inside its divided words.
11. A line with an undivided word or a digit has neither a count nor a measure.
12. What I describe for verse changes no answer but a scan's. To any other call, ‿ is punctuation.
13. The syllable with the first vowel of a word's longest listed ending is stressed, beside any
    written accent, unless rule 5 makes the word weak. A word with no listed ending is stressed as
    if I had listed none.
14. An ending never changes where a word is divided, or whether it's reported.

## Other rules that a user would notice
- Outside a scan, a word of one syllable is stressed, even one such as "el" that's weak in speech.
- If a word has two written accents, as the Greek άνθρωπός does, both are stressed.
- A stress rule is passed over if the word is too short to have its place. The default place moves
  to the nearest syllable instead.
- If a description has ı or İ among its vowels, I is the capital of ı, as in Turkish, and not of i.
- A rule's ending is matched by letters, so "a" doesn't match "á", and "h" does match "ch".
- A stressed ending's first vowel is its first letter that's listed as a vowel, even inside a pair
  or a letter group, as the u of "que" is. A syllabic consonant isn't one, so Spanish refuses "y".
- A stressed ending may have a letter that the description only has in a letter group.
- A listed opening keeps a syllabic consonant from being a core only at the start of a word or after
  a fixed boundary. So with "lh" listed, zamlha is za·ml·ha, and oblhat needs a bar to be ob·lhat.
- A word with a cluster that the description can't account for is reported and left unmarked.
- `closings` only decides what's reported. It never moves a boundary.
- A word whose sound a sample can't tell from its spelling is divided by the sample's rules, with no
  report. Spanish gives cons·truí·a and huí·a, as it does guí·a.
- A fixed boundary may split a letter group or a vowel pair. It doesn't excuse a cluster: if it
  leaves a part with no core, or an opening or a closing that isn't permitted, the word is reported.
- Of the description's fixed boundaries, only the longest entry that a word begins with applies,
  whatever bars are typed. A bar inside those letters moves one of its boundaries if there's no core
  between the two. So with `sub|ray`, `su|brayar` is su·bra·yar, and `subra|yar` is sub·ra·yar.
  Those cores are the ones that the whole word has without its bars. Its fixed sound counts in
  finding them, unless a bar or one of the entry's boundaries would win over it. A bar just after a
  conditional group makes a core of any vowel in it.
- A bar at either end of a word fixes nothing, and two in a row count as one. In a text, a bar that
  isn't between letters is kept, as punctuation.
- A fixed boundary wins over a fixed sound if it's inside the brackets or just after a bracketed
  group. No shorter entry of `fixed_sounds` applies then. A boundary at the word's end doesn't win,
  and nor does a described one that a bar has moved away.
- An entry of `fixed_sounds` may have a letter that the description only has in a letter group.
- The vowels after a Spanish gu pair up as they do after qu, so Guiu is one syllable.
- The letter after a conditional group may be the first of a fixed sound. A group that's only
  conditional can't be one of `silent_letters`.
, it's reported, and the clusters of that part of the word aren't.
- In a text, a word is a run of letters of any script, and of any signs that the description uses,
  with or without accents. The � that a wrong encoding leaves counts as an unknown letter.
- A hyphen, a digit or a zero-width space ends a word. A joining sign between letters doesn't, so
  it's reported unless it's described. Those are the apostrophes ' ’ ‘ ‛ ′ ＇, accents that stand
  alone such as ´ and ^, middle dots, the marks that Armenian and Hebrew write inside a word, and
  invisible and private-use characters. At either end of a word, they're punctuation.
- An invisible character is one that Unicode calls default-ignorable, even a Hangul filler. It's
  never part of the letter beside it, so to describe the two as one sound, list a group or a pair.
- Two words with only a joining sign between them, as in SENATVS·POPVLVS, are reported as one. Any
  other sign ends a word with no report, so each piece of l*na or lin[gu]a is taken for a word.
- In a text, a separately typed accent that follows a bar or a joining sign stays in its word, even
  at the end, and is reported as an unknown letter.
- An entry of a description can't have a comma or a semicolon in it, and a letter group, listed or
  bracketed, can't have an accented vowel.
- Only a line feed and a carriage return end a line. Any other white space, such as a no-break space
  or a form feed, lets two words join. A zero-width space isn't white space.
- A digit is a decimal digit of any script. Signs such as ², ½ and Ⅳ are punctuation in a scan.
- A digit that the description lists as a letter, such as the Squamish 7, isn't a digit in a divided
  word.
- A line's last word may be an undivided one, but not a number. So "de" is weak in "de whisky", and
  stressed in "de 3".
- A letter group counts as one consonant in `silent_letters`, and a silent h doesn't silence "ch".
- The lists for verse are matched by letters, so "hue" doesn't match "hué", and "c" begins "chica".
  A word or a beginning in them may have a letter that the description only has in a letter group.
- The lists for joins are checked even if `joins_words` is off.
