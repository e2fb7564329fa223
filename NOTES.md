# Notes

## Rules that always hold
1. Removing the marks of a word, a text or a scan gives me back just what I wrote, with every line
   break and invisible character where I had it, less any bars that I typed inside divided words.
2. Every syllable has exactly one core.
3. Each syllable takes the longest opening cluster that I permitted, unless I fixed a boundary.
4. A boundary that I fixed is always kept, unless I override it with a longer entry or a typed bar.
5. A written accent is always stressed, and so is the syllable with the first vowel of a word's
   longest listed ending. A word with neither has exactly one stress, which my rules choose. Only in
   a scan, a weak word has no stress, even from an ending, unless it's the last of its line.
6. Every word of my text is marked or reported, and none is cut in two. One with a cluster that my
   description can't account for is reported and left unmarked, and never guessed at.
7. Letters that I bracketed are one sound in each word that my entry applies to, unless a boundary
   that I fixed wins. The entry changes no other word.
8. An ending never changes where a word is divided, or whether it's reported.
9. In a scan, every syllable of every divided word is in exactly one sung syllable, in order, and
   two syllables of one word never share one.
10. A line with an undivided word or a digit has neither a count nor a measure.
11. What I describe for verse changes no answer but a scan's. To any other call, ‿ is punctuation.

## Other rules that a user would notice

### Descriptions
- If a description has ı or İ among its vowels, I is the capital of ı, as in Turkish, and not of i.
- A letter group, listed or bracketed, can't have an accented vowel.
- A letter that the description only has in a group, like the q of "qu", may stand without it in a
  fixed sound, a stressed ending, a weak or linking word, or an unjoined beginning. In a cluster, a
  fixed boundary, a stress rule's ending or `silent_letters`, it's unknown outside its group.

### Dividing a word
- Where there's an unknown letter, it's reported, and the clusters of that part of the word aren't.
- `closings` only decides what's reported. It never moves a boundary.
- A listed opening keeps a syllabic consonant from being a core only at the start of a word or after
  a fixed boundary. So with "lh" listed, zamlha is za·ml·ha, and oblhat needs a bar to be ob·lhat.
- The letter after a conditional group may be the first of a fixed sound.
- The vowels after a Spanish gu pair up as they do after qu, so Guiu is one syllable.

### Fixed boundaries
- A fixed boundary may split a letter group or a vowel pair. It doesn't excuse a cluster: if it
  leaves a part with no core, or an opening or a closing that isn't permitted, the word is reported.
- A bar at either end of a word fixes nothing, and two in a row count as one. In a text, a bar that
  isn't between letters is kept, as punctuation.
- Typed bars don't change which entry of `fixed_boundaries` applies. A bar inside the entry's
  letters moves one of its boundaries if there's no core between the two. So with `sub|ray`,
  `su|brayar` is su·bra·yar, and `subra|yar` is sub·ra·yar.
  - Those cores are the ones that the whole word has without its bars. So a bar does move a boundary
    across a consonant that only the move makes a core: with a syllabic l, the opening "lh" and the
    entry `zat|lh`, `zatl|hat` is za·tl·hat.
  - The word's fixed sound counts in finding them, unless a bar or one of the entry's boundaries
    would win over it.
  - A bar just after a conditional group makes a core of any vowel in it.
- Once a fixed boundary has won over a fixed sound, no shorter entry of `fixed_sounds` applies. A
  boundary at the word's end doesn't win, and nor does a described one that a bar has moved away.

### Stress
- If a word has two written accents, as the Greek άνθρωπός does, both are stressed.
- A stress rule is passed over if the word is too short to have its place. The default place moves
  to the nearest syllable instead.
- A rule's ending is matched by letters, so "a" doesn't match "á", and "h" does match "ch".
- A stressed ending's first vowel is its first letter that's listed as a vowel, even inside a pair
  or a letter group, as the u of "que" is. A syllabic consonant isn't one, so Spanish refuses "y".

### Words in a text
- A word is a run of letters of any script, and of any signs that the description uses, with or
  without accents. The � that a wrong encoding leaves counts as an unknown letter.
- A joining sign between letters doesn't end a word, so it's reported unless it's described, and
  SENATVS·POPVLVS is reported as one word. Those signs are the apostrophes ' ’ ‘ ‛ ′ ＇, accents that
  stand alone such as ´ and ^, middle dots, the marks that Armenian and Hebrew write inside a word,
  and invisible and private-use characters. At either end of a word, they're punctuation.
- A digit, a zero-width space or any other sign ends a word with no report, so each piece of l*na or
  lin[gu]a is taken for a word.
- An invisible character is one that Unicode calls default-ignorable, even a Hangul filler. It's
  never part of the letter beside it, so to describe the two as one sound, list a group or a pair.
- A separately typed accent that follows a bar or a joining sign stays in its word, even at the end,
  and is reported as an unknown letter.

### Scans
- Any white space that doesn't end a line, such as a no-break space or a form feed, lets two words
  join. A zero-width space isn't white space.
- A digit is a decimal one, so signs such as ², ½ and Ⅳ are punctuation. One that the description
  lists as a letter, such as the Squamish 7, isn't a digit in a divided word.
- A line's last word may be an undivided one, but not a number. So "de" is weak in "de whisky", and
  stressed in "de 3".
- A letter group counts as one consonant in `silent_letters`, and a silent h doesn't silence "ch". A
  group that's only conditional can't be silent.
- The lists for verse are matched by letters, so "hue" doesn't match "hué", and "c" begins "chica".
- The lists for joins are checked even if `joins_words` is off.
