# Notes

## Open questions about the spec
- **Which clusters can't a description account for?** The spec lists only opening clusters, and by
  those alone nothing is ever wrong in the middle of a word, since the rest can close the syllable
  before. So a description may also list its closings. If it doesn't, any consonants may close.
- **Is a word with such a cluster still divided?** No. It's reported and left unmarked, because a
  guess would look just like a right answer.
- **Where does the user fix a boundary?** In the word, as `sub|rayar`, or in the description, for
  all the words that begin with those letters.
- **What if a word has two written accents,** as the Greek άνθρωπός does? Both are stressed.
- **Does a sign between two letters end a word?** Not if it may be part of the spelling, as in
  Hawai‘i, to´o and col·legi. Such a word is reported unless the description lists the sign, and so
  are two words with only such a sign between them, as in SENATVS·POPVLVS. Any other sign
  does end it, with no report, so each piece of ca-mi-no or l*na is taken for a word.
- **Is a bar between two letters of a text always a fixed boundary?** Yes, so a table's `uno|dos`
  is marked as one word, and its bar is lost. The alternative is to let the caller turn bars off.
- **Should a shorter fixed beginning apply along with a longer one?** It doesn't, so that a longer
  one can be an exception. With `des|` and `desab|r`, desabrir is de·sab·rir.
- **Is a sign that's only in a letter group a letter everywhere?** Yes, so with the Breton c'h, the
  quoted 'mor' is reported. A slip such as "ch; ll" describes the group "ch;", and isn't refused.
- **What about words that a sample can't tell from their spelling?** They're divided by its rules,
  with no report. Spanish gives cons·truí·a and huí·a, as it does guí·a. Latin gives lin·gu·a,
  su·ā·vis, cu·i and E·u·rō·pa, and a bar can't join two vowels. Mending those would take a list of
  exceptions, or pairs that depend on their neighbors.

## Rules that always hold
1. Removing the marks gives me back my word, just as I wrote it, less any bars that I typed in it.
2. Every syllable has exactly one core.
3. Each syllable takes the longest opening cluster that I permitted, unless I fixed a boundary.
4. A boundary that I fixed is always kept, unless I override it with a longer entry or a typed bar.
5. A written accent always gets the stress. A word without one has exactly one stressed syllable,
   which my rules choose.
6. A cluster that my description can't account for is reported, and never guessed at.
7. Every word of my text is marked or reported, and none is cut in two.

## Other rules that a user would notice
- A word of one syllable is stressed, even one such as "el" that's weak in speech.
- A stress rule is passed over if the word is too short to have its place. The default place moves
  to the nearest syllable instead.
- If a description has ı or İ among its vowels, I is the capital of ı, as in Turkish, and not of i.
- A rule's ending is matched by letters, so "a" doesn't match "á", and "h" does match "ch".
- A listed opening keeps a syllabic consonant from being a core only at the start of a word or after
  a fixed boundary. So with "lh" listed, zamlha is za·ml·ha, and oblhat needs a bar to be ob·lhat.
- `closings` only decides what's reported. It never moves a boundary.
- A fixed boundary may split a letter group or a vowel pair. It doesn't excuse a cluster: if it
  leaves a part with no core, or an opening or a closing that isn't permitted, the word is reported.
- Of the description's fixed boundaries, only the longest entry that a word begins with applies,
  whatever bars are typed. A bar inside those letters moves one of its boundaries if there's no core
  between the two. So with `sub|ray`, `su|brayar` is su·bra·yar, and `subra|yar` is sub·ra·yar.
- A bar at either end of a word fixes nothing, and two in a row count as one. In a text, a bar that
  isn't between letters is kept, as punctuation.
- Where there's an unknown letter, it's reported, and the clusters of that part of the word aren't.
- In a text, a word is a run of letters of any script, and of any signs that the description uses,
  with or without accents. The � that a wrong encoding leaves counts as an unknown letter.
- A hyphen, a digit or a zero-width space ends a word. A joining sign between letters doesn't, so
  it's reported unless it's described. Those are the apostrophes ' ’ ‘ ‛ ′ ＇, accents that stand
  alone such as ´ and ^, middle dots, the marks that Armenian and Hebrew write inside a word, and
  invisible and private-use characters. At either end of a word, they're punctuation.
- In a text, a separately typed accent that follows a bar or a joining sign stays in its word, even
  at the end, and is reported as an unknown letter.
- An entry of a description can't have a comma in it, and a letter group can't have an accented vowel.
