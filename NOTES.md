# Notes

## Open questions about the spec
- **Which clusters can't a description account for?** The spec lists only opening clusters, and by
  those alone nothing is ever wrong in the middle of a word, since the rest can close the syllable
  before. So a description may also list its closings. If it doesn't, any consonants may close.
- **Is a word with such a cluster still divided?** No. It's reported and left unmarked, because a
  guess would look just like a right answer.
- **Where does the user fix a boundary?** In the word, as `sub|rayar`, or in the description, for
  all the words that begin with those letters.
- **What if a word has two written accents,** as the Greek άνθρωπός does? Both are stressed.

## Rules that always hold
1. Removing the marks gives me back my word, just as I wrote it.
2. Every syllable has exactly one core.
3. Each syllable takes the longest opening cluster that I permitted, unless I fixed a boundary.
4. A boundary that I fixed is always kept.
5. A written accent always gets the stress. A word without one has exactly one stressed syllable,
   which my rules choose.
6. A cluster that my description can't account for is reported, and never guessed at.
