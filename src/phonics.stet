// Reads the parts of a word as sounds.

import ./alphabet { Alphabet }
import ./boundaries { Part, letters_of }
import ./clusters { Clusters }
import ./description { Description }
import ./fixed_sounds { FixedSound, FixedSounds, place_in_part, sound_fits_its_part }
import ./sounds { Sound }

// All that decides which sounds a word's letters make. The clusters are among it, since a permitted
// opening keeps a syllabic consonant from being a core.
pub type Phonics {
  pub readonly alphabet: Alphabet,
  pub readonly fixed_sounds: FixedSounds,
  pub readonly clusters: Clusters,
}
  claim @fixed_sounds.fit(@alphabet)

pub fn Phonics.new(described: Description) -> Phonics {
  alphabet = Alphabet(described)
  fixed_sounds = FixedSounds(described, alphabet)
  clusters = Clusters(described, alphabet, fixed_sounds.groups())
  Phonics { alphabet, fixed_sounds, clusters }
}

// The sounds of each part, which is read on its own. `fixed` is the word's fixed sound, or none to
// read the word without it.
pub fn Phonics.read(self, parts: [Part], fixed: FixedSound?) -> List<List<Sound>> {
  proved require fixed is none or fixed == @fixed_sounds.sound_in(parts)
  claim result.size == parts.size
  claim every at, run in result {
    @alphabet.is_reading(parts[at].letters, place_in_part(fixed, parts, at), run, @clusters)
  }

  var runs = List<List<Sound>>(), before: Size = 0
  for at, part in parts {
    invariant runs.size == at and before == letters_of(parts[..at]).size

    in_part = fixed?.in_part(before, part.letters.size)
    proof sound_fits_its_part(@fixed_sounds, @alphabet, parts, at)
    runs.push(@alphabet.read_spoken(part.letters, in_part, @clusters))
    before += part.letters.size
  }

  runs
}
