// Puts the steps together: letters become sounds, and sounds become syllables.

import ./clusters { Clusters }
import ./description { Description, DescriptionError }
import ./letters
import ./problems { Undivided }
import ./shapes
import ./sounds { Alphabet }
import ./stress { Stress }
import ./words { Word }

// A description that has been checked. Make it once, and use it for any number of words.
pub type Language { alphabet: Alphabet, clusters: Clusters, stress: Stress }

pub fn Language.new(described: Description) -> Language fails DescriptionError {
  alphabet = Alphabet(described)
  Language {
    alphabet,
    clusters: Clusters(described, alphabet),
    stress: Stress(described, alphabet),
  }
}

// Divides one word, or fails with all that the description can't account for in it.
pub fn Language.divide(self, written: Str) -> Word fails Undivided {
  run = @alphabet.read(letters.of(written))
  shared = shapes.share_out(run, @clusters)
  found = problems.find(run, shared, @clusters, 0)
  if not found.is_empty() { fail Undivided { written, problems: found } }
  Word(written, shared, @stress)
}
