// Puts the steps together: a word is cut at its fixed boundaries, each part's letters become
// sounds, the sounds become syllables, and one of those is stressed.

import ./boundaries { Boundaries }
import ./clusters { Clusters }
import ./description { Description, DescriptionError }
import ./problems { Problem, Undivided }
import ./shapes { Shape }
import ./sounds { Alphabet }
import ./stress { Stress }
import ./words { Word }

// A description that has been checked. Make it once, and use it for any number of words.
pub type Language { alphabet: Alphabet, clusters: Clusters, boundaries: Boundaries, stress: Stress }

pub fn Language.new(described: Description) -> Language fails DescriptionError {
  alphabet = Alphabet(described)
  Language {
    alphabet,
    clusters: Clusters(described, alphabet),
    boundaries: Boundaries(described, alphabet),
    stress: Stress(described, alphabet),
  }
}

// Divides one word, or fails with all that the description can't account for in it. A bar in the
// word fixes a boundary, as in "sub|rayar".
pub fn Language.divide(self, written: Str) -> Word fails Undivided {
  var word = List<Shape>(), found = List<Problem>()
  for part in @boundaries.parts(written) {
    run = @alphabet.read_spoken(part.letters)
    shared = shapes.share_out(run, @clusters)
    found.append(problems.find(run, shared, @clusters, part.at))
    word.append(shared)
  }

  // A word with no letters has no parts to find fault with.
  if word.is_empty() and found.is_empty() {
    found.push(Problem { cluster: written, at: 0, reason: :no_core })
  }

  if not found.is_empty() { fail Undivided { written, problems: found } }
  Word(written, word, @stress)
}
