// A divided word, as callers see it.

import ./shapes { Shape }
import ./sounds { spelled }
import ./stress { Stress }

// The three texts are as they were written. Only `core` is never empty.
pub data Syllable { opening: Text, core: Text, closing: Text, is_heavy: Bool, is_stressed: Bool }

pub fn Syllable.text(self) -> Text { @opening + @core + @closing }

pub type Word { pub readonly written: Text, pub readonly syllables: List<Syllable> }

internal fn Word.new(written: Str, shapes: [Shape], stress: Stress) -> Word {
  stressed = stress.by_rules(shapes)
  var syllables = List<Syllable>()
  for at, shape in shapes {
    syllables.push(Syllable {
      opening: spelled(shape.opening),
      core: shape.core.text,
      closing: spelled(shape.closing),
      is_heavy: stress.is_heavy(shape),
      is_stressed: at == stressed,
    })
  }

  Word { written, syllables }
}
