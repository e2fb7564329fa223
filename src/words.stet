// A divided word, as callers see it.

import ./shapes { Shape }
import ./sounds { spelled }

// The three texts are as they were written. Only `core` is never empty.
pub data Syllable { opening: Text, core: Text, closing: Text }

pub fn Syllable.text(self) -> Text { @opening + @core + @closing }

pub type Word { pub readonly written: Text, pub readonly syllables: List<Syllable> }

internal fn Word.new(written: Str, shapes: [Shape]) -> Word {
  syllables = shapes.map(shape => Syllable {
    opening: spelled(shape.opening),
    core: shape.core.text,
    closing: spelled(shape.closing),
  })

  Word { written, syllables }
}
