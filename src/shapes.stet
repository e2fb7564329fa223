// Shares out the consonants between cores.

import ./clusters { Clusters }
import ./sounds { Sound }

// The sounds of one syllable.
pub data Shape { opening: List<Sound>, core: Sound, closing: List<Sound> }

pub fn Shape.sounds(self) -> List<Sound> { @opening + [@core] + @closing }

// Makes a syllable of each core, so there are none if there's no core. The first takes all the
// consonants before it and the last all those after it, whether or not the language permits them.
pub fn share_out(run: [Sound], clusters: Clusters) -> List<Shape> {
  var shapes = List<Shape>(), start = 0, core = next_core(run, 0)
  while core < run.size {
    next = next_core(run, core + 1)
    end = if next == run.size { next } else { next - clusters.longest_opening(run[core + 1..next]) }
    shapes.push(Shape { opening: run[start..core], core: run[core], closing: run[core + 1..end] })
    start = end
    core = next
  }

  shapes
}

// Returns the run's size if it has no more cores.
fn next_core(run: [Sound], from: Size) -> Size {
  for at in from..run.size {
    if run[at].kind.is_core { return at }
  }

  run.size
}
