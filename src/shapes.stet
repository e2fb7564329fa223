// Shares out the consonants between cores.

import ./clusters { Clusters }
import ./sounds { Sound }

// The sounds of one syllable.
pub type Shape {
  pub readonly opening: List<Sound>,
  pub readonly core: Sound,
  pub readonly closing: List<Sound>,
}
  // Every syllable has exactly one core.
  claim @core.kind.is_core
  claim every sound in @opening { not sound.kind.is_core }
  claim every sound in @closing { not sound.kind.is_core }

pub spec fn sounds_of(shapes: [Shape]) -> [Sound] {
  shapes.flat_map(shape => shape.opening + [shape.core] + shape.closing)
}

// Whether `opening` is permitted, and couldn't have taken any more from the `closing` before it.
pub spec fn is_longest_opening(closing: [Sound], opening: [Sound], clusters: Clusters) -> Bool {
  clusters.permits_opening(opening)
    and every start in 0..closing.size { not clusters.permits_opening(closing[start..] + opening) }
}

// Whether `shapes` are the syllables of `run`, each with the longest permitted opening.
pub spec fn is_shared_out(run: [Sound], shapes: [Shape], clusters: Clusters) -> Bool {
  (shapes.size == 0) == (every sound in run { not sound.kind.is_core })
    and (shapes.size == 0 or sounds_of(shapes) == run)
    and every at in 1..shapes.size {
      is_longest_opening(shapes[at - 1].closing, shapes[at].opening, clusters)
    }
}

// Makes a syllable of each core, so there are none if there's no core. The first takes all the
// consonants before it and the last all those after it, whether or not the language permits them.
pub fn share_out(run: [Sound], clusters: Clusters) -> List<Shape> {
  claim is_shared_out(run, result, clusters)

  var shapes = List<Shape>(), start = 0, core = next_core(run, 0)
  while core < run.size {
    invariant start <= core <= run.size and sounds_of(shapes) == run[..start]
    invariant every at in start..core { not run[at].kind.is_core }
    invariant if core < run.size {
      run[core].kind.is_core
    } else {
      shapes.size == 0 or start == run.size
    }

    invariant every at in 1..shapes.size {
      is_longest_opening(shapes[at - 1].closing, shapes[at].opening, clusters)
    }

    invariant if shapes.size > 0 and core < run.size {
      is_longest_opening(shapes[shapes.size - 1].closing, run[start..core], clusters)
    }

    next = next_core(run, core + 1)
    end = if next == run.size { next } else { next - clusters.longest_opening(run[core + 1..next]) }
    shapes.push(Shape { opening: run[start..core], core: run[core], closing: run[core + 1..end] })
    start = end
    core = next
  }

  shapes
}

// Returns the run's size if it has no more cores.
fn next_core(run: [Sound], from: Size) -> Size {
  require from <= run.size
  claim from <= result <= run.size and (result == run.size or run[result].kind.is_core)
  claim every at in from..result { not run[at].kind.is_core }

  for at in from..run.size {
    if run[at].kind.is_core { return at }
  }

  run.size
}
