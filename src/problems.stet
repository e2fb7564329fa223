// Finds what a description can't account for.

import ./clusters { Clusters }
import ./shapes { Shape }
import ./sounds { Sound, byte_size, has_unknown, spelled }

pub table Reason | message: Str {
  unknown_letter | "isn't a letter of the language"
  no_core        | "has no vowel"
  cannot_open    | "can't open a syllable"
  cannot_divide  | "can't be shared between two syllables"
  cannot_close   | "can't close a syllable"
}

// `cluster` is as it was written, and starts `at` bytes into the word.
pub data Problem { cluster: Text, at: Size, reason: Reason }

Problem is Shown {
  fn text(self) -> Text { "\"{@cluster}\" {@reason.message}" }
}

// A word that couldn't be divided, with all of its problems from left to right.
pub data Undivided { written: Text, problems: List<Problem> }

Undivided is Shown {
  fn text(self) -> Text {
    "{@written}: {@problems.map(problem => "{problem}").join(", and ")}"
  }
}

pub spec fn is_accounted_for(run: [Sound], shapes: [Shape], clusters: Clusters) -> Bool {
  shapes.size > 0
    and clusters.permits_word_opening(shapes[0].opening)
    and (every shape in shapes { clusters.permits_closing(shape.closing) })
    and every sound in run { sound.kind != :unknown }
}

// `shapes` are the syllables of `run`, which starts `start` bytes into its word.
pub fn find(run: [Sound], shapes: [Shape], clusters: Clusters, start: Size) -> List<Problem> {
  // Nothing that doesn't fit goes unreported, and nothing that fits is refused.
  claim (result.size == 0) == is_accounted_for(run, shapes, clusters)

  // An unknown letter may be a vowel, so it's too soon to say what the clusters are.
  if has_unknown(run) { return unknown_letters(run, start) }
  if shapes.is_empty() {
    return [Problem { cluster: spelled(run), at: start, reason: :no_core }]
  }

  var problems = List<Problem>(), at = start
  if not clusters.may_open_word(shapes[0].opening) {
    problems.push(Problem { cluster: spelled(shapes[0].opening), at, reason: :cannot_open })
  }

  for index, shape in shapes {
    at += byte_size(shape.opening) + shape.core.text.size
    if not clusters.may_close(shape.closing) {
      problems.push(closing_problem(shape, shapes.get(index + 1), at))
    }

    at += byte_size(shape.closing)
  }

  problems
}

fn unknown_letters(run: [Sound], start: Size) -> List<Problem> {
  var problems = List<Problem>(), at = start
  for sound in run {
    if sound.kind == :unknown {
      problems.push(Problem { cluster: sound.text, at, reason: :unknown_letter })
    }

    at += sound.text.size
  }

  problems
}

// Between two cores the whole cluster is reported, since it may be an opening that's missing.
fn closing_problem(shape: Shape, next: read Shape?, at: Size) -> Problem {
  following = next
    else return Problem { cluster: spelled(shape.closing), at, reason: :cannot_close }
  Problem { cluster: spelled(shape.closing + following.opening), at, reason: :cannot_divide }
}
