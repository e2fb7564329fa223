// Which runs of consonants a language permits, and where.

import ./alphabet { Alphabet }
import ./description { Description, Entry, entries }
import ./sounds { Sound }

// The keys of a run of consonants. A letter group is one of them, so a cluster never splits it.
pub type Cluster = List<Text>

// `openings` has the single consonants too.
pub type Clusters {
  pub readonly openings: List<Cluster>,
  word_openings: List<Cluster>,
  closings: List<Cluster>?,
}

// `fixed_groups` are the keys of the bracketed letter groups, which needn't be in the alphabet.
pub fn Clusters.new(described: Description, alphabet: Alphabet, fixed_groups: [Text]) -> Clusters {
  var openings = read_clusters("opening_clusters", described.opening_clusters, alphabet)
  closing_only = entries("closing_only", described.closing_only).map(entry => {
    ways = read_cluster(entry, alphabet)
    single = ways.first_where(way => way.size == 1) else fail entry.error(:not_one_consonant)
    single[0]
  })

  for consonant in alphabet.consonants() + fixed_groups {
    if not closing_only.has(consonant) { openings.push([consonant]) }
  }

  word_openings = read_clusters("word_openings", described.word_openings, alphabet)
  closings = described.closings.map(list => read_clusters("closings", list, alphabet))
  Clusters { openings, word_openings, closings }
}

fn read_clusters(field: Str, list: Str, alphabet: Alphabet) -> List<Cluster> {
  entries(field, list).flat_map(entry => read_cluster(entry, alphabet))
}

// Each way that an entry's letters can be just consonants. With "[sc]e", sc is one or two.
fn read_cluster(entry: Entry, alphabet: Alphabet) -> List<Cluster> {
  runs = alphabet.entry_as_sounds_each_way(entry)
  ways = runs.filter(run => not run.any(sound => sound.kind.is_core))
  if ways.is_empty() { fail entry.error(:has_vowel) }
  Set.of(ways.map(run => run.map(sound => sound.key))).keys()
}

// Whether a syllable inside a word may open with `run`.
pub spec fn Clusters.permits_opening(self, run: [Sound]) -> Bool {
  run.size == 0 or lists(@openings, run)
}

pub spec fn Clusters.permits_word_opening(self, run: [Sound]) -> Bool {
  @permits_opening(run) or lists(@word_openings, run)
}

pub spec fn Clusters.permits_closing(self, run: [Sound]) -> Bool {
  if @closings is some(listed) { run.size == 0 or lists(listed, run) } else { true }
}

spec fn lists(listed: [Cluster], run: [Sound]) -> Bool {
  any cluster in listed { cluster == run.map(sound => sound.key) }
}

// How many of the consonants at the end of `run` make the longest permitted opening.
pub fn Clusters.longest_opening(self, run: [Sound]) -> Size {
  claim result <= run.size and @permits_opening(run[run.size - result..])
  claim every start in 0..run.size - result { not @permits_opening(run[start..]) }

  var longest: Size = 0
  for opening in @openings {
    if longest < opening.size <= run.size and is_cluster(run[run.size - opening.size..], opening) {
      longest = opening.size
    }
  }

  longest
}

pub fn Clusters.may_open_word(self, run: [Sound]) -> Bool {
  claim result == @permits_word_opening(run)

  run.is_empty() or is_listed(run, @openings) or is_listed(run, @word_openings)
}

pub fn Clusters.may_close(self, run: [Sound]) -> Bool {
  claim result == @permits_closing(run)

  closings = @closings else return true
  run.is_empty() or is_listed(run, closings)
}

fn is_listed(run: [Sound], listed: [Cluster]) -> Bool {
  listed.any(cluster => is_cluster(run, cluster))
}

fn is_cluster(run: [Sound], cluster: Cluster) -> Bool {
  claim result == (cluster == run.map(sound => sound.key))

  run.size == cluster.size and every at in 0..run.size { run[at].key == cluster[at] }
}
