// Finds the longest entry that a word begins with.

import ./boundaries { Part, letters_of }

// `entries` finds what an entry says by the keys of its letters. `longest` is the most letters that
// one has, and `initials` has the key of each one's first letter.
pub type Beginnings<T: Owned + Equal + Copy> {
  pub readonly entries: Map<List<Text>, T>,
  longest: Size,
  initials: Set<Text>,
}
  claim every keys, _ in @entries { 0 < keys.size <= @longest and @initials.has(keys[0]) }

pub fn Beginnings.new() -> Beginnings<T> {
  Beginnings { entries: Map(), longest: 0, initials: Set() }
}

// Returns false if an earlier entry has the same letters, but says something else of them.
pub fn Beginnings.add(edit self, keys: [Text], entry: T) -> Bool {
  require keys.size > 0

  @longest = max(@longest, keys.size)
  @initials.add(keys[0])
  @entries.get_or_insert(keys, entry) == entry
}

// The longest entry that these keys begin with.
pub spec fn Beginnings.longest_entry(self, keys: [Text]) -> T? {
  claim result is none or any size in 0..=keys.size { @entries.get(keys[..size]) == result }
  claim result is none or (keys.size > 0 and @initials.has(keys[0]))

  if keys.size == 0 { return none }
  @entries.get(keys) else @longest_entry(keys[..keys.size - 1])
}

spec fn keys_of(word: [Part]) -> [Text] { letters_of(word).map(letter => letter.key) }

// The longest entry that fits wins, so that "su|blim" can be an exception to "sub|l".
pub fn Beginnings.find(self, word: [Part]) -> read T? {
  claim result == @longest_entry(keys_of(word))

  // Most words are ruled out by their first letter, so their keys needn't be copied.
  if word is [first, ..] and first.letters is [initial, ..] and not @initials.has(initial.key) {
    prove word == [first] + word[1..]
    return none
  }

  keys = first_keys(word, @longest)
  proof no_entry_is_longer(self, keys_of(word))
  for size in reverse 1..=keys.size {
    invariant @longest_entry(keys_of(word)) == @longest_entry(keys[..size])

    if @entries.get(keys[..size]) is some(found) { return found }
  }

  none
}

// The keys of a word's first `count` letters, or of all of them if it's shorter.
fn first_keys(word: [Part], count: Size) -> List<Text> {
  claim result == keys_of(word)[..min(keys_of(word).size, count)]

  var keys = List<Text>()
  for part in word {
    spec earlier = keys
    wanted = part.letters.first_items(count - keys.size)
    for nth, letter in wanted {
      invariant keys == earlier + wanted[..nth].map(done => done.key)

      keys.push(letter.key)
    }
  }

  keys
}

proof fn no_entry_is_longer<T: Owned + Equal + Copy>(beginnings: Beginnings<T>, keys: [Text]) {
  claim beginnings.longest_entry(keys)
    == beginnings.longest_entry(keys[..min(keys.size, beginnings.longest)])
  decreases keys.size

  if keys.size > beginnings.longest { no_entry_is_longer(beginnings, keys[..keys.size - 1]) }
}
