// Reads an entry of the description's other lists, and refuses one that has an unknown letter.
//
// There are two tests of a known letter. They differ for one that's only in a group, as q is in qu:
// - As letters, an entry may have any letter that the alphabet uses anywhere, so "aq" is accepted.
// - As sounds, each of its letters has to be in a whole sound, so "aq" is refused and "aqu" isn't.

part of alphabet

// The keys of an entry's letters.
pub fn Alphabet.entry_as_letters(self, entry: Entry) -> List<Text> {
  keys = letters.keys_in(entry.text, @casing)
  @require_used_letters(entry, keys)
  keys
}

pub fn Alphabet.require_used_letters(self, entry: Entry, keys: [Text]) {
  if not keys.all(key => @letters.has(key)) { fail entry.error(:unknown_letter) }
}

pub fn Alphabet.entry_as_sounds(self, entry: Entry) -> List<Sound> {
  run = @read(letters.of(entry.text, @casing))
  require_whole_sounds(entry, run)
  run
}

pub fn require_whole_sounds(entry: Entry, run: [Sound]) {
  if has_unknown(run) { fail entry.error(:unknown_letter) }
}

// Each way that an entry makes whole sounds, either alone or before a letter that makes a
// conditional group of its end. The same way may be found more than once.
pub fn Alphabet.entry_as_sounds_each_way(self, entry: Entry) -> List<List<Sound>> {
  written = letters.of(entry.text, @casing)
  var runs: List<List<Sound>> = [@read(written)]
  for group in @conditional { runs.push(@read(written, group.next)) }

  runs.retain(run => not has_unknown(run))
  if runs.is_empty() { fail entry.error(:unknown_letter) }
  runs
}
