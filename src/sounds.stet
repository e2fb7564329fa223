// The sounds that letters are read as, of which each is a consonant or a syllable's core.

import ./letters { Letter }

pub table Kind | is_core: Bool {
  vowel        | true
  vowel_pair   | true
  syllabic     | true
  consonant    | false
  unknown      | false
}

// One letter, vowel pair or letter group. `text` and `key` are as for a Letter.
pub data Sound {
  text: Text,
  key: Text,
  letter_count: Size,
  kind: Kind,
  is_long: Bool,
  is_accented: Bool,
  letters: ProofOnly<List<Letter>>,
}

pub spec fn letters_of(sounds: [Sound]) -> [Letter] { sounds.flat_map(sound => sound.letters) }
pub spec fn bytes_of(sounds: [Sound]) -> [u8] { sounds.flat_map(sound => sound.text.bytes) }

pub fn has_unknown(sounds: [Sound]) -> Bool { sounds.any(sound => sound.kind == :unknown) }

pub fn spelled(sounds: [Sound]) -> Text {
  claim result.bytes == bytes_of(sounds)

  var text = ""
  for sound in sounds { text.add(sound.text) }
  text
}

pub fn byte_size(sounds: [Sound]) -> Int {
  claim result == bytes_of(sounds).size

  sounds.sum(sound => sound.text.size)
}
