// Builds an alphabet from a description's lists of letters, and refuses any mistake in them.

part of alphabet

pub fn Alphabet.new(described: Description) -> Alphabet {
  casing =
    letters.casing_of("{described.vowels} {described.long_vowels} {described.accented_vowels}")
  var alphabet = Alphabet { casing }
  for entry in entries("vowels", described.vowels) {
    alphabet.add(entry, [single_letter(entry, casing)], :vowel)
  }

  for entry in entries("long_vowels", described.long_vowels) {
    key = single_letter(entry, casing)
    alphabet.add(entry, [key], :vowel)
    alphabet.long.add(key)
  }

  for entry in entries("accented_vowels", described.accented_vowels) {
    // The accents come before any consonant, so that each consonant is checked against them all.
    invariant every _, kind in alphabet.kinds { kind == :vowel }

    key = single_letter(entry, casing)
    alphabet.add(entry, [key], :vowel)
    alphabet.accented.add(key)
  }

  if alphabet.kinds.is_empty() { fail Entry { field: "vowels", text: "" }.error(:empty) }

  for entry in entries("consonants", described.consonants) {
    alphabet.add(entry, [single_letter(entry, casing)], :consonant)
  }

  for entry in entries("syllabic_consonants", described.syllabic_consonants) {
    key = single_letter(entry, casing)
    alphabet.add(entry, [key], :consonant)
    alphabet.syllabic.add(key)
  }

  for entry in entries("vowel_pairs", described.vowel_pairs) { alphabet.add_pair(entry) }
  for entry in entries("letter_groups", described.letter_groups) { alphabet.add_group(entry) }
  for entry in entries("conditional_groups", described.conditional_groups) {
    alphabet.add_conditional_group(entry)
  }

  alphabet
}

// The key of an entry that has to be one letter.
fn single_letter(entry: Entry, casing: Casing) -> Text {
  [key] = letters.keys_in(entry.text, casing) else fail entry.error(:not_one_letter)
  key
}

// A pair may have consonants in it, as the Dutch "ij" does, but each letter has to be listed alone.
fn Alphabet.add_pair(edit self, entry: Entry) {
  keys = letters.keys_in(entry.text, @casing)
  if keys.size < 2 { fail entry.error(:only_one_letter) }
  if not keys.all(key => @kinds.has([key])) { fail entry.error(:unknown_letter) }
  if not keys.any(key => @is_vowel(key)) { fail entry.error(:no_vowel) }
  @add(entry, keys, :vowel_pair)
}

// A group may have vowels in it, and letters that never stand alone, as "qu" does.
fn Alphabet.add_group(edit self, entry: Entry) {
  keys = letters.keys_in(entry.text, @casing)
  if keys.size < 2 { fail entry.error(:only_one_letter) }
  if @has_accent(keys) { fail entry.error(:hides_accent) }
  @add(entry, keys, :consonant)
}

fn Alphabet.add_conditional_group(edit self, entry: Entry) {
  (before, keys, after) =
    letters.cut_at_brackets(entry.text, @casing) else fail entry.error(:no_condition)
  if before.size > 0 or keys.size < 2 or after.size != 1 { fail entry.error(:no_condition) }
  @require_used_letters(entry, after)
  if @has_accent(keys) { fail entry.error(:hides_accent) }
  if @kinds.get(keys) == :vowel_pair { fail entry.error(:vowel_and_consonant) }
  @longest = max(@longest, keys.size)
  @letters.extend(keys)
  @conditional.push(ConditionalGroup { keys, next: after[0] })
}

fn Alphabet.add(edit self, entry: Entry, keys: [Text], kind: Kind) {
  proved require kind is :vowel | :vowel_pair | :consonant
  proved require kind != :consonant
    or keys.size == 1
    or every key in keys { not @accented.has(key) }

  // A single accented letter is refused as a consonant, since it's already a vowel.
  prove if keys.size == 1 { keys == [keys[0]] }
  @longest = max(@longest, keys.size)
  if @kinds.get_or_insert(keys, kind) != kind { fail entry.error(:vowel_and_consonant) }
  @letters.extend(keys)
}
