import ./alphabet { Alphabet }
import ./description { Description }
import ./letters
import ./sounds { spelled }

// Writes each syllable as opening(core)closing.
fn shared_out(word: Str) -> Text {
  described = Description {
    vowels: "a e i o",
    vowel_pairs: "ai",
    consonants: "n r s t",
    opening_clusters: "tr",
    default_stress: :from_start(1),
  }

  alphabet = Alphabet(described)
  share_out(alphabet.read(letters.of(word, :usual)), Clusters(described, alphabet, []))
    .map(shape => "{spelled(shape.opening)}({shape.core.text}){spelled(shape.closing)}")
    .join(" ")
}

expect shared_out("instrain") == "(i)ns tr(ai)n"
expect shared_out("aorta") == "(a) (o)r t(a)"
expect shared_out("nstarts") == "nst(a)rts"
expect shared_out("str") == ""
