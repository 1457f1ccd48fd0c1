// Keeping a name in its place in a sentence, whichever way it's written.

// A browser draws words that run right to left as one run with any others or any number beside
// them, unless an English word parts them. This puts a text between two unseen characters that stop
// that, and that leave it looking as it does by itself.
pub fn isolated(text: Str) -> Text {
  if text.bytes.is_ascii() { text } else { "\u{2066}{text}\u{2069}" }
}
