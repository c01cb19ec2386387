// The words that join a feature to whatever comes before it, and aren't part of either.
//
// All that's known about "further" is here. It's dropped only along with its verb, as in "further
// comprising", so those two words mustn't be cut apart. But whatever follows it, and with or
// without an "and" before it, it shows that a reference has ended.

const openers = ["wherein", "whereby", "characterized", "characterised"]

// Each is tried once, in this order, so that "and further comprising" is dropped whole.
const dropped = [
  "and", "further comprising", "further including", "comprising", "wherein", "whereby",
  "characterized in that", "characterised in that", "characterized by", "characterised by",
  "in which",
]

const after_reference = [
  "further", "and further", "wherein", "whereby", "where", "characterized", "characterised",
  "comprising", "including", "having", "which", "in", "with",
]

// Whether a new feature starts at this bare word, wherever it stands.
pub fn opens_feature(word: Str) -> Bool { openers.has(word) }

// Whether these bare words can only be the start of a claim's features, and no more of a reference.
pub fn ends_reference(words: [Text]) -> Bool {
  start = words[..min(words.size, 2)].join(" ")
  after_reference.any(phrase => starts_with_phrase(start, phrase))
}

// Whether a part so far is just the first half of "further comprising", so that a cut before the
// verb would make a feature of it.
pub fn awaits_verb(part: Str) -> Bool { without_connectives(part).lower_ascii() == "further" }

pub fn without_connectives(part: Str) -> Text {
  var rest = part.trim()
  for phrase in dropped {
    if starts_with_phrase(rest, phrase) { rest = rest[phrase.size..].trim() }
  }

  rest
}

fn starts_with_phrase(text: Str, phrase: Str) -> Bool {
  "{text.lower_ascii()} ".starts_with("{phrase} ")
}
