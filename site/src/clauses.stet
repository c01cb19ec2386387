// Splits the words of a claim into features.

const openers = ["wherein", "whereby", "characterized", "characterised"]

// These join a feature to the one before it, and aren't part of either.
const connectives = [
  "and", "further comprising", "further including", "comprising", "wherein", "whereby",
  "characterized in that", "characterised in that", "characterized by", "characterised by",
  "in which",
]

const articles = ["a", "an", "the", "said"]

const name_enders = [
  "that", "which", "is", "are", "has", "for", "in", "on", "of", "to", "from", "with", "having",
  "comprises", "includes", "configured", "and",
]

const dashes = ["\u{2010}", "\u{2011}", "\u{2013}", "\u{2014}", "\u{2212}"]

const most_name_words = 3

// A word in lower case, without the punctuation round it, and with a hyphen for any dash.
pub fn bare(word: Str) -> Text {
  var rest = word.strip_prefix("(") else word
  while rest.bytes.last() is some(',' | ';' | ':' | '.' | ')') { rest = rest[..rest.size - 1] }
  var plain = rest.lower_ascii()
  for dash in dashes { plain = plain.replace(dash, "-") }
  plain
}

// A feature ends at a semicolon or a colon, before "wherein", and before the first "comprising".
pub fn features_in(words: [Str]) -> List<Text> {
  var parts: List<Text> = [""]
  for word in words {
    if openers.has(bare(word))
        or (parts.size == 1 and bare(word) == "comprising" and parts[0].trim() != "further") {
      parts.push("")
    }

    parts[parts.size - 1] += "{word} "
    if word.ends_with(";") or word.ends_with(":") { parts.push("") }
  }

  parts.map(part => without_connectives(part)).filter(part => not part.is_empty())
}

fn without_connectives(part: Str) -> Text {
  var rest = without_stop(without_stop(part).strip_suffix(" and") else part)
  for phrase in connectives {
    if "{rest.lower_ascii()} ".starts_with("{phrase} ") { rest = rest[phrase.size..].trim() }
  }

  rest
}

fn without_stop(text: Str) -> Str {
  rest = text.trim()
  if rest.bytes.last() is some(',' | ';' | ':' | '.') { rest[..rest.size - 1] } else { rest }
}

// The thing that a feature is about, as "Water reservoir" for "a water reservoir in the base".
pub fn short_name(feature: Str) -> Text {
  words = feature.split(' ')
    .list()
    .filter(word => not articles.has(bare(word)) and not word.starts_with("("))
  end = words.find_where(word => name_enders.has(bare(word))) else words.size
  name = without_stop(words[..min(end, most_name_words)].join(" "))
  initial = name.first_bytes(1)
  initial.upper_ascii() + name[initial.size..]
}
