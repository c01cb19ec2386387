// Splits the words of a claim into features.
import unicode
import ./connectives { awaits_verb, opens_feature, without_connectives }

const lead_in_enders = [
  "comprise", "comprises", "comprising", "comprised", "include", "includes", "including",
  "included",
]

pub const articles = ["a", "an", "the", "said"]

const name_enders = [
  "that", "which", "is", "are", "has", "for", "in", "on", "of", "to", "from", "with", "having",
  "comprises", "includes", "configured", "and",
]

const dashes = ["\u{2010}", "\u{2011}", "\u{2013}", "\u{2014}", "\u{2212}"]

const most_name_words = 3

// A word in lower case, without the punctuation round it, and with a hyphen for any dash.
pub fn bare(word: Str) -> Text {
  var rest = word.strip_prefix("(") else word
  while rest.bytes.last() is some(',' | ';' | ':' | '.' | ')') { rest = rest[..rest.size - 1] }
  var plain = rest.lower_ascii()
  for dash in dashes { plain = plain.replace(dash, "-") }
  plain
}

// One feature. Its `lead_in` is empty, or else has words such as "the steps further comprise:".
pub data Clause { lead_in: Text, body: Text }

pub fn Clause.text(self) -> Text { "{@lead_in} {@body}".trim() }

// A lead-in discloses nothing by itself, so it stays at the front of the next feature.
pub fn features_in(words: [Str]) -> List<Clause> {
  var found = List<Clause>(), lead_in = ""
  parts = parts_of(words).filter(part => not body_of(part).is_empty())
  for at, part in parts {
    if is_lead_in(part) and at + 1 < parts.size {
      lead_in.add(" {without_connectives(part)}")
    } else {
      found.push(Clause { lead_in: lead_in.trim(), body: body_of(part) })
      lead_in.clear()
    }
  }

  found
}

// A part ends at a semicolon or a colon, before "wherein", and at the first "comprising". That word
// starts the next part, unless it ends a lead-in.
fn parts_of(words: [Str]) -> List<Text> {
  var parts: List<Text> = [""]
  for at, word in words {
    is_first_cut = parts.size == 1 and bare(word) == "comprising" and not awaits_verb(parts[0])
    ends_lead_in = is_first_cut and is_lead_in(parts[0] + word)
    if opens_feature(bare(word)) or (is_first_cut and not ends_lead_in) { parts.push("") }
    parts[parts.size - 1] += "{word} "
    if ends_lead_in or word.ends_with(";") or has_cutting_colon(words, at) { parts.push("") }
  }

  parts
}

// The colons in "SEQ ID NO: 1" and "3 : 1" are inside a feature.
fn has_cutting_colon(words: [Str], at: Int) -> Bool {
  attached = words[at].strip_suffix(":") else return false
  before = if attached.is_empty() and at > 0 { words[at - 1] } else { attached }
  after = words.get(at + 1) else ""
  is_label = last_word(before.strip_suffix(".") else before).lower_ascii() is "no" | "nos"
  not is_label and not (ends_with_number(before) and starts_with_number(after))
}

// The letters and digits at the end of some text, as the "NO" of "SEQ.ID.NO".
fn last_word(text: Str) -> Str {
  unicode.split_suffix_where(text, it => unicode.is_letter(it) or it.is_digit()).1
}

fn ends_with_number(text: Str) -> Bool {
  last = last_word(text.strip_suffix("%") else text)
  not last.is_empty() and last.bytes.all(it => it.is_digit())
}

fn starts_with_number(text: Str) -> Bool {
  (text.strip_prefix(".") else text).bytes.first() is some('0'..='9')
}

fn is_lead_in(part: Str) -> Bool {
  [first, .., last] = body_of(part).words().list().map(word => bare(word)) else return false
  first is "the" | "said" and lead_in_enders.has(last)
}

fn body_of(part: Str) -> Text {
  without_connectives(without_stop(without_stop(part).strip_suffix(" and") else part))
}

fn without_stop(text: Str) -> Str {
  rest = text.trim()
  if rest.bytes.last() is some(',' | ';' | ':' | '.') { rest[..rest.size - 1] } else { rest }
}

// The thing that a feature is about, as "Water reservoir" for "a water reservoir in the base".
pub fn short_name(feature: Str) -> Text {
  words = feature.split(' ')
    .list()
    .filter(word => not articles.has(bare(word)) and not word.starts_with("("))
  end = words.find_where(word => name_enders.has(bare(word))) else words.size
  name = without_stop(words[..min(end, most_name_words)].join(" "))
  initial = name.first_bytes(1)
  initial.upper_ascii() + name[initial.size..]
}
