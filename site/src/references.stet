// Finds the words by which a claim refers to its parents, such as "any one of claims 2 to 4".
import ./clauses { bare }
import ./patent { Number }

// The reference runs from the word "claim" at `start` up to `end`. It `may_mean_all` of its parents
// at once if it says "claims 1 and 2", without "any" or "either".
pub data Reference { parents: List<Number>, start: Size, end: Size, may_mean_all: Bool }

const backward = ["preceding", "previous", "foregoing", "above", "earlier"]
const choosing = ["any", "anyone", "one", "either"]

const linking = [
  "a", "an", "the", "of", "according", "to", "as", "in", "claimed", "recited", "defined", "set",
  "forth",
]

// `earlier` has the numbers of the claims that come before this one, in order.
pub fn find(words: [Str], earlier: [Number]) -> Reference? {
  plain = words.map(word => bare(word))
  start = try plain.find_where(word => word is "claim" | "claims")
  lead_in = plain[max(start - 5, 0)..start]
  has_choice = lead_in.any(word => choosing.has(word))

  listed = number_list(plain[start + 1..])
  if not listed.is_empty() {
    parents = numbers_in(listed, earlier)
    if parents.is_empty() { return none }
    may_mean_all = listed.has("and") and not has_choice
    return Reference { parents, start, end: start + 1 + listed.size, may_mean_all }
  }

  if earlier.is_empty() or not lead_in.any(word => backward.has(word)) { return none }
  is_just_last =
    plain[start] == "claim" and start >= 2 and plain[start - 2] == "the" and not has_choice
  parents = if is_just_last { earlier[earlier.size - 1..] } else { earlier }
  Reference { parents, start, end: start + 1, may_mean_all: false }
}

// Whether these words say nothing but the name of the subject, as "A pot according to any" does.
pub fn only_names(words: [Str], subject: Str) -> Bool {
  known = subject.split(' ').list().map(word => bare(word))
  words.map(word => bare(word)).all(word => {
    known.has(word) or linking.has(word) or choosing.has(word) or backward.has(word)
  })
}

// The leading words that make up a list of numbers, such as "1 3 or 5 to 7".
fn number_list(words: [Text]) -> [Text] {
  var end = 0
  for at, word in words {
    if word.bytes.first() is some('0'..='9') {
      end = at + 1
    } else if word is not "or" | "and" | "and/or" | "to" | "through" | "-" | "claim" | "claims"
        | "" {
      break
    }
  }

  words[..end]
}

// A range has only the claims that exist, since it may span some that were canceled.
fn numbers_in(listed: [Text], earlier: [Number]) -> List<Number> {
  var numbers = List<Number>(), is_range = false
  for word in listed.join(" ").replace("-", " to ").split(' ') {
    if word is "to" | "through" { is_range = true }
    number = Number.of(word.to_int() else continue) else continue
    if is_range and numbers.pop() is some(first) {
      numbers.extend(earlier.filter(it => first <= it <= number))
    } else {
      numbers.push(number)
    }

    is_range = false
  }

  numbers
}
