// Finds the words by which a claim refers to its parents, such as "any one of claims 2 to 4".
import ./clauses { articles, bare }
import ./connectives { ends_reference }
import ./patent { Number }

// The reference runs from the word "claim" at `start` up to `end`. It `may_mean_all` of its parents
// at once if it says "claims 1 and 2", without "any" or "either". It `is_unclear` if the words
// round it may change which claims it names, or some of its numbers may be quantities.
pub data Reference {
  parents: List<Number>,
  start: Size,
  end: Size,
  may_mean_all: Bool,
  is_unclear: Bool,
}

const backward = ["preceding", "previous", "foregoing", "above", "earlier"]
const choosing = ["any", "anyone", "one", "either"]
const joining = ["or", "and", "and/or", "to", "through", "-", "claim", "claims", ""]

const linking = [
  "a", "an", "the", "of", "according", "to", "as", "in", "claimed", "recited", "defined", "set",
  "forth",
]

// `earlier` has the numbers of the claims that come before this one, in order.
pub fn find(words: [Str], earlier: [Number]) -> Reference? {
  plain = words.map(word => bare(word))
  start = try plain.find_where(word => word is "claim" | "claims")
  words_before = plain[max(start - 5, 0)..start]
  has_choice = words_before.any(word => choosing.has(word))

  // In "the preceding claim, 3 of whose legs fold", the number is no claim's.
  listed = if words[start].ends_with(",") { [] } else { number_list(plain[start + 1..]) }
  if not listed.is_empty() {
    parents = numbers_in(listed, earlier)
    if parents.is_empty() { return none }
    may_mean_all = listed.has("and") and not has_choice
    end = start + 1 + listed.size
    rest = plain[end..]
    is_unclear = goes_on(rest) or (listed.size > 1 and may_be_quantity(words[end - 1], rest))
    return Reference { parents, start, end, may_mean_all, is_unclear }
  }

  if earlier.is_empty() or not words_before.any(word => backward.has(word)) { return none }
  is_just_last =
    plain[start] == "claim" and start >= 2 and plain[start - 2] == "the" and not has_choice
  parents = if is_just_last { earlier[earlier.size - 1..] } else { earlier }
  is_unclear = goes_on(plain[start + 1..]) or is_qualified(words_before)
  Reference { parents, start, end: start + 1, may_mean_all: false, is_unclear }
}

// Whether the words after a reference may still be part of it, as "or 2/3" and "except 3" are.
fn goes_on(rest: [Text]) -> Bool {
  next = rest.first_where(word => not joining.has(word)) else return false
  next is "except" | "excluding" or next.bytes.first() is some('0'..='9')
}

// Whether a number runs on into the words after it, as in "3 of whose legs fold".
fn may_be_quantity(number: Str, rest: [Text]) -> Bool {
  next = rest.first() else return false
  number.bytes.last() is some('0'..='9') and not next.is_empty() and not ends_reference(rest)
}

// Whether there's more to it than "the preceding" or "any previous", as in "the two preceding".
fn is_qualified(words_before: [Text]) -> Bool {
  [.., first, second] = words_before else return true
  not (backward.has(second) and (first is "the" | "of" or choosing.has(first)))
}

// Whether these words say nothing but the name of the subject, as "A pot according to any" does.
pub fn only_names(words: [Str], subject: Str) -> Bool {
  known = subject.split(' ').list().map(word => bare(word))
  words.map(word => bare(word)).all(word => known.has(word) or leads_to_reference(word))
}

// Whether a feature says "X or Y", and these words repeat one of the two without the other.
pub fn picks_one(words: [Str], feature: Str) -> Bool {
  said = before_reference(words.map(word => bare(word)))
  offered = feature.split(' ').list().map(word => bare(word)).filter(word => not articles.has(word))
  for at in 1..offered.size - 1 {
    if offered[at] == "or" and said.has(offered[at - 1]) != said.has(offered[at + 1]) {
      return true
    }
  }

  false
}

// Drops an ending such as "of any one of", whose "one" is no pick from "one or more".
fn before_reference(words: [Text]) -> List<Text> {
  from = (words.find_last_where(word => not leads_to_reference(word)) else -1) + 1
  start = words[from..].find_where(word => word is "of" | "according" | "as" | "in")
  words[..from + (start else words.size - from)]
}

fn leads_to_reference(word: Str) -> Bool {
  linking.has(word) or choosing.has(word) or backward.has(word)
}

// The leading words that make up a list of numbers, such as "1 3 or 5 to 7".
fn number_list(words: [Text]) -> [Text] {
  var end = 0
  for at, word in words {
    if word.bytes.any(it => it.is_digit()) and word.bytes.all(it => it is '0'..='9' | ',' | '-') {
      end = at + 1
    } else if not joining.has(word) {
      break
    }
  }

  words[..end]
}

// A range has only the claims that exist, since it may span some that were canceled.
fn numbers_in(listed: [Text], earlier: [Number]) -> List<Number> {
  var numbers = List<Number>(), is_range = false
  for word in listed.join(" ").replace(",", " ").replace("-", " to ").split(' ') {
    if word is "to" | "through" { is_range = true }
    number = Number.of(word.to_int() else continue) else continue
    if is_range and numbers.pop() is some(first) {
      numbers.extend(earlier.filter(it => first <= it <= number))
    } else {
      numbers.push(number)
    }

    is_range = false
  }

  numbers
}
