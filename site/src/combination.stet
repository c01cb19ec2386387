// Finds a few documents that disclose all of a claim's features between them.
import ./patent { Number }

// The search for the fewest takes exponential time, and rejections seldom combine more than this.
const most_searched = 4

// `needs` has, for each feature, the documents that disclose it. If up to `most_searched` documents
// will do, this returns the fewest. Otherwise it returns enough of them, and none that's needless.
pub fn choose(needs: [List<Number>]) -> List<Number> {
  require needs.all(need => not need.is_empty())
  claim meets(result, needs)
  claim every document in result { is_needed(document, result, needs) }
  claim result.strictly_sorted((a, b) => a < b)

  // A greedy pick can be made needless by later ones, so each is dropped if the rest will do.
  proposed = propose(needs)
  var kept = Set.of(proposed)
  for at, document in proposed {
    invariant meets(kept.keys(), needs)
    invariant every it in kept { proposed.has(it) }
    invariant every it in proposed[..at] { not kept.has(it) or is_needed(it, kept.keys(), needs) }

    is_spare = needs.all(need => {
      not need.has(document) or need.any(other => other != document and kept.has(other))
    })

    if is_spare { kept.swap_remove(document) }
  }

  kept.keys().sorted()
}

// Like `choose`, but it starts from the `main` document, if any combination could need that one.
pub fn choose_from(main: Number, needs: [List<Number>]) -> List<Number> {
  require needs.all(need => not need.is_empty())
  claim meets(result, needs)
  claim every document in result { is_needed(document, result, needs) }
  claim is_in_order(result, main)
  claim every other: List<Number> {
    if meets(other, needs) and is_needed(main, other, needs) { result.has(main) }
  }

  // The main document is needed just if it has a feature to itself. So one of its features is
  // reserved for it, and the others are chosen from the documents that lack that one.
  gaps = lacked_by(main, needs)
  reserved = reserve(needs.filter(need => need.has(main)), gaps) else {
    prove every other: List<Number> {
      not (meets(other, needs) and is_needed(main, other, needs))
    } by {
      prove every own in needs {
        if meets(other, needs) and (every it in other { it == main or not own.has(it) }) {
          can_avoid(own, gaps)
        }
      }
    }

    return choose(needs)
  }

  [main] + choose_avoiding(reserved, gaps)
}

fn choose_avoiding(avoided: [Number], needs: [List<Number>]) -> List<Number> {
  require can_avoid(avoided, needs)
  claim meets(result, needs)
  claim every document in result {
    not avoided.has(document) and is_needed(document, result, needs)
  }

  claim result.strictly_sorted((a, b) => a < b)

  choose(needs.map(need => need.filter(document => not avoided.has(document))))
}

// Picks the one of the main document's `own` features that lets the fewest others fill its `gaps`.
// Past those that are searched, it picks the one that rules out the fewest documents.
fn reserve(own: [List<Number>], gaps: [List<Number>]) -> List<Number>? {
  claim if result is some(found) {
    own.has(found) and can_avoid(found, gaps)
  } else {
    every need in own { not can_avoid(need, gaps) }
  }

  // The main document is itself one of the `most_searched`, so that leaves one fewer to find.
  if fewest(gaps, own, most_searched - 1) is some(others) {
    return own.first_where(need => others.all(other => not need.has(other)))
  }

  // Most features are wired alike, and trying each one would take quadratic time.
  distinct = Set.of(own).keys()
  distinct.sorted_by(need => need.size).first_where(need => can_avoid(need, gaps))
}

fn can_avoid(documents: [Number], needs: [List<Number>]) -> Bool {
  needs.all(need => need.any(it => not documents.has(it)))
}

fn lacked_by(document: Number, needs: [List<Number>]) -> List<List<Number>> {
  needs.filter(need => not need.has(document))
}

pub spec fn meets(documents: [Number], needs: [List<Number>]) -> Bool {
  every need in needs {
    any document in documents { need.has(document) }
  }
}

// Some one of the features has none of these documents.
spec fn leaves_over(documents: [Number], features: [List<Number>]) -> Bool {
  any need in features {
    every document in documents { not need.has(document) }
  }
}

// The main document is first if it's among them, and the others are in number order.
pub spec fn is_in_order(documents: [Number], main: Number?) -> Bool {
  others = if main is some(it) and documents.first() == it { documents[1..] } else { documents }
  others.strictly_sorted((a, b) => a < b) and (every other in others { main != other })
}

// Some feature has this document, and no other of the `documents`.
pub spec fn is_needed(document: Number, documents: [Number], needs: [List<Number>]) -> Bool {
  any need in needs {
    need.has(document) and (every other in documents { other == document or not need.has(other) })
  }
}

fn propose(needs: [List<Number>]) -> List<Number> {
  require needs.all(need => not need.is_empty())
  claim meets(result, needs)

  // Nothing is reserved here, so this asks only to leave over a feature that no document has.
  fewest(needs, [[]], most_searched) else choose_greedily(needs)
}

// The fewest documents, up to `most`, that meet the needs and leave over one of the `spare`
// features.
fn fewest(needs: [List<Number>], spare: [List<Number>], most: Int) -> List<Number>? {
  claim if result is some(found) { meets(found, needs) and leaves_over(found, spare) }

  for limit in 1..=most {
    if search(needs, spare, limit) is some(found) { return found }
  }

  none
}

// One of the rarest feature's documents has to be in the answer, so this tries each of those.
fn search(needs: [List<Number>], spare: [List<Number>], limit: Int) -> List<Number>? {
  claim if result is some(found) { meets(found, needs) and leaves_over(found, spare) }

  if spare.is_empty() { return none }
  rarest = needs.min_by(need => need.size) else return []
  for document in rarest {
    // The last document that the limit allows has to meet every need that's left.
    if limit == 1 and not needs.all(need => need.has(document)) { continue }
    rest = search(lacked_by(document, needs), lacked_by(document, spare), limit - 1)
    if rest is some(others) { return others + [document] }
  }

  none
}

fn choose_greedily(needs: [List<Number>]) -> List<Number> {
  require needs.all(need => not need.is_empty())
  claim meets(result, needs)

  first = needs.first() else return []
  best = first.max_by(document => needs.count(need => need.has(document)))
    else panic("every feature has a document")
  choose_greedily(lacked_by(best, needs)) + [best]
}
