// Finds the old claim and the old features that an amended claim most likely comes from.
import ./expansion { Place, heirs_of }
import ./patent { Feature, Number, Patent }
import ./same_words { words_key }
import ./verdict

// What the search for a feature's words finds. They're `disputed` if several old features have
// them, which are wired to different documents.
pub type Match = found(Place) | disputed | missing

// The claims before the amendment, with the words of each one's features worked out once.
pub type OldClaims { pub readonly patent: Patent, words: Map<Number, List<Text>> }
  claim every number: Number { @words.has(number) == @patent.claims.has(number) }
  claim every number, theirs in @words { theirs == words_of(@patent.claims[number].features) }

pub fn OldClaims.new(patent: Patent) -> OldClaims {
  claim identical(result.patent, patent)

  words = Map.of(patent.claim_numbers(), it => (it, words_of(patent.claims[it].features)))
  OldClaims { patent, words }
}

// Two features have the same words just when these are equal.
pub fn words_of(features: [Feature]) -> List<Text> { features.map(it => words_key(it.text)) }

pub spec fn has_words(earlier: OldClaims, place: Place, words: Str) -> Bool {
  earlier.words.has(place.claim) and earlier.words[place.claim].get(place.index) == words
}

// The old claim with this number has features with just these words, in this order.
pub spec fn is_unchanged(earlier: OldClaims, number: Number, words: [Text]) -> Bool {
  earlier.words.has(number) and earlier.words[number] == words
}

// The old claim that has the most of these words. The claim's own `number` settles a tie.
pub fn OldClaims.closest_to(self, number: Number, words: [Text]) -> Number? {
  claim if result is some(closest) { @patent.claims.has(closest) }
  claim if is_unchanged(self, number, words) { result == number }

  most = @words.map((_, theirs) => shared(words, theirs)).max() else 0
  if @words.get(number) is some(theirs) and shared(words, theirs) == most { return number }
  if most == 0 { return none }
  tied = @words.keys().filter(it => shared(words, @words[it]) == most)
  if tied.size == 1 { tied[0] } else { none }
}

fn shared(words: [Text], theirs: [Text]) -> Size { words.count(it => theirs.has(it)) }

// Looks for the source of the feature at `index`, in a claim whose features have these words.
pub fn OldClaims.search(self, closest: Number?, words: [Text], index: Size) -> Match {
  require index < words.size
  claim if result is :found(place) {
    has_words(self, place, words[index]) and expansion.exists(@patent, place)
  }

  claim (result is :missing) == every place: Place { not has_words(self, place, words[index]) }
  claim if closest is some(number) and is_unchanged(self, number, words) {
    result == Match.found(Place { claim: number, index })
  }

  if closest is some(number)
      and @words.get(number) is some(theirs)
      and twin_in(theirs, words, index) is some(twin) {
    return :found(Place { claim: number, index: twin })
  }

  everywhere = @places_with(words[index])
  if everywhere.is_empty() { return :missing }
  heirs = Set.of(if closest is some(number) { heirs_of(@patent, number) } else { [] })
  below = everywhere.filter(place => heirs.has(place.claim))
  matches = if below.is_empty() { everywhere } else { below }
  cited = verdict.wired_documents(@patent, matches[0])
  if matches.all(it => verdict.wired_documents(@patent, it) == cited) {
    :found(matches[0])
  } else {
    :disputed
  }
}

// Repeated words pair off in order, and a surplus takes the last.
fn twin_in(theirs: [Text], words: [Text], index: Size) -> Size? {
  require index < words.size
  claim if result is some(twin) { twin < theirs.size and theirs[twin] == words[index] }
  claim if theirs == words { result == index }

  var to_skip = words[..index].count(it => it == words[index]), last: Size? = none
  for at, it in theirs {
    invariant if theirs == words {
      at <= index and to_skip == words[at..index].count(other => other == words[index])
    }

    if it != words[index] { continue }
    if to_skip == 0 { return at }
    (to_skip, last) = (to_skip - 1, at)
  }

  last
}

// The old features that have these words, in the order of their numbers.
pub fn OldClaims.places_with(self, words: Str) -> List<Place> {
  claim every place: Place { result.has(place) == has_words(self, place, words) }

  var places = List<Place>()
  for number, theirs in @words {
    invariant every place: Place {
      places.has(place) == (has_words(self, place, words) and not _rest.has(place.claim))
    }

    spec before = places
    for index, it in theirs {
      invariant every place: Place {
        places.has(place)
          == (before.has(place)
            or (place.claim == number and place.index < index and theirs[place.index] == words))
      }

      if it == words { places.push(Place { claim: number, index }) }
    }
  }

  places
}
