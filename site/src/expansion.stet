// Spells out all that a claim includes, along one chain of its parents.
import ./patent { Feature, Number, Patent }

// A chain lists claims from an independent one down to the claim that's being read.
pub type Chain = List<Number>

// Where a feature is written. The first feature of claim 4 has the index 0, and the label "4.1".
pub data Place { claim: Number, index: Size }

pub fn Place.label(self) -> Text { "{@claim}.{@index + 1}" }

pub fn features_of(patent: Patent, number: Number) -> [Feature] {
  if patent.claims.get(number) is some(claim) { claim.features } else { [] }
}

pub fn feature_at(patent: Patent, place: Place) -> read Feature? {
  features_of(patent, place.claim).get(place.index)
}

pub spec fn is_chain(patent: Patent, chain: [Number]) -> Bool {
  is_linked(patent, chain) and patent.claims[chain[0]].parents.is_empty()
}

pub spec fn leads_to(patent: Patent, chain: [Number], number: Number) -> Bool {
  is_chain(patent, chain) and chain.last() == number
}

// Each claim in the list is a parent of the next.
spec fn is_linked(patent: Patent, chain: [Number]) -> Bool {
  chain.size > 0
    and (every number in chain { patent.claims.has(number) })
    and (every step in 1..chain.size { patent.claims[chain[step]].parents.has(chain[step - 1]) })
}

pub spec fn exists(patent: Patent, place: Place) -> Bool {
  patent.claims.has(place.claim) and place.index < patent.claims[place.claim].features.size
}

// They're listed as they're numbered, and none is listed twice.
pub spec fn are_in_order(places: [Place]) -> Bool {
  places.strictly_sorted((a, b) => a.claim < b.claim or (a.claim == b.claim and a.index < b.index))
}

// A claim's own features, without any that it inherits.
pub fn places_in(patent: Patent, number: Number) -> List<Place> {
  claim every place: Place {
    result.has(place) == (place.claim == number and exists(patent, place))
  }

  claim are_in_order(result)

  places = List.filled_by(features_of(patent, number).size, index => Place { claim: number, index })
  prove every place: Place {
    if place.claim == number and exists(patent, place) { places[place.index] == place }
  }

  places
}

pub fn expand(patent: Patent, chain: [Number]) -> List<Place> {
  // It has exactly the features of the claims in the chain.
  claim every place: Place {
    result.has(place) == (chain.has(place.claim) and exists(patent, place))
  }

  claim result.size == chain.sum(number => features_of(patent, number).size)
  claim if chain.strictly_sorted((a, b) => a < b) { are_in_order(result) }

  var places = List<Place>()
  for at, number in chain {
    invariant every place: Place {
      places.has(place) == (chain[..at].has(place.claim) and exists(patent, place))
    }

    invariant if chain.strictly_sorted((a, b) => a < b) { are_in_order(places) }

    places.extend(places_in(patent, number))
  }

  places
}

// The claims that inherit this one's features, in at least one of their alternatives.
pub fn heirs_of(patent: Patent, ancestor: Number) -> List<Number> {
  var family = Set.of([ancestor])
  for number in patent.claim_numbers() {
    if patent.claims[number].parents.has_any(family) { family.add(number) }
  }

  family.keys().filter(number => number != ancestor)
}

// Follows a claim's parents up to an independent claim. At each fork it takes the latest parent
// that's in `preferred`, or else the earliest. So a chain that still holds leads back to itself.
pub fn chain_to(patent: Patent, number: Number, preferred: [Number]) -> Chain {
  require patent.claims.has(number)
  claim is_chain(patent, result) and result.last() == number

  // The alternative that's expanded is the one that was picked.
  claim if leads_to(patent, preferred, number) { result == preferred }

  var chain: Chain = [number]
  loop {
    invariant is_linked(patent, chain) and chain.last() == number
    invariant if leads_to(patent, preferred, number) {
      chain.size <= preferred.size and chain == preferred[preferred.size - chain.size..]
    }

    proof {
      if leads_to(patent, preferred, number) and chain.size < preferred.size {
        latest_parent_is_next(patent, preferred, preferred.size - chain.size)
      }
    }

    parents = patent.claims[chain[0]].parents.keys()
    parent = parents.filter(it => preferred.has(it)).max() else parents.min() else return chain
    chain.insert(0, parent)
  }
}

// A chain's numbers rise, so of a claim's parents in it, the latest is the one just before it.
proof fn latest_parent_is_next(patent: Patent, chain: [Number], at: Int) {
  require is_chain(patent, chain) and 0 < at < chain.size

  spec parents = patent.claims[chain[at]].parents.keys().filter(it => chain.has(it))
  claim parents.max() == chain[at - 1]

  prove every step in 1..chain.size { chain[step - 1] < chain[step] }
  prove chain.strictly_sorted((a, b) => a < b)
  prove parents.has(chain[at - 1])
}
