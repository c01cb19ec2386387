// Judges one expanded claim against the earlier documents.
import ./combination
import ./expansion { Place, expand, feature_at, features_of }
import ./patent { Number, Patent }

pub table Coverage | label: Str {
  single           | "One document"
  combined         | "Combination only"
  unfound          | "Feature unfound"
  blank            | "No features"
}

pub type Verdict =
  | single(List<Number>)    // Each of these documents covers the claim by itself.
  | combined(List<Number>)  // No document does, but these do together. The main one is first.
  | unfound(List<Place>)    // No document is wired to these features.
  | blank                   // There's nothing to cover yet.

pub fn Verdict.coverage(self) -> Coverage {
  match self {
    :single(_) => :single
    :combined(_) => :combined
    :unfound(_) => :unfound
    :blank => :blank
  }
}

// These spec functions read the patent directly, so they share nothing with the code they check.

pub spec fn has_features(patent: Patent, chain: [Number]) -> Bool {
  any number in chain {
    patent.claims.has(number) and patent.claims[number].features.size > 0
  }
}

pub spec fn covers(patent: Patent, document: Number, chain: [Number]) -> Bool {
  every number in chain {
    if patent.claims.has(number) {
      every feature in patent.claims[number].features { feature.wires.has(document) }
    }
  }
}

pub spec fn is_all_found(patent: Patent, chain: [Number]) -> Bool {
  every number in chain {
    if patent.claims.has(number) {
      every feature in patent.claims[number].features { not feature.wires.is_empty() }
    }
  }
}

pub spec fn is_unfound(patent: Patent, place: Place) -> Bool {
  expansion.exists(patent, place)
    and patent.claims[place.claim].features[place.index].wires.is_empty()
}

spec fn is_wired(patent: Patent, document: Number, place: Place) -> Bool {
  expansion.exists(patent, place)
    and patent.claims[place.claim].features[place.index].wires.has(document)
}

// The documents have every feature between them, and wouldn't without the `needed` one.
spec fn rely_on(patent: Patent, places: [Place], documents: [Number], needed: Number) -> Bool {
  (every place in places {
    any it in documents { is_wired(patent, it, place) }
  })
    and (any place in places {
      every it in documents { it == needed or not is_wired(patent, it, place) }
    })
}

spec fn could_need(patent: Patent, places: [Place], document: Number) -> Bool {
  any documents: List<Number> { rely_on(patent, places, documents, document) }
}

pub spec fn coverage_of(patent: Patent, chain: [Number]) -> Coverage {
  if not has_features(patent, chain) { return :blank }
  if not is_all_found(patent, chain) { return :unfound }
  if any document, _ in patent.documents { covers(patent, document, chain) } {
    :single
  } else {
    :combined
  }
}

pub fn judge(patent: Patent, chain: [Number]) -> Verdict {
  claim result.coverage() == coverage_of(patent, chain)

  // A document is named as covering the claim just when it's wired to every feature.
  claim if result is :single(documents) {
    every document: Number { documents.has(document) == covers(patent, document, chain) }
  }

  // A combination leaves no feature out.
  claim if result is :combined(documents) {
    every place in expand(patent, chain) {
      any document in documents {
        patent.claims[place.claim].features[place.index].wires.has(document)
      }
    }
  }

  // It needs each of its documents, since each has a feature that the rest lack.
  claim if result is :combined(documents) {
    every document in documents {
      any place in expand(patent, chain) {
        every other in documents {
          patent.claims[place.claim].features[place.index].wires.has(other) == (other == document)
        }
      }
    }
  }

  // It starts from the main document, unless no combination could need that one.
  claim if result is :combined(documents) {
    combination.is_in_order(documents, patent.main_document)
      and (if patent.main_document is some(main)
          and could_need(patent, expand(patent, chain), main) {
            documents.has(main)
          })
  }

  // The examiner is told of every feature that has no wire, and of no other.
  claim if result is :unfound(missing) {
    every place: Place {
      missing.has(place)
        == (expand(patent, chain).has(place)
          and patent.claims[place.claim].features[place.index].wires.is_empty())
    }
  }

  places = expand(patent, chain)
  if places.is_empty() { return :blank }

  unfound = places.filter(place => wired_documents(patent, place).is_empty())
  if not unfound.is_empty() { return :unfound(unfound) }

  proof found_throughout(patent, chain, places)
  prove every document: Number {
    if covers(patent, document, chain) {
      discloses(patent, document, places[0]) and patent.documents.has(document)
    }
  }

  alone = covering_documents(patent, chain)
  if not alone.is_empty() { return :single(alone) }
  :combined(combine(patent, places))
}

proof fn found_throughout(patent: Patent, chain: [Number], places: [Place]) {
  require places == expand(patent, chain)
  require every place in places {
    not patent.claims[place.claim].features[place.index].wires.is_empty()
  }

  claim is_all_found(patent, chain)

  prove every number in chain {
    every index in 0..features_of(patent, number).size {
      not features_of(patent, number)[index].wires.is_empty()
    }
  } by {
    prove places.has(Place { claim: number, index })
  }
}

fn covering_documents(patent: Patent, chain: [Number]) -> List<Number> {
  claim every document: Number {
    result.has(document) == (patent.documents.has(document) and covers(patent, document, chain))
  }

  patent.document_numbers()
    .filter(document => chain.all(number => discloses_all(patent, document, number)))
}

fn combine(patent: Patent, places: [Place]) -> List<Number> {
  claim every place in places {
    any document in result { discloses(patent, document, place) }
  }

  claim every document in result {
    any place in places {
      every other in result { discloses(patent, other, place) == (other == document) }
    }
  }

  claim combination.is_in_order(result, patent.main_document)
  claim if patent.main_document is some(main) and could_need(patent, places, main) {
    result.has(main)
  }

  needs = places.map(place => wired_documents(patent, place))
  main = patent.main_document else return combination.choose(needs)
  prove every other: List<Number> {
    if rely_on(patent, places, other, main) {
      combination.meets(other, needs) and combination.is_needed(main, other, needs)
    }
  }

  combination.choose_from(main, needs)
}

// The features of all the claims that no document is wired to.
pub fn unfound_features(patent: Patent) -> List<Place> {
  claim every place: Place { result.has(place) == is_unfound(patent, place) }
  claim expansion.are_in_order(result)

  expand(patent, patent.claim_numbers()).filter(place => wired_documents(patent, place).is_empty())
}

// An examiner is never told that the search is over while a claim still has a feature unfound.
pub proof fn hides_no_gap(patent: Patent, chain: [Number]) {
  require coverage_of(patent, chain) == :unfound
  claim if unfound_features(patent) returns listed {
    any place in listed { chain.has(place.claim) }
  }

  if unfound_features(patent) returns listed and not listed.any(it => chain.has(it.claim)) {
    prove every number in chain {
      every index, feature in features_of(patent, number) { not feature.wires.is_empty() }
    } by {
      prove not listed.has(Place { claim: number, index })
    }
  }
}

// Whether a document is wired to all of a claim's own features.
pub fn discloses_all(patent: Patent, document: Number, number: Number) -> Bool {
  features_of(patent, number).all(feature => feature.wires.has(document))
}

pub fn discloses(patent: Patent, document: Number, place: Place) -> Bool {
  feature_at(patent, place) is some(feature) and feature.wires.has(document)
}

pub fn wired_documents(patent: Patent, place: Place) -> List<Number> {
  claim every document: Number { result.has(document) == discloses(patent, document, place) }

  feature = feature_at(patent, place) else return []
  feature.wires.keys().sorted()
}
