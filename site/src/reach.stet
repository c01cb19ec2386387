// How far one document gets by itself, with one expanded claim or with all the claims.
import ./expansion { Chain, Place, exists, expand, leads_to }
import ./outcome { Outcome, describes }
import ./patent { Number, Patent }
import ./survey { Survey, survey }
import ./verdict { covers, discloses, has_features, judge }

part proofs/reach

// `disclosed` has a Bool for each feature of the expanded claim, and `found` of them are true.
pub data Comparison {
  disclosed: List<Bool>,
  found: Int,
  lacking: List<Place>,
  has_everything: Bool,
}

// The claims that a document covers in all their alternatives, and those that it covers in some.
pub data Extent { wholly: List<Number>, partly: List<Number> }

spec fn covers_alone(patent: Patent, document: Number, chain: [Number]) -> Bool {
  has_features(patent, chain) and covers(patent, document, chain)
}

spec fn lacks(patent: Patent, document: Number, place: Place) -> Bool {
  exists(patent, place) and not patent.claims[place.claim].features[place.index].wires.has(document)
}

pub fn compare(patent: Patent, document: Number, chain: [Number]) -> Comparison {
  claim result.has_everything == covers_alone(patent, document, chain)
  claim every place: Place {
    result.lacking.has(place) == (chain.has(place.claim) and lacks(patent, document, place))
  }

  claim result.disclosed == expand(patent, chain).map(place => not lacks(patent, document, place))
  claim result.found == result.disclosed.count(it => it)

  places = expand(patent, chain)
  disclosed = places.map(place => discloses(patent, document, place))
  lacking = places.filter(place => not discloses(patent, document, place))
  prove every number in chain {
    every index, feature in expansion.features_of(patent, number) {
      feature.wires.has(document) or lacking.has(Place { claim: number, index })
    }
  }

  has_everything = lacking.is_empty() and not places.is_empty()
  Comparison { found: disclosed.count(it => it), disclosed, lacking, has_everything }
}

// A document is never shown to have every feature beside a verdict that doesn't name it.
pub proof fn agrees_with_verdict(patent: Patent, document: Number, chain: [Number]) {
  claim if compare(patent, document, chain) returns it and judge(patent, chain) returns verdict {
    it.has_everything == (verdict is :single(named) and named.has(document))
  }
}

pub fn extent_of(found: Survey, document: Number) -> Extent {
  claim every number: Number {
    result.wholly.has(number)
        == (has_row(found, number, document, true) and not has_row(found, number, document, false))
      and result.partly.has(number)
        == (has_row(found, number, document, true) and has_row(found, number, document, false))
  }

  touched = found.keys().filter(number => has_row(found, number, document, true))
  partly = touched.filter(number => has_row(found, number, document, false))
  Extent { wholly: touched.filter(number => not partly.has(number)), partly }
}

// Whether the document covers one of the claim's listed alternatives, or else fails to cover one.
fn has_row(found: Survey, number: Number, document: Number, is_covered: Bool) -> Bool {
  found.get(number) is some(all) and all.any(it => it.outcome.is_covered_by(document) == is_covered)
}

spec fn has_chain(patent: Patent, number: Number, document: Number, is_covered: Bool) -> Bool {
  any chain: Chain {
    leads_to(patent, chain, number) and covers_alone(patent, document, chain) == is_covered
  }
}

// The extent is true of every chain, and not just of those that the survey lists.
pub proof fn extent_is_exact(patent: Patent, document: Number, number: Number) {
  spec covers_one = has_chain(patent, number, document, true)
  spec misses_one = has_chain(patent, number, document, false)
  claim if survey(patent) returns found and extent_of(found, document) returns extent {
    extent.wholly.has(number) == (covers_one and not misses_one)
      and extent.partly.has(number) == (covers_one and misses_one)
  }

  // The survey lists a covered chain if there is one, and likewise one that isn't covered.
  if survey(patent) returns found and found.has(number) {
    rows_speak_for_chains(found, patent, document, number, true)
    rows_speak_for_chains(found, patent, document, number, false)
  }
}
