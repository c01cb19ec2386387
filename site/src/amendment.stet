// Takes in an amended listing of claims, and carries the search over from the old ones.
import ./amendment_rules {
  follows_listing, has_right_features, is_as_shown, keeps_its_search, names_only_old_features,
  stands_alone, takes_from,
}
import ./changes
import ./expansion { Place, expand, feature_at }
import ./matching { Match, OldClaims, words_of }
import ./patent { Claim, Feature, Number, Patent, Refusal }
import ./verdict

// Where a feature's wires come from. If that's `undecided`, the person is asked to choose.
pub type Source = feature(Place) | nothing | undecided

// A feature of the preview. A claim has different ones while it keeps its old features.
pub data Slot { place: Place, is_kept: Bool }

// `kept` has the claims whose "Keep my features" is ticked.
pub data Choices { kept: Set<Number> = Set(), sources: Map<Slot, Source> = Map() }

// The feature has its source's wires.
pub data AmendedFeature { feature: Feature, source: Source }

pub data AmendedClaim {
  key number: Number,
  closest: Number?,
  is_kept: Bool,
  title: Text,
  parents: Set<Number>,
  features: List<AmendedFeature>,
}

fn AmendedClaim.content(self) -> Claim {
  Claim { title: @title, parents: @parents, features: @features.map(it => it.feature) }
}

fn AmendedClaim.sources(self) -> List<Source> { @features.map(it => it.source) }

// `lost` has the wired old features that nothing takes from.
pub data Amendment { patent: Patent, claims: List<AmendedClaim>, lost: List<Place> }

pub fn amend(earlier: OldClaims, listing: [(Number, Claim)], choices: Choices) -> Amendment {
  spec was = earlier.patent
  claim if stands_alone(listing) and names_only_old_features(was, choices) { succeeds }

  // Each feature has one old feature's wires or none, and is marked just if its words are new.
  claim if succeeds {
    every number, content in result.patent.claims {
      has_right_features(earlier, choices, number, content)
    }
  }

  // The claims are those of the listing, and one that's unchanged keeps its search.
  claim if succeeds {
    every (number, pasted) in listing {
      result.patent.claims.has(number)
        and follows_listing(choices, number, pasted, result.patent.claims[number])
        and keeps_its_search(earlier, choices, number, pasted, result.patent.claims[number])
    }
  }

  // No old claim is left over, and the title, the documents and the main one stay.
  claim if succeeds {
    (every number, _ in result.patent.claims {
      any it in listing { it.0 == number }
    })
      and result.patent.title == was.title
      and identical(result.patent.documents, was.documents)
      and result.patent.main_document == was.main_document
  }

  // No wire is lost without a warning.
  claim if succeeds {
    every place: Place {
      if expansion.exists(was, place)
          and not verdict.is_unfound(was, place)
          and not result.lost.has(place) {
        any _, content in result.patent.claims {
          any feature in content.features { takes_from(was, place, feature) }
        }
      }
    }
  }

  claims = listing.map(((number, pasted)) => amend_claim(earlier, number, pasted, choices))
  contents = claims.map(it => (it.number, it.content()))
  patent = changes.after(earlier.patent.without_claims(), :add_claims(contents))
  Amendment { patent, lost: lost_features(earlier.patent, claims), claims }
}

fn amend_claim(
  earlier: OldClaims,
  number: Number,
  pasted: Claim,
  choices: Choices,
) -> AmendedClaim {
  claim if names_only_old_features(earlier.patent, choices) { succeeds }
  claim if succeeds {
    result.number == number and is_as_shown(earlier.patent, result)
  }

  claim if succeeds and result.content() returns content {
    has_right_features(earlier, choices, number, content)
      and follows_listing(choices, number, pasted, content)
      and keeps_its_search(earlier, choices, number, pasted, content)
  }

  closest = earlier.closest_to(number, words_of(pasted.features))
  former: read Claim? = if closest is some(it) { earlier.patent.claims.get(it) } else { none }
  is_kept = former is not none and choices.kept.has(number)
  wanted = if is_kept and former is some(it) { it.features } else { pasted.features }
  words = words_of(wanted)
  found = List.filled_by(words.size, index => earlier.search(closest, words, index))
  places = List.filled_by(wanted.size, index => Place { claim: number, index })
  features = places.map(place => {
    chosen = choices.sources.get(Slot { place, is_kept })
    amend_feature(earlier.patent, wanted[place.index].text, found[place.index], chosen)
  })

  title = match former {
    some(it) if words_of(it.features).first() == words.first() => it.title
    else => pasted.title
  }

  AmendedClaim { number, closest, is_kept, title, parents: pasted.parents, features }
}

// A source that's `chosen` outranks the one that was `found`, but has no say in the mark.
fn amend_feature(was: Patent, text: Str, found: Match, chosen: Source?) -> AmendedFeature {
  source = chosen else suggestion(found)
  feature = Feature { text, wires: wires_from(was, source), is_new: found is :missing }
  AmendedFeature { feature, source }
}

fn suggestion(found: Match) -> Source {
  match found {
    :found(place) => :feature(place)
    :disputed => :undecided
    :missing => :nothing
  }
}

fn wires_from(was: Patent, source: Source) -> Map<Number, Text> {
  :feature(place) = source else return Map()
  feature_at(was, place)?.wires else fail Refusal.no_such_feature
}

fn lost_features(was: Patent, claims: [AmendedClaim]) -> List<Place> {
  claim every place: Place {
    result.has(place)
      == (expansion.exists(was, place)
        and not verdict.is_unfound(was, place)
        and (every it in claims { not it.sources().has(:feature(place)) }))
  }

  taken = Set.of(claims.flat_map(it => it.sources()))
  expand(was, was.claim_numbers()).filter(
    place => not verdict.wired_documents(was, place).is_empty() and not taken.has(:feature(place))
  )
}
