// Takes in an amended listing of claims, and carries the search over from the old ones.
import ./amendment_rules {
  follows_listing, is_as_shown, is_rightly_marked, is_rightly_wired, keeps_its_search,
  names_only_old_features, stands_alone, takes_from,
}
import ./changes
import ./expansion { Place, expand, feature_at }
import ./matching { Match, OldClaims, words_of }
import ./patent { Claim, Feature, Number, Patent, Refusal }
import ./same_words { words_key }
import ./verdict

// Where a feature's wires come from. If that's `undecided`, the person is asked to choose.
pub type Source = feature(Place) | nothing | undecided

// A feature of the preview. A claim has different ones while it keeps its old features.
pub data Slot { place: Place, is_kept: Bool }

// `kept` has the claims whose "Keep my features" is ticked.
pub data Choices { kept: Set<Number> = Set(), sources: Map<Slot, Source> = Map() }

// There's a source for each of the content's features.
pub data AmendedClaim {
  key number: Number,
  closest: Number?,
  is_kept: Bool,
  content: Claim,
  sources: List<Source>,
}

// `lost` has the wired old features that nothing takes from.
pub data Amendment { patent: Patent, claims: List<AmendedClaim>, lost: List<Place> }

pub fn amend(earlier: OldClaims, listing: [(Number, Claim)], choices: Choices) -> Amendment {
  spec was = earlier.patent
  claim if stands_alone(listing) and names_only_old_features(was, choices) { succeeds }

  // Each feature has one old feature's wires or none, and is marked just if its words are new.
  claim if succeeds {
    every number, content in result.patent.claims {
      every index, feature in content.features {
        if words_key(feature.text) returns words {
          is_rightly_wired(earlier, choices, Place { claim: number, index }, feature, words)
            and is_rightly_marked(earlier, feature, words)
        }
      }
    }
  }

  // The claims are those of the listing, and one that's unchanged keeps its search.
  claim if succeeds {
    every (number, pasted) in listing {
      result.patent.claims.has(number)
        and follows_listing(choices, number, pasted, result.patent.claims[number])
        and (if words_of(pasted.features) returns words {
          keeps_its_search(earlier, choices, number, words, result.patent.claims[number])
        })
    }
  }

  // No old claim is left over, and the title, the documents and the main one stay.
  claim if succeeds {
    (every number, _ in result.patent.claims {
      any it in listing { it.0 == number }
    })
      and result.patent.title == was.title
      and identical(result.patent.documents, was.documents)
      and result.patent.main_document == was.main_document
  }

  // No wire is lost without a warning.
  claim if succeeds {
    every place: Place {
      if expansion.exists(was, place)
          and not verdict.is_unfound(was, place)
          and not result.lost.has(place) {
        any _, content in result.patent.claims {
          any feature in content.features { takes_from(was, place, feature) }
        }
      }
    }
  }

  claims = listing.map(((number, pasted)) => amend_claim(earlier, number, pasted, choices))
  contents = claims.map(it => (it.number, it.content))
  patent = changes.after(earlier.patent.without_claims(), :add_claims(contents))
  Amendment { patent, lost: lost_features(earlier.patent, claims), claims }
}

fn amend_claim(
  earlier: OldClaims,
  number: Number,
  pasted: Claim,
  choices: Choices,
) -> AmendedClaim {
  claim if names_only_old_features(earlier.patent, choices) { succeeds }
  claim if succeeds {
    result.number == number
      and follows_listing(choices, number, pasted, result.content)
      and result.sources.size == result.content.features.size
  }

  claim if succeeds and words_of(pasted.features) returns words {
    keeps_its_search(earlier, choices, number, words, result.content)
  }

  claim if succeeds {
    every index, feature in result.content.features {
      is_as_shown(earlier.patent, result.sources[index], feature)
        and (if words_key(feature.text) returns words {
          is_rightly_wired(earlier, choices, Place { claim: number, index }, feature, words)
            and is_rightly_marked(earlier, feature, words)
        })
    }
  }

  closest = earlier.closest_to(number, words_of(pasted.features))
  former: read Claim? = if closest is some(it) { earlier.patent.claims.get(it) } else { none }
  is_kept = former is not none and choices.kept.has(number)
  wanted = if is_kept and former is some(it) { it.features } else { pasted.features }
  (features, sources) = with_sources(earlier, closest, number, wanted, is_kept, choices)
  title = match former {
    some(it) if words_of(it.features).first() == words_of(wanted).first() => it.title
    else => pasted.title
  }

  content = Claim { title, parents: pasted.parents, features }
  AmendedClaim { number, closest, is_kept, content, sources }
}

// Gives each of a claim's features its source, that source's wires, and its mark.
fn with_sources(
  earlier: OldClaims,
  closest: Number?,
  number: Number,
  wanted: [Feature],
  is_kept: Bool,
  choices: Choices,
) -> (List<Feature>, List<Source>) {
  claim if names_only_old_features(earlier.patent, choices) { succeeds }
  claim if succeeds {
    result.0.size == wanted.size and result.1.size == wanted.size
  }

  claim if succeeds {
    every index, feature in result.0 {
      feature.text == wanted[index].text and is_as_shown(earlier.patent, result.1[index], feature)
    }
  }

  claim if succeeds and words_of(wanted) returns words {
    every index, feature in result.0 {
      is_rightly_wired(earlier, choices, Place { claim: number, index }, feature, words[index])
        and is_rightly_marked(earlier, feature, words[index])
    }
  }

  claim if succeeds
      and words_of(wanted) returns words
      and closest == number
      and matching.is_unchanged(earlier, number, words) {
    every index, feature in result.0 {
      place = Place { claim: number, index }
      choices.sources.has(Slot { place, is_kept }) or takes_from(earlier.patent, place, feature)
    }
  }

  words = words_of(wanted)
  var features = List<Feature>(), sources = List<Source>()
  for index, it in wanted {
    invariant features.size == index and sources.size == index
    invariant every at, feature in features {
      feature.text == wanted[at].text and is_as_shown(earlier.patent, sources[at], feature)
    }

    invariant every at, feature in features {
      is_rightly_wired(earlier, choices, Place { claim: number, index: at }, feature, words[at])
        and is_rightly_marked(earlier, feature, words[at])
    }

    invariant if closest == number and matching.is_unchanged(earlier, number, words) {
      every at, feature in features {
        place = Place { claim: number, index: at }
        choices.sources.has(Slot { place, is_kept }) or takes_from(earlier.patent, place, feature)
      }
    }

    found = earlier.search(closest, words, index)
    slot = Slot { place: Place { claim: number, index }, is_kept }
    source = choices.sources.get(slot) else suggestion(found)
    wires = wires_from(earlier.patent, source)
    features.push(Feature { text: it.text, wires, is_new: found is :missing })
    sources.push(source)
  }

  (features, sources)
}

fn suggestion(found: Match) -> Source {
  match found {
    :found(place) => :feature(place)
    :disputed => :undecided
    :missing => :nothing
  }
}

fn wires_from(was: Patent, source: Source) -> Map<Number, Text> {
  :feature(place) = source else return Map()
  feature_at(was, place)?.wires else fail Refusal.no_such_feature
}

fn lost_features(was: Patent, claims: [AmendedClaim]) -> List<Place> {
  claim every place: Place {
    result.has(place)
      == (expansion.exists(was, place)
        and not verdict.is_unfound(was, place)
        and (every it in claims { not it.sources.has(:feature(place)) }))
  }

  taken = Set.of(claims.flat_map(it => it.sources))
  expand(was, was.claim_numbers())
    .filter(place => not verdict.wired_documents(was, place).is_empty() and not taken.has(:feature(place)))
}
