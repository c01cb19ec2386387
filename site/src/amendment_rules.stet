// Says what an amendment may do to the search. `amendment.amend` is proved to follow this.
import ./amendment { AmendedClaim, Choices, Slot, Source }
import ./expansion { Place, exists }
import ./matching { OldClaims, has_words, is_unchanged, words_of }
import ./patent { Claim, Feature, Number, Patent }
import ./same_words { words_key }

// Each claim has a number of its own, and depends only on earlier ones that are listed before it.
pub spec fn stands_alone(listing: [(Number, Claim)]) -> Bool {
  every at, (number, content) in listing {
    (every it in listing[..at] { it.0 != number })
      and (every parent in content.parents {
        parent < number and (any it in listing[..at] { it.0 == parent })
      })
  }
}

pub spec fn names_only_old_features(was: Patent, choices: Choices) -> Bool {
  every _, source in choices.sources {
    if source is :feature(place) { exists(was, place) }
  }
}

// The feature has exactly the wires and passages of the old one at `source`.
pub spec fn takes_from(was: Patent, source: Place, feature: Feature) -> Bool {
  exists(was, source)
    and identical(feature.wires, was.claims[source.claim].features[source.index].wires)
}

// Each of the claim's features has the right wires and the right mark.
pub spec fn has_right_features(
  earlier: OldClaims,
  choices: Choices,
  number: Number,
  now: Claim,
) -> Bool {
  every index, feature in now.features {
    if words_key(feature.text) returns words {
      is_rightly_wired(earlier, choices, Place { claim: number, index }, feature, words)
        and is_rightly_marked(earlier, feature, words)
    }
  }
}

// It has one old feature's wires, or none. That one had the same words, unless it was chosen.
spec fn is_rightly_wired(
  earlier: OldClaims,
  choices: Choices,
  place: Place,
  feature: Feature,
  words: Str,
) -> Bool {
  feature.wires.is_empty()
    or (any source: Place {
      takes_from(earlier.patent, source, feature)
        and (has_words(earlier, source, words)
          or choices.sources.get(Slot { place, is_kept: false }) == Source.feature(source)
          or choices.sources.get(Slot { place, is_kept: true }) == Source.feature(source))
    })
}

spec fn is_rightly_marked(earlier: OldClaims, feature: Feature, words: Str) -> Bool {
  feature.is_new == every place: Place { not has_words(earlier, place, words) }
}

// If the claim's number and words are unchanged, each feature has the wires and passages that it
// had, unless another source was chosen for it.
pub spec fn keeps_its_search(
  earlier: OldClaims,
  choices: Choices,
  number: Number,
  pasted: Claim,
  now: Claim,
) -> Bool {
  if words_of(pasted.features) returns words and is_unchanged(earlier, number, words) {
    now.features.size == earlier.patent.claims[number].features.size
      and (every index, feature in now.features {
        place = Place { claim: number, index }
        choices.sources.has(Slot { place, is_kept: choices.kept.has(number) })
          or takes_from(earlier.patent, place, feature)
      })
  }
}

// The claim has the parents that were pasted, and the words too, unless it keeps its old features.
pub spec fn follows_listing(choices: Choices, number: Number, pasted: Claim, now: Claim) -> Bool {
  identical(now.parents, pasted.parents)
    and (choices.kept.has(number)
      or (now.features.size == pasted.features.size
        and (every index, feature in now.features { feature.text == pasted.features[index].text })))
}

// Each feature has the wires of the source that the preview shows for it.
pub spec fn is_as_shown(was: Patent, amended: AmendedClaim) -> Bool {
  every it in amended.features {
    if it.source is :feature(place) {
      takes_from(was, place, it.feature)
    } else {
      it.feature.wires.is_empty()
    }
  }
}
