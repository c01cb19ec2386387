// Takes in an amended listing of claims, and carries the search over from the old ones.
import ./changes
import ./expansion { Place, expand, feature_at }
import ./matching { Match, OldClaims, words_of }
import ./patent { Claim, Feature, Number, Patent, Refusal }
import ./verdict

// Where a feature's wires come from. If that's `undecided`, the person is asked to choose.
pub type Source = feature(Place) | nothing | undecided

// A feature of the preview. A claim has different ones while it keeps its old features.
pub data Slot { place: Place, is_kept: Bool }

// `kept` has the claims whose "Keep my features" is ticked.
pub data Choices { kept: Set<Number> = Set(), sources: Map<Slot, Source> = Map() }

// There's a source for each of the content's features.
pub data AmendedClaim {
  key number: Number,
  closest: Number?,
  is_kept: Bool,
  content: Claim,
  sources: List<Source>,
}

// `lost` has the wired old features that nothing takes from.
pub data Amendment { patent: Patent, claims: List<AmendedClaim>, lost: List<Place> }

pub fn amend(earlier: OldClaims, listing: [(Number, Claim)], choices: Choices) -> Amendment {
  claims = listing.map(((number, pasted)) => amend_claim(earlier, number, pasted, choices))
  contents = claims.map(it => (it.number, it.content))
  patent = changes.after(earlier.patent.without_claims(), :add_claims(contents))
  Amendment { patent, lost: lost_features(earlier.patent, claims), claims }
}

fn amend_claim(
  earlier: OldClaims,
  number: Number,
  pasted: Claim,
  choices: Choices,
) -> AmendedClaim {
  closest = earlier.closest_to(number, words_of(pasted.features))
  former: read Claim? = if closest is some(it) { earlier.patent.claims.get(it) } else { none }
  is_kept = former is not none and choices.kept.has(number)
  wanted = if is_kept and former is some(it) { it.features } else { pasted.features }
  words = words_of(wanted)

  var features = List<Feature>(), sources = List<Source>()
  for index, it in wanted {
    found = earlier.search(closest, words, index)
    slot = Slot { place: Place { claim: number, index }, is_kept }
    source = choices.sources.get(slot) else suggestion(found)
    wires = wires_from(earlier.patent, source)
    features.push(Feature { text: it.text, wires, is_new: found is :missing })
    sources.push(source)
  }

  title = match former {
    some(it) if words_of(it.features).first() == words.first() => it.title
    else => pasted.title
  }

  content = Claim { title, parents: pasted.parents, features }
  AmendedClaim { number, closest, is_kept, content, sources }
}

fn suggestion(found: Match) -> Source {
  match found {
    :found(place) => :feature(place)
    :disputed => :undecided
    :missing => :nothing
  }
}

fn wires_from(was: Patent, source: Source) -> Map<Number, Text> {
  :feature(place) = source else return Map()
  feature_at(was, place)?.wires else fail Refusal.no_such_feature
}

fn lost_features(was: Patent, claims: [AmendedClaim]) -> List<Place> {
  taken = Set.of(claims.flat_map(it => it.sources))
  expand(was, was.claim_numbers())
    .filter(place => not verdict.sources(was, place).is_empty() and not taken.has(:feature(place)))
}
