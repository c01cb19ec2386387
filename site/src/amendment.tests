import ./helpers { every_chain }
import ./patent { Document }

// A claim to generate, with few enough words that ties and repeats are common. The bits of
// `parents` choose among earlier claims. A feature's bits give its words, capitals and wires.
data Draft { is_after_gap: Bool, parents: u8, features: List<u8> }

const wirings: List<List<Number>> = [[1], [1, 2], [2, 1], []]

fn claims_of(drafts: [Draft], is_searched: Bool) -> List<(Number, Claim)> {
  var claims = List<(Number, Claim)>()
  for draft in drafts[..min(drafts.size, 6)] {
    number = Number((claims.last()?.0 else 0) + (if draft.is_after_gap { 2 } else { 1 }))
    parents = claims.map(it => it.0).filter(it => (draft.parents >> (it % 8)) & 1 == 1)
    features = List.filled_by(min(draft.features.size, 4), index => {
      bits = Int(draft.features[index])
      cited = if is_searched { wirings[bits / 10 % 4] } else { [] }
      Feature {
        text: if bits / 5 % 2 == 0 { "part {bits % 5}, red" } else { "Part  {bits % 5} , red" },
        wires: Map.of(cited, it => (it, "{it} at {number}.{index}")),
        is_new: is_searched and bits % 3 == 0,
      }
    })

    title = "{if is_searched { "Old" } else { "Pasted" }} {number}"
    claims.push((number, Claim { title, parents: Set.of(parents), features }))
  }

  claims
}

// The claims are stored from last to first, since a long session may leave them in any order.
fn searched(drafts: [Draft]) -> Patent {
  var patent = Patent("Searched")
  for number in 1..=2 {
    patent.put_document(number, Document { title: "Paper {number}" })
  }

  claims = claims_of(drafts, true)
  for (number, _) in reverse claims { patent.put_claim(number, Claim {}) }
  for (number, content) in claims { patent.put_claim(number, content) }
  patent
}

// The slow model follows the rules in README.md, and shares nothing with matching.stet.
fn is_same(one: Feature, other: Feature) -> Bool { plain(one) == plain(other) }

fn plain(feature: Feature) -> Text {
  feature.text.lower_ascii().replace("  ", " ").replace(" ,", ",")
}

fn model_closest(was: Patent, number: Number, features: [Feature]) -> Number? {
  scores = Map.of(was.claim_numbers(), it => {
    (it, features.count(own => was.claims[it].features.any(theirs => is_same(own, theirs))))
  })

  best = scores.keys().filter(it => scores.all((_, other) => other <= scores[it]))
  if best.size == 1 and scores[best[0]] > 0 {
    best[0]
  } else {
    best.first_where(it => it == number)
  }
}

fn model_source(was: Patent, closest: Number?, features: [Feature], index: Int) -> Source {
  all = expand(was, was.claim_numbers())
    .filter(it => is_same(was.claims[it.claim].features[it.index], features[index]))
  own = all.filter(it => closest == it.claim)
  if not own.is_empty() {
    return :feature(
      own[min(features[..index].count(it => is_same(it, features[index])), own.size - 1)]
    )
  }

  below = all.filter(it => every_chain(was, it.claim).any(chain => chain.any(up => closest == up)))
  for matches in [below, all] {
    first = matches.first() else continue
    kinds = Set.of(matches.map(it => was.claims[it.claim].features[it.index].wires.keys().sorted()))
    return if kinds.size == 1 { :feature(first) } else { :undecided }
  }

  :nothing
}

// The claim as the preview should have it, and as it should be saved.
fn model_claim(
  was: Patent,
  number: Number,
  pasted: Claim,
  choices: Choices,
) -> (AmendedClaim, Claim) {
  closest = model_closest(was, number, pasted.features)
  var content = pasted, is_kept = false
  if closest is some(it) {
    former = was.claims[it]
    is_kept = choices.kept.has(number)
    if is_kept { content.features = former.features }
    keeps_name = match (former.features, content.features) {
      ([one, ..], [other, ..]) => is_same(one, other)
      ([], []) => true
      else => false
    }

    if keeps_name { content.title = former.title }
  }

  sources = List.filled_by(content.features.size, index => {
    choices.sources.get(Slot { place: Place { claim: number, index }, is_kept })
      else model_source(was, closest, content.features, index)
  })

  for index, source in sources {
    edit feature = content.features[index]
    feature.is_new = not was.claims.any((_, it) => it.features.any(old => is_same(old, feature)))
    feature.wires.clear()
    if source is :feature(it) {
      feature.wires = was.claims[it.claim].features[it.index].wires
    }
  }

  features = List.filled_by(sources.size, at => AmendedFeature {
    feature: content.features[at],
    source: sources[at],
  })

  (title, parents) = (content.title, content.parents)
  (AmendedClaim { number, closest, is_kept, title, parents, features }, content)
}

fn choices_of(was: Patent, kept: [u8], picks: [(u8, u8, Bool, u8)]) -> Choices {
  sources = expand(was, was.claim_numbers()).map(it => Source.feature(it)) + [Source.nothing]
  Choices {
    kept: Set.of(kept.map(it => Number(it % 12 + 1))),
    sources: Map.of(picks, ((claim, index, is_kept, source)) => {
      place = Place { claim: claim % 6 + 1, index: index % 3 }
      (Slot { place, is_kept }, sources[source % sources.size])
    }),
  }
}

test "an amendment comes out as the slow model says, whatever is chosen" (
  before: List<Draft>,
  pasted: List<Draft>,
  kept: List<u8>,
  picks: List<(u8, u8, Bool, u8)>,
) {
  (was, listing) = (searched(before), claims_of(pasted, false))
  for choices in [Choices {}, choices_of(was, kept, picks)] {
    expected = listing.map(((number, content)) => model_claim(was, number, content, choices))
    amendment = amend(OldClaims(was), listing, choices)
    expect amendment.claims == expected.map(it => it.0)
    expect amendment.patent.claims == Map.of(expected, it => (it.0.number, it.1))
    expect amendment.patent.title == "Searched" and amendment.patent.documents == was.documents
    expect amendment.lost == expand(was, was.claim_numbers()).filter(place => {
      not was.claims[place.claim].features[place.index].wires.is_empty()
        and not expected.any(((shown, _)) => shown.features.any(it => it.source == :feature(place)))
    })
  }
}

test "taking in the same claims again changes nothing but the marks" (drafts: List<Draft>) {
  was = searched(drafts)
  amendment = amend(OldClaims(was), claims_of(drafts, false), Choices {})
  expect amendment.lost.is_empty()
  for number, content in was.claims {
    features = content.features.map(it => Feature { ..it, is_new: false })
    expect amendment.patent.claims[number] == Claim { ..content, features }
  }
}
