// The rows of the two charts.
import fields
import ./expansion { Chain, Place, expand, feature_at, heirs_of }
import ./patent { Number, Patent }
import ./survey { Survey }
import ./verdict { Coverage }
import ./wording

// `count` is how many alternatives the row stands for.
pub data CoverageRow {
  claim: Number,
  title: Text,
  route: Text,
  coverage: Coverage,
  chain: Chain,
  count: Int,
}

pub data FeatureEntry {
  position: Int,
  place: Place,
  text: Text,
  is_new: Bool,
  is_found: Bool,
  heirs: Text,
}

pub CoverageRow is fields.Fields
pub FeatureEntry is fields.Fields

pub fn coverage_rows(patent: Patent, found: Survey) -> List<CoverageRow> {
  // The chart and the report have a row for each listed alternative, and no other.
  claim result.map(row => (row.chain, row.coverage, row.count)) == found.values()
    .flat_map(all => all.map(it => (it.chain, it.outcome.coverage(), Int(it.count))))

  var rows = List<CoverageRow>()
  for claim, alternatives in found {
    title = patent.claims[claim].title
    for it in alternatives {
      (route, coverage) = (wording.path(it.chain), it.outcome.coverage())
      rows.push(CoverageRow { claim, title, route, coverage, chain: it.chain, count: it.count })
    }
  }

  rows
}

pub fn feature_entries(patent: Patent) -> List<FeatureEntry> {
  // Every feature has an entry, which calls it unfound just when the overview does.
  claim every place: Place {
    expansion.exists(patent, place) == any it in result { it.place == place }
  }

  claim every it in result { it.is_found == not verdict.is_unfound(patent, it.place) }

  var entries = List<FeatureEntry>()
  places = expand(patent, patent.claim_numbers())
  for position, place in places {
    invariant entries.size == position
    invariant every at, it in entries {
      it.place == places[at] and it.is_found == not verdict.is_unfound(patent, it.place)
    }

    feature = feature_at(patent, place) else continue
    heirs = wording.ranges(heirs_of(patent, place.claim))
    is_found = not feature.wires.is_empty()
    entries.push(FeatureEntry {
      position,
      place,
      text: feature.text,
      is_new: feature.is_new,
      is_found,
      heirs,
    })
  }

  entries
}
