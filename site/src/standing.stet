// Says where a claim stands as a whole, over all its alternatives.
import ./expansion { leads_to }
import ./outcome
import ./patent { Number, Patent }
import ./survey { Alternative, Survey, agreed_coverage }
import ./verdict { Coverage, covers }

// `coverage` is what each of the claim's alternatives has.
pub table Standing | coverage: Coverage? | heading: Str {
  single           | :single             | "Covered by one document"
  separate         | :single             | "One document per alternative"
  combined         | :combined           | "Only by a combination"
  unfound          | :unfound            | "With a feature unfound"
  mixed            | none                | "Alternatives differ"
  blank            | :blank              | "No features yet"
}

pub fn standing_of(alternatives: [Alternative]) -> Standing {
  claim result.coverage == agreed_coverage(alternatives)

  // The same document has to cover every alternative, and that's enough.
  claim (result == :single)
    == (agreed_coverage(alternatives) == Coverage.single
      and (any document: Number {
        every it in alternatives { it.outcome.covered_by.has(document) }
      }))

  match agreed_coverage(alternatives) {
    some(:single) => if share_a_document(alternatives) { :single } else { :separate }
    some(:combined) => :combined
    some(:unfound) => :unfound
    some(:blank) => :blank
    none => :mixed
  }
}

fn share_a_document(alternatives: [Alternative]) -> Bool {
  alternatives.first() is some(first) and first.outcome.covered_by.any(document => {
    alternatives.all(it => it.outcome.covered_by.has(document))
  })
}

// Whether the alternatives differ, and one document covers at least one of them.
pub fn is_partly_single(alternatives: [Alternative]) -> Bool {
  claim result
    == ((any it in alternatives { it.outcome.coverage() == :single })
      and (any it in alternatives { it.outcome.coverage() != :single }))

  standing_of(alternatives) == :mixed and alternatives.any(it => it.outcome.coverage() == :single)
}

// A claim is never marked as covered by one document unless there's a document that's wired to
// every feature, whichever chain is taken to it.
pub proof fn one_document_has_it_all(found: Survey, patent: Patent, number: Number) {
  require survey.is_complete(found, patent) and patent.claims.has(number)
  claim if standing_of(found[number]) returns :single {
    any document: Number {
      every chain: List<Number> {
        if leads_to(patent, chain, number) { covers(patent, document, chain) }
      }
    }
  }

  prove every chain: List<Number> {
    if leads_to(patent, chain, number) {
      any it in found[number] { outcome.describes(it.outcome, patent, chain) }
    }
  } by {
    survey.misses_no_chain(found, patent, chain)
  }
}
