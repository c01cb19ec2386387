// What there is to know about a chain of claims, in a form that can be built up a claim at a time.
import ./expansion { features_of }
import ./patent { Number, Patent }
import ./verdict { Coverage, coverage_of, covers }

// All that matters about a chain for the verdict on it, or on any chain that goes on from it.
pub data Outcome { has_features: Bool, is_all_found: Bool, covered_by: List<Number> }

pub fn Outcome.coverage(self) -> Coverage {
  if not @has_features { return :blank }
  if not @is_all_found { return :unfound }
  if @covered_by.is_empty() { :combined } else { :single }
}

pub fn Outcome.is_covered_by(self, document: Number) -> Bool {
  @has_features and @covered_by.has(document)
}

pub spec fn describes(outcome: Outcome, patent: Patent, chain: [Number]) -> Bool {
  outcome.has_features == verdict.has_features(patent, chain)
    and outcome.is_all_found == verdict.is_all_found(patent, chain)
    and (every document: Number {
      outcome.covered_by.has(document)
        == (patent.documents.has(document) and covers(patent, document, chain))
    })
}

// The outcome of a chain once one more claim is added to it.
pub fn outcome_after(patent: Patent, before: Outcome, number: Number) -> Outcome {
  features = features_of(patent, number)
  Outcome {
    has_features: before.has_features or not features.is_empty(),
    is_all_found: before.is_all_found and features.all(it => not it.wires.is_empty()),
    covered_by: before.covered_by.filter(it => verdict.discloses_all(patent, it, number)),
  }
}

// An outcome gives its chain the same coverage as `verdict.judge` does.
pub proof fn agrees_with_judge(outcome: Outcome, patent: Patent, chain: [Number]) {
  require describes(outcome, patent, chain)
  claim outcome.coverage() == coverage_of(patent, chain)
}
