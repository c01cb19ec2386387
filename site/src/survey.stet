// Judges every alternative of every claim.
//
// Claims that each depend on "any preceding claim" double their chains with every claim, so thirty
// of them have half a billion. Where a claim has too many to list, those that come out the same are
// counted together. They stay alike whatever is added to them, so no verdict is lost that way.
import ./expansion { Chain, features_of, is_chain }
import ./patent { Number, Patent }
import ./verdict { Coverage, coverage_of, covers }

// A claim with up to this many alternatives has each of them listed.
pub const most_listed = 12

// Counts stop here, and are then shown as "at least" this many.
pub const most_counted = 1_000_000_000_000

// Past this many different outcomes for one claim, the page would hang. It takes a dozen documents
// that each cover an independent claim, and each a different part of what's below it.
const most_outcomes = 2100

pub data TooTangled {}

// All that matters about a chain for the verdict on it, or on any chain that goes on from it.
pub data Outcome { has_features: Bool, is_all_found: Bool, covered_by: List<Number> }

// `chain` stands for `count` chains in all, which have the same outcome.
pub data Alternative { chain: Chain, outcome: Outcome, count: Int = 1 }

// Each claim's alternatives.
pub type Survey = Map<Number, List<Alternative>>

pub fn Outcome.coverage(self) -> Coverage {
  if not @has_features { return :blank }
  if not @is_all_found { return :unfound }
  if @covered_by.is_empty() { :combined } else { :single }
}

spec fn describes(outcome: Outcome, patent: Patent, chain: [Number]) -> Bool {
  outcome.has_features == verdict.has_features(patent, chain)
    and outcome.is_all_found == verdict.is_all_found(patent, chain)
    and (every document: Number {
      outcome.covered_by.has(document)
        == (patent.documents.has(document) and covers(patent, document, chain))
    })
}

spec fn are_sound(alternatives: [Alternative], patent: Patent, number: Number) -> Bool {
  every it in alternatives {
    is_chain(patent, it.chain)
      and it.chain.last() == number
      and describes(it.outcome, patent, it.chain)
  }
}

pub fn survey(patent: Patent) -> Survey {
  // Each alternative is a real chain to its claim, and its outcome is true of that chain alone.
  claim if succeeds {
    every number, alternatives in result { are_sound(alternatives, patent, number) }
  }

  var found: Survey = Map()
  for number in patent.claim_numbers() {
    invariant every done, alternatives in found { are_sound(alternatives, patent, done) }

    all = alternatives_of(patent, number, found)
    kept = if all.size <= most_listed { all } else { merge_alike(all) }
    if kept.size > most_outcomes { fail TooTangled {} }
    found[number] = kept
  }

  found
}

// The survey gives a chain the same coverage as `verdict.judge` does.
pub proof fn agrees_with_judge(outcome: Outcome, patent: Patent, chain: [Number]) {
  require describes(outcome, patent, chain)
  claim outcome.coverage() == coverage_of(patent, chain)
}

fn alternatives_of(patent: Patent, number: Number, earlier: Survey) -> List<Alternative> {
  proved require every done, alternatives in earlier { are_sound(alternatives, patent, done) }
  claim are_sound(result, patent, number)

  parents = patent.claims[number].parents
  if parents.is_empty() { return [extend(patent, start(patent), number)] }

  var all = List<Alternative>()
  for parent in parents.keys().sorted() {
    invariant are_sound(all, patent, number)

    for above in earlier[parent] {
      invariant are_sound(all, patent, number)

      all.push(extend(patent, above, number))
    }
  }

  all
}

// The empty chain, which every document covers.
fn start(patent: Patent) -> Alternative {
  outcome = Outcome {
    has_features: false,
    is_all_found: true,
    covered_by: patent.document_numbers(),
  }

  Alternative { chain: [], outcome }
}

fn extend(patent: Patent, above: Alternative, number: Number) -> Alternative {
  proved require describes(above.outcome, patent, above.chain)
  claim result.chain == above.chain + [number]
  claim describes(result.outcome, patent, result.chain)

  features = features_of(patent, number)
  outcome = Outcome {
    has_features: above.outcome.has_features or not features.is_empty(),
    is_all_found: above.outcome.is_all_found and features.all(it => not it.wires.is_empty()),
    covered_by: above.outcome.covered_by.filter(it => verdict.discloses_all(patent, it, number)),
  }

  Alternative { chain: above.chain + [number], outcome, count: above.count }
}

fn merge_alike(alternatives: [Alternative]) -> List<Alternative> {
  // It makes up no alternative, and loses no outcome.
  claim every kept in result {
    any it in alternatives { it.chain == kept.chain and it.outcome == kept.outcome }
  }

  claim every it in alternatives {
    any kept in result { kept.outcome == it.outcome }
  }

  var merged = Map<Outcome, Alternative>()
  for at, alternative in alternatives {
    invariant every outcome, kept in merged {
      kept.outcome == outcome
        and (any it in alternatives { it.chain == kept.chain and it.outcome == outcome })
    }

    invariant every it in alternatives[..at] { merged.has(it.outcome) }

    edit first = merged.get_or_insert(alternative.outcome, Alternative { ..alternative, count: 0 })
    first.count = min(first.count + alternative.count, most_counted)
  }

  merged.values()
}

// How many chains these alternatives stand for.
pub fn total(alternatives: [Alternative]) -> Int {
  min(alternatives.sum(it => it.count), most_counted)
}

pub fn with_coverage(alternatives: [Alternative], coverage: Coverage) -> List<Alternative> {
  alternatives.filter(it => it.outcome.coverage() == coverage)
}

// A claim as a whole has a coverage only if all its alternatives agree.
pub fn agreed_coverage(alternatives: [Alternative]) -> Coverage? {
  claim every coverage: Coverage {
    (result == coverage)
      == (alternatives.size > 0
        and (every it in alternatives { it.outcome.coverage() == coverage }))
  }

  first = (try alternatives.first()).outcome.coverage()
  if alternatives.all(it => it.outcome.coverage() == first) { first } else { none }
}
