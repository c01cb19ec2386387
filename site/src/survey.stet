// Judges every alternative of every claim.
//
// Claims that each depend on "any preceding claim" double their chains with every claim, so thirty
// of them have half a billion. Where a claim has too many to list, those that come out the same are
// counted together. They stay alike whatever is added to them, so no verdict is lost that way.
import ./expansion { Chain, is_chain, leads_to }
import ./outcome { Outcome, describes, outcome_after }
import ./patent { Number, Patent }
import ./verdict { Coverage }

part proofs/survey

// A claim with up to this many alternatives has each of them listed.
pub const most_listed = 12

// Counts stop here, and are then shown as "at least" this many.
pub const most_counted = 1_000_000_000_000

// Past this many different outcomes for one claim, the page would hang.
const most_outcomes = 2100

pub data TooTangled {}

pub type Count = Int where 0 <= it <= most_counted

// `chain` stands for `count` chains in all, which have the same outcome.
pub data Alternative { chain: Chain, outcome: Outcome, count: Count = 1 }

// Each claim's alternatives.
pub type Survey = Map<Number, List<Alternative>>

pub spec fn are_sound(alternatives: [Alternative], patent: Patent, number: Number) -> Bool {
  every it in alternatives { is_sound(it, patent, number) }
}

spec fn is_sound(it: Alternative, patent: Patent, number: Number) -> Bool {
  leads_to(patent, it.chain, number)
    and describes(it.outcome, patent, it.chain)
    and it.outcome.covered_by.strictly_sorted((a, b) => a < b)
}

// These alternatives go on from every outcome of every parent.
spec fn are_complete(
  alternatives: [Alternative],
  patent: Patent,
  number: Number,
  found: Survey,
) -> Bool {
  parents = patent.claims[number].parents
  if parents.is_empty() {
    return any it in alternatives { describes(it.outcome, patent, [number]) }
  }

  every parent in parents {
    found.has(parent) and go_on_from(alternatives, found[parent], patent, number)
  }
}

spec fn go_on_from(
  below: [Alternative],
  above: [Alternative],
  patent: Patent,
  number: Number,
) -> Bool {
  every before in above {
    any it in below { it.outcome == outcome_after(patent, before.outcome, number) }
  }
}

pub spec fn is_complete(found: Survey, patent: Patent) -> Bool {
  every number, _ in patent.claims {
    found.has(number) and are_complete(found[number], patent, number, found)
  }
}

// The documents that lack no feature of some independent claim. No other can cover anything.
spec fn contenders(patent: Patent) -> [Number] {
  patent.documents.keys().filter(document => is_contender(patent, document))
}

spec fn is_contender(patent: Patent, document: Number) -> Bool {
  any _, claim in patent.claims {
    claim.parents.is_empty() and (every feature in claim.features { feature.wires.has(document) })
  }
}

pub fn survey(patent: Patent) -> Survey {
  // Each alternative is a real chain to its claim, and its outcome is true of that chain alone.
  claim if succeeds {
    every number, alternatives in result { are_sound(alternatives, patent, number) }
  }

  claim if succeeds { is_complete(result, patent) }
  claim if succeeds { result.keys() == patent.claim_numbers() }

  // However many claims there are, it takes twelve such documents to be refused.
  claim if fails { contenders(patent).size >= 12 }
  claim never panics

  var found: Survey = Map()
  numbers = patent.claim_numbers()
  for at, number in numbers {
    invariant found.keys() == numbers[..at]
    invariant every done: Number { found.has(done) == numbers[..at].has(done) }
    invariant every done, alternatives in found { are_complete(alternatives, patent, done, found) }
    invariant every done, alternatives in found { are_sound(alternatives, patent, done) }

    all = alternatives_of(patent, number, found)
    kept = if all.size <= most_listed { all } else { merge_alike(all) }
    if kept.size > most_outcomes {
      proof outcomes_are_few(kept, patent, number)
      fail TooTangled {}
    }

    found[number] = kept
  }

  found
}

// Whichever chain is taken to a claim, the survey has an alternative with that chain's outcome.
pub proof fn misses_no_chain(found: Survey, patent: Patent, chain: [Number]) {
  require is_complete(found, patent) and is_chain(patent, chain)
  claim any it in found[chain[chain.size - 1]] { describes(it.outcome, patent, chain) }

  (above, number) = (chain[..chain.size - 1], chain[chain.size - 1])
  prove chain == above + [number]
  if chain.size > 1 {
    parent = above[above.size - 1]
    misses_no_chain(found, patent, above)
    prove any before in found[parent] { describes(before.outcome, patent, above) }
    prove go_on_from(found[number], found[parent], patent, number)
    prove every before: Outcome {
      if describes(before, patent, above) {
        describes(outcome_after(patent, before, number), patent, chain)
      }
    }
  }
}

fn alternatives_of(patent: Patent, number: Number, earlier: Survey) -> List<Alternative> {
  proved require patent.claims.has(number)
  proved require every parent in patent.claims[number].parents { earlier.has(parent) }
  proved require every done, alternatives in earlier { are_sound(alternatives, patent, done) }
  claim are_sound(result, patent, number)
  claim are_complete(result, patent, number, earlier)

  parents = patent.claims[number].parents
  if parents.is_empty() { return [extend(patent, start(patent), number)] }

  var all = List<Alternative>()
  in_order = parents.keys().sorted()
  for at, parent in in_order {
    invariant are_sound(all, patent, number)
    invariant every done in in_order[..at] {
      earlier.has(done) and go_on_from(all, earlier[done], patent, number)
    }

    all.extend(extend_all(patent, earlier[parent], parent, number))
  }

  all
}

fn extend_all(
  patent: Patent,
  above: [Alternative],
  parent: Number,
  number: Number,
) -> List<Alternative> {
  proved require are_sound(above, patent, parent)
    and patent.claims.has(number)
    and patent.claims[number].parents.has(parent)
  claim are_sound(result, patent, number) and go_on_from(result, above, patent, number)

  below = above.map(it => extend(patent, it, number))
  prove every at in 0..above.size {
    below[at].outcome == outcome_after(patent, above[at].outcome, number)
  }

  below
}

// The empty chain, which every document covers.
fn start(patent: Patent) -> Alternative {
  outcome = Outcome {
    has_features: false,
    is_all_found: true,
    covered_by: patent.document_numbers(),
  }

  Alternative { chain: [], outcome }
}

fn extend(patent: Patent, above: Alternative, number: Number) -> Alternative {
  proved require describes(above.outcome, patent, above.chain)
  claim result.chain == above.chain + [number]
  claim describes(result.outcome, patent, result.chain)

  outcome = outcome_after(patent, above.outcome, number)
  Alternative { chain: above.chain + [number], outcome, count: above.count }
}

fn merge_alike(alternatives: [Alternative]) -> List<Alternative> {
  // It makes up no alternative, and loses no outcome.
  claim every kept in result {
    any it in alternatives { it.chain == kept.chain and it.outcome == kept.outcome }
  }

  claim every it in alternatives {
    any kept in result { kept.outcome == it.outcome }
  }

  claim result.all_distinct(it => it.outcome)

  var merged = Map<Outcome, Alternative>()
  for at, alternative in alternatives {
    invariant every outcome, kept in merged {
      kept.outcome == outcome
        and (any it in alternatives { it.chain == kept.chain and it.outcome == outcome })
    }

    invariant every it in alternatives[..at] { merged.has(it.outcome) }

    edit first = merged.get_or_insert(alternative.outcome, Alternative { ..alternative, count: 0 })
    first.count = min(first.count + alternative.count, most_counted)
  }

  merged.values()
}

// How many chains these alternatives stand for.
pub fn total(alternatives: [Alternative]) -> Int {
  min(alternatives.sum(it => it.count), most_counted)
}

pub fn with_coverage(alternatives: [Alternative], coverage: Coverage) -> List<Alternative> {
  alternatives.filter(it => it.outcome.coverage() == coverage)
}

// A claim as a whole has a coverage only if all its alternatives agree.
pub fn agreed_coverage(alternatives: [Alternative]) -> Coverage? {
  claim every coverage: Coverage {
    (result == coverage)
      == (alternatives.size > 0
        and (every it in alternatives { it.outcome.coverage() == coverage }))
  }

  first = (try alternatives.first()).outcome.coverage()
  if alternatives.all(it => it.outcome.coverage() == first) { first } else { none }
}

// Whichever heading the overview puts a claim under is true of each of its chains. So an applicant
// is never told that one document covers a claim while any of its chains stands clear.
pub proof fn agreement_is_real(found: Survey, patent: Patent, chain: [Number]) {
  require is_complete(found, patent) and is_chain(patent, chain)
  claim if agreed_coverage(found[chain[chain.size - 1]]) is some(coverage) {
    coverage == verdict.coverage_of(patent, chain)
  }

  misses_no_chain(found, patent, chain)
  alternatives = found[chain[chain.size - 1]]
  if alternatives.first_where(it => describes(it.outcome, patent, chain)) is some(alike) {
    outcome.agrees_with_judge(alike.outcome, patent, chain)
  }
}
