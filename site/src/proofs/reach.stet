part of reach

proof fn rows_speak_for_chains(
  found: Survey,
  patent: Patent,
  document: Number,
  number: Number,
  is_covered: Bool,
) {
  require found.has(number)
    and survey.is_complete(found, patent)
    and survey.are_sound(found[number], patent, number)
  claim has_row(found, number, document, is_covered)
    == has_chain(patent, number, document, is_covered)

  prove every it in found[number] {
    leads_to(patent, it.chain, number)
      and it.outcome.is_covered_by(document) == covers_alone(patent, document, it.chain)
  } by {
    outcome_tells(it.outcome, patent, document, it.chain)
  }

  prove every chain: Chain {
    if leads_to(patent, chain, number) {
      any it in found[number] {
        it.outcome.is_covered_by(document) == covers_alone(patent, document, chain)
      }
    }
  } by {
    survey.misses_no_chain(found, patent, chain)
  }
}

proof fn outcome_tells(outcome: Outcome, patent: Patent, document: Number, chain: [Number]) {
  require describes(outcome, patent, chain)
  claim outcome.is_covered_by(document) == covers_alone(patent, document, chain)

  if chain.first_where(it => expansion.features_of(patent, it).size > 0) is some(number) {
    prove if covers(patent, document, chain) {
      patent.claims[number].features[0].wires.has(document)
    }
  }
}
