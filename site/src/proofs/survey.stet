part of survey

// Eleven documents make 2,048 sets that could cover a chain. The only other outcomes are to have no
// features and to have one unfound. So each outcome can be given its own rank below 2,050.
proof fn outcomes_are_few(kept: [Alternative], patent: Patent, number: Number) {
  require are_sound(kept, patent, number) and kept.all_distinct(it => it.outcome)
  claim contenders(patent).size >= 12 or kept.size <= 2050

  documents = contenders(patent)
  if documents.size < 12 {
    prove every a in kept {
      every b in kept {
        if rank(a.outcome, documents) == rank(b.outcome, documents) { a.outcome == b.outcome }
      }
    } by {
      ranks_differ(a, b, patent, number)
    }

    prove every it in kept { 0 <= rank(it.outcome, documents) < 2050 } by {
      bits_are_few(it.outcome.covered_by, documents)
    }

    pigeonhole_in_range(kept, it => rank(it.outcome, documents), 0, 2050)
  }
}

spec fn rank(outcome: Outcome, documents: [Number]) -> Int {
  if not outcome.has_features { return 0 }
  if not outcome.is_all_found { return 1 }
  2 + bits(outcome.covered_by, documents)
}

// A number with a bit for each of the documents, which is set if it's among the chosen.
spec fn bits(chosen: [Number], documents: [Number]) -> Int {
  claim result >= 0

  first = documents.first() else return 0
  Int(chosen.has(first)) + 2 * bits(chosen, documents[1..])
}

proof fn bits_are_few(chosen: [Number], documents: [Number]) {
  require documents.size < 12
  claim bits(chosen, documents) < 1 << documents.size

  if documents.size > 0 { bits_are_few(chosen, documents[1..]) }
}

proof fn bits_differ(a: [Number], b: [Number], documents: [Number]) {
  require bits(a, documents) == bits(b, documents)
  claim every document in documents { a.has(document) == b.has(document) }

  if documents.size > 0 { bits_differ(a, b, documents[1..]) }
}

proof fn ranks_differ(a: Alternative, b: Alternative, patent: Patent, number: Number) {
  require is_sound(a, patent, number) and is_sound(b, patent, number)
  require rank(a.outcome, contenders(patent)) == rank(b.outcome, contenders(patent))
  claim a.outcome == b.outcome

  (first, second) = (a.outcome.covered_by, b.outcome.covered_by)
  if a.outcome.has_features and a.outcome.is_all_found {
    only_contenders_cover(a, patent, number)
    only_contenders_cover(b, patent, number)
    bits_differ(first, second, contenders(patent))
  }

  prove every document: Number { first.has(document) == second.has(document) }
  same_members_sorted(first, second, (x, y) => x < y)
}

proof fn only_contenders_cover(it: Alternative, patent: Patent, number: Number) {
  require is_sound(it, patent, number)
  claim every document in it.outcome.covered_by { contenders(patent).has(document) }

  prove every document in it.outcome.covered_by {
    patent.documents.has(document) and is_contender(patent, document)
  }
}
