// Puts verdicts, chains and counts into words.
import ./expansion { Place }
import ./patent { Number, Patent }
import ./reach { Extent, extent_of }
import ./survey { Alternative, Survey }
import ./verdict { Coverage, Verdict, judge }

// One line at the foot of a claim's box. `chain` is the alternative that it's about, or one of
// them.
pub data Finding { chain: List<Number>, coverage: Coverage, text: Text }

// A line for each alternative, or if there are more than `most`, a line for each coverage.
pub fn findings(patent: Patent, alternatives: [Alternative], most: Int) -> List<Finding> {
  if survey.total(alternatives) > most { return tallies(alternatives) }
  alternatives.map(it => {
    verdict = judge(patent, it.chain)
    route = if alternatives.size > 1 { "Via {route_of(it.chain, alternatives)}: " } else { "" }
    Finding { chain: it.chain, coverage: verdict.coverage(), text: route + brief(verdict) }
  })
}

fn tallies(alternatives: [Alternative]) -> List<Finding> {
  Coverage.all.filter_map(coverage => {
    alike = survey.with_coverage(alternatives, coverage)
    text = "{coverage.label}: {alternative_count(survey.total(alike))}"
    some(Finding { chain: (try alike.first()).chain, coverage, text })
  })
}

// The parent is enough to tell a chain from the others, unless several come through that parent.
fn route_of(chain: [Number], alternatives: [Alternative]) -> Text {
  parent = chain[chain.size - 2]
  is_shared = alternatives.count(it => it.chain[it.chain.size - 2] == parent) > 1
  if is_shared { path(chain[..chain.size - 1]) } else { "{parent}" }
}

pub fn path(chain: [Number]) -> Text { chain.map(number => "{number}").join(" › ") }

pub fn count(chains: Int) -> Text {
  if chains >= survey.most_counted { "a trillion or more" } else { chains.with_commas() }
}

pub fn alternative_count(chains: Int) -> Text {
  if chains == 1 { "1 alternative" } else { "{count(chains)} alternatives" }
}

fn cite(documents: [Number], separator: Str) -> Text {
  documents.map(number => "D{number}").join(separator)
}

pub fn brief(verdict: Verdict) -> Text {
  match verdict {
    :single(documents) => "{cite(documents, " or ")} alone"
    :combined(documents) => "{cite(documents, " + ")} combined"
    :unfound(places) if places.size > 3 => "{places.size} features unfound"
    :unfound(places) => "{labels(places)} unfound"
    :blank => "No features yet"
  }
}

pub fn sentence(verdict: Verdict) -> Text {
  match verdict {
    :single([document]) => "Covered by one document. D{document} discloses every feature."
    :single(documents) =>
      "Covered by one document. {cite(documents, " and ")} each disclose every feature."
    :combined(documents) => "Covered only by a combination, such as {cite(documents, " + ")}."
    :unfound(places) => "Not covered. No document is wired to {labels(places)}."
    :blank => "There are no features to judge yet."
  }
}

pub fn labels(places: [Place]) -> Text { places.map(place => place.label()).join(", ") }

// Says which claims a document covers by itself.
pub fn extent(found: Survey, document: Number) -> Text {
  Extent { wholly, partly } = extent_of(found, document)
  covered = match (wholly, partly) {
    ([], []) => "no claim"
    (_, []) => claims(wholly)
    ([], _) => "some alternatives of {claims(partly)}"
    else => "{claims(wholly)}, and some alternatives of {claims(partly)}"
  }

  "By itself it covers {covered}."
}

pub fn claims(numbers: [Number]) -> Text {
  if numbers.size == 1 { "claim {numbers[0]}" } else { "claims {ranges(numbers)}" }
}

// Writes rising numbers with their runs shortened, as in "2, 4–7".
pub fn ranges(numbers: [Number]) -> Text {
  var runs = List<(Number, Number)>()
  for number in numbers {
    if edit runs.last() is some(run) and run.1 + 1 == number {
      run.1 = number
    } else {
      runs.push((number, number))
    }
  }

  runs.map(((first, last)) => if first == last { "{first}" } else { "{first}–{last}" }).join(", ")
}

pub fn dependence(parents: [Number]) -> Text {
  match parents {
    [] => "is independent"
    [only] => "depends on claim {only}"
    [first, second] => "depends on claim {first} or {second}"
    else => "depends on any of claims {ranges(parents)}"
  }
}
