// Reads the page back on generated applications, and compares it with a slow model of the brief.
import random
import test_tabs { BrowserTab, css }
import ./helpers { Sketch, every_chain, scattered }
import ./page_helpers { tab_with }
import ./patent { Feature, Number, Patent }

with test_tabs

// Each feature of a chain, with its label.
fn spelled_out(patent: Patent, chain: [Number]) -> List<(Text, Feature)> {
  chain.flat_map(number => {
    features = patent.claims[number].features
    List.filled_by(features.size, index => ("{number}.{index + 1}", features[index]))
  })
}

fn lacked(patent: Patent, document: Number, chain: [Number]) -> List<Text> {
  spelled_out(patent, chain).filter(it => not it.1.wires.has(document)).map(it => it.0)
}

fn has_all(patent: Patent, document: Number, chain: [Number]) -> Bool {
  not spelled_out(patent, chain).is_empty() and lacked(patent, document, chain).is_empty()
}

fn kind_of(patent: Patent, chain: [Number]) -> Text {
  features = spelled_out(patent, chain)
  if features.is_empty() { return "blank" }
  if features.any(it => it.1.wires.is_empty()) { return "unfound" }
  if patent.documents.any((number, _) => has_all(patent, number, chain)) {
    "single"
  } else {
    "combined"
  }
}

fn heading_of(patent: Patent, chains: [List<Number>]) -> Text {
  if patent.documents.any((number, _) => chains.all(chain => has_all(patent, number, chain))) {
    return "single"
  }

  kinds = Set.of(chains.map(chain => kind_of(patent, chain))).keys()
  if kinds.size > 1 { "mixed" } else if kinds[0] == "single" { "separate" } else { kinds[0] }
}

fn check_overview(tab: BrowserTab, patent: Patent) {
  numbers = patent.claim_numbers()
  standings =
    Map.of(numbers, number => { (number, heading_of(patent, every_chain(patent, number))) })

  for kind in ["single", "separate", "combined", "unfound", "blank", "mixed"] {
    expected = numbers.filter(number => standings[number] == kind).map(number => "{number}")
    expect tab.texts(css(".standing.is-{kind} button")) == expected
  }

  unwired = spelled_out(patent, numbers).filter(it => it.1.wires.is_empty())
  expect tab.texts(css(".missing")) == unwired.map(it => "{it.0} {it.1.text}")
}

fn check_chart(tab: BrowserTab, patent: Patent) {
  tab.click("Coverage chart")
  for row, chain in patent.claim_numbers().flat_map(number => every_chain(patent, number)) {
    size = spelled_out(patent, chain).size
    line = "tbody tr:nth-child({row + 1})"
    expect tab.count(css("{line} .finding.is-{kind_of(patent, chain)}")) == 1
    expect tab.texts(css("{line} .score"))
      == patent.document_numbers().map(it => "{size - lacked(patent, it, chain).size} of {size}")
    whole = patent.document_numbers().filter(it => has_all(patent, it, chain))
    expect tab.texts(css("{line} .whole")) == whole.map(_ => "{size} of {size}")
  }
}

fn check_claim(tab: BrowserTab, patent: Patent, number: Number) {
  tab.click("Expand claim {number}")
  for index, chain in every_chain(patent, number) {
    if index > 0 {
      tab.click(css(".alternatives .finding:nth-child({index + 1})"))
    }

    labels = spelled_out(patent, chain).map(it => it.0)
    expect tab.texts(css(".included small")) == labels
    expect tab.count(css(".verdict.is-{kind_of(patent, chain)}")) == 1
    shortfalls = patent.document_numbers().filter(_ => not labels.is_empty()).map(document => {
      if has_all(patent, document, chain) {
        "nothing"
      } else {
        lacked(patent, document, chain).join(", ")
      }
    })

    expect tab.texts(css(".shortfall small")) == shortfalls
  }
}

// The claims that a piece of a sentence names. `scattered` leaves no runs of them to shorten.
fn numbers_in(words: Str) -> List<Number> {
  words
    .replace(",", "")
    .replace(".", "")
    .words()
    .list()
    .filter_map(it => Number.of(try it.to_int()))
}

fn check_document(tab: BrowserTab, patent: Patent, document: Number) {
  tab.click(css("#document-{document}"))
  sentence = tab.texts(css(".extent"))[0]
  tab.click("Close")
  (wholly, partly) = sentence.cut_text("some alternatives")
  verdicts = Map.of(patent.claim_numbers(), number => {
    (number, every_chain(patent, number).map(chain => has_all(patent, document, chain)))
  })

  expect numbers_in(wholly) == verdicts.filter((_, all) => not all.has(false)).keys()
  expect numbers_in(partly else "")
    == verdicts.filter((_, all) => all.has(true) and all.has(false)).keys()
}

fn check_page(patent: Patent) {
  tab = tab_with(patent)
  check_overview(tab, patent)
  for document in patent.document_numbers() { check_document(tab, patent, document) }

  // This comes after the documents, since it may pan their cards out of view.
  check_claim(tab, patent, 50)
  check_chart(tab, patent)
}

test "the page agrees with the model on a claim that has every kind of alternative" {
  check_page(scattered([
    Sketch { parents: 0, features: [] },
    Sketch { parents: 0b1, features: [0b011, 0b111] },
    Sketch { parents: 0b11, features: [0b100] },
    Sketch { parents: 0, features: [0b001, 0] },
    Sketch { parents: 0b1111, features: [] },
  ]))
}

// Five claims have at most eight alternatives each, so every one has its own row. A run takes
// seconds in Chromium, so there are just a few.
test "the page agrees with the model on five random claims" {
  set_time_limit(120s)
  var rng = random.new(each(0..8))
  sketches = List.filled_by(5, _ => Sketch {
    parents: u8(rng.below(16)),
    features: List.filled_by(rng.below(3), _ => u8(rng.below(8))),
  })

  check_page(scattered(sketches))
}
