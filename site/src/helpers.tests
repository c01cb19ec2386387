// The applications that the tests share. page_helpers.tests has their steps on the page.
import ./changes
import ./claim_text { Reading, read_claims }
import ./expansion { Chain, Place }
import ./listing { Listing }
import ./patent { Claim, Document, Feature, Number, Patent }

// A claim to generate. The bits of `parents` choose among the first eight claims, and those of each
// feature choose among three documents.
pub data Sketch { parents: u8, features: List<u8> }

pub fn patent_of(sketches: [Sketch]) -> Patent {
  var patent = with_documents(3)
  for index, sketch in sketches[..min(sketches.size, 9)] {
    features =
      sketch.features[..min(sketch.features.size, 3)].map(bits => wired_to(numbers_in(bits, 3)))
    parents = Set.of(numbers_in(sketch.parents, index))
    patent.put_claim(index + 1, Claim { parents, features })
  }

  patent
}

// The same claims as `patent_of`, as a long session might leave them. Every number is ten times as
// large, nothing is stored in order, and each feature has its own words and passages.
pub fn scattered(sketches: [Sketch]) -> Patent {
  plain = patent_of(sketches)
  var patent = Patent("Scattered")
  for number in reverse plain.document_numbers() {
    patent.put_document(number * 10, plain.documents[number])
  }

  for number in reverse plain.claim_numbers() { patent.put_claim(number * 10, Claim {}) }

  for number, claim in plain.claims {
    features = List.filled_by(claim.features.size, index => {
      text = "part {number}-{index}"
      wires =
        claim.features[index].wires.map((cited, _) => (Number(cited * 10), "{text} in {cited}"))
      Feature { text, wires: Map.of_pairs(wires.reversed()) }
    })

    parents = Set.of(claim.parents.map(parent => Number(parent * 10)).reversed())
    patent.put_claim(number * 10, Claim { title: "Claim {number}", parents, features })
  }

  patent
}

// The slow model lists every chain, however many there are.
pub fn every_chain(patent: Patent, number: Number) -> List<Chain> {
  parents = patent.claims[number].parents.keys().sorted()
  if parents.is_empty() { return [[number]] }
  parents.flat_map(parent => every_chain(patent, parent)).map(above => above + [number])
}

// A claim that has a feature for each of the lists of wires.
pub fn one_claim(document_count: Int, wires: [List<Number>]) -> Patent {
  var patent = with_documents(document_count)
  patent.put_claim(1, Claim { features: wires.map(documents => wired_to(documents)) })
  patent
}

// Claims that each have one feature, with the given wires, and depend on any preceding claim.
pub fn cascade(document_count: Int, wires: [List<Number>]) -> Patent {
  var patent = with_documents(document_count)
  for index, documents in wires {
    patent.put_claim(index + 1, Claim {
      parents: Set.of(up_to(index)),
      features: [wired_to(documents)],
    })
  }

  patent
}

// Every document has claim 1's feature, and each lacks that of a different dependent claim. So no
// two chains are covered by the same documents, and the last claim has half of all those sets.
pub fn thicket(document_count: Int) -> Patent {
  documents = up_to(document_count)
  cascade(
    document_count,
    List.filled_by(document_count + 1, index => documents.filter(it => it != index)),
  )
}

// Claim 20 has 2,048 + 32 + 16 + 4 different outcomes, which is just as many as are allowed.
pub fn brimful() -> Patent {
  var patent = thicket(12)
  patent.put_claim(20, Claim { parents: Set.of([13, 7, 6, 4]) })
  patent
}

// Twelve documents, each of which lacks the feature of a different dependent claim.
pub fn tangle() -> Patent {
  cascade(12, List.filled_by(14, index => up_to(12).filter(document => document != index)))
}

pub const stool_listing: List<Text> = [
  "1. A stool comprising: a seat; and a leg.",
  "2. The stool of claim 1, wherein the leg folds.",
  "3. The stool of claim 2, further comprising a strap.",
  "4. The stool of claim 1, wherein the seat is 30 cm wide.",
  "5. A bench comprising: a seat; and a strap.",
]

// The stool's claims, once they've been searched.
pub fn stool() -> Patent {
  var patent = pasted(3, stool_listing)
  patent.title = "Seating"
  patent.put_claim(2, Claim { ..patent.claims[2], title: "Folding" })
  wires: List<(Number, Place, Text)> = [
    (1, at(1, 1), ""), (1, at(1, 2), "fig. 1"), (1, at(1, 3), ""), (1, at(4, 1), "col. 3"),
    (2, at(2, 1), "para. 7"), (2, at(3, 1), "para. 9"),
    (3, at(5, 1), ""), (3, at(5, 2), ""), (3, at(5, 3), ""),
  ]
  for (document, place, passage) in wires {
    patent = changes.after(patent, :wire(document, place))
    patent = changes.after(patent, :cite(document, place, passage))
  }

  patent
}

// How this text is read, as a new application.
pub fn readings_of(text: Str) -> List<Reading> { read_claims(Patent(), Listing(text).blocks) }

// The claims of a listing, and some documents that aren't wired yet.
pub fn pasted(document_count: Int, listing: [Text]) -> Patent {
  var patent = with_documents(document_count)
  for it in readings_of(listing.join("\n")) { patent.put_claim(it.number, it.content) }
  patent
}

// The place whose label is "claim.position".
pub fn at(claim: Number, position: Int) -> Place { Place { claim, index: position - 1 } }

pub fn up_to(last: Int) -> List<Number> { List.filled_by(last, index => Number(index + 1)) }

fn with_documents(count: Int) -> Patent {
  var patent = Patent()
  for number in up_to(count) {
    patent.put_document(number, Document { title: "Paper {number}" })
  }

  patent
}

fn wired_to(documents: [Number]) -> Feature {
  Feature { text: "a part", wires: Map.of(documents, document => (document, "")) }
}

fn numbers_in(bits: Int, last: Int) -> List<Number> {
  up_to(last).filter(number => (bits >> (number - 1)) & 1 == 1)
}
